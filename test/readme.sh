#!/bin/sh
# The example in README.md prints the output that's shown below it, and ends under either policy.
set -e
package=$PWD
program=$(mktemp -d)
trap 'rm -rf "$program"' EXIT
cd "$program"
stet new . tool empty
stet add "$package" host/virq

# Prints what README.md has in code blocks of one language.
block() {
  awk -v fence="\`\`\`$1" '/^```/ { inside = ($0 == fence); next } inside' "$package/README.md"
}

# An example that never ends is cut off, whether or not it keeps printing.
check_output() {
  stet build --dev src/main.stet -o example
  { timeout 20 ./example || echo "it ended with status $?"; } | head -n 100 > printed
  diff expected printed
}

block stet > src/main.stet
block text > expected
check_output

block stet | sed 's/:repay(250)/:merge/' > src/main.stet
printf '3000: line 0, lag 2000\n3000: line 1, lag 2000\n' > expected
check_output
