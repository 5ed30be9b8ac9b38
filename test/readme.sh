#!/bin/sh
# Each example in README.md prints the output that's shown below it, and ends under either policy.
. test/setup.sh

# Prints one of README.md's code blocks, given its language and its place among those, from 1.
block() {
  awk -v fence="\`\`\`$1" -v place="$2" \
    '/^```/ { inside = ($0 == fence && ++seen == place); next } inside' "$package/README.md"
}

# An example that never ends is cut off, whether or not it keeps printing.
check_output() {
  stet build --dev src/main.stet -o example
  { timeout 20 ./example || echo "it ended with status $?"; } | head -n 100 > printed
  diff expected printed
}

block stet 1 > src/main.stet
block text 1 > expected
check_output

block stet 1 | sed 's/:repay(250)/:merge/' > src/main.stet
printf '3000: line 0, lag 2000\n3000: line 1, lag 2000\n' > expected
check_output

# The idle guest misses no tick, so its policy makes no difference.
block text 2 > expected
for policy in ':repay(250)' ':merge'; do
  block stet 2 | sed "s/:repay(250)/$policy/" > src/main.stet
  check_output
done
