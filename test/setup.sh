# What every script here and in slow/ begins with. It has no #! line, so stet doesn't run it alone.
# It makes an empty program that has the package, and goes to its folder, which is removed on exit.
set -e
package=$PWD
program=$(mktemp -d)
trap 'rm -rf "$program"' EXIT
cd "$program"
stet new . tool empty
stet add "$package" host/virq

# Takes what the released program should print, and then the arguments to give it.
expect_output() {
  expected=$1
  shift
  output=$(out/main "$@")
  [ "$output" = "$expected" ] || { echo "Given '$*', it printed: $output"; exit 1; }
}
