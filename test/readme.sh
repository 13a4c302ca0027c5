#!/bin/sh
# Runs each example in README.md as a user would, in a new project that adds this package, and
# compares what it prints with what the README shows. It starts in the package's folder.
set -eu

package=$PWD
project=$(mktemp -d)
trap 'rm -rf "$project"' EXIT

# Prints the README's code block number $2 in the language $1.
block() {
  awk -v start='```'"$1" -v wanted="$2" \
    'inside && $0 == "```" { exit } inside; $0 == start && ++seen == wanted { inside = 1 }' \
    "$package/README.md"
}

cd "$project"
stet new trip tool empty
cd trip
stet add "$package" routing/odds

for example in 1 2 3; do
  block stet "$example" > src/main.stet
  block text "$example" > expected.txt
  test -s expected.txt
  stet run src/main.stet > printed.txt
  diff -u expected.txt printed.txt
done
