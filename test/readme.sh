#!/bin/sh
# Runs the example in README.md as a user would, in a new project that adds this package, and
# compares what it prints with what the README shows. It starts in the package's folder.
set -eu

package=$PWD
project=$(mktemp -d)
trap 'rm -rf "$project"' EXIT

# Prints the README's first code block in the language $1.
block() {
  awk -v start='```'"$1" 'inside && $0 == "```" { exit } inside; $0 == start { inside = 1 }' \
    "$package/README.md"
}

cd "$project"
mkdir src
head -n 1 "$package/package.stet" > package.stet
block stet > src/main.stet
block text > expected.txt
test -s expected.txt

stet add "$package" routing/odds
stet run src/main.stet > printed.txt
diff -u expected.txt printed.txt
