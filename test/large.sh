#!/bin/sh
# Solves networks that are too large for a test, which isn't optimized. Each takes a second or two,
# and the limit only leaves room for a slow machine. It starts in the package's folder.
set -eu

built=$(mktemp -d)
trap 'rm -rf "$built"' EXIT

# Runs the program that's named second, with the arguments after that, and expects it to print $1.
prints() {
  expected=$1
  program=$built/$2
  shift 2
  printed=$(timeout 30 "$program" "$@") || { echo "failed or too slow: $*"; exit 1; }
  test "$printed" = "$expected" || { echo "with $*, it printed: $printed"; exit 1; }
}

stet build bench/town.stet -o "$built/town"
prints "chance 0.999000000000000000, for 0.95 1900, for 1 none" town 86400 90000
prints "chance 1.000000000000000000, for 0.95 1900, for 1 94720" town 100000 90000

stet build bench/stations.stet -o "$built/stations"
prints "0-54 hopeless, 55-600 follow(0); 0.900000000000000000; 0-600 hopeless" stations 600
