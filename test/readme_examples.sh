#!/bin/sh
# Follows README.md's first run and its daily routine, and compares what they print with the page.
set -eu
project=$(cd "$(dirname "$0")/.." && pwd)

# This folder stands for a fresh checkout, and the built program, $PROGRAM, for its release.
cp -R "$project/daily.sh" "$project/example" .
stet() {
  [ "$*" = 'release -o out/designate' ]
  mkdir out
  ln -s "$PROGRAM" out/designate
}

# `block sh 2` prints the README's second block of shell.
block() {
  awk -v kind="$1" -v wanted="$2" '
    /^```/ { on = substr($0, 4) == kind && ++seen == wanted; next }
    on
  ' "$project/README.md"
}

follow() { eval "$(block sh "$1")"; }
shows() { [ "$(block text "$1")" = "$(cat)" ]; }

# The page leaves out the middle of the first report.
follow 1 > printed
awk '/^Cluster 2/ { print "...\n"; skip = 1 } /^Sites/ { skip = 0 } !skip' printed | shows 1

follow 2
follow 3 > printed
shows 2 < printed
grep -q '^Cluster 1 (S1): site' report.txt

# The next day's site is further south, so it takes the first one's number, but not its code.
follow 4 > printed
shows 3 < printed
grep -q '^Cluster 1 (S3): site' report.txt
grep -q '^Cluster 2 (S1): site' report.txt

# Neither starting again nor a mistake in the sheet harms the register.
cp register.csv expected
echo 'a mistake' >> squares.csv
if (cd .. && sh -c "$(block sh 2)") || sh ../daily.sh; then exit 1; fi
cmp expected register.csv
