#!/bin/sh
# Follows README.md's daily routine with the built program, $PROGRAM.
set -eu
project=$(dirname "$0")/..

mkdir out
ln -s "$PROGRAM" out/designate
cp "$project/daily.sh" "$project/example/project.json" "$project/example/squares.csv" .

# Runs the README's first or second block of shell.
follow() {
  sh -c "$(awk -v wanted="$1" '/^```/ { on = /sh$/ && ++seen == wanted; next } on' "$project/README.md")"
}

follow 1
follow 2
grep -q '^Cluster 1 (S1): site' report.txt

# The next day's site is further south, so it takes the first one's number, but not its code.
echo '9,-9,90,2,0,0,0,0,0,' >> squares.csv
follow 2
grep -q '^Cluster 1 (S3): site' report.txt
grep -q '^Cluster 2 (S1): site' report.txt

# Neither starting again nor a mistake in the sheet harms the register.
cp register.csv expected
echo 'a mistake' >> squares.csv
if follow 1 || follow 2; then exit 1; fi
cmp expected register.csv
