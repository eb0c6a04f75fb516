#!/bin/sh
# The daily routine in README.md. It works on the files in the current folder, with the
# out/designate that's beside this script.
set -eu
program=$(cd "$(dirname "$0")" && pwd)/out/designate

"$program" --sites --register register.csv project.json squares.csv > register.new
cp register.csv "register-$(date +%Y%m%d-%H%M%S).csv"
mv register.new register.csv
"$program" --register register.csv project.json squares.csv > report.txt
