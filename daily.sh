#!/bin/sh
# The daily routine in README.md. It works on the files in the current folder, with the
# out/designate that's beside this script.
set -eu
export LC_ALL=C CDPATH=
program=$(cd "$(dirname "$0")" && pwd)/out/designate

advice='Nothing was changed. See "If the routine refuses" in README.md.'

refuse() {
  printf 'daily.sh: %s\n' "$1" >&2
  exit 1
}

# Only one run can make the lock. Its work is inside, so if someone takes it for dead and removes
# the lock, it has nothing left to put in place.
mkdir register.lock || refuse "Another run is under way in this folder, or one was killed.
Wait for it. If you're sure that none is running: rm -r register.lock
$advice"
work=register.lock/$$
trap 'rm -rf "$work"; rmdir register.lock' EXIT
trap 'exit 1' HUP INT TERM
mkdir "$work"

# The register is replaced by a new file, which its other names wouldn't follow.
links=$(find register.csv -type l -o -links +1)
[ -z "$links" ] ||
  refuse "register.csv is a symbolic link, or has another hard link. Keep one register in one folder.
$advice"

# The run works on its own copies of the files, so they can't change once they've been checked.
cp project.json squares.csv register.csv "$work"

designate() (cd "$work" && "$program" "$@")

# In a survey with no squares, --sites issues nothing. It only puts a register in its own form,
# however a spreadsheet saved it.
echo east,north,visibility,walls > "$work/blank.csv"
cat > "$work/blank.json" <<'JSON'
{ "square_side_metres": 1, "periods": [], "styles": [], "criteria": {
  "neighbors": "edges", "core_density": 1, "min_visibility": 0, "site_min_squares": 1,
  "site_min_sherds": 0, "scatter_min_finds": 1, "period_min_sherds": 1, "max_gap_squares": 1 } }
JSON

# Prints a line such as `S1 (9,0) FILE` for each code in a register that's in the work folder.
list_codes() {
  [ -s "$work/$1" ] || return 0
  designate --sites --register "$1" blank.json blank.csv > "$work/rows" ||
    refuse "$1 can't be read. $advice"

  # A name may have commas, so the datum is counted from the end.
  awk -F, -v file="$1" 'NR > 1 { print $1, "(" $(NF - 11) "," $(NF - 10) ")", file }' "$work/rows"
}

# Every copy is read, since the newest may be damaged, or from an older version of this routine.
newest=0
d='[0-9]'
for copy in register-$d$d$d$d$d$d$d$d-$d$d$d$d$d$d.csv; do
  [ -e "$copy" ] || continue
  cp "$copy" "$work"
  list_codes "$copy"
  newest=$copy
done > "$work/issued"
list_codes register.csv > "$work/kept"

report=report.txt
[ -f "$report" ] || report=/dev/null

# The register has to have each copied code, at the same datum. A code that's only in the report,
# as the older routine's last ones are, needs a datum among the squares on the report's next line.
lost=$(awk '
  FILENAME ~ /kept$/ { datum[$1] = $2; next }
  FILENAME ~ /issued$/ { copied[$1]; if (datum[$1] != $2) found_in[$1 " at " $2] = $3; next }
  /^Cluster [0-9]+ \(S[0-9]+\): site$/ {
    code = $3
    gsub(/[():]/, "", code)
    getline squares
    if (code in copied) next
    if (datum[code] == "" || !index(squares, datum[code])) found_in[code] = FILENAME
  }
  END { for (code in found_in) print "  " code ", which is in " found_in[code] }
' "$work/kept" "$work/issued" "$report")
[ -z "$lost" ] || refuse "register.csv lacks these codes, or has moved their datums:
$(echo "$lost" | sort -k 1.4n)
$advice"

designate --sites --register register.csv project.json squares.csv > "$work/updated.csv"
designate --register updated.csv project.json squares.csv > "$work/report.txt"
cp "$work/updated.csv" "$work/copy.csv"

# The new copy's name comes after all the others, even if the clock has gone back.
now=$(date +%Y%m%d%H%M%S)
last=$(echo "$newest" | tr -cd 0-9)
[ "$now" -gt "$last" ] || now=$((last + 1))
new_copy=register-${now%??????}-${now#????????}.csv

cmp -s register.csv "$work/register.csv" || refuse "register.csv changed during the run. Run it again."

# The copy comes first, so that no code is ever in use without being in a copy.
mv "$work/copy.csv" "$new_copy"
mv "$work/updated.csv" register.csv
cp "$work/report.txt" report.txt
