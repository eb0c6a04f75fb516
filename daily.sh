#!/bin/sh
# The daily routine in README.md. It works on the files in the current folder, with the
# out/designate that's beside this script.
set -eu
export LC_ALL=C CDPATH=
program=$(cd "$(dirname "$0")" && pwd)/out/designate

# A run's work is inside the lock. So if someone takes the run for dead and removes the lock, it has
# nothing left to put in place.
work=register.lock/$$

advice='Nothing was changed. See "If the routine refuses" in README.md.'

main() {
  take_lock
  refuse_a_linked_register
  snapshot_inputs
  refuse_lost_codes
  update_register_and_report
  put_results_in_place
}

refuse() {
  printf 'daily.sh: %s\n' "$1" >&2
  exit 1
}

designate() (cd "$work" && "$program" "$@")

# Only one run can make the folder.
take_lock() {
  mkdir register.lock || refuse "Another run is under way in this folder, or one was killed.
Wait for it. If you're sure that none is running: rm -r register.lock
$advice"
  trap 'rm -rf "$work"; rmdir register.lock' EXIT
  trap 'exit 1' HUP INT TERM
  mkdir "$work"
}

# The register is replaced by a new file, which its other names wouldn't follow.
refuse_a_linked_register() {
  links=$(find register.csv -type l -o -links +1)
  [ -z "$links" ] ||
    refuse "register.csv is a symbolic link, or has another hard link. Keep one register in one folder.
$advice"
}

# The run reads these from its work folder, so they can't change once they've been checked.
snapshot_inputs() {
  cp project.json squares.csv register.csv "$work"
}

# The register has to have every code that's in a dated copy, or in the last report.
refuse_lost_codes() {
  write_blank_survey
  list_copied_codes > "$work/copied"
  list_codes register.csv > "$work/kept"
  list_unmatched_report_codes > "$work/unmatched"

  lost=$(lost_copied_codes && lost_report_codes)
  [ -z "$lost" ] || refuse "register.csv lacks these codes, or has moved their datums:
$(echo "$lost" | sort -k 1.4n)
$advice"
}

# In a survey with no squares, --sites issues nothing. It only puts a register in the program's own
# form, however a spreadsheet saved it.
write_blank_survey() {
  echo east,north,visibility,walls > "$work/blank.csv"
  echo '{ "square_side_metres": 1, "periods": [], "styles": [], "criteria": {
    "neighbors": "edges", "core_density": 1, "min_visibility": 0, "site_min_squares": 1,
    "site_min_sherds": 0, "scatter_min_finds": 1, "period_min_sherds": 1, "max_gap_squares": 1
  } }' > "$work/blank.json"
}

# Every dated copy is read, oldest first, since the newest may have been cut short or have lost a
# code. This also sets $newest_copy.
list_copied_codes() {
  newest_copy=
  d='[0-9]'
  for copy in register-$d$d$d$d$d$d$d$d-$d$d$d$d$d$d.csv; do
    [ -e "$copy" ] || continue
    cp "$copy" "$work"
    list_codes "$copy"
    newest_copy=$copy
  done
}

# Prints a line such as `S1 (9,0) FILE` for each code in a register that's in the work folder.
#
# This relies on `render` in src/register_sheet.stet. The code comes first. A name may have commas,
# and no later cell does, so the datum's columns are counted from the end.
list_codes() {
  [ -s "$work/$1" ] || return 0
  designate --sites --register "$1" blank.json blank.csv > "$work/rows" ||
    refuse "$1 can't be read. $advice"

  awk -F, -v file="$1" '
    NR == 1 {
      for (column = 1; column <= NF; column++) {
        if ($column == "east") after_east = NF - column
        if ($column == "north") after_north = NF - column
      }
      next
    }
    { print $1, "(" $(NF - after_east) "," $(NF - after_north) ")", file }
  ' "$work/rows"
}

# Prints each code in report.txt that the register doesn't have at that site. The report doesn't say
# which square is a site's datum, so any of them will do.
#
# This relies on `render` in src/text_report.stet. A site's title is like `Cluster 2 (S1): site`,
# and the next line lists its squares.
list_unmatched_report_codes() {
  [ -f report.txt ] || return 0
  awk '
    FILENAME == ARGV[1] { datum[$1] = $2; next }
    /^Cluster [0-9]+ \(S[0-9]+\): site$/ {
      code = $3
      gsub(/[():]/, "", code)
      getline squares
      if (datum[code] == "" || !index(squares, datum[code])) print code
    }
  ' "$work/kept" report.txt
}

# A copied code has to have the same datum in the register. The newest copy that has it is named.
lost_copied_codes() {
  awk '
    FILENAME == ARGV[1] { datum[$1] = $2; next }
    datum[$1] != $2 { found_in[$1 " at " $2] = $3 }
    END { for (code in found_in) print "  " code ", which is in " found_in[code] }
  ' "$work/kept" "$work/copied"
}

# The report only counts for a code that's in no copy. There are such codes if a copy was lost, or
# if the register was updated without this script.
lost_report_codes() {
  [ -s "$work/unmatched" ] || return 0
  awk '
    FILENAME == ARGV[1] { lost[$1]; next }
    { delete lost[$1] }
    END { for (code in lost) print "  " code ", which is in report.txt" }
  ' "$work/unmatched" "$work/copied"
}

update_register_and_report() {
  designate --sites --register register.csv project.json squares.csv > "$work/updated.csv"
  designate --register updated.csv project.json squares.csv > "$work/report.txt"
}

put_results_in_place() {
  cp "$work/updated.csv" "$work/copy.csv"
  name_new_copy
  cmp -s register.csv "$work/register.csv" ||
    refuse "register.csv changed during the run. Run it again."

  # The copy comes first, so that no code is ever in use without being in a copy.
  mv "$work/copy.csv" "$new_copy"
  mv "$work/updated.csv" register.csv
  cp "$work/report.txt" report.txt
}

# Sets $new_copy to a name that comes after all the others, even if the clock has gone back.
name_new_copy() {
  now=$(date +%Y%m%d%H%M%S)
  last=$(echo "${newest_copy:-0}" | tr -cd 0-9)
  [ "$now" -gt "$last" ] || now=$((last + 1))
  new_copy=register-${now%??????}-${now#????????}.csv
}

main
