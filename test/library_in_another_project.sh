#!/bin/sh
# Adds the library to a new project, as README.md says to, and compares its answers with those of
# the built program, $PROGRAM.
set -eu
library=$(cd "$(dirname "$0")/.." && pwd)
scratch=$(mktemp -d)
trap 'rm -r "$scratch"' EXIT

cd "$scratch"
stet new caller tool empty
cd caller
stet add "$library" survey/site_designation

# This folder has the inputs, and the command's answers for them.
mkdir src/files
cd src/files
cp "$library/example/project.json" "$library/example/squares.csv" "$library/example/report.txt" .
"$PROGRAM" --json project.json squares.csv > report.json
"$PROGRAM" --halos project.json squares.csv > halos.txt

# Three sites in a row, which have two links.
sed 's/edges_and_corners/edges/' project.json > edges.json
head -n 1 squares.csv > row.csv
printf '%s,0,90,3,0,0,0,0,0,\n' 0 2 4 >> row.csv
"$PROGRAM" edges.json row.csv > row.txt
"$PROGRAM" --json edges.json row.csv > row.json

# A register that has only the second of the example's two sites.
printf 'code,name,east,north\nS7,Cerro,5,1\n' > register.csv
with_register() { "$PROGRAM" "$@" --register register.csv project.json squares.csv; }
with_register > coded.txt
with_register --json > coded.json
with_register --sites > sites.csv
with_register --halos > coded_halos.txt
cd ../..

sed -n '/^```stet$/,/^```$/p' "$library/README.md" | grep -v '^```' > src/readme.stet
cat > src/readme.tests <<'END'
import survey/site_designation {
  Register, read_register, read_survey, render_json, render_sites, render_text,
}

const files = embed "files/"

fn file(name: Str) -> Text {
  (_, contents) = files.first_where(entry => entry.0 == name) else panic("the script made the file")
  contents.utf8_lossy()
}

const survey = read_survey(file("squares.csv"), Project.from_json(file("project.json")))
const found = designate(survey)
const register = read_register(file("register.csv"))

test "the README's example finds its site" { expect count_sites(file("project.json")) == 1 }

test "a caller gets the same reports as the command" {
  expect render_text(found, survey) == file("report.txt")
  expect render_json(found, survey) == file("report.json")
}

test "a caller gets every link, and each cluster's doubts" {
  row = read_survey(file("row.csv"), Project.from_json(file("edges.json")))
  linked = designate(row)
  expect linked.links.map(link => "{link.first} {link.second}") == ["0 1", "1 2"]
  expect linked.clusters.all(site => site.doubtful.is_empty() and site.sites_without_doubtful == 1)
  expect render_text(linked, row) == file("row.txt")
  expect render_json(linked, row) == file("row.json")
}

test "a caller gets the same register, and the same codes in the reports" {
  expect render_text(found, survey, register) == file("coded.txt")
  expect render_json(found, survey, register) == file("coded.json")
  expect render_sites(found, survey, register) == file("sites.csv")
  expect register.updated(found.clusters).site_codes(found.clusters) == [8, 7, none, none]
  expect read_register(render_sites(found, survey, Register {})).codes.keys() == [1, 2]
}

test "a caller gets the same halos, with or without a register" {
  expect render_text(found, survey, with_halos: true) == file("halos.txt")
  expect render_text(found, survey, register, with_halos: true) == file("coded_halos.txt")
}
END
stet test src/readme.tests
