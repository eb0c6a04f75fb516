#!/bin/sh
# Adds the library to a new project, as README.md says to, and calls it from there.
set -eu
library=$(cd "$(dirname "$0")/.." && pwd)
scratch=$(mktemp -d)
trap 'rm -r "$scratch"' EXIT

cd "$scratch"
stet new caller tool empty
cd caller
stet add "$library" survey/site_designation

cp "$library"/example/* src/
"$PROGRAM" --json src/project.json src/squares.csv > src/report.json

# Three sites in a row, which have two links.
sed 's/edges_and_corners/edges/' src/project.json > src/edges.json
head -n 1 src/squares.csv > src/row.csv
printf '%s,0,90,3,0,0,0,0,0,\n' 0 2 4 >> src/row.csv
"$PROGRAM" src/edges.json src/row.csv > src/row.txt
"$PROGRAM" --json src/edges.json src/row.csv > src/row.json

# A register that has only the second of the example's two sites.
printf 'code,name,east,north\nS7,Cerro,5,1\n' > src/register.csv
with_register() { "$PROGRAM" "$@" --register src/register.csv src/project.json src/squares.csv; }
with_register > src/coded.txt
with_register --json > src/coded.json
with_register --sites > src/sites.csv

"$PROGRAM" --halos src/project.json src/squares.csv > src/halos.txt
with_register --halos > src/coded_halos.txt

sed -n '/^```stet$/,/^```$/p' "$library/README.md" | grep -v '^```' > src/readme.stet
cat > src/readme.tests <<'END'
const project_file: [u8] = embed "project.json"
const squares_file: [u8] = embed "squares.csv"
const text_file: [u8] = embed "report.txt"
const json_file: [u8] = embed "report.json"
const edges_file: [u8] = embed "edges.json"
const row_file: [u8] = embed "row.csv"
const row_text_file: [u8] = embed "row.txt"
const row_json_file: [u8] = embed "row.json"
const register_file: [u8] = embed "register.csv"
const coded_text_file: [u8] = embed "coded.txt"
const coded_json_file: [u8] = embed "coded.json"
const sites_file: [u8] = embed "sites.csv"
const halos_file: [u8] = embed "halos.txt"
const coded_halos_file: [u8] = embed "coded_halos.txt"

test "the README's example finds its site" { expect count_sites(project_file.utf8_lossy()) == 1 }

test "a caller gets the same reports as the command" {
  survey = site_designation.read_survey(squares_file.utf8_lossy(), Project.from_json(project_file))
  found = designate(survey)
  expect site_designation.render_text(found, survey) == text_file.utf8_lossy()
  expect site_designation.render_json(found, survey) == json_file.utf8_lossy()
}

test "a caller gets every link, and each cluster's doubts" {
  survey = site_designation.read_survey(row_file.utf8_lossy(), Project.from_json(edges_file))
  found = designate(survey)
  expect found.links.map(link => "{link.first} {link.second}") == ["0 1", "1 2"]
  expect found.clusters.all(site => site.doubtful.is_empty() and site.sites_without_doubtful == 1)
  expect site_designation.render_text(found, survey) == row_text_file.utf8_lossy()
  expect site_designation.render_json(found, survey) == row_json_file.utf8_lossy()
}

test "a caller gets the same register, and the same codes in the reports" {
  survey = site_designation.read_survey(squares_file.utf8_lossy(), Project.from_json(project_file))
  found = designate(survey)
  register = site_designation.read_register(register_file.utf8_lossy())
  expect site_designation.render_text(found, survey, register) == coded_text_file.utf8_lossy()
  expect site_designation.render_json(found, survey, register) == coded_json_file.utf8_lossy()
  expect site_designation.render_sites(found, survey, register) == sites_file.utf8_lossy()
  expect register.updated(found.clusters).site_codes(found.clusters) == [8, 7, none, none]

  started = site_designation.render_sites(found, survey, site_designation.Register {})
  expect site_designation.read_register(started).codes.keys() == [1, 2]
}

test "a caller gets the same halos, with or without a register" {
  survey = site_designation.read_survey(squares_file.utf8_lossy(), Project.from_json(project_file))
  found = designate(survey)
  register = site_designation.read_register(register_file.utf8_lossy())
  expect site_designation.render_text(found, survey, with_halos: true) == halos_file.utf8_lossy()
  expect site_designation.render_text(found, survey, register, with_halos: true)
    == coded_halos_file.utf8_lossy()
}
END
stet test src/readme.tests
