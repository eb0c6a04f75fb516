#!/bin/sh
# Adds the library to a new project, as README.md says to, and calls it from there.
set -eu
library=$(cd "$(dirname "$0")/.." && pwd)
scratch=$(mktemp -d)
trap 'rm -r "$scratch"' EXIT

cd "$scratch"
stet new caller tool empty
cd caller
stet add "$library" survey/site_designation

cp "$library"/example/* src/
"$PROGRAM" --json src/project.json src/squares.csv > src/report.json

# Three sites in a row, which have two links.
sed 's/edges_and_corners/edges/' src/project.json > src/edges.json
head -n 1 src/squares.csv > src/row.csv
printf '%s,0,90,3,0,0,0,0,0,\n' 0 2 4 >> src/row.csv
"$PROGRAM" src/edges.json src/row.csv > src/row.txt
"$PROGRAM" --json src/edges.json src/row.csv > src/row.json

sed -n '/^```stet$/,/^```$/p' "$library/README.md" | grep -v '^```' > src/readme.stet
cat > src/readme.tests <<'END'
const project_file: [u8] = embed "project.json"
const squares_file: [u8] = embed "squares.csv"
const text_file: [u8] = embed "report.txt"
const json_file: [u8] = embed "report.json"
const edges_file: [u8] = embed "edges.json"
const row_file: [u8] = embed "row.csv"
const row_text_file: [u8] = embed "row.txt"
const row_json_file: [u8] = embed "row.json"

test "the README's example finds its site" { expect count_sites(project_file.utf8_lossy()) == 1 }

test "a caller gets the same reports as the command" {
  survey = site_designation.read_survey(squares_file.utf8_lossy(), Project.from_json(project_file))
  found = designate(survey)
  expect site_designation.render_text(found, survey) == text_file.utf8_lossy()
  expect site_designation.render_json(found, survey) == json_file.utf8_lossy()
}

test "a caller gets every link, and each cluster's doubts" {
  survey = site_designation.read_survey(row_file.utf8_lossy(), Project.from_json(edges_file))
  found = designate(survey)
  expect found.links.map(link => "{link.first} {link.second}") == ["0 1", "1 2"]
  expect found.clusters.all(site => site.doubtful.is_empty() and site.sites_without_doubtful == 1)
  expect site_designation.render_text(found, survey) == row_text_file.utf8_lossy()
  expect site_designation.render_json(found, survey) == row_json_file.utf8_lossy()
}
END
stet test src/readme.tests
