#!/bin/sh
# Adds the library to a new project, as README.md says to, and calls it from there.
set -eu
library=$(cd "$(dirname "$0")/.." && pwd)
scratch=$(mktemp -d)
trap 'rm -r "$scratch"' EXIT

cd "$scratch"
stet new caller tool empty
cd caller
stet add "$library" survey/site_designation

cp "$library"/example/* src/
"$PROGRAM" --json src/project.json src/squares.csv > src/report.json
sed -n '/^```stet$/,/^```$/p' "$library/README.md" | grep -v '^```' > src/readme.stet
cat > src/readme.tests <<'END'
const project_file: [u8] = embed "project.json"
const squares_file: [u8] = embed "squares.csv"
const text_file: [u8] = embed "report.txt"
const json_file: [u8] = embed "report.json"

test "the README's example finds its site" { expect count_sites(project_file.utf8_lossy()) == 1 }

test "a caller gets the same reports as the command" {
  survey = site_designation.read_survey(squares_file.utf8_lossy(), Project.from_json(project_file))
  found = designate(survey)
  expect site_designation.render_text(found, survey) == text_file.utf8_lossy()
  expect site_designation.render_json(found, survey) == json_file.utf8_lossy()
}
END
stet test src/readme.tests
