import ./samples { spellings }

const example: [u8] = embed "../example/project.json"

fn outcome(source: [u8]) -> Text {
  _ = Project.from_json(source) catch e { return "{e}" }
  "accepted"
}

// The message that the example gets after one edit.
fn refusal(before: Str, after: Str) -> Text { outcome(example.replace(before, after)) }

test "reads a project" {
  project = Project.from_json(example)
  expect project.square_side_metres == 20 and project.criteria.neighbors == :edges_and_corners
  expect project.periods[0].years.from == -200 and project.styles[4].years is none
}

test "a project needn't let walls make a site, but has to give its other criteria" {
  expect refusal(`"site_min_walls": 2,`, "") == "accepted"
  expect refusal(`"site_min_sherds": 30,`, "") == `"criteria.site_min_sherds": is needed`
  expect refusal("site_min_walls", "site_min_wall")
    == `"criteria": line 9: site_min_wall isn't allowed here. Did you mean site_min_walls?`
}

test "refuses numbers that are out of range" {
  expect refusal(`"square_side_metres": 20`, `"square_side_metres": 0`)
    == `"square_side_metres": must be 1 to 100000`
  expect refusal(`"period_min_sherds": 3`, `"period_min_sherds": 0`)
    == `"criteria.period_min_sherds": must be at least 1`
}

test "a chain's limit is from 1 to 100" {
  expect refusal(`"max_gap_squares": 2`, "\"max_gap_squares\": {each(0, 101)}")
    == `"criteria.max_gap_squares": must be 1 to 100`
}

test "periods can't overlap even if they're far apart in the list" {
  expect refusal(`"from": -200, "to": 600`, `"from": 1500, "to": 1600`)
    == `"periods": periods can't overlap`
}

test "refuses a chronology that contradicts itself" {
  expect refusal(`"from": -100, "to": 400`, `"from": 400, "to": -100`)
    == "\"styles[0].years\": `from` has to be earlier than `to`"
  expect refusal(`"from": 600`, `"from": 599`) == `"periods": periods can't overlap`
  expect refusal("Late Horizon", "Middle Horizon")
    == `"periods": each period needs a name of its own`
  expect refusal("Inca", "Wari") == `"styles": each style needs a name of its own`
  expect refusal("Inca", " ") == `"styles": each style needs a name of its own`
}

test "a trailing space doesn't make a period's name its own" {
  expect refusal("Late Horizon", "Middle Horizon ")
    == `"periods": each period needs a name of its own`
}

test "two periods or two styles can't share a name, however it's typed" {
  (kind, first, second) =
    each(("period", `"Middle Horizon"`, `"Late Horizon"`), ("style", `"Wari"`, `"Inca"`))
  source = example
    .replace("Chimú", "Moche")
    .replace(first, json.encode(each(spellings())))
    .replace(second, json.encode(each(spellings())))
  expect outcome(source) == "\"{kind}s\": each {kind} needs a name of its own"
}

test "no criterion has a default" {
  name = each(
    "square_side_metres",
    "neighbors",
    "core_density",
    "min_visibility",
    "site_min_squares",
    "site_min_sherds",
    "scatter_min_finds",
    "period_min_sherds",
    "max_gap_squares",
  )
  text = example.utf8_lossy()
  lines = text.lines().filter(line => not line.contains(name)).map(line => line.trim())
  expect outcome(lines.join("").replace(`,}`, `}`)).ends_with("{name}\": is needed")
}

test "walls make no site unless the project says how many" {
  project = Project.from_json(example.replace(`"site_min_walls": 2,`, ""))
  expect project.criteria.site_min_walls is none
}
