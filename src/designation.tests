import random
import ./project { Criteria }
import ./samples { at, criteria, mapped, some_survey, survey_of, walked }

fn outline(survey: Survey) -> List<Text> {
  designate(survey).clusters.map(found => {
    "{found.class.name} {found.squares.map(entry => entry.square.label()).join("")}"
  })
}

test "a survey has sites, scatters and isolated finds" {
  expect outline(mapped(["77.9.W.1.22"]))
    == ["site (0,0)(1,0)", "scatter (3,0)", "site (5,0)", "isolated (7,0)", "scatter (9,0)(10,0)"]
}

test "thin pottery doesn't join two sites, and isn't lost" {
  expect outline(mapped(["772277"])) == ["site (0,0)(1,0)", "site (4,0)(5,0)", "scatter (2,0)(3,0)"]
}

test "an unwalked square doesn't join two sites" {
  expect outline(mapped(["77?77"])) == ["site (0,0)(1,0)", "site (3,0)(4,0)"]
}

test "squares that meet at a corner are one site only if corners count" {
  rows = [".7", "7."]
  expect outline(mapped(rows)) == ["scatter (0,0)", "scatter (1,1)"]
  expect outline(mapped(rows, Criteria { ..criteria, neighbors: :edges_and_corners }))
    == ["site (0,0)(1,1)"]
}

test "a survey with no finds has no clusters" {
  expect outline(mapped([])).is_empty() and outline(mapped([".~?"])).is_empty()
}

test "the order of the records doesn't matter, whatever the criteria" (seed: u64) {
  survey = some_survey(seed)
  var shuffled = survey.walked.values(), rng = random.new(seed)
  rng.shuffle(edit shuffled)
  expect designate(survey_of(shuffled, survey.project.criteria)) == designate(survey)
}

test "a clearer view can lower a density, and so cost a site, even if it shows a few more sherds" {
  glimpsed = [walked(at(0, 0), 9), walked(at(1, 0), 3, visibility: 30)]
  expect outline(survey_of(glimpsed)) == ["site (0,0)(1,0)"]
  expect outline(mapped(["94"])) == ["scatter (0,0)", "scatter (1,0)"]
}

test "sites in a far corner of the grid have unwalked ground beyond it" {
  sign = each(-1, 1)
  edge = sign * 1_000_000_000
  sites = [edge, edge - sign * 2].map(
    east => walked(at(east, edge), 1_000_000_000, 1, walls: 1_000_000_000)
  )
  found = designate(survey_of(sites, Criteria { ..criteria, max_gap_squares: 3 }))
  expect found.links.size == 1 and found.links[0].squares.has(at(edge, edge + sign))
}

// One sherd is too few at this visibility, so `*` is doubtful.
const wary = Criteria { ..criteria, min_visibility: 30 }

fn sites_left(rows: [Str], rules: Criteria = wary) -> List<Int> {
  designate(mapped(rows, rules)).clusters.map(found => found.sites_without_doubtful)
}

test "without its doubtful squares, each piece of a site is judged on its own finds" {
  expect sites_left(["W*W*66"]) == [3]
  expect sites_left(["W*65*9"]) == [1]
  expect sites_left(["9*9"]) == [0]
  expect sites_left(["65*"]) == [0]
  expect sites_left(["************"]) == [0]
  expect sites_left(["W*66*W"], Criteria { ..wary, site_min_walls: none }) == [1]
}

test "a site with no doubtful squares counts as one, and any other cluster as none" {
  expect sites_left(["W.9.9*.*.4444"]) == [1, 0, 0, 0, 0]
}

test "the rest of a site is joined by the project's neighbor rule" {
  expect sites_left([".W", "W*"]) == [2]
  expect sites_left([".W", "W*"], Criteria { ..wary, neighbors: :edges_and_corners }) == [1]
  expect sites_left(["555", "W*W"]) == [1]
}

test "doubtful squares are in the grid's order, and not the order they were joined in" {
  expect designate(mapped(["*7*", "7.*"], wary)).clusters[0].doubtful
    == [at(2, 0), at(0, 1), at(2, 1)]
}
