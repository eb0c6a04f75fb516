import ./project { Criteria }
import ./samples { criteria, mapped }

fn outline(survey: Survey) -> List<Text> {
  designate(survey).clusters.map(found => {
    "{found.class.name} {found.squares.map(entry => entry.square.label()).join("")}"
  })
}

test "a survey has sites, scatters and isolated finds" {
  expect outline(mapped(["77.9.W.1.22"]))
    == ["site (0,0)(1,0)", "scatter (3,0)", "site (5,0)", "isolated (7,0)", "scatter (9,0)(10,0)"]
}

test "thin pottery doesn't join two sites, and isn't lost" {
  expect outline(mapped(["772277"])) == ["site (0,0)(1,0)", "site (4,0)(5,0)", "scatter (2,0)(3,0)"]
}

test "an unwalked square doesn't join two sites" {
  expect outline(mapped(["77?77"])) == ["site (0,0)(1,0)", "site (3,0)(4,0)"]
}

test "squares that meet at a corner are one site only if corners count" {
  rows = [".7", "7."]
  expect outline(mapped(rows)) == ["scatter (0,0)", "scatter (1,1)"]
  expect outline(mapped(rows, Criteria { ..criteria, neighbors: :edges_and_corners }))
    == ["site (0,0)(1,1)"]
}

test "a survey with no finds has no clusters" {
  expect outline(mapped([])).is_empty() and outline(mapped([".~?"])).is_empty()
}
