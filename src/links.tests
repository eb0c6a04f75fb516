import ./designation { designate }
import ./project { Criteria }
import ./samples { at, criteria, mapped, survey_of, walked }

// Empty rows are added above and below, so that no chain can go around. The map starts at (0,1).
fn links_in(rows: [Str], rules: Criteria = criteria) -> List<Text> {
  border = ".".repeat(rows[0].size)
  designate(mapped([border[..]] + rows + [border[..]], rules)).links.map(link => {
    squares = link.squares.map(square => square.label()).join("")
    "{link.first}-{link.second} by {link.fewest_squares}: {squares}"
  })
}

test "an unwalked or overgrown square could join two sites, and an empty or thin one couldn't" {
  expect links_in(["W?W"]) == ["0-1 by 1: (1,1)"]
  expect links_in(["W~W"]) == ["0-1 by 1: (1,1)"]
  expect links_in(["W.W"]).is_empty() and links_in(["W?1?W"]).is_empty()
}

test "a chain can be as long as the project's limit" {
  expect links_in(["W??W"]) == ["0-1 by 2: (1,1)(2,1)"]
  expect links_in(["W???W"]).is_empty()
  expect links_in(["W???W"], Criteria { ..criteria, max_gap_squares: 3 })
    == ["0-1 by 3: (1,1)(2,1)(3,1)"]
}

// test/limits.py tries every limit, on the built program.
test "a limit allows a chain of just that length" {
  limit = each(1, 4, 5, 17, 100)
  rules = Criteria { ..criteria, max_gap_squares: limit }
  squares = List.filled_by(limit, index => "({index + 1},1)").join("")
  expect links_in(["W{"?".repeat(limit)}W"], rules) == ["0-1 by {limit}: {squares}"]
  expect links_in(["W{"?".repeat(limit + 1)}W"], rules).is_empty()
}

test "in open ground, the longest chains may take any direct route" {
  sites = [walked(at(-30, -20), 0, walls: 2), walked(at(30, 21), 0, walls: 2)]
  links = designate(survey_of(sites, Criteria { ..criteria, max_gap_squares: 100 })).links
  rectangle = List.filled_by(61 * 42, index => at(index % 61 - 30, index / 61 - 20))
  between = rectangle[1..rectangle.size - 1]
  expect links == [Link { first: 0, second: 1, fewest_squares: 100, squares: between }]
}

test "a long chain winds through obscured squares and several core scatters" {
  rows = [
    ".W?9~?.",
    ".....9.",
    ".W~?9?.",
  ]
  expect links_in(rows, Criteria { ..criteria, max_gap_squares: 5 }).is_empty()
  expect links_in(rows, Criteria { ..criteria, max_gap_squares: 6 })
    == ["0-3 by 6: (2,1)(3,1)(5,1)(2,3)(4,3)(5,3)"]
}

test "a chain may double back from a dead end, if the limit leaves room" {
  rows = ["..?..", ".W?W."]
  expect links_in(rows) == ["0-1 by 1: (2,1)"]
  expect links_in(rows, Criteria { ..criteria, max_gap_squares: 3 }) == ["0-1 by 1: (2,1)(2,2)"]
}

test "a chain crosses a core scatter of any width" {
  expect links_in(["W?999?W"], Criteria { ..criteria, site_min_sherds: 100 })
    == ["0-2 by 2: (1,1)(5,1)"]
}

test "a chain stops at a third site" {
  expect links_in(["W?W?W"]) == ["0-1 by 1: (1,1)", "1-2 by 1: (3,1)"]
}

test "one square can join three sites" {
  expect links_in([".W.", "W?W"]) == ["0-1 by 1: (1,1)", "0-2 by 1: (1,1)", "1-2 by 1: (1,1)"]
}

test "a longer way round is listed beside the shortest" {
  expect links_in(["W??W", "W.WW", "W?W."]) == ["0-1 by 1: (1,1)(1,3)(2,3)"]
}

test "a site isn't linked to itself, or to a scatter" {
  expect links_in(["WWW", "W?W"]).is_empty() and links_in(["W?9"]).is_empty()
}
