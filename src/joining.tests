import ./samples { at, survey_of, walked }

fn groups_of(squares: [Square], rule: Neighbors) -> List<Text> {
  survey = survey_of(squares.map(square => walked(square, 1)))
  join(survey.walked, rule).map(group => group.map(entry => entry.square.label()).join(""))
}

test "a corner joins squares only if the project says so" {
  squares = [at(1, 1), at(0, 0), at(3, 1)]
  expect groups_of(squares, :edges) == ["(0,0)", "(1,1)", "(3,1)"]
  expect groups_of(squares, :edges_and_corners) == ["(0,0)(1,1)", "(3,1)"]
}

test "the arms of a horseshoe are one group" {
  squares = [at(0, 0), at(2, 0), at(0, 1), at(2, 1), at(1, 1)]
  expect groups_of(squares, :edges) == ["(0,0)(0,1)(1,1)(2,1)(2,0)"]
}

test "no squares make no groups" { expect groups_of([], :edges).is_empty() }
