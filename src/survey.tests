import ./project { Criteria }
import ./samples { at, criteria, project_with, survey_of, walked }

test "density is per hectare of visible ground, rounded down" {
  expect adjusted_density(10, 100, 20) == 250
  expect adjusted_density(10, 25, 20) == 1000
  expect adjusted_density(1, 30, 20) == 83
  expect adjusted_density(1_000_000_000, 1, 1) == 1_000_000_000_000_000
  expect adjusted_density(1, 100, 100_000) == 0
}

test "a square is core from the project's density up, or with a wall" {
  project = project_with(criteria)
  expect walked(at(0, 0), 5).is_core(project) and not walked(at(0, 0), 4).is_core(project)
  expect walked(at(0, 0), 4, 80).is_core(project) and not walked(at(0, 0), 4, 81).is_core(project)
  expect walked(at(0, 0), 0, 0, walls: 1).is_core(project)
}

test "a core square is doubtful if it has no wall, and too few sherds for the minimum visibility" {
  project = project_with(Criteria { ..criteria, min_visibility: 40 })
  expect walked(at(0, 0), 1, each(1, 20)).is_doubtful(project)
  expect not walked(at(0, 0), 1, 21).is_doubtful(project)  // It's thin.
  expect not walked(at(0, 0), 1, 5, walls: 1).is_doubtful(project)
  expect not walked(at(0, 0), 0, 0).is_doubtful(project)
}

test "a square that would just reach the density isn't doubtful" {
  min_visibility = each(0..=100)
  project = project_with(Criteria { ..criteria, min_visibility })
  expect walked(at(0, 0), 2, 1).is_doubtful(project) == (min_visibility > 40)
}

test "an empty square is resolved only if enough of it was seen" {
  survey = survey_of([walked(at(0, 0), 0, 20), walked(at(1, 0), 0, 19), walked(at(2, 0), 1, 19)])
  expect not survey.is_unresolved(at(0, 0)) and survey.is_unresolved(at(1, 0))
  expect not survey.is_unresolved(at(2, 0))  // It's core already.
  expect survey.is_unresolved(at(3, 0))
}

test "a square with no ground in view is unresolved, whatever the project accepts" {
  survey = survey_of([walked(at(0, 0), 0, 0)], Criteria { ..criteria, min_visibility: 0 })
  expect survey.is_unresolved(at(0, 0))
}

test "refuses a record that can't be right" {
  var survey = survey_of([walked(at(0, 0), 1)])
  next = walked(at(1, 0), 1)
  expect survey.record(walked(at(0, 0), 2)) fails :repeated
  expect survey.record(walked(at(Int.max_value(), 0), 2)) fails :out_of_range
  expect survey.record(Walked { ..next, sherds: [1] }) fails :wrong_style_count
  expect survey.record(Walked { ..next, sherds: [1_000_000_000, 1] }) fails :too_many_sherds
  expect survey.record(Walked { ..next, visibility: 0 }) fails :unseen_sherds
  expect survey.walked.values() == [walked(at(0, 0), 1)]
}
