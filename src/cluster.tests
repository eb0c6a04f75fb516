import ./samples { at, criteria, mapped, survey_of, walked }

test "a site needs both its squares and its sherds" {
  expect classify(true, 2, 12, 0, criteria) == :site
  expect classify(true, 1, 500, 0, criteria) == :scatter
  expect classify(true, 9, 11, 0, criteria) == :scatter
}

test "walls make a site with no pottery, if the project lets them" {
  expect classify(true, 1, 0, 2, criteria) == :site
  expect classify(true, 1, 0, 1, criteria) == :isolated
  expect classify(true, 1, 0, 50, Criteria { ..criteria, site_min_walls: none }) == :scatter
}

test "a thin cluster is never a site" { expect classify(false, 900, 900, 0, criteria) == :scatter }

test "sherds and walls both count toward a scatter" {
  expect classify(true, 1, 3, 1, criteria) == :scatter
  expect classify(true, 1, 3, 0, criteria) == :isolated
}

test "a cluster has its squares' raw counts, and dates them together" {
  first = Walked { square: at(0, 0), visibility: 50, walls: 1, sherds: [2, 4] }
  second = Walked { square: at(1, 0), visibility: 100, walls: 0, sherds: [1, 6] }
  cluster = Cluster([first, second], true, survey_of([first, second]))
  expect cluster.class == :site and cluster.sherds == 13 and cluster.walls == 1
  expect cluster.pottery.map(lot => "{lot.style.name} {lot.sherds}") == ["fine 3", "wide 10"]
  expect cluster.periods.map(found => "{found.period} {found.status.name}")
    == ["early confirmed", "late possible"]
}

test "poor visibility raises a density, but not the sherds that make a site or confirm a period" {
  squares = [walked(at(0, 0), 1, visibility: 1), walked(at(1, 0), 1, visibility: 1)]
  cluster = Cluster(squares, true, survey_of(squares))
  expect cluster.class == :isolated and cluster.periods[0].status == :possible
}

test "a cluster lists the unwalked and overgrown squares beside it, and not the empty ones" {
  survey = mapped([
    "?.?.",
    "~77.",
  ])
  cluster = Cluster([walked(at(1, 0), 7), walked(at(2, 0), 7)], true, survey)
  expect cluster.unresolved == [at(1, -1), at(2, -1), at(0, 0), at(2, 1)]
}

test "a cluster with empty ground all around it has nothing unresolved" {
  expect Cluster([walked(at(1, 1), 7)], true, mapped(["?.?", ".7.", "?.?"])).unresolved.is_empty()
}

test "an obscured square with too few sherds to be core is unresolved itself" {
  obscured = walked(at(0, 0), 1, visibility: 25)
  survey = survey_of([obscured], Criteria { ..criteria, min_visibility: 50 })
  expect Cluster([obscured], false, survey).unresolved.has(at(0, 0))
}
