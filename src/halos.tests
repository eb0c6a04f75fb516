import ./designation { designate }
import ./project { Criteria }
import ./samples { criteria, mapped }

// Each halo on a map, as its site's number, its squares and its sherds.
fn halos_on(rows: [Str], neighbors: Neighbors = :edges) -> List<Text> {
  survey = mapped(rows, Criteria { ..criteria, neighbors })
  halos = find_halos(designate(survey).clusters, survey.project)
  halos.map((site, halo) => {
    squares = halo.squares.map(square => square.label()).join(" ")
    "{site + 1}: {squares}, {halo.pottery.sum(lot => lot.sherds)}"
  })
}

test "a halo has the whole of each scatter and isolated find that touches the site" {
  expect halos_on(["1W2341.1"]) == ["1: (0,0) (2,0) (3,0) (4,0) (5,0), 11"]
}

test "its squares are in the grid's order, and not cluster by cluster" {
  expect halos_on(["1.2", "3W4"]) == ["1: (0,0) (2,0) (0,1) (2,1), 10"]
}

test "a cluster that touches a site in many places is counted once" {
  expect halos_on(["111", "1WW"], each(Neighbors.all)) == ["1: (0,0) (0,1) (1,1) (2,1), 4"]
}

test "a corner touches only if the project says so" {
  expect halos_on([".1", "W."], :edges).is_empty()
  expect halos_on([".1", "W."], :edges_and_corners) == ["1: (1,1), 1"]
}

test "only a site has a halo, and it doesn't cross unwalked ground" {
  expect halos_on(["191.W?1"]).is_empty()
}

test "a cluster that touches several sites is in no halo" {
  expect halos_on(["2W111W3"]) == ["1: (0,0), 2", "2: (6,0), 3"]
  expect halos_on([".W.", "W1W"]).is_empty()
}

test "a core cluster that isn't a site neither takes a halo away nor carries it on" {
  expect halos_on(["W192"]) == ["1: (1,0), 1"]
}
