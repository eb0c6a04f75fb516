import ./designation { designate }
import ./samples { at, mapped, register_of }

// The standing of S1 at (0,0), S2 at (1,0) and so on, along a map of one row.
fn standings(map: Str) -> List<Standing> {
  survey = mapped([map])
  register = register_of(List.filled_by(map.size, east => (Code(east + 1), at(east, 0))))
  tabulate(designate(survey), survey, register).map(row => row.standing)
}

test "a datum outside every site has its own square's status" {
  // The last square was barely seen, but it's core, so it isn't obscured.
  ground: List<Ground> = [:unwalked, :obscured, :scatter, :isolated, :empty, :isolated]
  expect standings("?~91.*") == ground.map(kind => Standing.outside(kind))
}

test "codes are merged only for as long as they share a site" {
  expect standings("W*W") is [:site(_), :merged_into(1), :merged_into(1)]
  expect standings("W1W") is [:site(_), :outside(:isolated), :site(_)]
}

test "a site can join one whose code is issued in the same table" {
  survey = mapped(["W?W?W"])
  rows = tabulate(designate(survey), survey, register_of([(9, at(4, 0))]))
  expect rows.map(row => row.code) == [9, 10, 11]
  expect rows[2].cluster == 1
  expect rows[2].standing is :site(figures) and figures.could_join == [9, 10]
}
