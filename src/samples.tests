// Small surveys for the other modules' tests.
import random
import ./dating { Period, Style, Years }
import ./grid { Neighbors, Square }
import ./project { Criteria, Percent, Project }
import ./register { Code, Register, Registered }
import ./survey { Count, Survey, Walked }

// A square is 10 m wide, so it takes 5 sherds in full view to make it core.
pub const criteria = Criteria {
  neighbors: :edges,
  core_density: 500,
  min_visibility: 20,
  site_min_squares: 2,
  site_min_sherds: 12,
  site_min_walls: 2,
  scatter_min_finds: 4,
  period_min_sherds: 3,
  max_gap_squares: 2,
}

pub fn project_with(rules: Criteria) -> Project {
  Project {
    square_side_metres: 10,
    criteria: rules,
    periods: [
      Period { name: "early", years: Years { from: 0, to: 500 } },
      Period { name: "late", years: Years { from: 500, to: 1000 } },
    ],
    styles: [
      Style { name: "fine", years: Years { from: 100, to: 500 } },
      Style { name: "wide", years: Years { from: 400, to: 900 } },
    ],
  }
}

pub fn at(east: Int, north: Int) -> Square { Square { east, north } }

pub fn walked(
  square: Square,
  sherds: Count,
  visibility: Percent = 100,
  walls: Count = 0,
) -> Walked {
  Walked { square, visibility, walls, sherds: [sherds, 0] }
}

pub fn survey_of(entries: [Walked], rules: Criteria = criteria) -> Survey {
  var survey = Survey(project_with(rules))
  for entry in entries { survey.record(entry) }
  survey
}

// Reads a map whose bottom left square is (0,0). A digit is that many sherds in full view, `.` is
// empty, `W` is two walls, `~` is empty but overgrown, `*` is overgrown with one sherd, and `?` is
// unwalked.
pub fn mapped(rows: [Str], rules: Criteria = criteria) -> Survey {
  var entries = List<Walked>()
  for from_top, row in rows {
    for east, mark in row.bytes {
      square = at(east, rows.size - 1 - from_top)
      match mark {
        '?' => {}
        '.' => entries.push(walked(square, 0))
        '~' => entries.push(walked(square, 0, visibility: 10))
        '*' => entries.push(walked(square, 1, visibility: 10))
        'W' => entries.push(walked(square, 0, walls: 2))
        else => entries.push(walked(square, mark.to_digit(10) else panic("not a map's mark")))
      }
    }
  }

  survey_of(entries, rules)
}

// A patchy survey around (0,0), with criteria of its own.
pub fn some_survey(seed: u64) -> Survey {
  var rng = random.new(seed)
  rules = Criteria {
    neighbors: Neighbors.all[rng.below(2)],
    core_density: 300 + rng.below(1500),
    min_visibility: rng.below(60),
    site_min_squares: 1 + rng.below(3),
    site_min_sherds: rng.below(20),
    site_min_walls: if rng.below(3) == 0 { none } else { 1 + rng.below(3) },
    scatter_min_finds: 1 + rng.below(12),
    period_min_sherds: 1 + rng.below(8),
    max_gap_squares: 1 + rng.below(6),
  }

  var entries = List<Walked>()
  for index in 0..49 {
    if rng.below(4) == 0 { continue }

    visibility = 10 * rng.below(11)
    most = if visibility == 0 { 0 } else { [0, 2, 9][rng.below(3)] }
    entries.push(Walked {
      square: at(index % 7 - 3, index / 7 - 3),
      visibility,
      walls: if rng.below(10) == 0 { 1 + rng.below(3) } else { 0 },
      sherds: [rng.below(most + 1), rng.below(most + 1)],
    })
  }

  survey_of(entries, rules)
}

// A register whose names are blank.
pub fn register_of(datums: [(Code, Square)]) -> Register {
  Register { codes: Map.of(datums, ((code, datum)) => (code, Registered { name: "", datum })) }
}

// Ways to type one name, which a reader can't tell apart.
pub fn spellings() -> List<Text> {
  spaces = ["", " ", "\t", "\u{a0}"]
  ["Chim\u{fa}", "Chimu\u{301}"].flat_map(
    name => spaces.map(space => name + space) + spaces[1..].map(space => space + name)
  )
}
