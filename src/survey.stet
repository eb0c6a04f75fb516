// What the crews recorded, and what it says about each square.
import ./grid { Square }
import ./project { Metres, Percent, Project }

// The limit keeps a density within 64 bits.
pub type Count = Int where 0 <= it <= 1_000_000_000

pub data Walked {
  square: Square,
  // How much of the ground could be seen.
  visibility: Percent,
  walls: Count,
  // One count for each of the project's styles, in the project's order.
  sherds: List<Count>,
}

pub fn Walked.total_sherds(self) -> Int { @sherds.sum() }

pub fn Walked.has_finds(self) -> Bool {
  claim result == (@walls > 0 or any count in @sherds { count > 0 })

  @walls > 0 or @sherds.any(count => count > 0)
}

// Any square that hasn't been recorded is unwalked.
pub type Survey { pub readonly project: Project, pub readonly walked: Map<Square, Walked> = Map() }
  claim every square, entry in @walked { entry.square == square }
  claim every _, entry in @walked { entry.sherds.size == @project.styles.size }
  // Sherds in a square that couldn't be seen would have no density.
  claim every _, entry in @walked { entry.visibility > 0 or entry.sherds.sum() == 0 }

pub table Refusal   | message: Str {
  out_of_range      | "east and north have to be within a billion squares of 0"
  repeated          | "this square is listed twice"
  wrong_style_count | "there has to be one count for each style"
  too_many_sherds   | "a square can't have more than a billion sherds"
  unseen_sherds     | "sherds were counted, so the visibility can't be 0"
}

pub fn Survey.new(take project: Project) -> Survey {
  claim result.project == old project and result.walked.is_empty()

  Survey { project }
}

pub fn Survey.record(edit self, take entry: Walked) fails Refusal {
  claim if succeeds { @walked.values() == (old @walked).values() + [old entry] }
  claim if fails { identical(self, old self) }
  claim succeeds == can_record(old self, old entry)
  claim @project == old @project

  if not entry.square.is_in_range() { fail Refusal.out_of_range }
  if @walked.has(entry.square) { fail Refusal.repeated }
  if entry.sherds.size != @project.styles.size { fail Refusal.wrong_style_count }
  if Count.of(entry.total_sherds()) is none { fail Refusal.too_many_sherds }
  if entry.visibility == 0 and entry.total_sherds() > 0 { fail Refusal.unseen_sherds }

  @walked[entry.square] = entry
}

pub spec fn can_record(survey: Survey, entry: Walked) -> Bool {
  sherds = entry.sherds.sum()
  entry.square.is_in_range()
    and not survey.walked.has(entry.square)
    and entry.sherds.size == survey.project.styles.size
    and sherds <= 1_000_000_000
    and (entry.visibility > 0 or sherds == 0)
}

const square_metres_per_hectare = 10_000

// Sherds per hectare of the ground that could be seen. It's rounded down, so it reaches a whole
// number just when the exact density does. Returns none if no ground could be seen.
pub fn adjusted_density(sherds: Count, visibility: Percent, side: Metres) -> Int? {
  claim (result is none) == (visibility == 0)
  claim if result is some(density) {
    density >= 0
      and density * visibility * side * side
        <= sherds * 1_000_000
        < (density + 1) * visibility * side * side
  }

  if visibility == 0 { return none }
  sherds * square_metres_per_hectare * 100 / (side * side * visibility)
}

pub proof fn poorer_visibility_never_lowers_density(
  sherds: Count,
  poorer: Percent,
  better: Percent,
  side: Metres,
) {
  require 0 < poorer <= better
  claim adjusted_density(sherds, poorer, side) is some(higher)
    and adjusted_density(sherds, better, side) is some(lower)
    and higher >= lower
}

pub spec fn is_density_of(reported: Int?, entry: Walked, project: Project) -> Bool {
  density = reported else return entry.visibility == 0

  // The visible ground is in hundredths of a square metre, and a hectare has a million of those.
  visible = project.square_side_metres * project.square_side_metres * entry.visibility
  density * visible <= entry.sherds.sum() * 1_000_000 < (density + 1) * visible
}

pub fn Walked.density(self, project: Project) -> Int? {
  claim is_density_of(result, self, project)

  adjusted_density(@total_sherds(), @visibility, project.square_side_metres)
}

// The same rule in exact arithmetic, with no division.
pub spec fn counts_as_core(entry: Walked, project: Project) -> Bool {
  side = project.square_side_metres
  needed = project.criteria.core_density * side * side * entry.visibility
  entry.walls > 0 or (entry.visibility > 0 and entry.sherds.sum() * 1_000_000 >= needed)
}

pub fn Walked.is_core(self, project: Project) -> Bool {
  claim result == counts_as_core(self, project)

  @walls > 0 or (@density(project) is some(density) and density >= project.criteria.core_density)
}

// A core square with no walls, whose sherds would be too few at the project's minimum visibility.
pub spec fn counts_as_doubtful(entry: Walked, project: Project) -> Bool {
  side = project.square_side_metres
  needed = project.criteria.core_density * side * side * project.criteria.min_visibility
  counts_as_core(entry, project) and entry.walls == 0 and entry.sherds.sum() * 1_000_000 < needed
}

pub fn Walked.is_doubtful(self, project: Project) -> Bool {
  claim result == counts_as_doubtful(self, project)

  // Ground that was seen well enough is never doubted.
  claim if result { @visibility < project.criteria.min_visibility }

  criteria = project.criteria
  at_minimum =
    adjusted_density(@total_sherds(), criteria.min_visibility, project.square_side_metres)
  falls_short = at_minimum is some(density) and density < criteria.core_density
  @walls == 0 and falls_short and @is_core(project)
}

// A square is unresolved if walking it could still show that it's core. Either nobody has, so it's
// unwalked, or they saw too little, so it's obscured.
pub fn Survey.is_unresolved(self, square: Square) -> Bool {
  claim result == counts_as_unresolved(self, square)
  claim if not @walked.has(square) { result }
  claim if @walked.get(square) is some(entry) and entry.visibility == 0 and entry.walls == 0 {
    result
  }

  entry = @walked.get(square) else return true
  is_obscured = entry.visibility == 0 or entry.visibility < @project.criteria.min_visibility
  is_obscured and not entry.is_core(@project)
}

pub spec fn counts_as_unresolved(survey: Survey, square: Square) -> Bool {
  entry = survey.walked.get(square) else return true
  not counts_as_core(entry, survey.project)
    and entry.visibility < max(survey.project.criteria.min_visibility, 1)
}

pub table UnresolvedKind | label: Str | heading: Str {
  unwalked               | "unwalked" | "Unwalked"
  obscured               | "obscured" | "Obscured"
}

// The kind of a square that's already known to be unresolved.
pub fn unresolved_kind(square: Square, survey: Survey) -> UnresolvedKind {
  if survey.walked.has(square) { :obscured } else { :unwalked }
}
