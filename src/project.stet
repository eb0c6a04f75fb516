// What a project decides before it counts anything: its grid, chronology and definition of a site.
import json { Json }
import unicode
import ./dating { Period, Style }
import ./grid { Neighbors }

pub type Percent = Int where 0 <= it <= 100
pub type Positive = Int where it >= 1

// These ranges are far above a real survey's. They keep a density's arithmetic exact, and a slip of
// the hand from starting a search across millions of unwalked squares.
pub type Metres = Int where 1 <= it <= 100_000
pub type GapWidth = Int where 1 <= it <= 100

pub data Criteria {
  neighbors: Neighbors,
  // Adjusted sherds per hectare that make a square core. Any wall does too.
  core_density: Positive,
  // With less of its ground in view, a square that isn't core might still turn out to be.
  min_visibility: Percent,
  // A core cluster is a site if it has both of these.
  site_min_squares: Positive,
  site_min_sherds: Size,
  // It's also a site if it has this many walls. With none, walls alone never make a site.
  site_min_walls: Positive?,
  // Sherds plus walls that make any other cluster a scatter, and not isolated finds.
  scatter_min_finds: Positive,
  // Diagnostic sherds that confirm a period.
  period_min_sherds: Positive,
  // The longest chain of unwalked squares that's reported as able to join two sites.
  max_gap_squares: GapWidth,
}

// Whether a group of core squares with these totals is a site.
pub fn is_enough_for_a_site(squares: Size, sherds: Size, walls: Size, criteria: Criteria) -> Bool {
  has_enough_pottery = squares >= criteria.site_min_squares and sherds >= criteria.site_min_sherds
  has_enough_walls = criteria.site_min_walls is some(needed) and walls >= needed
  has_enough_pottery or has_enough_walls
}

// If periods could overlap, a style could lie within two of them and confirm both.
pub type Periods = List<Period>
  where are_separate(it), "periods can't overlap",
    are_distinct(it.map(period => period.name)), "each period needs a name of its own"

pub type Styles = List<Style>
  where are_distinct(it.map(style => style.name)), "each style needs a name of its own"

pub data Project {
  square_side_metres: Metres,
  criteria: Criteria,
  periods: Periods,
  styles: Styles,
}

pub Project is Json

// A misspelled name fails, so that a criterion can't be dropped without notice.
pub fn Project.from_json(source: [u8]) -> Project fails json.Error {
  json.decode_strict<Project>(source)
}

fn are_separate(periods: [Period]) -> Bool {
  every i in 0..periods.size {
    every j in 0..i { not periods[i].years.overlaps(periods[j].years) }
  }
}

// Names are compared in this form, since a reader can't see the spaces around one, or whether its
// accents are characters of their own.
pub fn plain_name(name: Str) -> Text { unicode.nfc(unicode.trim(name)) }

fn are_distinct(names: [Text]) -> Bool {
  plain = names.map(name => plain_name(name))
  Set.of(plain).size == plain.size and not plain.any(name => name.is_empty())
}
