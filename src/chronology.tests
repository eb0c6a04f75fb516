// Dates a cluster under generated chronologies, against a slow model that goes year by year.
import random
import ./dating { Period, PeriodSupport, Style, Years }
import ./designation { designate }
import ./project { Criteria, Project }
import ./samples { at, criteria }
import ./survey { Count, Survey, Walked }

// With so few years, a style often begins or ends just where a period does.
const first_year = -6
const last_year = 6

fn some_years(edit rng: random.Rng) -> Years {
  from = first_year + rng.below(last_year - first_year)
  Years { from, to: min(from + 1 + rng.below(5), last_year) }
}

fn each_year(years: Years?) -> List<Int> {
  range = years else return []
  List.filled_by(range.to - range.from, offset => range.from + offset)
}

// The periods are in no order, and may leave gaps. Some styles have no years.
fn some_project(edit rng: random.Rng) -> Project {
  var periods = List<Period>(), styles = List<Style>()
  for index in 0..6 {
    years = some_years(edit rng)
    taken = periods.flat_map(period => each_year(period.years))
    if not each_year(years).any(year => taken.has(year)) {
      periods.push(Period { name: "period {index}", years })
    }

    dates = if rng.below(6) == 0 { none } else { some(some_years(edit rng)) }
    styles.push(Style { name: "style {index}", years: dates })
  }

  rules = Criteria { ..criteria, period_min_sherds: 1 + rng.below(4) }
  Project { square_side_metres: 10, criteria: rules, periods, styles }
}

fn expected_support(period: Period, entries: [Walked], project: Project) -> PeriodSupport? {
  var diagnostic_sherds = 0, ambiguous_sherds = 0
  for index, style in project.styles {
    years = each_year(style.years)
    years_inside = years.count(year => each_year(period.years).has(year))
    if years_inside == 0 { continue }

    sherds = entries.sum(entry => entry.sherds[index])
    if years_inside == years.size {
      diagnostic_sherds += sherds
    } else {
      ambiguous_sherds += sherds
    }
  }

  if diagnostic_sherds + ambiguous_sherds == 0 { return none }
  PeriodSupport {
    period: period.name,
    status: if diagnostic_sherds < project.criteria.period_min_sherds {
      :possible
    } else {
      :confirmed
    },
    diagnostic_sherds,
    ambiguous_sherds,
  }
}

test "a cluster's periods match the model" (seed: u64) {
  var rng = random.new(seed)
  project = some_project(edit rng)
  var survey = Survey(project)
  for east in 0..2 {
    sherds = project.styles.map(_ => Count(rng.below(3)))
    survey.record(Walked { square: at(east, 0), visibility: 50, walls: 1, sherds })
  }

  entries = survey.walked.values()
  expect designate(survey).clusters.map(found => found.periods)
    == [project.periods.filter_map(period => expected_support(period, entries, project))]
}
