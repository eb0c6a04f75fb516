// What a collection of sherds says about each period.

// Years before the common era are negative. A range ends where the next may begin, so 600 to 1000
// and 1000 to 1470 don't overlap.
pub data Years { from: Int, to: Int } where from < to, "`from` has to be earlier than `to`"

pub data Period { name: Text, years: Years }

// A style with no years, such as plain body sherds, adds to densities but dates nothing.
pub data Style { name: Text, years: Years? = none }

pub data Pottery { style: Style, sherds: Size }

pub type Status = confirmed | possible

pub data PeriodSupport {
  period: Text,
  status: Status,
  // Sherds whose style lies wholly within the period.
  diagnostic_sherds: Int,
  // Sherds whose style lies partly within it.
  ambiguous_sherds: Int,
}

pub fn Years.overlaps(self, other: Years) -> Bool {
  claim result == (max(@from, other.from) < min(@to, other.to))

  @from < other.to and other.from < @to
}

fn Style.could_be_from(self, period: Period) -> Bool {
  @years is some(years) and years.overlaps(period.years)
}

fn Style.must_be_from(self, period: Period) -> Bool {
  @years is some(years) and period.years.from <= years.from and years.to <= period.years.to
}

pub spec fn reaches(style: Style, period: Period) -> Bool {
  style.years is some(years) and years.from < period.years.to and years.to > period.years.from
}

pub spec fn lies_within(style: Style, period: Period) -> Bool {
  style.years is some(years) and years.from >= period.years.from and years.to <= period.years.to
}

pub spec fn runs_past(style: Style, period: Period) -> Bool {
  reaches(style, period) and not lies_within(style, period)
}

pub spec fn has_sherds_from(pottery: [Pottery], period: Period) -> Bool {
  any lot in pottery { lot.sherds > 0 and reaches(lot.style, period) }
}

// `found` has the period's own counts, and is confirmed just when enough of them are diagnostic.
pub spec fn is_support_for(
  found: PeriodSupport,
  period: Period,
  pottery: [Pottery],
  min_sherds: Int,
) -> Bool {
  diagnostic = pottery.sum(lot => if lies_within(lot.style, period) { lot.sherds } else { 0 })
  ambiguous = pottery.sum(lot => if runs_past(lot.style, period) { lot.sherds } else { 0 })
  found.period == period.name
    and found.diagnostic_sherds == diagnostic
    and found.ambiguous_sherds == ambiguous
    and (found.status == :confirmed) == (diagnostic >= min_sherds)
}

// Returns none if no sherd could be from the period. It takes `min_sherds` diagnostic sherds to
// confirm it, and ambiguous ones never make up a shortfall.
pub fn support(period: Period, pottery: [Pottery], min_sherds: Int) -> PeriodSupport? {
  require min_sherds >= 1
  claim (result is not none) == has_sherds_from(pottery, period)
  claim if result is some(found) { is_support_for(found, period, pottery, min_sherds) }
  claim (result is some(found) and found.status == :confirmed)
    == (pottery.sum(lot => if lies_within(lot.style, period) { lot.sherds } else { 0 })
      >= min_sherds)

  if not pottery.any(lot => lot.sherds > 0 and lot.style.could_be_from(period)) { return none }

  var diagnostic_sherds = 0, ambiguous_sherds = 0
  for lot in pottery {
    if lot.style.must_be_from(period) {
      diagnostic_sherds += lot.sherds
    } else if lot.style.could_be_from(period) {
      ambiguous_sherds += lot.sherds
    }
  }

  status: Status = if diagnostic_sherds >= min_sherds { :confirmed } else { :possible }
  PeriodSupport { period: period.name, status, diagnostic_sherds, ambiguous_sherds }
}

// If every style that was found in a period also reaches some separate period, it isn't confirmed,
// however many sherds there are.
pub proof fn wide_styles_confirm_nothing(
  period: Period,
  others: [Period],
  pottery: [Pottery],
  min_sherds: Int,
) {
  require min_sherds >= 1
  require every other in others { not other.years.overlaps(period.years) }
  require every lot in pottery {
    if lot.sherds > 0 and reaches(lot.style, period) {
      any other in others { reaches(lot.style, other) }
    }
  }

  claim if support(period, pottery, min_sherds) is some(found) { found.status == :possible }
}
