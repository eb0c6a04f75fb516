// Keeps a register through generated seasons, and compares it with a slow model that takes its
// figures from the JSON report.
import csv
import json { Json }
import random
import ./designation { designate }
import ./grid { Square }
import ./json_report
import ./register { Register, Registered }
import ./register_sheet { read_register }
import ./samples { at, mapped, some_survey }
import ./survey { Survey }

data Report is Json { clusters: List<Reported>, links: List<Pair> }
data Pair { sites: List<Int> }
data Dated { period: Text, status: Text }
data Counted { east: Int, north: Int, walls: Int, sherds: Map<Text, Int> }

data Reported {
  number: Int,
  class: Text,
  is_core: Bool,
  area_square_metres: Int,
  walls: Int,
  total_sherds: Int,
  periods: List<Dated>,
  squares: List<Counted>,
  unresolved: List<Square>,
  sites_without_doubtful: Int,
}

data Issued { code: Int, name: Text, datum: Square }

fn Reported.holds(self, datum: Square) -> Bool {
  @squares.any(square => at(square.east, square.north) == datum)
}

fn Reported.code(self, issued: [Issued]) -> Int? {
  issued.filter(one => @holds(one.datum)).map(one => one.code).min()
}

fn Report.issue_codes(self, edit issued: List<Issued>) {
  for site in @clusters {
    if site.class != "site" or site.code(issued) is not none { continue }

    // The report has the squares in the grid's order, and the sorts are stable.
    by_sherds = site.squares.sorted_by(square => -square.sherds.values().sum())
    ranked = by_sherds.sorted_by(square => -square.walls)
    code = 1 + (issued.map(one => one.code).max() else 0)
    issued.push(Issued { code, name: "", datum: at(ranked[0].east, ranked[0].north) })
  }
}

fn Report.figures(self, site: Reported, issued: [Issued]) -> List<Text> {
  linked = @clusters.filter(other => {
    @links.any(link => link.sites == [site.number, other.number].sorted())
  })

  [
    "{site.area_square_metres}",
    "{site.walls}",
    "{site.total_sherds}",
    site.periods.filter(one => one.status == "confirmed").map(one => one.period).join("; "),
    site.periods.filter(one => one.status == "possible").map(one => one.period).join("; "),
    "{site.unresolved.size}",
    linked.filter_map(other => other.code(issued)).sorted().map(code => "S{code}").join("; "),
    "{site.sites_without_doubtful}",
  ]
}

fn status_of(one: Issued, holder: Reported?, issued: [Issued], survey: Survey) -> Text {
  if holder is some(site) and site.class == "site" and site.code(issued) is some(lowest) {
    return if lowest == one.code { "site" } else { "merged into S{lowest}" }
  }

  entry = survey.walked.get(one.datum) else return "unwalked"
  is_hidden = entry.visibility < max(survey.project.criteria.min_visibility, 1)
  if is_hidden and holder?.is_core != true { return "obscured" }

  cluster = holder else return "empty"
  if cluster.class == "scatter" { "scatter" } else { "isolated finds" }
}

fn Report.row(self, one: Issued, issued: [Issued], survey: Survey) -> List<Text> {
  holder: Reported? = @clusters.first_where(cluster => cluster.holds(one.datum))
  status = status_of(one, holder, issued, survey)
  var row: List<Text> = ["S{one.code}", one.name, "{one.datum.east}", "{one.datum.north}", status]
  if holder is some(cluster) {
    row.push("{cluster.number}")
    if status == "site" { row.extend(@figures(cluster, issued)) }
  }

  row.grow_to(14, "")
  row
}

fn printed(register: Register, survey: Survey) -> Text {
  register_sheet.render(designate(survey), survey, register)
}

const odd_names: List<Text> = ["", " Pampa ", `"`, "a,b", "=1+1", "\u{feff}x", "u\u{301}\t\u{2028}"]

test "each day's register is the model's, however the survey changes" (seed: u64) {
  var rng = random.new(seed), register = Register {}
  for _ in 0..rng.below(20) {
    register.codes[1 + rng.below(120)] = Registered {
      name: odd_names[rng.below(odd_names.size)],
      datum: at(rng.below(8) - 3, rng.below(8) - 3),
    }
  }

  var issued = register.codes.map((code, one) => Issued { code, name: one.name, datum: one.datum })
  for _day in 0..3 {
    survey = some_survey(u64(rng.below(1_000_000)))
    report = json.decode<Report>(json_report.render(designate(survey), survey))
    report.issue_codes(edit issued)
    issued.sort_by(one => one.code)

    text = printed(register, survey)
    expect csv.rows(text, ',')[1..] == issued.map(one => report.row(one, issued, survey))
    register = read_register(text)
    expect printed(register, survey) == text
  }
}

test "any register comes back with every code, name and datum" (register: Register) {
  no_sites = mapped(["9.1~"])
  expect read_register(printed(register, no_sites)) == register
}

test "a name is quoted only if it has a comma or a quotation mark" {
  name = each(odd_names)
  register = Register { codes: Map.of_pairs([(1, Registered { name, datum: at(0, 0) })]) }
  text = printed(register, mapped(["."]))
  expect text.ends_with("\nS1,{name},0,0,empty,,,,,,,,,\n") == not (name.has(',') or name.has('"'))
}
