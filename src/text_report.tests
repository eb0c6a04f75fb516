// These tests read a report back, and compare it with the survey and its designation.
import ./designation { designate }
import ./samples { at, mapped, some_survey, survey_of, walked }

data Section { title: Text, rows: List<(Text, Text)> }

// The sections that follow the summary.
fn read_sections(report: Str) -> List<Section> {
  var sections = List<Section>()
  for line in report.lines()[2..] {
    if line.starts_with(" ") {
      (heading, some(value)) = line.trim().cut_text("  ") else panic("a row has a value")
      sections[sections.size - 1].rows.push((heading, value.trim()))
    } else if not line.is_empty() {
      sections.push(Section { title: line, rows: [] })
    }
  }

  sections
}

fn Section.values(self, heading: Str) -> List<Text> {
  @rows.filter(row => row.0 == heading).map(row => row.1)
}

fn numbers_in(text: Str) -> List<Int> {
  text.split_in(ascii_set(" (),\n")).filter_map(word => word.to_int())
}

fn Section.numbers(self, heading: Str) -> List<Int> { numbers_in(@values(heading).join(" ")) }

fn Section.squares(self, heading: Str) -> List<Square> {
  @numbers(heading).chunks(2).map(pair => at(pair[0], pair[1]))
}

fn Section.lists_unresolved(self, squares: [Square], survey: Survey) -> Bool {
  @squares("Unwalked") == squares.filter(square => survey.walked.get(square) is none)
    and @squares("Obscured") == squares.filter(square => survey.walked.get(square) is not none)
}

test "the summary counts each class" {
  survey = mapped(["W.9.9.1.1.1?~"])
  expect render(designate(survey), survey).starts_with(
    "12 squares walked, with 21 sherds and 2 walls\n1 site, 2 scatters and 3 clusters of isolated finds\n"
  )
}

test "each cluster reads back" (seed: u64) {
  survey = some_survey(seed)
  found = designate(survey)
  sections = read_sections(render(found, survey))
  for index, cluster in found.clusters {
    shown = sections[index]
    expect shown.title.starts_with("Cluster {index + 1}: {cluster.class.name}")

    // The survey was recorded in the grid's order.
    entries = survey.walked.values().filter(entry => cluster.squares.has(entry))
    expect shown.squares("Squares") == entries.map(entry => entry.square)
    expect shown.numbers("Area") == [100 * entries.size]
    expect shown.numbers("Walls") == [entries.sum(entry => entry.walls)]

    fine = entries.sum(entry => entry.sherds[0])
    wide = entries.sum(entry => entry.sherds[1])
    expect shown.values("Sherds") == [
      match (fine, wide) {
        (0, 0) => "0"
        (_, 0) => "{fine} (fine {fine})"
        (0, _) => "{wide} (wide {wide})"
        else => "{fine + wide} (fine {fine}, wide {wide})"
      },
    ]

    var densities = entries.filter_map(entry => entry.density(survey.project)).sorted()
    densities.dedup()
    if densities.size > 2 { densities.remove_range(1, densities.size - 1) }
    expect shown.numbers("Density") == densities
    expect shown.values("Density")[0].contains("unknown")
      == entries.any(entry => entry.visibility == 0)
    expect shown.values("Density")[0].ends_with(if cluster.is_core { "(core)" } else { "(thin)" })

    for heading in ["Confirmed", "Possible"] {
      periods = cluster.periods.filter(each => each.status.name == heading.lower_ascii())
      expect shown.values(heading) == periods.map(each => {
        "{each.period} ({each.diagnostic_sherds} diagnostic, {each.ambiguous_sherds} ambiguous)"
      })
    }

    expect shown.squares("Doubtful") == cluster.doubtful
    expect shown.lists_unresolved(cluster.unresolved, survey)
  }
}

test "a site has a warning just when a survey of its other squares wouldn't have one site" (
  seed: u64,
) {
  survey = some_survey(seed)
  rules = survey.project.criteria
  found = designate(survey)
  sections = read_sections(render(found, survey))
  for index, cluster in found.clusters {
    // A square is a hundredth of a hectare, and visibility is in hundredths too.
    kept = cluster.squares.filter(entry => {
      entry.walls > 0 or entry.total_sherds() * 10_000 >= rules.core_density * rules.min_visibility
    })

    sites = designate(survey_of(kept, rules)).clusters.count(left => left.class == :site)
    warnings = sections[index].values("Warning")
    if cluster.class != :site or sites == 1 {
      expect warnings.is_empty()
    } else if sites == 0 {
      expect warnings == ["not a site without its doubtful squares"]
    } else {
      expect warnings == ["{sites} separate sites without its doubtful squares"]
    }
  }
}

test "each link reads back" (seed: u64) {
  survey = some_survey(seed)
  found = designate(survey)
  sections = read_sections(render(found, survey))
  expect sections.size == found.clusters.size + found.links.size
  for index, link in found.links {
    shown = sections[found.clusters.size + index]
    expect numbers_in(shown.title) == [link.first + 1, link.second + 1, link.fewest_squares]
    expect shown.lists_unresolved(link.squares, survey)
  }
}

test "ground that couldn't be seen isn't said to have no pottery" {
  hidden = [0, 2].map(east => walked(at(east, 0), 0, visibility: 0, walls: 3))
  survey = survey_of(hidden + [walked(at(3, 0), 9), walked(at(5, 0), 0, walls: 3)])
  sections = read_sections(render(designate(survey), survey))
  expect sections.flat_map(shown => shown.values("Density")) == [
    "unknown (core)",
    "900 adjusted sherds per hectare, partly unknown (core)",
    "0 adjusted sherds per hectare (core)",
  ]
}

test "with halos, each square with finds, each sherd and each wall is still shown once" (
  seed: u64,
) {
  survey = some_survey(seed)
  sections = read_sections(render(designate(survey), survey, with_halos: true))
  entries = survey.walked.values().filter(entry => entry.has_finds())

  squares = sections.flat_map(shown => shown.squares("Squares") + shown.squares("Halo"))
  expect squares.sorted_by(square => square.sort_key()) == entries.map(entry => entry.square)
  expect sections.sum(shown => shown.numbers("Walls").sum()) == entries.sum(entry => entry.walls)

  counts = sections.flat_map(shown => shown.values("Sherds") + shown.values("In halo"))
  expect counts.sum(text => numbers_in(text)[0]) == entries.sum(entry => entry.total_sherds())
  for index, style in survey.project.styles {
    shown = counts.filter_map(text => text.cut_text(style.name).1).sum(rest => numbers_in(rest)[0])
    expect shown == entries.sum(entry => entry.sherds[index])
  }
}

test "halos only add their rows to sites, and take away their own clusters' sections" (seed: u64) {
  survey = some_survey(seed)
  found = designate(survey)
  register = Register {}.updated(found.clusters)
  plain = render(found, survey, register)
  report = render(found, survey, register, with_halos: true)
  expect report.lines()[..2] == plain.lines()[..2]

  var sections = read_sections(report)
  in_halos = sections.flat_map(shown => shown.squares("Halo"))
  for edit shown in sections {
    if not shown.title.ends_with(": site") { continue }

    added = match shown.rows {
      [.., ("Halo", _), ("In halo", _)] => 2
      [.., ("Halo", _), ("In halo", _), ("Halo gaps", _)] => 3
      else => 0
    }

    shown.rows.truncate(shown.rows.size - added)
  }

  expect sections == read_sections(plain).filter(shown => {
    not shown.squares("Squares").any(square => in_halos.has(square))
  })
}

test "halos hide no site, and no unresolved ground beside one" (seed: u64) {
  survey = some_survey(seed)
  found = designate(survey)
  sections = read_sections(render(found, survey, with_halos: true))
  for index, site in found.clusters {
    if site.class != :site { continue }

    expect sections.any(shown => {
      shown.title == "Cluster {index + 1}: site" and shown.lists_unresolved(site.unresolved, survey)
    })
  }
}

// The squares that a section calls "Unwalked" or "Obscured", in their own row or among its halo's.
fn Section.unresolved(self, kind: Str) -> List<Square> {
  parts = @values("Halo gaps").flat_map(row => row.split(';').map(part => Text(part.trim())))
  listed = parts.filter_map(part => part.strip_prefix(kind.lower_ascii())).join(" ")
  @squares(kind) + numbers_in(listed).chunks(2).map(pair => at(pair[0], pair[1]))
}

test "with halos, a section has all the unresolved ground of the sections that it stands for" (
  seed: u64,
) {
  survey = some_survey(seed)
  found = designate(survey)
  plain = read_sections(render(found, survey))
  sections = read_sections(render(found, survey, with_halos: true))
  for kind in ["Unwalked", "Obscured"] {
    expect Set.of(sections.flat_map(shown => shown.unresolved(kind)))
      == Set.of(plain.flat_map(shown => shown.squares(kind)))

    for shown in sections {
      halo = shown.squares("Halo")
      members = plain.filter(other => other.squares("Squares").any(square => halo.has(square)))
      theirs = Set.of(members.flat_map(member => member.squares(kind))).keys()
      expect shown.unresolved(kind)
        == shown.squares(kind) + theirs.sorted_by(square => (square.north, square.east))
    }
  }
}
