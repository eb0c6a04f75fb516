// A designation as text, for people to read. Clusters are numbered from 1.
import printf
import ./cluster { Cluster }
import ./dating { PeriodSupport, Pottery }
import ./designation { Designation }
import ./grid { Square }
import ./halos { Halo, find_halos }
import ./links { Link }
import ./register { Code, Register, code_label }
import ./survey { Survey, UnresolvedKind, unresolved_kind }

// `list_unmatched_report_codes` in daily.sh reads this report, even one that an earlier build
// wrote. It needs a site's title to be like `Cluster 2 (S1): site`, with its squares on the next
// line, each like `(9,0)`. With another title, it would miss a lost code and say nothing.
pub fn render(
  designation: Designation,
  survey: Survey,
  register: Register? = none,
  with_halos: Bool = false,
) -> Text {
  codes = (register else Register {}).site_codes(designation.clusters)
  halos = if with_halos { find_halos(designation.clusters, survey.project) } else { Map() }
  in_a_halo = Set.of(halos.values().flat_map(halo => halo.members))

  var sections: List<Text> = [summary(designation.clusters, survey)]
  for index, cluster in designation.clusters {
    if in_a_halo.has(index) { continue }

    var rows = cluster_rows(cluster, survey)
    if halos.get(index) is some(halo) { rows.extend(halo_rows(halo, survey)) }
    sections.push(section("Cluster {cluster_label(index, codes)}: {cluster.class.label}", rows))
  }

  for link in designation.links {
    sections.push(section(link_title(link, codes), unresolved_rows(link.squares, survey)))
  }

  sections.join("\n")
}

fn summary(clusters: [Cluster], survey: Survey) -> Text {
  squares = survey.walked.size.with_noun("square", "squares")
  sherds = clusters.sum(cluster => cluster.sherds).with_noun("sherd", "sherds")
  walls = clusters.sum(cluster => cluster.walls).with_noun("wall", "walls")
  sites = clusters.count(cluster => cluster.class == :site).with_noun("site", "sites")
  scatters = clusters.count(cluster => cluster.class == :scatter).with_noun("scatter", "scatters")
  isolated = clusters.count(cluster => cluster.class == :isolated).with_noun("cluster", "clusters")

  "{squares} walked, with {sherds} and {walls}\n{sites}, {scatters} and {isolated} of isolated finds\n"
}

fn cluster_rows(cluster: Cluster, survey: Survey) -> List<(Text, Text)> {
  squares = cluster.squares.map(entry => entry.square).sorted_by(square => square.sort_key())
  kind = if cluster.is_core { "core" } else { "thin" }

  var rows: List<(Text, Text)> = [
    ("Squares", labels(squares)),  // daily.sh needs this row to be first.
    ("Area", "{cluster.area(survey.project)} m²"),
    ("Density", "{density_range(cluster, survey)} ({kind})"),
    ("Walls", "{cluster.walls}"),
    ("Sherds", sherd_counts(cluster.pottery)),
  ]
  rows.extend(cluster.periods.map(period_row))
  if not cluster.doubtful.is_empty() { rows.push(("Doubtful", labels(cluster.doubtful))) }
  if warning(cluster) is some(text) { rows.push(("Warning", text)) }
  rows + unresolved_rows(cluster.unresolved, survey)
}

fn halo_rows(halo: Halo, survey: Survey) -> List<(Text, Text)> {
  var rows: List<(Text, Text)> = [
    ("Halo", labels(halo.squares)),
    ("In halo", sherd_counts(halo.pottery)),
  ]
  unresolved = group_by_kind(halo.unresolved, survey)
    .map(((kind, squares)) => "{kind.label} {labels(squares)}")
  if not unresolved.is_empty() { rows.push(("Halo gaps", unresolved.join("; "))) }
  rows
}

fn sherd_counts(pottery: [Pottery]) -> Text {
  styles = pottery.filter(lot => lot.sherds > 0).map(lot => "{lot.style.name} {lot.sherds}")
  if styles.is_empty() { "0" } else { "{pottery.sum(lot => lot.sherds)} ({styles.join(", ")})" }
}

fn density_range(cluster: Cluster, survey: Survey) -> Text {
  densities = cluster.squares.filter_map(entry => entry.density(survey.project))
  (some(low), some(high)) = (densities.min(), densities.max()) else return "unknown"
  range = if low == high { "{low}" } else { "{low} to {high}" }
  caveat = if densities.size < cluster.squares.size { ", partly unknown" } else { "" }
  "{range} adjusted sherds per hectare{caveat}"
}

fn period_row(support: PeriodSupport) -> (Text, Text) {
  evidence = "{support.diagnostic_sherds} diagnostic, {support.ambiguous_sherds} ambiguous"
  heading = match support.status {
    :confirmed => "Confirmed"
    :possible => "Possible"
  }

  (heading, "{support.period} ({evidence})")
}

fn warning(cluster: Cluster) -> Text? {
  if cluster.class != :site { return none }

  match cluster.sites_without_doubtful {
    0 => "not a site without its doubtful squares"
    1 => none
    else => "{cluster.sites_without_doubtful} separate sites without its doubtful squares"
  }
}

fn cluster_label(index: Size, codes: [Code?]) -> Text {
  if codes[index] is some(code) { "{index + 1} ({code_label(code)})" } else { "{index + 1}" }
}

fn link_title(link: Link, codes: [Code?]) -> Text {
  fewest = link.fewest_squares.with_noun("square", "squares")
  sites = "{cluster_label(link.first, codes)} and {cluster_label(link.second, codes)}"
  "Sites {sites} could be joined by as few as {fewest}"
}

fn unresolved_rows(unresolved: [Square], survey: Survey) -> List<(Text, Text)> {
  group_by_kind(unresolved, survey).map(((kind, squares)) => (Text(kind.heading), labels(squares)))
}

// Leaves out a kind that has no squares.
fn group_by_kind(unresolved: [Square], survey: Survey) -> List<(UnresolvedKind, List<Square>)> {
  var groups = UnresolvedKind.all.map(kind => (kind, List<Square>()))
  for square in unresolved { groups[Int(unresolved_kind(square, survey))].1.push(square) }
  groups.retain(((_, squares)) => not squares.is_empty())
  groups
}

fn labels(squares: [Square]) -> Text { squares.map(square => square.label()).join(" ") }

fn section(title: Str, rows: [(Text, Text)]) -> Text {
  var text = "{title}\n"
  for (heading, value) in rows {
    text.add("  {heading.pad_end(9)}  {printf.replace_control_chars(value)}\n")
  }

  text
}
