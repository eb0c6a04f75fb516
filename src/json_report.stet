// A designation as JSON, for a GIS or another program. Clusters are numbered as in the text report.
import json { Json }
import ./cluster { Class, Cluster, sherds_of }
import ./dating { PeriodSupport }
import ./designation { Designation }
import ./grid { Square }
import ./links { Link }
import ./project { Project }
import ./register { Code, Register, code_label, is_code_of }
import ./survey { Survey, UnresolvedKind, Walked, is_density_of, unresolved_kind }

data Report is Json { clusters: List<ClusterView>, links: List<LinkView> }

data ClusterView {
  number: Int,
  class: Class,
  is_core: Bool,
  area_square_metres: Int,
  walls: Int,
  total_sherds: Int,
  sherds: Map<Text, Int>,
  periods: List<PeriodSupport>,
  squares: List<SquareView>,
  unresolved: List<UnresolvedView>,
  doubtful: List<Square>,
  sites_without_doubtful: Int,
  // This is left out if there's no register, and null if the cluster has no code in it.
  code: Text??,
}

data SquareView {
  east: Int,
  north: Int,
  visibility: Int,
  walls: Int,
  sherds: Map<Text, Int>,
  adjusted_density: Int?,
}

SquareView is Json { writes_null = true }

data LinkView { sites: List<Int>, fewest_squares: Int, squares: List<UnresolvedView> }
data UnresolvedView { east: Int, north: Int, reason: UnresolvedKind }

pub fn render(designation: Designation, survey: Survey, register: Register? = none) -> Text {
  // Whoever reads this JSON gets the designation, with nothing changed, added or left out.
  claim any report: Report {
    json.means(result, report)
      and shows_all(report, designation, survey)
      and shows_codes(report, designation, register)
  }

  json.encode(report_view(designation, survey, register)) + "\n"
}

fn report_view(designation: Designation, survey: Survey, register: Register?) -> Report {
  claim shows_all(result, designation, survey) and shows_codes(result, designation, register)

  codes = register?.site_codes(designation.clusters)
  var clusters = List<ClusterView>()
  for index, cluster in designation.clusters {
    code = codes.map(listed => listed[index].map(code_label))
    clusters.push(cluster_view(index + 1, code, cluster, survey))
  }

  Report { clusters, links: designation.links.map(link => link_view(link, survey)) }
}

fn cluster_view(number: Int, code: Text??, cluster: Cluster, survey: Survey) -> ClusterView {
  require cluster.pottery.size == survey.project.styles.size
  claim result.number == number and result.code == code and shows_cluster(result, cluster, survey)

  ClusterView {
    number,
    class: cluster.class,
    is_core: cluster.is_core,
    area_square_metres: cluster.area(survey.project),
    walls: cluster.walls,
    total_sherds: cluster.sherds,
    sherds: by_style(survey.project, style => cluster.pottery[style].sherds),
    periods: cluster.periods,
    squares: squares_in_order(cluster).map(entry => square_view(entry, survey.project)),
    unresolved: cluster.unresolved.map(square => unresolved_view(square, survey)),
    doubtful: cluster.doubtful,
    sites_without_doubtful: cluster.sites_without_doubtful,
    code,
  }
}

fn squares_in_order(cluster: Cluster) -> List<Walked> {
  claim is_permutation(result, cluster.squares)

  cluster.squares.sorted_by(entry => entry.square.sort_key())
}

fn square_view(entry: Walked, project: Project) -> SquareView {
  require entry.sherds.size == project.styles.size
  claim shows_square(result, entry, project)

  SquareView {
    east: entry.square.east,
    north: entry.square.north,
    visibility: entry.visibility,
    walls: entry.walls,
    sherds: by_style(project, style => entry.sherds[style]),
    adjusted_density: entry.density(project),
  }
}

// Leaves out the styles that weren't found.
fn by_style(project: Project, count_of: fn(Int) -> Int) -> Map<Text, Int> {
  claim shows_counts(result, project, count_of)

  var counts = Map<Text, Int>()
  for index, style in project.styles {
    count = count_of(index)
    if count > 0 { counts[style.name] = count }
  }

  counts
}

fn link_view(link: Link, survey: Survey) -> LinkView {
  claim shows_link(result, link, survey)

  LinkView {
    sites: [link.first + 1, link.second + 1],
    fewest_squares: link.fewest_squares,
    squares: link.squares.map(square => unresolved_view(square, survey)),
  }
}

fn unresolved_view(square: Square, survey: Survey) -> UnresolvedView {
  UnresolvedView { east: square.east, north: square.north, reason: unresolved_kind(square, survey) }
}

spec fn shows_all(report: Report, designation: Designation, survey: Survey) -> Bool {
  report.clusters.size == designation.clusters.size
    and report.links.size == designation.links.size
    and (every at, view in report.clusters {
      view.number == at + 1 and shows_cluster(view, designation.clusters[at], survey)
    })
    and every at, view in report.links { shows_link(view, designation.links[at], survey) }
}

spec fn shows_codes(report: Report, designation: Designation, register: Register?) -> Bool {
  report.clusters.size == designation.clusters.size and every at, view in report.clusters {
    shows_code(view.code, designation.clusters[at], register)
  }
}

spec fn shows_code(field: Text??, cluster: Cluster, given: Register?) -> Bool {
  register = given else return field is none
  match field {
    none => false
    some(none) => is_code_of(none, cluster, register)
    some(some(label)) => any code: Code {
      label == "S{code}" and is_code_of(code, cluster, register)
    }
  }
}

spec fn shows_cluster(view: ClusterView, cluster: Cluster, survey: Survey) -> Bool {
  project = survey.project
  in_order = squares_in_order(cluster)
  view.class == cluster.class
    and view.is_core == cluster.is_core
    and view.area_square_metres
      == cluster.squares.size * project.square_side_metres * project.square_side_metres
    and view.walls == cluster.walls
    and view.total_sherds == cluster.sherds
    and shows_counts(view.sherds, project, style => cluster.pottery.get(style)?.sherds else 0)
    and view.periods == cluster.periods
    and view.squares.size == in_order.size
    and (every at, square in view.squares { shows_square(square, in_order[at], project) })
    and shows_unresolved(view.unresolved, cluster.unresolved, survey)
    and view.doubtful == cluster.doubtful
    and view.sites_without_doubtful == cluster.sites_without_doubtful
}

spec fn shows_square(view: SquareView, entry: Walked, project: Project) -> Bool {
  view.east == entry.square.east
    and view.north == entry.square.north
    and view.visibility == entry.visibility
    and view.walls == entry.walls
    and shows_counts(view.sherds, project, style => sherds_of(entry, style))
    and is_density_of(view.adjusted_density, entry, project)
}

// Each style that was found has its count under its own name, and there are no other names.
spec fn shows_counts(counts: Map<Text, Int>, project: Project, count_of: fn(Int) -> Int) -> Bool {
  (every index, style in project.styles {
    if count_of(index) > 0 {
      counts.get(style.name) == count_of(index)
    } else {
      not counts.has(style.name)
    }
  })
    and every name, _ in counts {
      any style in project.styles { style.name == name }
    }
}

spec fn shows_link(view: LinkView, link: Link, survey: Survey) -> Bool {
  view.sites is [first, second]
    and first == link.first + 1
    and second == link.second + 1
    and view.fewest_squares == link.fewest_squares
    and shows_unresolved(view.squares, link.squares, survey)
}

spec fn shows_unresolved(views: [UnresolvedView], squares: [Square], survey: Survey) -> Bool {
  views.size == squares.size and every at, view in views {
    view.east == squares[at].east
      and view.north == squares[at].north
      and (view.reason == :unwalked) == not survey.walked.has(squares[at])
  }
}
