// A designation as JSON, for a GIS or another program. Clusters are numbered as in the text report.
import json { Json }
import ./cluster { Class, Cluster }
import ./dating { PeriodSupport }
import ./designation { Designation }
import ./grid { Square }
import ./links { Link }
import ./project { Project }
import ./survey { Survey, Walked }

data Report is Json { clusters: List<ClusterView>, links: List<LinkView> }

data ClusterView {
  number: Int,
  class: Class,
  is_core: Bool,
  area_square_metres: Int,
  walls: Int,
  total_sherds: Int,
  sherds: Map<Text, Int>,
  periods: List<PeriodSupport>,
  squares: List<SquareView>,
  unresolved: List<UnresolvedView>,
}

data SquareView {
  east: Int,
  north: Int,
  visibility: Int,
  walls: Int,
  sherds: Map<Text, Int>,
  adjusted_density: Int,
}

data LinkView { sites: List<Int>, fewest_squares: Int, squares: List<UnresolvedView> }
data UnresolvedView { east: Int, north: Int, reason: Reason }
type Reason = unwalked | obscured

pub fn render(designation: Designation, survey: Survey) -> Text {
  var clusters = List<ClusterView>()
  for index, cluster in designation.clusters {
    clusters.push(cluster_view(index + 1, cluster, survey))
  }

  links = designation.links.map(link => link_view(link, survey))
  json.encode(Report { clusters, links }) + "\n"
}

fn cluster_view(number: Int, cluster: Cluster, survey: Survey) -> ClusterView {
  ClusterView {
    number,
    class: cluster.class,
    is_core: cluster.is_core,
    area_square_metres: cluster.area(survey.project),
    walls: cluster.walls,
    total_sherds: cluster.sherds,
    sherds: by_style(survey.project, style => cluster.pottery[style].sherds),
    periods: cluster.periods,
    squares: cluster.squares
      .sorted_by(entry => entry.square.sort_key())
      .map(entry => square_view(entry, survey.project)),
    unresolved: cluster.unresolved.map(square => unresolved_view(square, survey)),
  }
}

fn square_view(entry: Walked, project: Project) -> SquareView {
  SquareView {
    east: entry.square.east,
    north: entry.square.north,
    visibility: entry.visibility,
    walls: entry.walls,
    sherds: by_style(project, style => entry.sherds[style]),
    adjusted_density: entry.density(project),
  }
}

// Leaves out the styles that weren't found.
fn by_style(project: Project, count_of: fn(Int) -> Int) -> Map<Text, Int> {
  var counts = Map<Text, Int>()
  for index, style in project.styles {
    count = count_of(index)
    if count > 0 { counts[style.name] = count }
  }

  counts
}

fn link_view(link: Link, survey: Survey) -> LinkView {
  LinkView {
    sites: [link.first + 1, link.second + 1],
    fewest_squares: link.fewest_squares,
    squares: link.squares.map(square => unresolved_view(square, survey)),
  }
}

fn unresolved_view(square: Square, survey: Survey) -> UnresolvedView {
  reason: Reason = if survey.walked.has(square) { :obscured } else { :unwalked }
  UnresolvedView { east: square.east, north: square.north, reason }
}
