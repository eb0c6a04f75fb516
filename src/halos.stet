// Finds each site's halo: the thin clusters that touch it, and no other site.
//
// A cluster that touches several sites is in no halo. In each of theirs, its sherds would be
// counted more than once, and nothing says which one they belong to.
import ./cluster { Cluster, find_holders }
import ./dating { Pottery }
import ./grid { Neighbors, Square }
import ./project { Project }

pub data Halo {
  // Its clusters' positions in the list of clusters.
  members: List<Size>,
  // All their squares, in the grid's order.
  squares: List<Square>,
  // Raw counts, with an item for each of the project's styles.
  pottery: List<Pottery>,
}

// The keys are the positions of the sites that have a halo.
pub fn find_halos(clusters: [Cluster], project: Project) -> Map<Size, Halo> {
  var halos = Map<Size, Halo>()
  for site, members in members_by_site(clusters, project.criteria.neighbors) {
    halos[site] = Halo(members, clusters, project)
  }

  halos
}

fn members_by_site(clusters: [Cluster], rule: Neighbors) -> Map<Size, List<Size>> {
  holders = find_holders(clusters)
  var members = Map<Size, List<Size>>()
  for at, cluster in clusters {
    if cluster.is_core { continue }

    site = only_site_beside(cluster, clusters, holders, rule) else continue
    members.get_or_insert(site, []).push(at)
  }

  members
}

// Returns none if the cluster touches no site, or several.
fn only_site_beside(
  cluster: Cluster,
  clusters: [Cluster],
  holders: Map<Square, Size>,
  rule: Neighbors,
) -> Size? {
  sites = cluster.squares.flat_map(entry => sites_beside(entry.square, clusters, holders, rule))
  first = try sites.first()
  if sites.all(site => site == first) { first } else { none }
}

fn sites_beside(
  square: Square,
  clusters: [Cluster],
  holders: Map<Square, Size>,
  rule: Neighbors,
) -> List<Size> {
  beside = square.neighbors(rule).filter_map(neighbor => holders.get(neighbor))
  beside.filter(at => clusters[at].class == :site)
}

fn Halo.new(members: [Size], clusters: [Cluster], project: Project) -> Halo {
  squares = members.flat_map(at => clusters[at].squares.map(entry => entry.square))
  pottery = List.filled_by(project.styles.size, style => Pottery {
    style: project.styles[style],
    sherds: members.sum(at => clusters[at].pottery[style].sherds),
  })

  Halo { members, squares: squares.sorted_by(square => square.sort_key()), pottery }
}
