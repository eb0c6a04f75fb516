// Finds each site's halo: the thin clusters that touch it, and no other site.
//
// A cluster that touches several sites is in no halo. In each of theirs, its sherds would be
// counted more than once, and nothing says which one they belong to.
import ./cluster { Cluster }
import ./dating { Pottery }
import ./grid { Neighbors, Square, touches }
import ./membership { are_holders, find_holders, share_no_square }
import ./project { Project }

pub data Halo {
  // Its clusters' positions in the list of clusters.
  members: List<Size>,
  // All their squares, in the grid's order.
  squares: List<Square>,
  // Raw counts, with an item for each of the project's styles.
  pottery: List<Pottery>,
  // The unwalked and obscured squares that its clusters list, each once, in the grid's order.
  unresolved: List<Square>,
}

// The keys are the positions of the sites that have a halo.
pub fn find_halos(clusters: [Cluster], project: Project) -> Map<Size, Halo> {
  claim if share_no_square(clusters) {
    every site: Size, member: Size {
      (result.get(site) is some(halo) and halo.members.has(member))
        == is_in_halo_of(member, site, clusters, project.criteria.neighbors)
    }
  }

  claim every _, halo in result {
    halo.members.size > 0 and sums_its_members(halo, clusters, project)
  }

  claim every _, halo in result { lists_its_members_unresolved(halo, clusters) }

  // No cluster is counted twice, in one halo or in two.
  claim every _, halo in result { is_rising(halo.members) }
  claim if share_no_square(clusters) { share_no_member(result) }

  by_site = members_by_site(clusters, project.criteria.neighbors)
  var halos = Map<Size, Halo>()
  for site, members in by_site {
    invariant every done, halo in halos { by_site.get(done) == halo.members }

    halos[site] = Halo(members, clusters, project)
  }

  halos
}

fn members_by_site(clusters: [Cluster], rule: Neighbors) -> Map<Size, List<Size>> {
  claim every _, members in result { members.size > 0 and is_rising(members) }
  claim if share_no_square(clusters) { lists_members_below(result, clusters.size, clusters, rule) }

  holders = find_holders(clusters)
  var members = Map<Size, List<Size>>()
  for at, cluster in clusters {
    invariant every _, listed in members {
      listed.size > 0 and is_rising(listed) and every member in listed { member < at }
    }

    invariant if share_no_square(clusters) { lists_members_below(members, at, clusters, rule) }

    if cluster.is_core { continue }

    site = only_site_beside(cluster, clusters, holders, rule) else continue
    members.get_or_insert(site, []).push(at)
  }

  members
}

// Returns none if the cluster touches no site, or several.
fn only_site_beside(
  cluster: Cluster,
  clusters: [Cluster],
  holders: Map<Square, Size>,
  rule: Neighbors,
) -> Size? {
  proved require are_holders(holders, clusters)
  claim if share_no_square(clusters) {
    every site: Size {
      (result == site) == touches_only(cluster, site, clusters, rule)
    }
  }

  sites = cluster.squares.flat_map(entry => sites_beside(entry.square, clusters, holders, rule))
  prove if share_no_square(clusters) {
    every site: Size {
      sites.has(site) == touches_site(cluster, site, clusters, rule)
    }
  }

  first = try sites.first()
  if sites.all(site => site == first) { first } else { none }
}

fn sites_beside(
  square: Square,
  clusters: [Cluster],
  holders: Map<Square, Size>,
  rule: Neighbors,
) -> List<Size> {
  proved require are_holders(holders, clusters)
  claim if share_no_square(clusters) {
    every site: Size {
      result.has(site) == is_beside_site(square, site, clusters, rule)
    }
  }

  beside = square.neighbors(rule).filter_map(neighbor => holders.get(neighbor))
  beside.filter(at => clusters[at].class == :site)
}

fn Halo.new(members: [Size], clusters: [Cluster], project: Project) -> Halo {
  claim result.members == members and sums_its_members(result, clusters, project)
  claim lists_its_members_unresolved(result, clusters)

  squares = members.flat_map(at => clusters[at].squares.map(entry => entry.square))
  pottery = List.filled_by(project.styles.size, style => Pottery {
    style: project.styles[style],
    sherds: members.sum(at => clusters[at].pottery[style].sherds),
  })

  unresolved = Set.of(members.flat_map(at => clusters[at].unresolved)).keys()

  Halo {
    members,
    squares: squares.sorted_by(square => square.sort_key()),
    pottery,
    unresolved: unresolved.sorted_by(square => square.sort_key()),
  }
}

pub spec fn is_beside_site(
  square: Square,
  site: Size,
  clusters: [Cluster],
  rule: Neighbors,
) -> Bool {
  site < clusters.size
    and clusters[site].class == :site
    and any entry in clusters[site].squares { touches(square, entry.square, rule) }
}

pub spec fn touches_site(
  cluster: Cluster,
  site: Size,
  clusters: [Cluster],
  rule: Neighbors,
) -> Bool {
  any entry in cluster.squares { is_beside_site(entry.square, site, clusters, rule) }
}

pub spec fn touches_only(
  cluster: Cluster,
  site: Size,
  clusters: [Cluster],
  rule: Neighbors,
) -> Bool {
  touches_site(cluster, site, clusters, rule) and every other: Size {
    if touches_site(cluster, other, clusters, rule) { other == site }
  }
}

pub spec fn is_in_halo_of(member: Size, site: Size, clusters: [Cluster], rule: Neighbors) -> Bool {
  member < clusters.size
    and not clusters[member].is_core
    and touches_only(clusters[member], site, clusters, rule)
}

spec fn lists_members_below(
  members: Map<Size, List<Size>>,
  end: Int,
  clusters: [Cluster],
  rule: Neighbors,
) -> Bool {
  every site: Size, member: Size {
    (members.get(site) is some(listed) and listed.has(member))
      == (member < end and is_in_halo_of(member, site, clusters, rule))
  }
}

pub spec fn is_rising(members: [Size]) -> Bool {
  every i in 0..members.size {
    every j in 0..i { members[j] < members[i] }
  }
}

pub spec fn share_no_member(halos: Map<Size, Halo>) -> Bool {
  every site, halo in halos {
    every other_site, other in halos {
      other_site == site or every member in halo.members { not other.members.has(member) }
    }
  }
}

pub spec fn sums_its_members(halo: Halo, clusters: [Cluster], project: Project) -> Bool {
  (every at in halo.members { at < clusters.size })
    and is_permutation(
      halo.squares,
      halo.members.flat_map(at => clusters[at].squares.map(entry => entry.square)),
    )
    and halo.pottery.size == project.styles.size
    and every style, lot in halo.pottery {
      lot.style == project.styles[style]
        and lot.sherds == halo.members.sum(at => clusters[at].pottery.get(style)?.sherds else 0)
    }
}

pub spec fn lists_its_members_unresolved(halo: Halo, clusters: [Cluster]) -> Bool {
  every square: Square {
    halo.unresolved.has(square)
      == any at in halo.members { at < clusters.size and clusters[at].unresolved.has(square) }
  }
}
