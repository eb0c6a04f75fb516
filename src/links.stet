// Finds the unwalked and obscured squares that could join two sites.
//
// Sites would be joined if a chain of such squares between them turned out to be core. A chain may
// also pass through core clusters that aren't sites, and those add nothing to its length. It never
// passes through a third site, which has links of its own.
import ./cluster { Cluster, is_unknown_edge, share_no_square }
import ./grid { Square, touches }
import ./survey { Survey, is_unknown }

part proofs/search

pub data Link {
  // The two sites' positions in the list of clusters, with the lower one first.
  first: Size,
  second: Size,
  // The length of the shortest chain.
  fewest_squares: Int,
  // The squares of every chain that's within the project's limit, in the grid's order.
  squares: List<Square>,
}

// A chain of `length` squares, counting its last, leads from `site` to some square.
data Approach { site: Size, length: Int }

pub spec fn is_crossable(cluster: Cluster) -> Bool { cluster.is_core and cluster.class != :site }

// Both squares are unwalked or obscured, and a chain can go from one straight to the other.
pub spec fn is_step(from: Square, to: Square, clusters: [Cluster], survey: Survey) -> Bool {
  is_bridged = any cluster in clusters {
    is_crossable(cluster) and cluster.unresolved.has(from) and cluster.unresolved.has(to)
  }

  is_unknown(survey, from)
    and is_unknown(survey, to)
    and (touches(from, to, survey.project.criteria.neighbors) or is_bridged)
}

// Each cluster lists the unknown squares around it, and none of a core cluster's own are unknown.
pub spec fn have_true_edges(clusters: [Cluster], survey: Survey) -> Bool {
  every cluster in clusters {
    is_unknown_edge(cluster.unresolved, cluster.squares, survey)
      and every entry in cluster.squares {
        not (cluster.is_core and is_unknown(survey, entry.square))
      }
  }
}

pub fn find_links(clusters: [Cluster], survey: Survey) -> List<Link> {
  proved require share_no_square(clusters), have_true_edges(clusters, survey)

  var links = Map<(Size, Size), Link>()
  for square, approaches in find_approaches(clusters, survey) {
    for at, second in approaches {
      for first in approaches[..at] {
        length = first.length + second.length - 1  // Both of them count this square.
        if length > survey.project.criteria.max_gap_squares { continue }

        edit link = links.get_or_insert((first.site, second.site), Link {
          first: first.site,
          second: second.site,
          fewest_squares: length,
          squares: [],
        })

        link.fewest_squares = min(link.fewest_squares, length)
        link.squares.push(square)
      }
    }
  }

  var found = links.values().sorted_by(link => (link.first, link.second))
  for edit link in found { link.squares.sort_by(square => square.sort_key()) }
  found
}

// For each square, the sites that are within reach of it, in order.
fn find_approaches(clusters: [Cluster], survey: Survey) -> Map<Square, List<Approach>> {
  proved require share_no_square(clusters), have_true_edges(clusters, survey)

  crossable = crossable_squares(clusters)
  var approaches = Map<Square, List<Approach>>()
  for site, cluster in clusters {
    if cluster.class != :site { continue }
    for square, length in chain_lengths(cluster, clusters, crossable, survey) {
      approaches.get_or_insert(square, []).push(Approach { site, length })
    }
  }

  approaches
}

// The cluster of each core square that isn't in a site.
fn crossable_squares(clusters: [Cluster]) -> Map<Square, Size> {
  proved require share_no_square(clusters)
  claim is_index_of(result, clusters, clusters.size)

  var crossable = Map<Square, Size>()
  for index, cluster in clusters {
    invariant is_index_of(crossable, clusters, index)

    if cluster.is_core and cluster.class != :site {
      for at, entry in cluster.squares {
        invariant is_index_of(crossable, clusters, index)
        invariant every done in cluster.squares[..at] { crossable.get(done.square) == index }

        crossable[entry.square] = index
      }
    }
  }

  crossable
}

// The shortest chain from the site to each square that's within the limit, by a breadth-first
// search.
fn chain_lengths(
  site: Cluster,
  clusters: [Cluster],
  crossable: Map<Square, Size>,
  survey: Survey,
) -> Map<Square, Int> {
  proved require is_unknown_edge(site.unresolved, site.squares, survey)
  proved require have_true_edges(clusters, survey), is_index_of(crossable, clusters, clusters.size)
  claim has_shortest(result, survey.project.criteria.max_gap_squares, site, clusters, survey)

  var lengths = Map.of(site.unresolved, square => (square, 1))
  var frontier = site.unresolved, crossed = Set<Size>()
  for length in 1..survey.project.criteria.max_gap_squares {
    invariant has_shortest(lengths, length, site, clusters, survey)
    invariant every square in frontier {
      is_unknown(survey, square) and leads_to(site, square, length, clusters, survey)
    }

    invariant every square: Square {
      if is_across(square, crossed, clusters) { lengths.has(square) }
    }

    invariant is_explored(lengths, frontier, clusters, survey)

    spec before = lengths
    spec last = frontier
    next = steps_from(frontier, edit crossed, clusters, crossable, survey)
    frontier = add_new(edit lengths, next, length + 1)
    proof search_advances(before, last, next, lengths, frontier, length, site, clusters, survey)
  }

  lengths
}

// The squares that are one step on from the frontier. Each cluster is crossed only once.
fn steps_from(
  frontier: [Square],
  edit crossed: Set<Size>,
  clusters: [Cluster],
  crossable: Map<Square, Size>,
  survey: Survey,
) -> List<Square> {
  proved require every square in frontier { is_unknown(survey, square) }
  proved require have_true_edges(clusters, survey), is_index_of(crossable, clusters, clusters.size)
  claim are_steps(frontier, result, clusters, survey)
  claim has_each_step(frontier, result, old crossed, clusters, survey)
  claim has_each_crossing(crossed, result, old crossed, clusters)

  var next = List<Square>()
  for done, square in frontier {
    invariant are_steps(frontier, next, clusters, survey)
    invariant has_each_step(frontier[..done], next, old crossed, clusters, survey)
    invariant has_each_crossing(crossed, next, old crossed, clusters)

    neighbors = square.neighbors(survey.project.criteria.neighbors)
    for at, neighbor in neighbors {
      invariant are_steps(frontier, next, clusters, survey)
      invariant has_each_step(frontier[..done], next, old crossed, clusters, survey)
      invariant has_each_crossing(crossed, next, old crossed, clusters)
      invariant every seen in neighbors[..at] {
        if is_unknown(survey, seen) {
          next.has(seen)
        } else if crossable.get(seen) is some(index) {
          crossed.has(index)
        }
      }

      if survey.is_unresolved(neighbor) {
        prove is_step(square, neighbor, clusters, survey)
        next.push(neighbor)
      } else if crossable.get(neighbor) is some(index) and crossed.add(index) {
        proof crossing_is_a_step(square, neighbor, index, crossable, clusters, survey)
        next.extend(clusters[index].unresolved)
      }
    }

    proof steps_are_by_neighbors(square, neighbors, crossable, clusters, survey)
  }

  next
}

// Gives this length to the squares that don't have one yet, and returns those.
fn add_new(edit lengths: Map<Square, Int>, squares: [Square], length: Int) -> List<Square> {
  claim is_extended(old lengths, squares, length, lengths, result)

  var added = List<Square>()
  for at, square in squares {
    invariant is_extended(old lengths, squares[..at], length, lengths, added)

    if lengths.has(square) { continue }
    lengths[square] = length
    added.push(square)
  }

  added
}
