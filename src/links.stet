// Finds the unwalked and obscured squares that could join two sites.
//
// Sites would be joined if a chain of such squares between them turned out to be core. A chain may
// also pass through core clusters that aren't sites, and those add nothing to its length. It never
// passes through a third site, which has links of its own.
import ./cluster { Cluster, is_unresolved_edge }
import ./grid { Square, touches }
import ./membership { share_no_square }
import ./survey { Survey, counts_as_unresolved }

part proofs/search, proofs/chains, proofs/pairing

pub data Link {
  // The two sites' positions in the list of clusters, with the lower one first.
  first: Size,
  second: Size,
  // The length of the shortest chain.
  fewest_squares: Int,
  // The squares of every chain that's within the project's limit, in the grid's order.
  squares: List<Square>,
}

// A chain of `length` squares, counting its last, leads from `site` to some square.
data Approach { site: Size, length: Int }

type Approaches = Map<Square, List<Approach>>
type LinksByPair = Map<(Size, Size), Link>

pub fn find_links(clusters: [Cluster], survey: Survey) -> List<Link> {
  proved require share_no_square(clusters), have_true_edges(clusters, survey)
  claim show_every_chain(result, clusters, survey)
  claim every link in result { shows_only_chains(link, clusters, survey) }
  claim are_in_order(result)

  approaches = find_approaches(clusters, survey)
  var links = LinksByPair()
  for square, nearby in approaches {
    invariant are_real(links, clusters, survey)
    invariant every done, others in approaches {
      _rest.has(done) or has_pairs(links, done, others, others.size, survey)
    }

    link_pairs(edit links, square, nearby, proof_only(clusters), survey)
  }

  proof every_chain_is_listed(links, approaches, clusters, survey)
  found = in_order(links)
  proof order_changes_nothing(found, links, clusters, survey)
  found
}

fn in_order(links: LinksByPair) -> List<Link> {
  proved require every pair, link in links { pair == (link.first, link.second) }
  claim are_same_links(result, links)
  claim are_in_order(result)

  var found = links.values().sorted_by(link => (link.first, link.second))
  spec before = found
  prove are_in_order(before)
  for edit link in found { link.squares.sort_by(square => square.sort_key()) }

  found
}

// Adds the square to the link of each two sites that a chain through it could join.
fn link_pairs(
  edit links: LinksByPair,
  square: Square,
  nearby: [Approach],
  clusters: ProofOnly<List<Cluster>>,
  survey: Survey,
) {
  proved require are_real(links, clusters, survey),
    all_lead_to(square, nearby, clusters.size, clusters, survey)
  claim are_real(links, clusters, survey)
  claim keeps_listing(old links, links)
  claim has_pairs(links, square, nearby, nearby.size, survey)

  for at, second in nearby {
    for done, first in nearby[..at] {
      invariant has_pairs(links, square, nearby, at, survey)
      invariant every earlier in 0..done {
        has_pair(links, square, nearby[earlier], second, survey)
      }

      length = first.length + second.length - 1  // Both of them count this square.
      if length > survey.project.criteria.max_gap_squares { continue }

      add_to_link(edit links, first.site, second.site, square, length)
      proof approaches_meet(first, second, square, clusters, survey)
    }
  }
}

fn add_to_link(edit links: LinksByPair, first: Size, second: Size, square: Square, length: Int) {
  proved require every pair, link in links { pair == (link.first, link.second) }
  claim is_added(old links, links, first, second, square, length)
  claim keeps_listing(old links, links)
  claim lists(links, first, second, square, length)

  edit link = links.get_or_insert((first, second), Link {
    first,
    second,
    fewest_squares: length,
    squares: [],
  })

  link.fewest_squares = min(link.fewest_squares, length)
  link.squares.push(square)
}

// For each square, the sites that are within reach of it, in order.
fn find_approaches(clusters: [Cluster], survey: Survey) -> Approaches {
  proved require share_no_square(clusters), have_true_edges(clusters, survey)
  claim every square, nearby in result {
    all_lead_to(square, nearby, clusters.size, clusters, survey)
  }

  claim has_approaches(result, clusters.size, clusters, survey)

  crossable = crossable_squares(clusters)
  var approaches = Approaches()
  for site, cluster in clusters {
    if cluster.class != :site { continue }

    spec before = approaches
    lengths = chain_lengths(cluster, clusters, crossable, survey)
    add_approaches(edit approaches, site, lengths)
    proof site_is_done(before, approaches, site, lengths, clusters, survey)
  }

  approaches
}

fn add_approaches(edit approaches: Approaches, site: Size, lengths: Map<Square, Int>) {
  claim every square: Square {
    gains(old approaches, approaches, square, site, lengths.get(square))
  }

  for square, length in lengths {
    invariant every other: Square {
      gains(
        old approaches,
        approaches,
        other,
        site,
        if _rest.has(other) { none } else { lengths.get(other) },
      )
    }

    approaches.get_or_insert(square, []).push(Approach { site, length })
  }
}

// The cluster of each core square that isn't in a site.
fn crossable_squares(clusters: [Cluster]) -> Map<Square, Size> {
  proved require share_no_square(clusters)
  claim is_index_of(result, clusters, clusters.size)

  var crossable = Map<Square, Size>()
  for index, cluster in clusters {
    if cluster.is_core and cluster.class != :site {
      for at, entry in cluster.squares {
        invariant is_index_of(crossable, clusters, index)
        invariant every done in cluster.squares[..at] { crossable.get(done.square) == index }

        crossable[entry.square] = index
      }
    }
  }

  crossable
}

// The shortest chain from the site to each square that's within the limit, by a breadth-first
// search.
fn chain_lengths(
  site: Cluster,
  clusters: [Cluster],
  crossable: Map<Square, Size>,
  survey: Survey,
) -> Map<Square, Int> {
  proved require is_unresolved_edge(site.unresolved, site.squares, survey)
  proved require have_true_edges(clusters, survey), is_index_of(crossable, clusters, clusters.size)
  claim has_shortest(result, survey.project.criteria.max_gap_squares, site, clusters, survey)

  var lengths = Map.of(site.unresolved, square => (square, 1))
  var frontier = site.unresolved, crossed = Set<Size>()
  for length in 1..survey.project.criteria.max_gap_squares {
    invariant has_shortest(lengths, length, site, clusters, survey)

    // This is why it's enough to step from the frontier alone.
    invariant is_explored(lengths, frontier, clusters, survey)

    // And this is why no cluster has to be crossed twice.
    invariant every square: Square {
      if is_across(square, crossed, clusters) { lengths.has(square) }
    }

    spec before = lengths
    spec last = frontier
    next = steps_from(frontier, edit crossed, clusters, crossable, survey)
    frontier = add_new(edit lengths, next, length + 1)
    proof search_advances(before, last, next, lengths, frontier, length, site, clusters, survey)
  }

  lengths
}

// The squares that are one step on from the frontier. Each cluster is crossed only once.
fn steps_from(
  frontier: [Square],
  edit crossed: Set<Size>,
  clusters: [Cluster],
  crossable: Map<Square, Size>,
  survey: Survey,
) -> List<Square> {
  proved require every square in frontier { counts_as_unresolved(survey, square) }
  proved require have_true_edges(clusters, survey), is_index_of(crossable, clusters, clusters.size)
  claim are_steps(frontier, result, clusters, survey)
  claim has_each_step(frontier, result, old crossed, clusters, survey)
  claim has_each_crossing(crossed, result, old crossed, clusters)

  var next = List<Square>()
  for done, square in frontier {
    invariant are_steps(frontier, next, clusters, survey)
    invariant has_each_step(frontier[..done], next, old crossed, clusters, survey)
    invariant has_each_crossing(crossed, next, old crossed, clusters)

    neighbors = square.neighbors(survey.project.criteria.neighbors)
    for at, neighbor in neighbors {
      invariant are_steps(frontier, next, clusters, survey)
      invariant has_each_step(frontier[..done], next, old crossed, clusters, survey)
      invariant has_each_crossing(crossed, next, old crossed, clusters)
      invariant every seen in neighbors[..at] {
        if counts_as_unresolved(survey, seen) {
          next.has(seen)
        } else if crossable.get(seen) is some(index) {
          crossed.has(index)
        }
      }

      if survey.is_unresolved(neighbor) {
        prove is_step(square, neighbor, clusters, survey)
        next.push(neighbor)
      } else if crossable.get(neighbor) is some(index) and crossed.add(index) {
        proof crossing_is_a_step(square, neighbor, index, crossable, clusters, survey)
        next.extend(clusters[index].unresolved)
      }
    }

    proof steps_are_by_neighbors(square, neighbors, crossable, clusters, survey)
  }

  next
}

// Gives this length to the squares that don't have one yet, and returns those.
fn add_new(edit lengths: Map<Square, Int>, squares: [Square], length: Int) -> List<Square> {
  claim is_extended(old lengths, squares, length, lengths, result)

  var added = List<Square>()
  for square in squares {
    if lengths.has(square) { continue }
    lengths[square] = length
    added.push(square)
  }

  added
}

pub spec fn is_crossable(cluster: Cluster) -> Bool { cluster.is_core and cluster.class != :site }

// Both squares are unwalked or obscured, and a chain can go from one straight to the other.
pub spec fn is_step(from: Square, to: Square, clusters: [Cluster], survey: Survey) -> Bool {
  is_bridged = any cluster in clusters {
    is_crossable(cluster) and cluster.unresolved.has(from) and cluster.unresolved.has(to)
  }

  counts_as_unresolved(survey, from)
    and counts_as_unresolved(survey, to)
    and (touches(from, to, survey.project.criteria.neighbors) or is_bridged)
}

// The chain starts beside the site, and goes on a step at a time.
pub spec fn starts_from(
  chain: [Square],
  site: Cluster,
  clusters: [Cluster],
  survey: Survey,
) -> Bool {
  chain.size > 0
    and site.unresolved.has(chain[0])
    and every at in 1..chain.size { is_step(chain[at - 1], chain[at], clusters, survey) }
}

pub spec fn are_two_sites(first: Int, second: Int, clusters: [Cluster]) -> Bool {
  0 <= first < second < clusters.size
    and clusters[first].class == :site
    and clusters[second].class == :site
}

// The chain leads from one site to another, and is within the project's limit.
pub spec fn could_join(
  chain: [Square],
  first: Int,
  second: Int,
  clusters: [Cluster],
  survey: Survey,
) -> Bool {
  are_two_sites(first, second, clusters)
    and starts_from(chain, clusters[first], clusters, survey)
    and clusters[second].unresolved.has(chain[chain.size - 1])
    and chain.size <= survey.project.criteria.max_gap_squares
}

// No chain goes unreported: its sites' link has all of its squares, and doesn't overstate the gap.
pub spec fn show_every_chain(links: [Link], clusters: [Cluster], survey: Survey) -> Bool {
  every first: Size {
    every second: Size {
      every chain: List<Square> {
        if could_join(chain, first, second, clusters, survey) {
          any link in links {
            link.first == first and link.second == second and shows(link, chain)
          }
        }
      }
    }
  }
}

pub spec fn shows(link: Link, chain: [Square]) -> Bool {
  link.fewest_squares <= chain.size and every square in chain { link.squares.has(square) }
}

// There's no false alarm: some chain is as short as the link says, and each square is on a chain.
pub spec fn shows_only_chains(link: Link, clusters: [Cluster], survey: Survey) -> Bool {
  is_chain_length(link.fewest_squares, link.first, link.second, clusters, survey)
    and every square in link.squares {
      is_on_chain(square, link.first, link.second, clusters, survey)
    }
}

pub spec fn is_chain_length(
  length: Int,
  first: Int,
  second: Int,
  clusters: [Cluster],
  survey: Survey,
) -> Bool {
  opaque
  any chain: List<Square> {
    could_join(chain, first, second, clusters, survey) and chain.size == length
  }
}

pub spec fn is_on_chain(
  square: Square,
  first: Int,
  second: Int,
  clusters: [Cluster],
  survey: Survey,
) -> Bool {
  opaque
  any chain: List<Square> {
    could_join(chain, first, second, clusters, survey) and chain.has(square)
  }
}

// The links are in the order of their sites, so no two sites have a second link.
pub spec fn are_in_order(links: [Link]) -> Bool {
  every j in 0..links.size {
    every i in 0..j {
      (links[i].first, links[i].second) < (links[j].first, links[j].second)
    }
  }
}

// Each cluster lists the unresolved squares around it, and none of a core cluster's own are
// unresolved.
pub spec fn have_true_edges(clusters: [Cluster], survey: Survey) -> Bool {
  every cluster in clusters {
    is_unresolved_edge(cluster.unresolved, cluster.squares, survey)
      and every entry in cluster.squares {
        not (cluster.is_core and counts_as_unresolved(survey, entry.square))
      }
  }
}
