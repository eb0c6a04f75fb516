// Finds the unwalked and obscured squares that could join two sites.
//
// Sites would be joined if a chain of such squares between them turned out to be core. A chain may
// also pass through core clusters that aren't sites, and those add nothing to its length. It never
// passes through a third site, which has links of its own.
import ./cluster { Cluster }
import ./grid { Square }
import ./survey { Survey }

pub data Link {
  // The two sites' positions in the list of clusters, with the lower one first.
  first: Size,
  second: Size,
  // The length of the shortest chain.
  fewest_squares: Int,
  // The squares of every chain that's within the project's limit, in the grid's order.
  squares: List<Square>,
}

// A chain of `length` squares, counting its last, leads from `site` to some square.
data Approach { site: Size, length: Int }

pub fn find_links(clusters: [Cluster], survey: Survey) -> List<Link> {
  var links = Map<(Size, Size), Link>()
  for square, approaches in find_approaches(clusters, survey) {
    for at, second in approaches {
      for first in approaches[..at] {
        length = first.length + second.length - 1  // Both of them count this square.
        if length > survey.project.criteria.max_gap_squares { continue }

        edit link = links.get_or_insert((first.site, second.site), Link {
          first: first.site,
          second: second.site,
          fewest_squares: length,
          squares: [],
        })

        link.fewest_squares = min(link.fewest_squares, length)
        link.squares.push(square)
      }
    }
  }

  var found = links.values().sorted_by(link => (link.first, link.second))
  for edit link in found { link.squares.sort_by(square => square.sort_key()) }
  found
}

// For each square, the sites that are within reach of it, in order.
fn find_approaches(clusters: [Cluster], survey: Survey) -> Map<Square, List<Approach>> {
  var crossable = Map<Square, Size>()
  for index, cluster in clusters {
    if cluster.is_core and cluster.class != :site {
      for entry in cluster.squares { crossable[entry.square] = index }
    }
  }

  var approaches = Map<Square, List<Approach>>()
  for site, cluster in clusters {
    if cluster.class != :site { continue }
    for square, length in chain_lengths(cluster, clusters, crossable, survey) {
      approaches.get_or_insert(square, []).push(Approach { site, length })
    }
  }

  approaches
}

// The shortest chain from the site to each square that's within the limit, by a breadth-first
// search. `crossable` gives the cluster of each core square that isn't in a site.
fn chain_lengths(
  site: Cluster,
  clusters: [Cluster],
  crossable: Map<Square, Size>,
  survey: Survey,
) -> Map<Square, Int> {
  criteria = survey.project.criteria
  var lengths = Map.of(site.unresolved, square => (square, 1))
  var frontier = site.unresolved, crossed = Set<Size>()
  for length in 2..=criteria.max_gap_squares {
    var next = List<Square>()
    for neighbor in frontier.flat_map(square => square.neighbors(criteria.neighbors)) {
      if survey.is_unresolved(neighbor) {
        next.push(neighbor)
      } else if crossable.get(neighbor) is some(index) and crossed.add(index) {
        next.extend(clusters[index].unresolved)
      }
    }

    frontier.clear()
    for square in next {
      if lengths.has(square) { continue }
      lengths[square] = length
      frontier.push(square)
    }
  }

  lengths
}
