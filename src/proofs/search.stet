// Why the search from one site finds the shortest chain to every square within the limit.
part of links

// A chain of just `length` squares, counting its last, leads from the site to this square.
spec fn leads_to(
  site: Cluster,
  square: Square,
  length: Int,
  clusters: [Cluster],
  survey: Survey,
) -> Bool {
  decreases max(length, 0)

  if length <= 1 { return length == 1 and site.unresolved.has(square) }
  any previous: Square {
    is_step(previous, square, clusters, survey)
      and leads_to(site, previous, length - 1, clusters, survey)
  }
}

// Each length is that of a real chain, and no chain within `limit` is missed or shorter.
spec fn has_shortest(
  lengths: Map<Square, Int>,
  limit: Int,
  site: Cluster,
  clusters: [Cluster],
  survey: Survey,
) -> Bool {
  (every square, length in lengths {
    1 <= length <= limit and leads_to(site, square, length, clusters, survey)
  })
    and every square: Square {
      every length in 1..=limit {
        if leads_to(site, square, length, clusters, survey) {
          lengths.get(square) is some(found) and found <= length
        }
      }
    }
}

// `crossable` has only the squares of crossable clusters, and has all of those in the first `done`.
spec fn is_index_of(crossable: Map<Square, Size>, clusters: [Cluster], done: Int) -> Bool {
  (every square, index in crossable {
    index < clusters.size
      and is_crossable(clusters[index])
      and any entry in clusters[index].squares { entry.square == square }
  })
    and every index, cluster in clusters {
      if index < done and is_crossable(cluster) {
        every entry in cluster.squares { crossable.get(entry.square) == index }
      }
    }
}

// The square is beside a cluster that has been crossed.
spec fn is_across(square: Square, crossed: Set<Size>, clusters: [Cluster]) -> Bool {
  any index in crossed {
    index < clusters.size and clusters[index].unresolved.has(square)
  }
}

// Only a step from the frontier can lead to a new square.
spec fn is_explored(
  lengths: Map<Square, Int>,
  frontier: [Square],
  clusters: [Cluster],
  survey: Survey,
) -> Bool {
  every from: Square {
    every to: Square {
      if lengths.has(from) and is_step(from, to, clusters, survey) {
        frontier.has(from) or lengths.has(to)
      }
    }
  }
}

spec fn are_steps(frontier: [Square], next: [Square], clusters: [Cluster], survey: Survey) -> Bool {
  every to in next {
    any from in frontier { is_step(from, to, clusters, survey) }
  }
}

spec fn has_each_step(
  frontier: [Square],
  next: [Square],
  earlier: Set<Size>,
  clusters: [Cluster],
  survey: Survey,
) -> Bool {
  every from in frontier {
    every to: Square {
      if is_step(from, to, clusters, survey) { next.has(to) or is_across(to, earlier, clusters) }
    }
  }
}

spec fn has_each_crossing(
  crossed: Set<Size>,
  next: [Square],
  earlier: Set<Size>,
  clusters: [Cluster],
) -> Bool {
  every square: Square {
    if is_across(square, crossed, clusters) {
      next.has(square) or is_across(square, earlier, clusters)
    }
  }
}

// `after` is `before` with `length` for each of `squares` that it lacked, and those are `added`.
spec fn is_extended(
  before: Map<Square, Int>,
  squares: [Square],
  length: Int,
  after: Map<Square, Int>,
  added: [Square],
) -> Bool {
  every square: Square {
    added.has(square) == (squares.has(square) and not before.has(square))
      and if added.has(square) {
        after.get(square) == length
      } else {
        after.get(square) == before.get(square)
      }
  }
}

proof fn crossing_is_a_step(
  from: Square,
  neighbor: Square,
  index: Size,
  crossable: Map<Square, Size>,
  clusters: [Cluster],
  survey: Survey,
) {
  require have_true_edges(clusters, survey), is_index_of(crossable, clusters, clusters.size)
  require counts_as_unresolved(survey, from),
    touches(from, neighbor, survey.project.criteria.neighbors)
  require crossable.get(neighbor) == index
  claim index < clusters.size
    and every to in clusters[index].unresolved { is_step(from, to, clusters, survey) }
}

proof fn steps_are_by_neighbors(
  from: Square,
  neighbors: [Square],
  crossable: Map<Square, Size>,
  clusters: [Cluster],
  survey: Survey,
) {
  require have_true_edges(clusters, survey), is_index_of(crossable, clusters, clusters.size)
  require every other: Square {
    neighbors.has(other) == touches(from, other, survey.project.criteria.neighbors)
  }

  claim every to: Square {
    if is_step(from, to, clusters, survey) {
      counts_as_unresolved(survey, to)
        and (neighbors.has(to) or any neighbor in neighbors {
          not counts_as_unresolved(survey, neighbor)
            and crossable.get(neighbor) is some(index)
            and index < clusters.size
            and clusters[index].unresolved.has(to)
        })
    }
  }

  prove every index, cluster in clusters {
    if is_crossable(cluster) and cluster.unresolved.has(from) {
      any neighbor in neighbors {
        not counts_as_unresolved(survey, neighbor) and crossable.get(neighbor) == index
      }
    }
  }
}

proof fn search_advances(
  before: Map<Square, Int>,
  frontier: [Square],
  next: [Square],
  after: Map<Square, Int>,
  added: [Square],
  length: Int,
  site: Cluster,
  clusters: [Cluster],
  survey: Survey,
) {
  require length >= 1, has_shortest(before, length, site, clusters, survey)
  require every square in frontier { leads_to(site, square, length, clusters, survey) }
  require is_explored(before, frontier, clusters, survey),
    are_steps(frontier, next, clusters, survey)
  require every from in frontier {
    every to: Square {
      if is_step(from, to, clusters, survey) { next.has(to) or before.has(to) }
    }
  }

  require is_extended(before, next, length + 1, after, added)
  claim every square in added {
    counts_as_unresolved(survey, square) and leads_to(site, square, length + 1, clusters, survey)
  }

  claim is_explored(after, added, clusters, survey)
  claim has_shortest(after, length + 1, site, clusters, survey)
}
