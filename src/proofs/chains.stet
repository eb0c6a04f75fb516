// A square is on a chain between two sites just when a part of that chain leads to it from each.
part of links

proof fn start_leads_to(
  chain: [Square],
  at: Int,
  site: Cluster,
  clusters: [Cluster],
  survey: Survey,
) {
  require starts_from(chain, site, clusters, survey), 0 <= at < chain.size
  claim leads_to(site, chain[at], at + 1, clusters, survey)
  decreases at

  if at > 0 { start_leads_to(chain, at - 1, site, clusters, survey) }
}

proof fn end_leads_to(
  chain: [Square],
  at: Int,
  first: Int,
  second: Int,
  clusters: [Cluster],
  survey: Survey,
) {
  require could_join(chain, first, second, clusters, survey), 0 <= at < chain.size
  claim leads_to(clusters[second], chain[at], chain.size - at, clusters, survey)
  decreases chain.size - at

  if at + 1 < chain.size { end_leads_to(chain, at + 1, first, second, clusters, survey) }
}

spec fn ends_at(chain: [Square], square: Square, length: Int) -> Bool {
  chain.size == length and length > 0 and chain[length - 1] == square
}

spec fn has_route(
  site: Cluster,
  square: Square,
  length: Int,
  clusters: [Cluster],
  survey: Survey,
) -> Bool {
  opaque
  any chain: List<Square> {
    starts_from(chain, site, clusters, survey) and ends_at(chain, square, length)
  }
}

proof fn one_more_step(
  chain: [Square],
  next: Square,
  site: Cluster,
  clusters: [Cluster],
  survey: Survey,
) {
  require starts_from(chain, site, clusters, survey)
  require is_step(chain[chain.size - 1], next, clusters, survey)
  claim starts_from(chain + [next], site, clusters, survey)
}

proof fn is_a_route(chain: [Square], site: Cluster, clusters: [Cluster], survey: Survey) {
  require starts_from(chain, site, clusters, survey),
    chain.size <= survey.project.criteria.max_gap_squares
  claim has_route(site, chain[chain.size - 1], chain.size, clusters, survey)
}

proof fn route_exists(
  site: Cluster,
  square: Square,
  length: Int,
  clusters: [Cluster],
  survey: Survey,
) {
  require leads_to(site, square, length, clusters, survey),
    1 <= length <= survey.project.criteria.max_gap_squares
  claim has_route(site, square, length, clusters, survey)
  decreases length

  if length == 1 {
    is_a_route([square], site, clusters, survey)
  } else {
    prove every previous: Square {
      if is_step(previous, square, clusters, survey)
          and leads_to(site, previous, length - 1, clusters, survey) {
        has_route(site, square, length, clusters, survey)
      }
    } by {
      route_exists(site, previous, length - 1, clusters, survey)
      prove every chain: List<Square> {
        if starts_from(chain, site, clusters, survey) and ends_at(chain, previous, length - 1) {
          has_route(site, square, length, clusters, survey)
        }
      } by {
        one_more_step(chain, square, site, clusters, survey)
      }
    }
  }
}

// A chain from the first site that ends `left` squares from the second can be carried on to it.
proof fn chain_can_finish(
  chain: [Square],
  square: Square,
  left: Int,
  first: Int,
  second: Int,
  clusters: [Cluster],
  survey: Survey,
) {
  require are_two_sites(first, second, clusters)
  require starts_from(chain, clusters[first], clusters, survey), chain.has(square)
  require left >= 1, leads_to(clusters[second], chain[chain.size - 1], left, clusters, survey)
  require chain.size + left - 1 <= survey.project.criteria.max_gap_squares
  claim is_chain_through(square, chain.size + left - 1, first, second, clusters, survey)
  decreases left

  last = chain[chain.size - 1]
  if left > 1 {
    prove every next: Square {
      if is_step(next, last, clusters, survey)
          and leads_to(clusters[second], next, left - 1, clusters, survey) {
        is_chain_through(square, chain.size + left - 1, first, second, clusters, survey)
      }
    } by {
      chain_can_finish(chain + [next], square, left - 1, first, second, clusters, survey)
    }
  }
}

spec fn is_chain_through(
  square: Square,
  length: Int,
  first: Int,
  second: Int,
  clusters: [Cluster],
  survey: Survey,
) -> Bool {
  is_on_chain(square, first, second, clusters, survey)
    and is_chain_length(length, first, second, clusters, survey)
}

spec fn is_approach(
  approach: Approach,
  square: Square,
  clusters: [Cluster],
  survey: Survey,
) -> Bool {
  approach.site < clusters.size
    and clusters[approach.site].class == :site
    and approach.length >= 1
    and leads_to(clusters[approach.site], square, approach.length, clusters, survey)
}

proof fn approaches_meet(
  first: Approach,
  second: Approach,
  square: Square,
  clusters: [Cluster],
  survey: Survey,
) {
  require is_approach(first, square, clusters, survey),
    is_approach(second, square, clusters, survey)
  require first.site < second.site
  require first.length + second.length - 1 <= survey.project.criteria.max_gap_squares
  claim is_chain_through(
    square,
    first.length + second.length - 1,
    first.site,
    second.site,
    clusters,
    survey,
  )

  route_exists(clusters[first.site], square, first.length, clusters, survey)
  prove every chain: List<Square> {
    if starts_from(chain, clusters[first.site], clusters, survey)
        and ends_at(chain, square, first.length) {
      is_chain_through(
        square,
        first.length + second.length - 1,
        first.site,
        second.site,
        clusters,
        survey,
      )
    }
  } by {
    chain_can_finish(chain, square, second.length, first.site, second.site, clusters, survey)
  }
}
