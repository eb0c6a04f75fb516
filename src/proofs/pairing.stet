// Why pairing up the sites that reach each square gives every link, and no false ones.
part of links

// These are real approaches to the square, in order, from sites among the first `done` clusters.
spec fn all_lead_to(
  square: Square,
  nearby: [Approach],
  done: Int,
  clusters: [Cluster],
  survey: Survey,
) -> Bool {
  (every approach in nearby {
    approach.site < done and is_approach(approach, square, clusters, survey)
  })
    and every j in 0..nearby.size {
      every i in 0..j { nearby[i].site < nearby[j].site }
    }
}

spec fn has_approach(approaches: Approaches, square: Square, site: Int, length: Int) -> Bool {
  approaches.get(square) is some(nearby)
    and any approach in nearby { approach.site == site and approach.length <= length }
}

// No chain from a site among the first `done` clusters is missed, or shorter than its approach.
spec fn has_approaches(
  approaches: Approaches,
  done: Int,
  clusters: [Cluster],
  survey: Survey,
) -> Bool {
  every site, cluster in clusters {
    every square: Square {
      every length in 1..=survey.project.criteria.max_gap_squares {
        if site < done
            and cluster.class == :site
            and leads_to(cluster, square, length, clusters, survey) {
          has_approach(approaches, square, site, length)
        }
      }
    }
  }
}

// The square gains an approach from the site if it has a length, and is otherwise as it was.
spec fn gains(
  before: Approaches,
  after: Approaches,
  square: Square,
  site: Size,
  found: Int?,
) -> Bool {
  length = found else return after.get(square) == before.get(square)
  after.get(square) is some(nearby)
    and nearby == (before.get(square) else []) + [Approach { site, length }]
}

proof fn site_is_done(
  before: Approaches,
  after: Approaches,
  site: Size,
  lengths: Map<Square, Int>,
  clusters: [Cluster],
  survey: Survey,
) {
  require site < clusters.size, clusters[site].class == :site
  require every square, nearby in before { all_lead_to(square, nearby, site, clusters, survey) }
  require has_approaches(before, site, clusters, survey)
  require has_shortest(
    lengths,
    survey.project.criteria.max_gap_squares,
    clusters[site],
    clusters,
    survey,
  )
  require every square: Square { gains(before, after, square, site, lengths.get(square)) }
  claim every square, nearby in after { all_lead_to(square, nearby, site + 1, clusters, survey) }
  claim has_approaches(after, site + 1, clusters, survey)
}

spec fn are_real(links: LinksByPair, clusters: [Cluster], survey: Survey) -> Bool {
  every pair, link in links {
    pair == (link.first, link.second) and shows_only_chains(link, clusters, survey)
  }
}

spec fn lists(links: LinksByPair, first: Size, second: Size, square: Square, length: Int) -> Bool {
  links.get((first, second)) is some(link)
    and link.fewest_squares <= length
    and link.squares.has(square)
}

spec fn keeps_listing(before: LinksByPair, after: LinksByPair) -> Bool {
  every pair, was in before {
    after.get(pair) is some(now)
      and now.fewest_squares <= was.fewest_squares
      and every square in was.squares { now.squares.has(square) }
  }
}

spec fn has_pair(
  links: LinksByPair,
  square: Square,
  first: Approach,
  second: Approach,
  survey: Survey,
) -> Bool {
  length = first.length + second.length - 1
  length > survey.project.criteria.max_gap_squares
    or lists(links, first.site, second.site, square, length)
}

spec fn has_pairs(
  links: LinksByPair,
  square: Square,
  nearby: [Approach],
  done: Int,
  survey: Survey,
) -> Bool {
  every j in 0..min(done, nearby.size) {
    every i in 0..j { has_pair(links, square, nearby[i], nearby[j], survey) }
  }
}

// Only this link changes, and it gains nothing but this square and this length.
spec fn is_added(
  before: LinksByPair,
  after: LinksByPair,
  first: Size,
  second: Size,
  square: Square,
  length: Int,
) -> Bool {
  every pair, link in after {
    if pair == (first, second) {
      link.first == first
        and link.second == second
        and (link.fewest_squares == length
          or (before.get(pair) is some(was) and link.fewest_squares == was.fewest_squares))
        and every listed in link.squares {
          listed == square or (before.get(pair) is some(was) and was.squares.has(listed))
        }
    } else {
      before.get(pair) == link
    }
  }
}

// What `find_links` has found by the end of its loop.
spec fn is_fully_paired(
  links: LinksByPair,
  approaches: Approaches,
  clusters: [Cluster],
  survey: Survey,
) -> Bool {
  has_approaches(approaches, clusters.size, clusters, survey)
    and every square, nearby in approaches {
      all_lead_to(square, nearby, clusters.size, clusters, survey)
        and has_pairs(links, square, nearby, nearby.size, survey)
    }
}

proof fn square_is_listed(
  links: LinksByPair,
  approaches: Approaches,
  chain: [Square],
  at: Int,
  first: Size,
  second: Size,
  clusters: [Cluster],
  survey: Survey,
) {
  require is_fully_paired(links, approaches, clusters, survey)
  require could_join(chain, first, second, clusters, survey), 0 <= at < chain.size
  claim lists(links, first, second, chain[at], chain.size)

  start_leads_to(chain, at, clusters[first], clusters, survey)
  end_leads_to(chain, at, first, second, clusters, survey)
  prove has_approach(approaches, chain[at], first, at + 1)
  prove has_approach(approaches, chain[at], second, chain.size - at)
}

spec fn lists_every_chain(links: LinksByPair, clusters: [Cluster], survey: Survey) -> Bool {
  every first: Size {
    every second: Size {
      every chain: List<Square> {
        if could_join(chain, first, second, clusters, survey) {
          links.get((first, second)) is some(link) and shows(link, chain)
        }
      }
    }
  }
}

proof fn chain_is_listed(
  links: LinksByPair,
  approaches: Approaches,
  chain: [Square],
  first: Size,
  second: Size,
  clusters: [Cluster],
  survey: Survey,
) {
  require is_fully_paired(links, approaches, clusters, survey)
  require could_join(chain, first, second, clusters, survey)
  claim links.get((first, second)) is some(link) and shows(link, chain)

  prove every at in 0..chain.size { lists(links, first, second, chain[at], chain.size) } by {
    square_is_listed(links, approaches, chain, at, first, second, clusters, survey)
  }
}

proof fn every_chain_is_listed(
  links: LinksByPair,
  approaches: Approaches,
  clusters: [Cluster],
  survey: Survey,
) {
  require is_fully_paired(links, approaches, clusters, survey)
  claim lists_every_chain(links, clusters, survey)

  prove every first: Size {
    every second: Size {
      every chain: List<Square> {
        if could_join(chain, first, second, clusters, survey) {
          links.get((first, second)) is some(link) and shows(link, chain)
        }
      }
    }
  } by {
    chain_is_listed(links, approaches, chain, first, second, clusters, survey)
  }
}

// They differ only in the order of their squares.
spec fn is_same_link(a: Link, b: Link) -> Bool {
  a.first == b.first
    and a.second == b.second
    and a.fewest_squares == b.fewest_squares
    and is_permutation(a.squares, b.squares)
}

spec fn are_same_links(found: [Link], links: LinksByPair) -> Bool {
  (every link in found {
    any _, other in links { is_same_link(link, other) }
  })
    and every _, other in links {
      any link in found { is_same_link(link, other) }
    }
}

proof fn order_changes_nothing(
  found: [Link],
  links: LinksByPair,
  clusters: [Cluster],
  survey: Survey,
) {
  require are_same_links(found, links),
    are_real(links, clusters, survey),
    lists_every_chain(links, clusters, survey)
  claim show_every_chain(found, clusters, survey)
  claim every link in found { shows_only_chains(link, clusters, survey) }
}
