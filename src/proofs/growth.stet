// A site's squares stay core when more is found, so they stay in one cluster, whose totals are no
// lower.
part of designation

spec fn are_clusters_of(clusters: [Cluster], survey: Survey) -> Bool {
  is_permutation(members(clusters), with_finds(survey))
    and are_fully_joined(clusters, survey)
    and every found in clusters { is_sound(found, survey) }
}

proof fn stays_core(was: Walked, now: Walked, survey: Survey) {
  require counts_as_core(was, survey.project),
    has_as_much(was, now),
    survey.walked.get(now.square) == now
  claim counts_as_core(now, survey.project) and now.has_finds()
}

proof fn has_a_cluster(entry: Walked, clusters: [Cluster], survey: Survey) {
  require is_permutation(members(clusters), with_finds(survey))
  require survey.walked.get(entry.square) == entry, entry.has_finds()
  claim any found in clusters { found.squares.has(entry) }

  prove with_finds(survey).has(entry)
}

spec fn holds_as_core(found: Cluster, was: Walked) -> Bool {
  found.is_core and any now in found.squares { has_as_much(was, now) }
}

proof fn square_survives(was: Walked, before: Survey, clusters: [Cluster], after: Survey) {
  require has_grown(before, after), are_clusters_of(clusters, after)
  require before.walked.get(was.square) == was, counts_as_core(was, before.project)
  claim any found in clusters { holds_as_core(found, was) }

  if after.walked.get(was.square) is some(now) {
    stays_core(was, now, after)
    has_a_cluster(now, clusters, after)
  }
}

proof fn stay_together(
  squares: [Walked],
  count: Int,
  home: Int,
  clusters: [Cluster],
  survey: Survey,
) {
  require is_in_one_piece(squares, survey.project.criteria.neighbors), 1 <= count <= squares.size
  require are_fully_joined(clusters, survey)
  require every was in squares {
    any found in clusters { holds_as_core(found, was) }
  }

  require 0 <= home < clusters.size, holds_as_core(clusters[home], squares[0])
  claim every at in 0..count { holds_as_core(clusters[home], squares[at]) }
  decreases count

  if count > 1 { stay_together(squares, count - 1, home, clusters, survey) }
}

proof fn total_is_no_lower(larger: [Walked], smaller: [Walked], count: fn(Walked) -> Int) {
  require repeats_no_square(smaller), every now in larger { count(now) >= 0 }
  require every was in smaller {
    any now in larger { now.square == was.square and count(now) >= count(was) }
  }

  claim larger.sum(count) >= smaller.sum(count) and larger.size >= smaller.size
  decreases smaller.size

  if smaller.last() is some(was)
      and larger.find_where(now => now.square == was.square and count(now) >= count(was))
        is some(at) {
    total_is_no_lower(larger.without(at), smaller[..smaller.size - 1], count)
  }
}

proof fn site_survives(site: Cluster, before: Survey, clusters: [Cluster], after: Survey) {
  require has_grown(before, after), are_clusters_of(clusters, after)
  require is_sound(site, before), site.class == :site
  claim any now in clusters { now.class == :site and covers(now.squares, site.squares) }

  prove every was in site.squares {
    any found in clusters { holds_as_core(found, was) }
  } by {
    square_survives(was, before, clusters, after)
  }

  if clusters.find_where(found => holds_as_core(found, site.squares[0])) is some(home) {
    stay_together(site.squares, site.squares.size, home, clusters, after)
    prove covers(clusters[home].squares, site.squares)
    total_is_no_lower(clusters[home].squares, site.squares, entry => entry.walls)
    total_is_no_lower(clusters[home].squares, site.squares, entry => entry.sherds.sum())
  }
}

proof fn all_sites_survive(earlier: [Cluster], before: Survey, later: [Cluster], after: Survey) {
  require has_grown(before, after)
  require are_clusters_of(earlier, before), are_clusters_of(later, after)
  claim sites_survive(earlier, later)

  prove every was in earlier {
    if was.class == :site {
      any now in later { now.class == :site and covers(now.squares, was.squares) }
    }
  } by {
    site_survives(was, before, later, after)
  }
}
