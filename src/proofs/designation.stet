part of designation

proof fn same_members(clusters: [Cluster], groups: [List<Walked>]) {
  require clusters.size == groups.size
  require every i in 0..groups.size { clusters[i].squares == groups[i] }
  claim members(clusters) == groups.flat_map(group => group)

  if groups.size > 0 {
    same_members(clusters[..groups.size - 1], groups[..groups.size - 1])
  }
}

proof fn totals_follow(clusters: [Cluster], survey: Survey) {
  require is_permutation(members(clusters), with_finds(survey))
  require every found in clusters { adds_up(found, survey.project) }
  claim keep_every_find(clusters, survey)

  total_follows(clusters, survey, found => found.walls, entry => entry.walls)
  prove every style in 0..survey.project.styles.size {
    clusters.sum(found => found.pottery.get(style)?.sherds else 0)
      == survey.walked.values().sum(entry => sherds_of(entry, style))
  } by {
    total_follows(
      clusters,
      survey,
      found => found.pottery.get(style)?.sherds else 0,
      entry => sherds_of(entry, style),
    )
  }
}

proof fn total_follows(
  clusters: [Cluster],
  survey: Survey,
  total: fn(Cluster) -> Int,
  count: fn(Walked) -> Int,
) {
  require is_permutation(members(clusters), with_finds(survey))
  require every found in clusters { total(found) == found.squares.sum(count) }
  require every _, entry in survey.walked { entry.has_finds() or count(entry) == 0 }
  claim clusters.sum(total) == survey.walked.values().sum(count)

  sum_of_members(clusters, total, count)

  // The members are the squares with finds in another order, and the other squares add nothing.
  permutation_sum(members(clusters), with_finds(survey), count)
}

proof fn sum_of_members(clusters: [Cluster], total: fn(Cluster) -> Int, count: fn(Walked) -> Int) {
  require every found in clusters { total(found) == found.squares.sum(count) }
  claim clusters.sum(total) == members(clusters).sum(count)

  if clusters.size > 0 { sum_of_members(clusters[..clusters.size - 1], total, count) }
}
