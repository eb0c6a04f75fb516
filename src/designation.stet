// The library's answer: a survey's clusters, and the unwalked ground that could join its sites.
import ./cluster {
  Cluster, adds_up, confirms_with_cause, is_classed_by, is_unresolved_edge, lists_each_period,
  sherds_of, shows_its_doubts,
}
import ./joining { are_apart, is_in_one_piece, repeats_no_square }
import ./links { Link, are_in_order, find_links, show_every_chain, shows_only_chains }
import ./membership { share_no_square }
import ./survey { Survey, Walked, counts_as_core }

part proofs/designation, proofs/growth

pub data Designation {
  // Core clusters come first and then thin ones, each in the order of their first squares.
  clusters: List<Cluster>,
  links: List<Link>,
}

pub fn designate(survey: Survey) -> Designation {
  // The clusters hold each record that has finds once, just as it was recorded, and nothing else.
  claim is_permutation(members(result.clusters), with_finds(survey))
  claim share_no_square(result.clusters)
  claim keep_every_find(result.clusters, survey)
  claim are_fully_joined(result.clusters, survey)
  claim every found in result.clusters { is_sound(found, survey) }
  claim show_every_chain(result.links, result.clusters, survey)
  claim every link in result.links { shows_only_chains(link, result.clusters, survey) }
  claim are_in_order(result.links)

  clusters = clusters_of_kind(survey, is_core: true) + clusters_of_kind(survey, is_core: false)
  proof totals_follow(clusters, survey)
  links = find_links(clusters, survey)
  Designation { clusters, links }
}

// However much more the crews walk or find, all of a site's squares are still in one site.
pub proof fn finding_more_never_costs_a_site(before: Survey, after: Survey) {
  require has_grown(before, after)
  claim if designate(before) returns earlier and designate(after) returns later {
    sites_survive(earlier.clusters, later.clusters)
  }

  if designate(before) returns earlier and designate(after) returns later {
    all_sites_survive(earlier.clusters, before, later.clusters, after)
  }
}

fn clusters_of_kind(survey: Survey, is_core: Bool) -> List<Cluster> {
  claim every entry: Walked {
    is_of_kind = entry.has_finds() and counts_as_core(entry, survey.project) == is_core
    members(result).count_of(entry)
      == if is_of_kind { survey.walked.values().count_of(entry) } else { 0 }
  }

  claim share_no_square(result) and are_fully_joined(result, survey)
  claim every found in result { found.is_core == is_core and is_sound(found, survey) }

  project = survey.project
  var entries = copy survey.walked
  entries.retain((_, entry) => entry.has_finds() and entry.is_core(project) == is_core)
  prove every square, entry in entries { survey.walked.get(square) == entry }
  prove every square, entry in survey.walked {
    entries.has(square) == (entry.has_finds() and counts_as_core(entry, project) == is_core)
  }

  groups = joining.join(entries, project.criteria.neighbors)
  clusters = groups.map(group => Cluster(group, is_core, survey))
  proof same_members(clusters, groups)
  clusters
}

pub spec fn members(clusters: [Cluster]) -> [Walked] { clusters.flat_map(found => found.squares) }

pub spec fn with_finds(survey: Survey) -> [Walked] {
  survey.walked.values().filter(entry => entry.has_finds())
}

// The clusters' totals add up to the survey's, for walls and for each style.
pub spec fn keep_every_find(clusters: [Cluster], survey: Survey) -> Bool {
  entries = survey.walked.values()
  clusters.sum(found => found.walls) == entries.sum(entry => entry.walls)
    and every style in 0..survey.project.styles.size {
      clusters.sum(found => found.pottery.get(style)?.sherds else 0)
        == entries.sum(entry => sherds_of(entry, style))
    }
}

// No two clusters of the same kind touch.
pub spec fn are_fully_joined(clusters: [Cluster], survey: Survey) -> Bool {
  every i in 0..clusters.size {
    every j in 0..i {
      if clusters[i].is_core == clusters[j].is_core {
        are_apart(clusters[j].squares, clusters[i].squares, survey.project.criteria.neighbors)
      }
    }
  }
}

pub spec fn is_sound(found: Cluster, survey: Survey) -> Bool {
  project = survey.project
  is_in_one_piece(found.squares, project.criteria.neighbors)
    and repeats_no_square(found.squares)
    and (every entry in found.squares {
      survey.walked.get(entry.square) == entry and counts_as_core(entry, project) == found.is_core
    })
    and adds_up(found, project)
    and is_classed_by(found, project.criteria)
    and lists_each_period(found.periods, found.pottery, project)
    and confirms_with_cause(found.periods, found.pottery, project)
    and is_unresolved_edge(found.unresolved, found.squares, survey)
    and shows_its_doubts(found, project)
}

// `now` has at least the finds of `was`, in the same square, and with no more of it in view.
pub spec fn has_as_much(was: Walked, now: Walked) -> Bool {
  now.square == was.square
    and now.walls >= was.walls
    and now.sherds.sum() >= was.sherds.sum()
    and now.visibility <= was.visibility
}

// Each core square has as much as it had. The others, walked or not, may now hold anything.
pub spec fn has_grown(before: Survey, after: Survey) -> Bool {
  before.project == after.project and every square, was in before.walked {
    if counts_as_core(was, before.project) {
      after.walked.get(square) is some(now) and has_as_much(was, now)
    }
  }
}

pub spec fn covers(larger: [Walked], smaller: [Walked]) -> Bool {
  every was in smaller {
    any now in larger { has_as_much(was, now) }
  }
}

pub spec fn sites_survive(before: [Cluster], after: [Cluster]) -> Bool {
  every was in before {
    if was.class == :site {
      any now in after { now.class == :site and covers(now.squares, was.squares) }
    }
  }
}
