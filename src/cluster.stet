// One cluster of squares: what was found there, and whether that makes it a site.
import ./dating { PeriodSupport, Pottery, has_sherds_from, is_support_for, lies_within, reaches }
import ./doubts { count_firm_sites, doubtful_among, is_count_of_firm_sites, lists_each_doubtful }
import ./grid { Square, touches }
import ./joining { is_in_one_piece, repeats_no_square }
import ./project { Criteria, Project, is_enough_for_a_site }
import ./survey { Survey, Walked, counts_as_unresolved }

pub table Class | label: Str {
  site          | "site"
  scatter       | "scatter"
  isolated      | "isolated finds"
}

pub data Cluster {
  class: Class,
  // A cluster's squares are all core, or all thin.
  is_core: Bool,
  squares: List<Walked>,
  // These three are raw counts, and `pottery` has an item for each of the project's styles.
  sherds: Int,
  walls: Int,
  pottery: List<Pottery>,
  // The periods that any of its sherds could be from, in the project's order.
  periods: List<PeriodSupport>,
  // The unwalked and obscured squares that are in or beside it, in the grid's order. Until there
  // are none, the cluster may be larger than it looks.
  unresolved: List<Square>,
  // Its squares that are core only because so little of their ground was seen, in the grid's order.
  doubtful: List<Square>,
  // How many sites its other squares would make. It's 0 for a cluster that isn't a site.
  sites_without_doubtful: Int,
}

pub fn classify(
  is_core: Bool,
  squares: Size,
  sherds: Size,
  walls: Size,
  criteria: Criteria,
) -> Class {
  if is_core and is_enough_for_a_site(squares, sherds, walls, criteria) { return :site }

  if sherds + walls >= criteria.scatter_min_finds { :scatter } else { :isolated }
}

pub spec fn sherds_of(entry: Walked, style: Int) -> Int { entry.sherds.get(style) else 0 }

// The cluster's totals are those of its squares.
pub spec fn adds_up(cluster: Cluster, project: Project) -> Bool {
  cluster.walls == cluster.squares.sum(entry => entry.walls)
    and cluster.sherds == cluster.squares.sum(entry => entry.sherds.sum())
    and cluster.pottery.size == project.styles.size
    and every style, lot in cluster.pottery {
      lot.style == project.styles[style]
        and lot.sherds == cluster.squares.sum(entry => sherds_of(entry, style))
    }
}

pub spec fn meets_site_criteria(cluster: Cluster, criteria: Criteria) -> Bool {
  if not cluster.is_core { return false }
  if criteria.site_min_walls is some(walls) and cluster.walls >= walls { return true }
  cluster.squares.size >= criteria.site_min_squares and cluster.sherds >= criteria.site_min_sherds
}

pub spec fn is_classed_by(cluster: Cluster, criteria: Criteria) -> Bool {
  is_small = cluster.sherds + cluster.walls < criteria.scatter_min_finds
  match cluster.class {
    :site => meets_site_criteria(cluster, criteria)
    :scatter => not meets_site_criteria(cluster, criteria) and not is_small
    :isolated => not meets_site_criteria(cluster, criteria) and is_small
  }
}

// These are all the periods that a sherd could be from, in the project's order, and no others.
pub spec fn lists_each_period(
  periods: [PeriodSupport],
  pottery: [Pottery],
  project: Project,
) -> Bool {
  reached = project.periods.filter(period => has_sherds_from(pottery, period))
  periods.size == reached.size and every at, found in periods {
    is_support_for(found, reached[at], pottery, project.criteria.period_min_sherds)
  }
}

// Each confirmed period has sherds of a style that reaches no other period.
pub spec fn confirms_with_cause(
  periods: [PeriodSupport],
  pottery: [Pottery],
  project: Project,
) -> Bool {
  every found in periods {
    if found.status == :confirmed {
      any lot in pottery { lot.sherds > 0 and dates_only(lot, found.period, project) }
    }
  }
}

pub spec fn dates_only(lot: Pottery, name: Text, project: Project) -> Bool {
  (any period in project.periods { period.name == name and lies_within(lot.style, period) })
    and every period in project.periods {
      if reaches(lot.style, period) { period.name == name }
    }
}

pub spec fn borders(squares: [Walked], square: Square, survey: Survey) -> Bool {
  rule = survey.project.criteria.neighbors
  any entry in squares {
    entry.square == square or touches(entry.square, square, rule)
  }
}

pub spec fn is_unresolved_edge(edge: [Square], squares: [Walked], survey: Survey) -> Bool {
  every square: Square {
    edge.has(square) == (counts_as_unresolved(survey, square) and borders(squares, square, survey))
  }
}

pub spec fn shows_its_doubts(cluster: Cluster, project: Project) -> Bool {
  lists_each_doubtful(cluster.doubtful, cluster.squares, project)
    and if cluster.class == :site {
      is_count_of_firm_sites(cluster.sites_without_doubtful, cluster.squares, project)
    } else {
      cluster.sites_without_doubtful == 0
    }
}

pub fn Cluster.new(take squares: List<Walked>, is_core: Bool, survey: Survey) -> Cluster {
  require every entry in squares { entry.sherds.size == survey.project.styles.size }
  claim result.squares == old squares and result.is_core == is_core
  claim adds_up(result, survey.project)
  claim is_classed_by(result, survey.project.criteria)
  claim lists_each_period(result.periods, result.pottery, survey.project)
  claim confirms_with_cause(result.periods, result.pottery, survey.project)
  claim is_unresolved_edge(result.unresolved, result.squares, survey)
  claim if is_in_one_piece(result.squares, survey.project.criteria.neighbors)
      and repeats_no_square(result.squares) {
    shows_its_doubts(result, survey.project)
  }

  project = survey.project
  sherds = squares.sum(entry => entry.total_sherds())
  walls = squares.sum(entry => entry.walls)
  class = classify(is_core, squares.size, sherds, walls, project.criteria)
  pottery = List.filled_by(project.styles.size, style => Pottery {
    style: project.styles[style],
    sherds: squares.sum(entry => entry.sherds[style]),
  })

  periods = supported_periods(pottery, project)
  unresolved = unresolved_around(squares, survey)
  doubtful = doubtful_among(squares, project)
  sites_without_doubtful = if class == :site { count_firm_sites(squares, project) } else { 0 }

  Cluster {
    class,
    is_core,
    squares,
    sherds,
    walls,
    pottery,
    periods,
    unresolved,
    doubtful,
    sites_without_doubtful,
  }
}

// In square metres.
pub fn Cluster.area(self, project: Project) -> Int {
  @squares.size * project.square_side_metres * project.square_side_metres
}

fn supported_periods(pottery: [Pottery], project: Project) -> List<PeriodSupport> {
  claim lists_each_period(result, pottery, project)
  claim confirms_with_cause(result, pottery, project)

  min_sherds = project.criteria.period_min_sherds
  project.periods.filter_map(period => dating.support(period, pottery, min_sherds))
}

fn unresolved_around(squares: [Walked], survey: Survey) -> List<Square> {
  claim is_unresolved_edge(result, squares, survey)

  var found = Set<Square>()
  for done, entry in squares {
    invariant every square: Square {
      found.has(square)
        == (counts_as_unresolved(survey, square) and borders(squares[..done], square, survey))
    }

    nearby = entry.square.neighbors(survey.project.criteria.neighbors) + [entry.square]
    found.extend(nearby.filter(square => survey.is_unresolved(square)))
  }

  found.keys().sorted_by(square => square.sort_key())
}
