// The table of sites: what lies at each code's datum today.
import ./cluster { Class, Cluster }
import ./dating { Status }
import ./designation { Designation }
import ./grid { Square }
import ./links { Link }
import ./membership { are_holders, find_holders, holds, share_no_square }
import ./project { Project }
import ./register {
  Code, OutOfCodes, Register, Registered, are_codes_of, has_every_site, is_code_of,
}
import ./survey { Survey, counts_as_unresolved, unresolved_kind }

part proofs/site_rows

pub data Row {
  code: Code,
  registered: Registered,
  standing: Standing,
  // The position of the cluster that holds the datum.
  cluster: Size?,
}

pub type Standing = site(Figures) | merged_into(Code) | outside(Ground)

// What there is at a datum that's outside every site.
pub table Ground | label: Str {
  unwalked       | "unwalked"
  obscured       | "obscured"
  scatter        | "scatter"
  isolated       | "isolated finds"
  empty          | "empty"
}

pub data Figures {
  area: Int,
  walls: Int,
  sherds: Int,
  confirmed: List<Text>,
  possible: List<Text>,
  unresolved: Int,
  could_join: List<Code>,
  sites_without_doubtful: Int,
}

// Updates the register, and returns a row for each of its codes, in rising order.
pub fn tabulate(found: Designation, survey: Survey, given: Register) -> List<Row> fails OutOfCodes {
  claim if succeeds { are_rising(result) and has_every_code(result, given) }
  claim if succeeds and share_no_square(found.clusters) {
    has_each_site_once(result, found.clusters)
  }

  claim if given.updated(found.clusters) returns updated {
    succeeds
      and has_every_code(result, updated)
      and every row in result { is_true_row(row, updated, found, survey) }
  }

  register = given.updated(found.clusters)
  rows = rows_for(register, found, survey)
  proof sites_have_one_row(rows, register, found, survey)
  rows
}

fn rows_for(register: Register, found: Designation, survey: Survey) -> List<Row> {
  proved require has_every_site(register, found.clusters)
  claim are_rising(result) and has_every_code(result, register)
  claim every row in result { is_true_row(row, register, found, survey) }

  codes = register.site_codes(found.clusters)
  index = Index {
    codes,
    linked: linked_codes(found.links, codes),
    holders: find_holders(found.clusters),
  }

  in_order = register.codes.keys().sorted()
  rows = in_order.map(code => row_for(code, register, index, found, survey))
  prove every code, _ in register.codes { in_order.has(code) }
  prove every at, code in in_order {
    rows[at].code == code and register.codes.get(code) == rows[at].registered
  }

  rows
}

// The two lists have an item for each cluster.
data Index { codes: List<Code?>, linked: List<List<Code>>, holders: Map<Square, Size> }

fn row_for(
  code: Code,
  register: Register,
  index: Index,
  found: Designation,
  survey: Survey,
) -> Row {
  proved require has_every_site(register, found.clusters),
    are_codes_of(index.codes, found.clusters, register),
    are_linked_codes(index.linked, found.links, index.codes),
    are_holders(index.holders, found.clusters)
  claim result.code == code and register.codes.get(code) == result.registered
  claim is_true_row(result, register, found, survey)

  registered = register.codes.get(code) else panic("the code is one of the register's")
  cluster = index.holders.get(registered.datum)
  standing: Standing = if cluster is some(at) and index.codes[at] is some(lowest) {
    if code == lowest {
      :site(figures_of(found.clusters[at], index.linked[at], survey.project))
    } else {
      :merged_into(lowest)
    }
  } else {
    :outside(ground_at(registered.datum, cluster.map(at => found.clusters[at].class), survey))
  }

  Row { code, registered, standing, cluster }
}

// For each cluster, the codes of the sites that it could join.
fn linked_codes(links: [Link], codes: [Code?]) -> List<List<Code>> {
  claim are_linked_codes(result, links, codes)

  var linked = List.filled(codes.size, List<Code>())
  for link in links {
    (some(first), some(second)) = (codes[link.first], codes[link.second])
      else panic("a link joins two sites, and every site has a code by now")
    linked[link.first].push(second)
    linked[link.second].push(first)
  }

  linked
}

fn figures_of(site: Cluster, linked: [Code], project: Project) -> Figures {
  Figures {
    area: site.area(project),
    walls: site.walls,
    sherds: site.sherds,
    confirmed: period_names(site, :confirmed),
    possible: period_names(site, :possible),
    unresolved: site.unresolved.size,
    could_join: linked.sorted(),
    sites_without_doubtful: site.sites_without_doubtful,
  }
}

fn period_names(site: Cluster, status: Status) -> List<Text> {
  site.periods.filter(support => support.status == status).map(support => support.period)
}

// `class` is that of the cluster that holds the datum, if any does.
fn ground_at(datum: Square, class: Class?, survey: Survey) -> Ground {
  if survey.is_unresolved(datum) {
    return match unresolved_kind(datum, survey) {
      :unwalked => :unwalked
      :obscured => :obscured
    }
  }

  if class == :scatter { return :scatter }
  if class == :isolated { :isolated } else { :empty }
}

pub spec fn are_rising(rows: [Row]) -> Bool {
  every j in 0..rows.size {
    every i in 0..j { rows[i].code < rows[j].code }
  }
}

pub spec fn has_every_code(rows: [Row], register: Register) -> Bool {
  every code, registered in register.codes {
    any row in rows { row.code == code and row.registered == registered }
  }
}

pub spec fn is_site_row(row: Row, site: Int) -> Bool {
  row.standing is :site(_) and row.cluster is some(at) and at == site
}

pub spec fn has_one_row(rows: [Row], site: Int) -> Bool {
  any row in rows {
    is_site_row(row, site) and every other in rows {
      if is_site_row(other, site) { other.code == row.code }
    }
  }
}

pub spec fn has_each_site_once(rows: [Row], clusters: [Cluster]) -> Bool {
  every at, cluster in clusters {
    if cluster.class == :site { has_one_row(rows, at) }
  }
}

pub spec fn is_true_row(row: Row, register: Register, found: Designation, survey: Survey) -> Bool {
  if register.codes.get(row.code) != row.registered { return false }

  datum = row.registered.datum
  at = row.cluster
    else return (every cluster in found.clusters { not holds(cluster, datum) })
      and row.standing == :outside(unresolved_or(:empty, datum, survey))

  holder = found.clusters.get(at) else return false
  holds(holder, datum) and match row.standing {
    :site(figures) => is_code_of(row.code, holder, register)
      and are_figures_of(figures, holder, survey.project)
      and lists_links(figures.could_join, at, register, found)
    :merged_into(code) => code < row.code and is_code_of(code, holder, register)
    :outside(ground) => match holder.class {
      :site => false
      :scatter => ground == unresolved_or(:scatter, datum, survey)
      :isolated => ground == unresolved_or(:isolated, datum, survey)
    }
  }
}

pub spec fn unresolved_or(seen: Ground, datum: Square, survey: Survey) -> Ground {
  if not counts_as_unresolved(survey, datum) { return seen }
  if survey.walked.has(datum) { :obscured } else { :unwalked }
}

pub spec fn are_figures_of(figures: Figures, site: Cluster, project: Project) -> Bool {
  figures.area == site.squares.size * project.square_side_metres * project.square_side_metres
    and figures.walls == site.walls
    and figures.sherds == site.sherds
    and figures.confirmed
      == site.periods.filter(one => one.status == :confirmed).map(one => one.period)
    and figures.possible
      == site.periods.filter(one => one.status == :possible).map(one => one.period)
    and figures.unresolved == site.unresolved.size
    and figures.sites_without_doubtful == site.sites_without_doubtful
}

pub spec fn lists_links(listed: [Code], site: Int, register: Register, found: Designation) -> Bool {
  listed.is_sorted() and every code: Code {
    listed.has(code) == any at, other in found.clusters {
      are_linked(site, at, found.links) and is_code_of(code, other, register)
    }
  }
}

pub spec fn are_linked(a: Int, b: Int, links: [Link]) -> Bool {
  any link in links {
    (link.first == a and link.second == b) or (link.first == b and link.second == a)
  }
}

spec fn are_linked_codes(linked: [[Code]], links: [Link], codes: [Code?]) -> Bool {
  linked.size == codes.size and every at, listed in linked {
    every code: Code {
      listed.has(code)
        == any other in 0..codes.size { codes[other] == code and are_linked(at, other, links) }
    }
  }
}
