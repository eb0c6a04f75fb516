// The table of sites: what lies at each code's datum today.
import ./cluster { Class, Cluster }
import ./dating { Status }
import ./designation { Designation }
import ./grid { Square }
import ./links { Link }
import ./project { Project }
import ./register { Code, OutOfCodes, Register, Registered }
import ./survey { Survey }

pub data Row {
  code: Code,
  registered: Registered,
  standing: Standing,
  // The position of the cluster that holds the datum.
  cluster: Size?,
}

pub type Standing = site(Figures) | merged_into(Code) | outside(Ground)

// What there is at a datum that's outside every site.
pub table Ground | label: Str {
  unwalked       | "unwalked"
  obscured       | "obscured"
  scatter        | "scatter"
  isolated       | "isolated finds"
  empty          | "empty"
}

pub data Figures {
  area: Int,
  walls: Int,
  sherds: Int,
  confirmed: List<Text>,
  possible: List<Text>,
  unresolved: Int,
  could_join: List<Code>,
  sites_without_doubtful: Int,
}

// Updates the register, and returns a row for each of its codes, in rising order.
pub fn tabulate(found: Designation, survey: Survey, given: Register) -> List<Row> fails OutOfCodes {
  register = given.updated(found.clusters)
  codes = register.site_codes(found.clusters)
  holders = find_holders(found.clusters)
  linked = linked_codes(found.links, codes)

  rows = register.codes.map((code, registered) => {
    cluster = holders.get(registered.datum)
    standing: Standing = if cluster is some(at) and codes[at] is some(lowest) {
      if code == lowest {
        :site(figures_of(found.clusters[at], linked[at], survey.project))
      } else {
        :merged_into(lowest)
      }
    } else {
      :outside(ground_at(registered.datum, cluster.map(at => found.clusters[at].class), survey))
    }

    Row { code, registered, standing, cluster }
  })

  rows.sorted_by(row => row.code)
}

// The position of the cluster that each square is in.
fn find_holders(clusters: [Cluster]) -> Map<Square, Size> {
  var holders = Map<Square, Size>()
  for at, cluster in clusters {
    for entry in cluster.squares { holders[entry.square] = at }
  }

  holders
}

// For each cluster, the codes of the sites that it could join.
fn linked_codes(links: [Link], codes: [Code?]) -> List<List<Code>> {
  var linked = List.filled(codes.size, List<Code>())
  for link in links {
    (some(first), some(second)) = (codes[link.first], codes[link.second])
      else panic("a link joins two sites, and every site has a code by now")
    linked[link.first].push(second)
    linked[link.second].push(first)
  }

  linked
}

fn figures_of(site: Cluster, linked: [Code], project: Project) -> Figures {
  Figures {
    area: site.area(project),
    walls: site.walls,
    sherds: site.sherds,
    confirmed: period_names(site, :confirmed),
    possible: period_names(site, :possible),
    unresolved: site.unresolved.size,
    could_join: linked.sorted(),
    sites_without_doubtful: site.sites_without_doubtful,
  }
}

fn period_names(site: Cluster, status: Status) -> List<Text> {
  site.periods.filter(support => support.status == status).map(support => support.period)
}

// `class` is that of the cluster that holds the datum, if any does.
fn ground_at(datum: Square, class: Class?, survey: Survey) -> Ground {
  if not survey.walked.has(datum) { return :unwalked }
  if survey.is_unresolved(datum) { return :obscured }
  if class == :scatter { return :scatter }
  if class == :isolated { :isolated } else { :empty }
}
