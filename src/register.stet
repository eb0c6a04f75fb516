// The permanent codes that a project has issued. Each is tied to one square, its datum.
import ./cluster { Cluster }
import ./grid { Square }
import ./membership { holds }
import ./survey { Walked }

const max_code = 999_999_999

// The number that follows a code's S.
pub type Code = Int where 1 <= it <= max_code

// These are the rules for reading a register, so any that's printed can be read back.
pub type Name = Text where not has_line_break(it)
pub type Datum = Square where it.is_in_range()

pub data Registered { name: Name, datum: Datum }

pub data Register { codes: Map<Code, Registered> = Map() }

pub fn has_line_break(text: Str) -> Bool { text.has('\n') or text.has('\r') }

pub fn code_label(code: Code) -> Text { "S{code}" }

pub fn parse_code(label: Str) -> Code? {
  digits = try label.strip_prefix("S")
  if digits.starts_with("0") { return none }
  Code.of(try digits.parse_digits(10))
}

// Each cluster's code, which is none unless it's a site that holds a datum.
pub fn Register.site_codes(self, clusters: [Cluster]) -> List<Code?> {
  claim are_codes_of(result, clusters, self)

  lowest = @lowest_by_datum()
  clusters.map(cluster => site_code(cluster, lowest))
}

// Several codes may share a datum.
fn Register.lowest_by_datum(self) -> Map<Square, Code> {
  claim has_lowest_codes(result, self)

  var lowest = Map<Square, Code>()
  for code, registered in @codes {
    lowest[registered.datum] = min(code, lowest.get(registered.datum) else code)
  }

  lowest
}

fn site_code(cluster: Cluster, lowest: Map<Square, Code>) -> Code? {
  if cluster.class != :site { return none }
  cluster.squares.filter_map(entry => lowest.get(entry.square)).min()
}

pub data OutOfCodes {}

pub OutOfCodes is Shown {
  fn text(self) -> Text { "a site needs a new code, and there's none after S999999999" }
}

// Gives a new code to each site that holds no datum.
pub fn Register.updated(self, clusters: [Cluster]) -> Register fails OutOfCodes {
  claim if succeeds {
    keeps_every_code(self, result) and has_every_site(result, clusters)
  }

  claim if succeeds { issues_in_order(self, result, uncoded_sites(self, clusters)) }
  claim fails == (highest_code(self) + uncoded_sites(self, clusters).size > 999_999_999)

  // So a second update changes nothing.
  claim if has_every_site(self, clusters) { succeeds and identical(result, self) }

  datums = @new_datums(clusters)
  highest = @codes.keys().max() else 0
  if highest + datums.size > max_code { fail OutOfCodes {} }

  var codes = copy @codes
  for at, datum in datums {
    invariant codes.size == @codes.size + at
    invariant every code, registered in @codes { codes.get(code) == registered }
    invariant every code, _ in codes { @codes.has(code) or highest < code <= highest + at }
    invariant every done in 0..at {
      codes.get(highest + 1 + done) is some(issued)
        and issued.name == ""
        and issued.datum == datums[done]
    }

    codes[highest + 1 + at] = Registered { name: "", datum }
  }

  Register { codes }
}

fn Register.new_datums(self, clusters: [Cluster]) -> List<Square> {
  claim are_datums_for(result, uncoded_sites(self, clusters))

  codes = @site_codes(clusters)
  var datums = List<Square>()
  for done, cluster in clusters {
    invariant are_datums_for(datums, uncoded_sites(self, clusters[..done]))

    if cluster.class == :site and codes[done] is none { datums.push(choose_datum(cluster)) }
  }

  datums
}

fn choose_datum(site: Cluster) -> Square {
  claim is_datum_for(result, site)

  best = site.squares.min_by(
    entry => (-entry.walls, -entry.total_sherds(), entry.square.sort_key())
  ) else panic("a site has a square")
  best.square
}

pub spec fn holds_a_datum(cluster: Cluster, register: Register) -> Bool {
  any _, registered in register.codes { holds(cluster, registered.datum) }
}

pub spec fn is_code_of(found: Code?, cluster: Cluster, register: Register) -> Bool {
  code = found else return cluster.class != :site or not holds_a_datum(cluster, register)
  cluster.class == :site
    and register.codes.get(code) is some(own)
    and holds(cluster, own.datum)
    and every other, registered in register.codes {
      if holds(cluster, registered.datum) { code <= other }
    }
}

pub spec fn are_codes_of(codes: [Code?], clusters: [Cluster], register: Register) -> Bool {
  codes.size == clusters.size
    and every at, code in codes { is_code_of(code, clusters[at], register) }
}

spec fn has_lowest_codes(lowest: Map<Square, Code>, register: Register) -> Bool {
  (every square, code in lowest {
    register.codes.get(code) is some(own) and own.datum == square
  })
    and every code, registered in register.codes {
      lowest.get(registered.datum) is some(least) and least <= code
    }
}

pub spec fn keeps_every_code(before: Register, after: Register) -> Bool {
  every code, registered in before.codes { after.codes.get(code) == registered }
}

pub spec fn has_every_site(register: Register, clusters: [Cluster]) -> Bool {
  every cluster in clusters {
    if cluster.class == :site { holds_a_datum(cluster, register) }
  }
}

pub spec fn uncoded_sites(register: Register, clusters: [Cluster]) -> [Cluster] {
  clusters.filter(cluster => cluster.class == :site and not holds_a_datum(cluster, register))
}

pub spec fn highest_code(register: Register) -> Int {
  claim every code, _ in register.codes { code <= result }

  register.codes.keys().max() else 0
}

// The new codes count on from the highest, with one for each of these sites.
pub spec fn issues_in_order(before: Register, after: Register, sites: [Cluster]) -> Bool {
  after.codes.size == before.codes.size + sites.size and every code, issued in after.codes {
    at = code - highest_code(before) - 1
    before.codes.has(code)
      or (0 <= at < sites.size and issued.name == "" and is_datum_for(issued.datum, sites[at]))
  }
}

spec fn are_datums_for(datums: [Square], sites: [Cluster]) -> Bool {
  datums.size == sites.size and every at, datum in datums { is_datum_for(datum, sites[at]) }
}

pub spec fn is_datum_for(datum: Square, site: Cluster) -> Bool {
  any best in site.squares {
    best.square == datum and every other in site.squares { not is_better_datum(other, best) }
  }
}

pub spec fn is_better_datum(a: Walked, b: Walked) -> Bool {
  if a.walls != b.walls { return a.walls > b.walls }
  if a.sherds.sum() != b.sherds.sum() { return a.sherds.sum() > b.sherds.sum() }
  if a.square.north != b.square.north { return a.square.north < b.square.north }
  a.square.east < b.square.east
}
