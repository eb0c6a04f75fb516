// The permanent codes that a project has issued. Each is tied to one square, its datum.
import ./cluster { Cluster }
import ./grid { Square }

const max_code = 999_999_999

// The number that follows a code's S.
pub type Code = Int where 1 <= it <= max_code

// These are the rules for reading a register, so any that's printed can be read back.
pub type Name = Text where not has_line_break(it)
pub type Datum = Square where it.is_in_range()

pub data Registered { name: Name, datum: Datum }

pub data Register { codes: Map<Code, Registered> = Map() }

pub fn has_line_break(text: Str) -> Bool { text.has('\n') or text.has('\r') }

pub fn code_label(code: Code) -> Text { "S{code}" }

pub fn parse_code(label: Str) -> Code? {
  digits = try label.strip_prefix("S")
  if digits.starts_with("0") { return none }
  Code.of(try digits.parse_digits(10))
}

// Each cluster's code, which is none unless it's a site that holds a datum.
pub fn Register.site_codes(self, clusters: [Cluster]) -> List<Code?> {
  lowest = @lowest_by_datum()
  clusters.map(cluster => site_code(cluster, lowest))
}

// Several codes may share a datum.
fn Register.lowest_by_datum(self) -> Map<Square, Code> {
  var lowest = Map<Square, Code>()
  for code, registered in @codes {
    lowest[registered.datum] = min(code, lowest.get(registered.datum) else code)
  }

  lowest
}

fn site_code(cluster: Cluster, lowest: Map<Square, Code>) -> Code? {
  if cluster.class != :site { return none }
  cluster.squares.filter_map(entry => lowest.get(entry.square)).min()
}

pub data OutOfCodes {}

pub OutOfCodes is Shown {
  fn text(self) -> Text { "a site needs a new code, and there's none after S999999999" }
}

// Gives a new code to each site that holds no datum.
pub fn Register.updated(self, clusters: [Cluster]) -> Register fails OutOfCodes {
  datums = @new_datums(clusters)
  highest = @codes.keys().max() else 0
  if highest + datums.size > max_code { fail OutOfCodes {} }

  var codes = copy @codes
  for at, datum in datums { codes[highest + 1 + at] = Registered { name: "", datum } }

  Register { codes }
}

fn Register.new_datums(self, clusters: [Cluster]) -> List<Square> {
  lowest = @lowest_by_datum()
  clusters.filter_map(cluster => {
    is_new = cluster.class == :site and site_code(cluster, lowest) is none
    if is_new { choose_datum(cluster) } else { none }
  })
}

fn choose_datum(site: Cluster) -> Square {
  best = site.squares.min_by(
    entry => (-entry.walls, -entry.total_sherds(), entry.square.sort_key())
  ) else panic("a site has a square")
  best.square
}
