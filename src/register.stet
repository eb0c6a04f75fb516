// The permanent codes that a project has issued. Each is tied to one square, its datum.
import ./cluster { Cluster }
import ./grid { Square }

const max_code = 999_999_999

// The number that follows a code's S.
pub type Code = Int where 1 <= it <= max_code

// These are the rules for reading a register, so any that's printed can be read back.
pub type Name = Text where not has_line_break(it)
pub type Datum = Square where it.is_in_range()

pub data Registered { name: Name, datum: Datum }

pub data Register { codes: Map<Code, Registered> = Map() }

pub fn has_line_break(text: Str) -> Bool { text.has('\n') or text.has('\r') }

pub fn code_label(code: Code) -> Text { "S{code}" }

pub fn parse_code(label: Str) -> Code? {
  digits = try label.strip_prefix("S")
  if digits.starts_with("0") { return none }
  Code.of(try digits.parse_digits(10))
}

// Each cluster's code, which is none unless it's a site that holds a datum.
pub fn Register.site_codes(self, clusters: [Cluster]) -> List<Code?> {
  lowest = @lowest_by_datum()
  clusters.map(cluster => site_code(cluster, lowest))
}

// Several codes may share a datum.
fn Register.lowest_by_datum(self) -> Map<Square, Code> {
  var lowest = Map<Square, Code>()
  for code, registered in @codes {
    lowest[registered.datum] = min(code, lowest.get(registered.datum) else code)
  }

  lowest
}

fn site_code(cluster: Cluster, lowest: Map<Square, Code>) -> Code? {
  if cluster.class != :site { return none }
  cluster.squares.filter_map(entry => lowest.get(entry.square)).min()
}
