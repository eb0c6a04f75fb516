// The permanent codes that a project has issued. Each is tied to one square, its datum.
import ./grid { Square }

const max_code = 999_999_999

// The number that follows a code's S.
pub type Code = Int where 1 <= it <= max_code

// These are the rules for reading a register, so any that's printed can be read back.
pub type Name = Text where not has_line_break(it)
pub type Datum = Square where it.is_in_range()

pub data Registered { name: Name, datum: Datum }

pub data Register { codes: Map<Code, Registered> = Map() }

pub fn has_line_break(text: Str) -> Bool { text.has('\n') or text.has('\r') }

pub fn code_label(code: Code) -> Text { "S{code}" }

pub fn parse_code(label: Str) -> Code? {
  digits = try label.strip_prefix("S")
  if digits.starts_with("0") { return none }
  Code.of(try digits.parse_digits(10))
}
