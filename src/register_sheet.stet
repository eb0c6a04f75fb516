// The register as CSV, with a row for each code. csv_checks.stet says how reading it differs from
// reading a survey.
import csv
import printf
import ./csv_checks { SheetError, check_has_columns, problem, whole_number }
import ./designation { Designation }
import ./grid { Square }
import ./project { plain_name }
import ./register {
  Datum, OutOfCodes, Register, Registered, code_label, has_line_break, parse_code,
}
import ./site_table { Figures, Row, Standing, tabulate }
import ./survey { Refusal, Survey }

const needed_columns: List<Text> = ["code", "name", "east", "north"]

// These are worked out afresh, and never read.
const status_columns: List<Text> = ["status", "cluster"]

const figure_columns: List<Text> = [
  "area", "walls", "sherds", "confirmed", "possible", "unresolved", "could_join",
  "sites_without_doubtful",
]

const columns: List<Text> = needed_columns + status_columns + figure_columns

pub fn read_register(text: Str) -> Register fails SheetError {
  var rows = csv.reader(text, ',')

  // A shell's `>` empties a file before it's read. To start again from S1 would reuse its codes.
  if not next_nonblank_row(edit rows) {
    fail SheetError { line: 1, message: "the register is empty" }
  }

  header = rows.row.map(name => plain_name(name))
  check_register_columns(rows, header)

  var register = Register {}
  while next_nonblank_row(edit rows) {
    if rows.row.size != header.size { fail problem(rows, "a row needs one cell for each column") }

    code = parse_code(exact_cell(rows, header, "code").trim())
      else fail problem(rows, "a code has to be from S1 to S999999999, with no leading zeros")
    if register.codes.has(code) { fail problem(rows, "{code_label(code)} is listed twice") }

    register.codes[code] = Registered {
      name: exact_cell(rows, header, "name"),
      datum: read_datum(rows, header),
    }
  }

  register
}

const line_break_message = "a cell can't have a line break. Look for a stray quotation mark"

// Returns false if there's none.
fn next_nonblank_row(edit rows: csv.Reader) -> Bool {
  loop {
    // The failure's own line is where reading stopped, which may not be where the row begins.
    has_row = rows.next() catch e { fail problem(rows, "{e.kind.message()}") }
    if not has_row { return false }
    if rows.row.any(text => has_line_break(text)) { fail problem(rows, line_break_message) }
    if not rows.row.all(text => text.is_blank()) { return true }
  }
}

fn check_register_columns(rows: csv.Reader, header: [Text]) {
  for at, name in header {
    if not columns.has(name) {
      fail problem(rows, "the column \"{name}\" isn't one of a register's")
    }

    if header[..at].has(name) { fail problem(rows, "the column \"{name}\" is listed twice") }
  }

  check_has_columns(rows, header, needed_columns)
}

fn read_datum(rows: csv.Reader, header: [Text]) -> Datum {
  east = whole_number(rows, "east", exact_cell(rows, header, "east").trim())
  north = whole_number(rows, "north", exact_cell(rows, header, "north").trim())
  Datum.of(Square { east, north }) else fail problem(rows, Refusal.out_of_range.message)
}

// The spaces around a cell are kept, since a name has to come back as it was typed.
fn exact_cell(rows: csv.Reader, header: [Text], column: Str) -> Str {
  rows.row[header.find(column) else panic("the header has every needed column")]
}

// The updated register, with a new code for each site that had none.
//
// `list_codes` in daily.sh reads this for a survey with no squares, and splits it at every comma.
// It needs `code` to be the first column, and no cell from `east` or `north` onward to have a
// comma.
pub fn render(designation: Designation, survey: Survey, register: Register) -> Text
    fails OutOfCodes {
  var text = csv_line(columns)
  for row in tabulate(designation, survey, register) { text.add(csv_line(row_cells(row))) }

  text
}

fn row_cells(row: Row) -> List<Text> {
  cells: List<Text> = [
    code_label(row.code),
    row.registered.name,
    "{row.registered.datum.east}",
    "{row.registered.datum.north}",
    status_label(row.standing),
    if row.cluster is some(index) { "{index + 1}" } else { "" },
  ]

  :site(figures) = row.standing else return cells + figure_columns.map(_ => Text(""))
  cells + figure_cells(figures)
}

fn status_label(standing: Standing) -> Text {
  match standing {
    :site(_) => "site"
    :merged_into(code) => "merged into {code_label(code)}"
    :outside(ground) => ground.label
  }
}

fn figure_cells(figures: Figures) -> List<Text> {
  [
    "{figures.area}",
    "{figures.walls}",
    "{figures.sherds}",
    period_list(figures.confirmed),
    period_list(figures.possible),
    "{figures.unresolved}",
    figures.could_join.map(code_label).join("; "),
    "{figures.sites_without_doubtful}",
  ]
}

// Periods are spelled as in the text report, since a line break in one couldn't be read back.
fn period_list(names: [Text]) -> Text { printf.replace_control_chars(names.join("; ")) }

fn csv_line(cells: [Text]) -> Text { cells.map(text => quote_if_needed(text)).join(",") + "\n" }

// csv.Writer would also quote a name that starts with a byte-order mark, which CSV doesn't need.
fn quote_if_needed(text: Str) -> Text {
  if text.has(',') or text.has('"') { `"` + text.replace(`"`, `""`) + `"` } else { text }
}
