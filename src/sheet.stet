// Reads a survey from a CSV sheet that has a row for each square and a column for each style.
// csv_checks.stet says how this differs from reading a register.
import csv
import ./csv_checks { SheetError, check_has_columns, problem, whole_number }
import ./grid { Square }
import ./project { Percent, Project, plain_name }
import ./survey { Count, Refusal, Survey, Walked }

const fixed_columns: List<Text> = ["east", "north", "visibility", "walls"]
const notes_column = "notes"

pub fn read_survey(text: Str, project: Project) -> Survey {
  read_rows(text, project) catch csv.ParseError(e) {
    // This is the line where reading stopped, which may be after the one where the row begins.
    fail SheetError { line: e.line, message: "{e.kind.message()}" }
  }
}

fn read_rows(text: Str, project: Project) -> Survey {
  var rows = csv.named_reader(text, ',')
  check_quotes(rows, rows.names)
  rows.rename_columns(plain_name)
  styles = project.styles.map(style => plain_name(style.name))
  check_survey_columns(rows, styles)

  var survey = Survey(project), listed = Set<Square>()
  while next_checked_row(edit rows) {
    if rows.row.all(cell => cell.is_blank()) { continue }

    square = Square { east: nonblank_number(rows, "east"), north: nonblank_number(rows, "north") }
    if not listed.add(square) { fail problem(rows, Refusal.repeated.message) }

    entry = read_walked(rows, square, styles) else continue
    survey.record(entry) catch refusal { fail problem(rows, refusal.message) }
  }

  survey
}

// An unknown column may be a misspelled style, whose sherds would be lost if it were skipped.
fn check_survey_columns(rows: csv.Reader, styles: [Text]) {
  if styles.first_where(name => fixed_columns.has(name) or name == notes_column) is some(name) {
    fail problem(rows, "the style \"{name}\" needs another name, since that column has its own use")
  }

  needed = fixed_columns + styles
  if rows.names.first_where(name => not needed.has(name) and name != notes_column) is some(name) {
    fail problem(rows, "the column \"{name}\" isn't one of the project's styles")
  }

  check_has_columns(rows, rows.names, needed)
}

// Moves to the next row and checks its quotation marks, or returns false if there's none.
fn next_checked_row(edit rows: csv.Reader) -> Bool {
  has_row = rows.next() catch e {
    // A stray quotation mark may be why the row is malformed, so look at what was read of it.
    check_quotes(rows, rows.row)
    fail e
  }

  if has_row { check_quotes(rows, rows.row) }
  has_row
}

const quote_message = "a quotation mark may have taken in other rows. Remove any stray one. "
  + "If this is a real note, put it on one line, or use semicolons for its commas"

fn check_quotes(rows: csv.Reader, cells: [Text]) {
  for column, text in cells {
    if may_hide_a_row(text, column) { fail problem(rows, quote_message) }
  }
}

// In CSV, all that lies between two quotation marks is one cell, even if they were meant as ditto
// marks. A row with notes has at least four commas, so that many lie between its mark and the next.
fn may_hide_a_row(text: Str, column: Int) -> Bool {
  last_break = text.bytes.find_last_where(byte => byte is '\n' | '\r') else return false
  if text.count(",") >= 4 { return true }

  // There are fewer if the row stopped short. The cell then ends with the start of the next row,
  // which has a comma for each column before this one.
  column > 0 and text[last_break..].count(",") == column
}

// Returns none for an unwalked square, whose visibility and counts are all blank.
fn read_walked(rows: csv.Reader, square: Square, styles: [Text]) -> Walked? {
  has_counts = not trimmed_cell(rows, "walls").is_empty()
    or styles.any(style => not trimmed_cell(rows, style).is_empty())
  if not has_counts and trimmed_cell(rows, "visibility").is_empty() { return none }

  visibility = Percent.of(nonblank_number(rows, "visibility"))
    else fail problem(rows, "\"visibility\" has to be from 0 to 100")
  walls = count(rows, "walls")
  Walked { square, visibility, walls, sherds: styles.map(style => count(rows, style)) }
}

fn count(rows: csv.Reader, column: Str) -> Count {
  Count.of(nonblank_number(rows, column))
    else fail problem(rows, "\"{column}\" has to be from 0 to a billion")
}

// A blank isn't read as 0, since it may mean that nobody counted.
fn nonblank_number(rows: csv.Reader, column: Str) -> Int {
  text = trimmed_cell(rows, column)
  if text.is_empty() { fail problem(rows, "\"{column}\" is blank") }
  whole_number(rows, column, text)
}

fn trimmed_cell(rows: csv.Reader, column: Str) -> Str {
  (rows.get(column) else panic("the header has every column")).trim()
}
