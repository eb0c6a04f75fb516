// Reads a survey from a CSV sheet that has a row for each square and a column for each style.
import csv
import ./grid { Square }
import ./project { Percent, Project, plain_name }
import ./survey { Count, Refusal, Survey, Walked }

pub data SheetError { line: Int, message: Text }

pub SheetError is Shown {
  fn text(self) -> Text { "line {@line}: {@message}" }
}

const fixed_columns: List<Text> = ["east", "north", "visibility", "walls"]
const notes_column = "notes"

pub fn read_survey(text: Str, project: Project) -> Survey {
  read_rows(text, project) catch csv.ParseError(e) {
    fail SheetError { line: e.line, message: "{e.kind.message()}" }
  }
}

fn read_rows(text: Str, project: Project) -> Survey {
  var rows = csv.named_reader(text, ',')
  check_quotes(rows, rows.names)
  rows.rename_columns(plain_name)
  styles = project.styles.map(style => plain_name(style.name))
  check_header(rows, styles)

  var survey = Survey(project), listed = Set<Square>()
  while next_row(edit rows) {
    if rows.row.all(cell => cell.is_blank()) { continue }

    square = Square { east: number(rows, "east"), north: number(rows, "north") }
    if not listed.add(square) { fail problem(rows, Refusal.repeated.message) }

    entry = read_walked(rows, square, styles) else continue
    survey.record(entry) catch refusal { fail problem(rows, refusal.message) }
  }

  survey
}

// An unknown column may be a misspelled style, whose sherds would be lost if it were skipped.
fn check_header(rows: csv.Reader, styles: [Text]) {
  if styles.first_where(name => fixed_columns.has(name) or name == notes_column) is some(name) {
    fail problem(rows, "the style \"{name}\" needs another name, since that column has its own use")
  }

  needed = fixed_columns + styles
  if rows.names.first_where(name => not needed.has(name) and name != notes_column) is some(name) {
    fail problem(rows, "the column \"{name}\" isn't one of the project's styles")
  }

  if needed.first_where(name => not rows.names.has(name)) is some(name) {
    fail problem(rows, "the column \"{name}\" is missing")
  }
}

fn next_row(edit rows: csv.Reader) -> Bool {
  has_row = rows.next() catch e {
    // A stray quotation mark may be why the row is malformed, so look at what was read of it.
    check_quotes(rows, rows.row)
    fail e
  }

  if has_row { check_quotes(rows, rows.row) }
  has_row
}

const quote_message = "a quotation mark may have taken in other rows. Remove any stray one. "
  + "If this is a real note, put it on one line, or use semicolons for its commas"

fn check_quotes(rows: csv.Reader, cells: [Text]) {
  for column, text in cells {
    if may_hide_a_row(text, column) { fail problem(rows, quote_message) }
  }
}

// In CSV, all that lies between two quotation marks is one cell, even if they were meant as ditto
// marks. A row with notes has at least four commas, so that many lie between its mark and the next.
fn may_hide_a_row(text: Str, column: Int) -> Bool {
  last_break = text.bytes.find_last_where(byte => byte is '\n' | '\r') else return false
  if text.count(",") >= 4 { return true }

  // There are fewer if the row stopped short. The cell then ends with the start of the next row,
  // which has a comma for each column before this one.
  column > 0 and text[last_break..].count(",") == column
}

// Returns none for an unwalked square, whose visibility and counts are all blank.
fn read_walked(rows: csv.Reader, square: Square, styles: [Text]) -> Walked? {
  has_counts =
    not cell(rows, "walls").is_empty() or styles.any(style => not cell(rows, style).is_empty())
  if not has_counts and cell(rows, "visibility").is_empty() { return none }

  visibility = Percent.of(number(rows, "visibility"))
    else fail problem(rows, "\"visibility\" has to be from 0 to 100")
  walls = count(rows, "walls")
  Walked { square, visibility, walls, sherds: styles.map(style => count(rows, style)) }
}

fn count(rows: csv.Reader, column: Str) -> Count {
  Count.of(number(rows, column))
    else fail problem(rows, "\"{column}\" has to be from 0 to a billion")
}

// A blank isn't read as 0, since it may mean that nobody counted.
fn number(rows: csv.Reader, column: Str) -> Int {
  text = cell(rows, column)
  if text.is_empty() { fail problem(rows, "\"{column}\" is blank") }
  text.to_int() else fail problem(rows, "\"{column}\" has to be a whole number")
}

fn cell(rows: csv.Reader, column: Str) -> Str {
  (rows.get(column) else panic("the header has every column")).trim()
}

fn problem(rows: csv.Reader, message: Str) -> SheetError { SheetError { line: rows.line, message } }
