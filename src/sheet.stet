// Reads a survey from a CSV sheet that has a row for each square and a column for each style.
import csv
import ./grid { Square }
import ./project { Percent, Project, plain_name }
import ./survey { Count, Refusal, Survey, Walked }

pub data SheetError { line: Int, message: Text }

pub SheetError is Shown {
  fn text(self) -> Text { "line {@line}: {@message}" }
}

const fixed_columns: List<Text> = ["east", "north", "visibility", "walls"]
const notes_column = "notes"

pub fn read_survey(text: Str, project: Project) -> Survey {
  read_rows(text, project) catch csv.ParseError(e) {
    fail SheetError { line: e.line, message: "{e.kind.message()}" }
  }
}

fn read_rows(text: Str, project: Project) -> Survey {
  var rows = csv.named_reader(text, ',')
  rows.rename_columns(plain_name)
  styles = project.styles.map(style => plain_name(style.name))
  check_header(rows, styles)

  var survey = Survey(project), listed = Set<Square>()
  while rows.next() {
    if rows.row.all(cell => cell.is_blank()) { continue }
    if holds_several_rows(rows.row) {
      fail problem(rows, "a quotation mark makes the next rows part of this one's notes")
    }

    square = Square { east: number(rows, "east"), north: number(rows, "north") }
    if not listed.add(square) { fail problem(rows, Refusal.repeated.message) }

    entry = read_walked(rows, square, styles) else continue
    survey.record(entry) catch refusal { fail problem(rows, refusal.message) }
  }

  survey
}

// An unknown column may be a misspelled style, whose sherds would be lost if it were skipped.
fn check_header(rows: csv.Reader, styles: [Text]) {
  if styles.first_where(name => fixed_columns.has(name) or name == notes_column) is some(name) {
    fail problem(rows, "the style \"{name}\" needs another name, since that column has its own use")
  }

  needed = fixed_columns + styles
  if rows.names.first_where(name => not needed.has(name) and name != notes_column) is some(name) {
    fail problem(rows, "the column \"{name}\" isn't one of the project's styles")
  }

  if needed.first_where(name => not rows.names.has(name)) is some(name) {
    fail problem(rows, "the column \"{name}\" is missing")
  }
}

// In CSV, all that lies between two quotation marks is one cell, even if they were meant as ditto
// marks. A real note may have several lines too, but they don't each have a square's numbers.
fn holds_several_rows(row: [Text]) -> Bool {
  if not row.any(text => text.has('\n')) { return false }

  typed = row.join(",")
  square_lines = typed.lines().count(line => {
    numbers = line.split(',').filter(text => text.is_blank() or text.trim().to_int() is not none)
    numbers.size >= row.size - 1
  })

  square_lines > 1
}

// Returns none for an unwalked square, whose visibility and counts are all blank.
fn read_walked(rows: csv.Reader, square: Square, styles: [Text]) -> Walked? {
  has_counts =
    not cell(rows, "walls").is_empty() or styles.any(style => not cell(rows, style).is_empty())
  if not has_counts and cell(rows, "visibility").is_empty() { return none }

  visibility = Percent.of(number(rows, "visibility"))
    else fail problem(rows, "\"visibility\" has to be from 0 to 100")
  walls = count(rows, "walls")
  Walked { square, visibility, walls, sherds: styles.map(style => count(rows, style)) }
}

fn count(rows: csv.Reader, column: Str) -> Count {
  Count.of(number(rows, column))
    else fail problem(rows, "\"{column}\" has to be from 0 to a billion")
}

// A blank isn't read as 0, since it may mean that nobody counted.
fn number(rows: csv.Reader, column: Str) -> Int {
  text = cell(rows, column)
  if text.is_empty() { fail problem(rows, "\"{column}\" is blank") }
  text.to_int() else fail problem(rows, "\"{column}\" has to be a whole number")
}

fn cell(rows: csv.Reader, column: Str) -> Str {
  (rows.get(column) else panic("the header has every column")).trim()
}

fn problem(rows: csv.Reader, message: Str) -> SheetError { SheetError { line: rows.line, message } }
