// The checks that the two CSV readers share: the survey's in sheet.stet, and the register's in
// register_sheet.stet. Each reads its own rows, because they differ in these ways:
//
//                            The survey                      The register
//   A blank number           "is blank"                      "has to be a whole number"
//   A malformed row's line   where reading stopped           where the row begins
//   A line break in a cell   refused if it may hide a row    always refused
//   A row of blank cells     has to fit a header above it    skipped anywhere, at any length
//   A repeated column        refused by the csv library      "is listed twice"
//   An empty file            its first column "is missing"   "is empty"
import csv

pub data SheetError { line: Int, message: Text }

pub SheetError is Shown {
  fn text(self) -> Text { "line {@line}: {@message}" }
}

// An error at the line where the current row begins.
pub fn problem(rows: csv.Reader, message: Str) -> SheetError {
  SheetError { line: rows.line, message }
}

pub fn check_has_columns(rows: csv.Reader, header: [Text], needed: [Text]) {
  if needed.first_where(name => not header.has(name)) is some(name) {
    fail problem(rows, "the column \"{name}\" is missing")
  }
}

// `text` is the current row's cell in this column, without the spaces around it. This is inline
// because it runs for every cell of a survey.
pub inline fn whole_number(rows: csv.Reader, column: Str, text: Str) -> Int {
  text.to_int() else fail problem(rows, "\"{column}\" has to be a whole number")
}
