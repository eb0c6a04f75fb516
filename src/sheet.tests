import random
import ./dating { Style }
import ./samples { at, criteria, project_with, spellings }

const header = "east,north,visibility,walls,fine,wide\n"

fn entries(text: Str) -> List<Walked> { read_survey(text, project_with(criteria)).walked.values() }

fn refusal(text: Str) -> Text {
  _ = entries(text) catch e { return e.text() }
  "accepted"
}

test "columns are found by name, as a spreadsheet saves them" {
  text = "\u{feff}wide, fine,notes,walls,visibility,north,east\r\n7, 3,\"looted, 1990\",1,80,-2,5\r\n,,,,,,\r\n"
  expect entries(text) == [Walked { square: at(5, -2), visibility: 80, walls: 1, sherds: [3, 7] }]
}

test "a row of blanks is unwalked, and a row of zeros is empty" {
  survey = read_survey(header + "0,0,,,,\n1,0,100,0,0,0\n", project_with(criteria))
  expect survey.is_unresolved(at(0, 0)) and not survey.is_unresolved(at(1, 0))
}

test "a row that's partly blank is refused" {
  expect refusal(header + "0,0,100,,,") == `line 2: "walls" is blank`
  expect refusal(header + "0,0,100,0,3,") == `line 2: "wide" is blank`
  expect refusal(header + "0,0,,,,4") == `line 2: "visibility" is blank`
  expect refusal(header + "0,0,,0,0,0") == `line 2: "visibility" is blank`
}

test "no mix of blanks and numbers passes for an empty or an unwalked square" {
  cells = [each("", "90"), each("", "0", "1"), each("", "0", "1"), each("", "0", "1")]
  blanks = cells.count(text => text.is_empty())
  message = refusal("{header}0,0,{cells.join(",")}")
  expect if blanks is 0 | 4 { message == "accepted" } else { message.ends_with("is blank") }
}

test "a square is listed once, walked or not" {
  expect refusal(header + "0,0,90,0,1,0\n\n0,0,90,0,1,0") == "line 4: this square is listed twice"
  expect refusal(header + "0,0,,,,\n0,0,90,0,1,0") == "line 3: this square is listed twice"
}

test "a bad number is refused" {
  expect refusal(header + "0,0,0.5,0,1,0") == `line 2: "visibility" has to be a whole number`
  expect refusal(header + "0,0,101,0,1,0") == `line 2: "visibility" has to be from 0 to 100`
  expect refusal(header + "0,0,90,0,-1,0") == `line 2: "fine" has to be from 0 to a billion`
  expect refusal(header + "0,0,0,0,1,0")
    == "line 2: sherds were counted, so the visibility can't be 0"
}

test "the header has to match the project" {
  expect refusal("") == `line 1: the column "east" is missing`
  expect refusal("east,north,visibility,walls,fine") == `line 1: the column "wide" is missing`
  expect refusal("east,north,visibility,walls,fine,wide,Wide")
    == `line 1: the column "Wide" isn't one of the project's styles`
  expect refusal("east,north,visibility,walls,fine,wide, wide").starts_with("line 1: ")
  expect refusal(header + "0,0,90,0,1,0,7").starts_with("line 2: ")
}

test "a style can't share a column with the walls" {
  project = Project { ..project_with(criteria), styles: [Style { name: "walls" }] }
  expect read_survey("east,north,visibility,walls", project) fails SheetError { line: 1, .. }
}

test "every count is read as it was written" (rows: List<(u8, u16, u16)>) {
  written = List.filled_by(rows.size, east => Walked {
    square: at(east, 0),
    visibility: 50,
    walls: rows[east].0,
    sherds: [rows[east].1, rows[east].2],
  })

  lines = written.map(row => "{row.square.east},0,50,{row.walls},{row.sherds[0]},{row.sherds[1]}\n")
  expect entries(header + lines.join("")) == written
}

data Counts { visibility: Percent, walls: Count, fine: u16, wide: u16 }

test "walked and unwalked rows are read, with the columns in any order" (
  rows: List<(i16, i16, Counts?)>,
  seed: u64,
) {
  var order = [0, 1, 2, 3, 4, 5], rng = random.new(seed)
  rng.shuffle(edit order)

  var lines: List<Text> = [header.trim()], written = List<Walked>(), listed = Set<Square>()
  for (east, north, counts) in rows {
    square = at(east, north)
    if not listed.add(square) { continue }
    if counts is some(Counts { visibility, walls, fine, wide }) {
      sherds: List<Count> = if visibility == 0 { [0, 0] } else { [fine, wide] }
      lines.push("{east},{north},{visibility},{walls},{sherds[0]},{sherds[1]}")
      written.push(Walked { square, visibility, walls, sherds })
    } else {
      lines.push("{east},{north},,,,")
    }
  }

  shuffled = lines.map(line => order.map(column => line.split(',').list()[column]).join(","))
  expect entries(shuffled.join("\n")) == written
}

test "a damaged sheet is read or refused, with no panic" (position: u8, damage: Text) {
  var text = header + "0,0,90,0,1,0\n1,0,,,,\n"
  text.insert(Int(position) % text.size, damage)
  message = refusal(text)
  expect message == "accepted" or message.starts_with("line ")
}

test "ditto marks in the notes don't hide a square" {
  text = "{header.trim()},notes\n0,0,90,0,1,0,maize\n1,0,90,0,1,0,\"\n2,0,90,5,100,0,\"\n"
  expect refusal(text) == "line 3: {quote_message}"
}

// A sheet with a row for each note. The notes go in as they are, with no quotes added.
fn with_notes(notes: [Str], column: Size) -> Text {
  var lines = List<Text>()
  for east, note in ["notes"[..]] + notes {
    line: Text = if east == 0 { header.trim() } else { "{east},0,90,1,2,3" }
    var cells = line.split(',').list()
    cells.insert(column, note)
    lines.push(cells.join(","))
  }

  lines.join("\n")
}

const typed_notes: List<Text> = ["", "maize", `"`, `""`, `"Huaca`, `wall of 12"`, `"looted, 1990"`]

test "whatever is typed in the notes, a sheet is refused or every square is read" {
  notes = [each(typed_notes), each(typed_notes), each(typed_notes)]
  found = entries(with_notes(notes.map(note => note[..]), each(0..=6))) catch SheetError(_) {
    return
  }

  expect found.map(entry => entry.square) == [at(1, 0), at(2, 0), at(3, 0)]
}

const typed_counts: List<Text> = ["0", "3", "", "-", "c. 40"]

// With no styles, a row has as few commas as it can.
fn read_without_styles(text: Str) -> Survey {
  read_survey(text, Project { ..project_with(criteria), styles: [] })
}

fn line_with_note(take cells: List<Text>, column: Size, note: Str) -> Text {
  cells.insert(column, note)
  cells.join(",")
}

test "a row with a cell for each column is read, or the sheet is refused" {
  column = each(0..=4)

  // The row above may stop short anywhere after its note.
  var above: List<Text> = ["1", "0", "90", "0"]
  above.truncate(each(column..=4))
  start = line_with_note(fixed_columns, column, "notes")
    + "\n"
    + line_with_note(above, column, each(typed_notes))
    + each("\n", "\r\n", "\r")

  for typed_at in 0..4 {
    for typed in typed_counts {
      for note in typed_notes {
        var cells: List<Text> = ["2", "5", "80", "7"]
        cells[typed_at] = typed
        survey = read_without_styles(
          start + line_with_note(cells, column, note)
        ) catch SheetError(_) {
          continue
        }

        expect survey.walked.any((square, entry) => {
          "{square.east},{square.north},{entry.visibility},{entry.walls}" == cells.join(",")
        })
      }
    }
  }
}

test "a quoted note may have several lines and three commas, or one line and any number" {
  note = each("1990, 1995\nlooted", "\n", "bags 1, 2, 3, 4\r\nrim", "bags 1, 2, 3, 4, 5, 6, 7, 8")
  quoted = "\"{note}\""
  expect entries(with_notes([quoted, quoted], each(0..=6))).size == 2
}

test "a note with a line break and four commas is refused, at the line where its row begins" {
  before = each(0..=4)
  note = "\"{"rim, ".repeat(before)}{each("\n", "\r\n", "\r")}{"lug, ".repeat(4 - before)}\""
  expect refusal(with_notes(["\"two\nlines\"", note], each(0..=6))) == "line 4: {quote_message}"
}

test "a note with fewer commas is refused only if its last line is a whole row of the sheet" {
  column = each(0..=6)
  commas = each(1..=3)
  text = with_notes(["\"looted\n1990{", 1995".repeat(commas)}\""], column)
  is_whole_row = text.lines()[2].split(',').count() == 7
  expect refusal(text) == if is_whole_row { "line 2: {quote_message}" } else { "accepted" }
}

test "a row that stops at its ditto mark doesn't take the next row's finds" {
  expect refusal("east,north,notes,visibility,walls,fine,wide\n1,0,\"\n2,0,\",90,3,9,40\n")
    == "line 2: {quote_message}"
}

test "the quotation mark is blamed in any cell, even of the header or a malformed row" {
  expect refusal("{header.trim()},\"notes\n0,0,90,0,1,0,\"\n") == "line 1: {quote_message}"

  ending = each(`"`, `",7`, `"maize"`)
  expect refusal("{header}0,0,90,{each("0,1,", "")}\"\n1,0,90,0,1,{ending}\n")
    == "line 2: {quote_message}"
}

fn read_column(style: Str, heading: Str) -> List<Walked> {
  project = Project { ..project_with(criteria), styles: [Style { name: style }] }
  read_survey("east,north,visibility,walls,{heading}\n0,0,90,0,7", project).walked.values()
}

test "a style whose name ends in a space has a column" {
  expect read_column("Wari ", "Wari ")[0].sherds == [7]
}

test "an accent may be one character in the project and two in the sheet" {
  expect read_column("Chim\u{fa}", "Chimu\u{301}")[0].sherds == [7]
}

test "a style has its column, however the two are typed" {
  expect read_column(each(spellings()), each(spellings()))[0].sherds == [7]
}

test "case and accents still tell a column from a style" {
  expect read_column(each(spellings()), each("Chimu", "chimú")) fails SheetError { line: 1, .. }
}

test "spaces don't let a style take another column's counts" {
  name = each("walls", "notes") + each(" ", "\u{a0}")
  project = Project { ..project_with(criteria), styles: [Style { name }] }
  expect read_survey("east,north,visibility,walls,notes", project) fails SheetError { line: 1, .. }
}

test "a blank row doesn't end the sheet" {
  found = entries("{header}0,0,90,0,1,0\n{each("", ",,,,,", " , , , , , ")}\n1,0,90,0,1,0\n")
  expect found.map(entry => entry.square) == [at(0, 0), at(1, 0)]
}
