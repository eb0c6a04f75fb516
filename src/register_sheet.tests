import ./samples { at }

const short_header = "code,name,east,north\n"

fn refusal(text: Str) -> Text {
  _ = read_register(text) catch e { return e.text() }
  "accepted"
}

test "rows and columns come in any order, as a spreadsheet saves them" {
  text = "\u{feff}north, east,status,name,code\r\n-2, 5,stale,\" Cerro, \"\"alto\"\" \",S10 \r\n0,0,,,S9\r\n"
  expect read_register(text).codes == Map.of_pairs([
    (9, Registered { name: "", datum: at(0, 0) }),
    (10, Registered { name: ` Cerro, "alto" `, datum: at(5, -2) }),
  ])
}

test "blank rows are skipped, and still count as lines" {
  blank = each("", " ", ",", ",,,", " ,\t,\"\",", ",,,,,,")
  text = "{blank}\n{short_header}{blank}\nS1,,0,0\n{blank}\n"
  expect read_register(text).codes.keys() == [1]
  expect refusal(text + "S1,,0,0") == "line 6: S1 is listed twice"
}

test "a header alone has no codes, but an empty file is refused" {
  expect read_register(short_header) == Register {}
  expect refusal(each("", "\u{feff}", "\n\n", " \n,,,\n")) == "line 1: the register is empty"
}

test "a column can't be missing, unknown or repeated" {
  missing = each("code", "name", "east", "north")
  expect refusal(short_header.replace(missing, "area"))
    == "line 1: the column \"{missing}\" is missing"
  expect refusal("\ncode,name,east,north,notes")
    == `line 2: the column "notes" isn't one of a register's`
  expect refusal("code,name,east,north,") == `line 1: the column "" isn't one of a register's`
  expect refusal("code,name,east,north, name") == `line 1: the column "name" is listed twice`
}

test "a row needs a code, and a cell for each column" {
  expect refusal(short_header + each("S01,,0,0", "1,,0,0", ",Pampa,,", ",,0,0"))
    == "line 2: a code has to be from S1 to S999999999, with no leading zeros"
  expect refusal(short_header + each("S1,0,0", "S1,Pampa,1,0,0"))
    == "line 2: a row needs one cell for each column"
}

test "a datum has to be a square that a survey could have" {
  expect refusal(short_header + "S1,,1000000000,-1000000000") == "accepted"
  expect refusal(short_header + "S1,,,0") == `line 2: "east" has to be a whole number`
  expect refusal(short_header + "S1,,0,1.5") == `line 2: "north" has to be a whole number`
  expect refusal(
    short_header + "S1,," + each("1000000001,0", "0,-1000000001", "-9223372036854775808,0")
  ) == "line 2: east and north have to be within a billion squares of 0"
}

test "a line break is refused in any cell, even one that's blank or isn't read" {
  broken = "\"{each("\n", "\r", "\r\n")}\""
  row = each("S1,{broken},0,0,", "S1,,0,0,{broken}", "{broken},,,,")
  expect refusal("code,name,east,north,status\n{row}") == "line 2: {line_break_message}"
  expect refusal("code,\"name\n\",east,north") == "line 1: {line_break_message}"
}

test "a malformed row is refused at the line where it begins" {
  expect refusal(short_header + "S1,\",0,0\nS2,\"x,0,0\n")
    == "line 2: there's text after a cell's closing quote"
  expect refusal(short_header + "\nS1,\",0,0\nS2,,0,0\n") == "line 3: a quote isn't closed"
}
