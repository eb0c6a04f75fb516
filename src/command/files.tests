// How the command reads the project and the sheet, and how it ends if a file or its output fails.
import server/scenarios { run_command, start_command, write_file }
import ../main {
  example_project, example_squares, printed, refused, run_designate, sheet_header, sheet_of,
  with_example,
}

const stray_quote = "squares.csv: line 2: a quotation mark may have taken in other rows. "
  + "Remove any stray one. If this is a real note, put it on one line, or use semicolons for its commas"

test "a mistake names its file and place, and no report is printed" with scenarios {
  with_example(() => {
    write_file("bad.csv", example_squares.replace("6,2,100", "6,1,100"))
    expect run_command("project.json bad.csv")
      == refused(1, "bad.csv: line 22: this square is listed twice")

    write_file("bad.json", example_project.replace(`"from": 600`, `"from": 500`))
    expect run_command("bad.json squares.csv")
      == refused(1, `bad.json: "periods": periods can't overlap`)

    expect run_command("project.json x") == refused(2, "x: no such file or folder")
    expect run_command("project.json").exit_code == 2
  })
}

test "a blank coordinate in the sheet is called blank" with scenarios {
  expect run_designate(squares: sheet_of([",0,90,2,0,0,0,0,0"]))
    == refused(1, `squares.csv: line 2: "east" is blank`)
}

test "a malformed row of the sheet is refused at the line where reading stopped" with scenarios {
  squares = "{sheet_header},notes\n0,0,90,2,0,0,0,0,0,\"Huaca\nalta\" north\n"
  expect run_designate(squares: squares)
    == refused(1, "squares.csv: line 3: there's text after a cell's closing quote")
}

test "ditto marks don't hide a row that has dashes for counts" with scenarios {
  squares = "{sheet_header},notes\n1,0,90,0,0,0,0,0,0,\"\n2,0,90,3,-,9,-,-,40,\"\n"
  expect run_designate(squares: squares) == refused(1, stray_quote)
}

test "a note of two lines may have three commas, but not four" with scenarios {
  start = "{sheet_header},notes\n0,0,90,0,0,0,0,0,1,\"rim, base, lug\nshell, bone"
  expect run_designate(squares: "{start}, ash\"\n") == refused(1, stray_quote)

  squares = "{start}\"\n1,0,90,0,0,0,0,0,2,\"bags 1, 2, 3, 4, 5, 6\"\n"
  stdout = """
    2 squares walked, with 3 sherds and 0 walls
    0 sites, 0 scatters and 1 cluster of isolated finds

    Cluster 1: isolated finds
      Squares    (0,0) (1,0)
      Area       800 m²
      Density    27 to 55 adjusted sherds per hectare (thin)
      Walls      0
      Sherds     3 (plain 3)
      Unwalked   (-1,-1) (0,-1) (1,-1) (2,-1) (-1,0) (2,0) (-1,1) (0,1) (1,1) (2,1)

    """
  expect run_designate(squares: squares) == printed(stdout)
}

test "a reader that goes away ends the tool with 141" with scenarios {
  with_example(() => {
    process = start_command("project.json squares.csv")
    process.close_output()
    expect process.wait_for_exit(1m) == 141
  })
}
