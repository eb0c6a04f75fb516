// These tests run the real main on a simulated machine.
import server/scenarios { CommandResult, read_file, run_command, start_command, write_file }

const project_file: [u8] = embed "../example/project.json"
const squares_file: [u8] = embed "../example/squares.csv"
const report_file: [u8] = embed "../example/report.txt"

const example_project: Text = project_file.utf8_lossy()
const example_squares: Text = squares_file.utf8_lossy()
const example_report: Text = report_file.utf8_lossy()

// The example's project, but squares that share only a corner aren't neighbors.
const edges_project: Text = example_project.replace("edges_and_corners", "edges")

const sheet_header = "east,north,visibility,walls,Gallinazo,Wari,Chimú,Inca,plain"

// A sheet with these rows, in which the other squares of `empty` were walked and had no finds. Each
// word of `empty` is a square, such as `-1,2`, or a block of them, such as `0..=7,0..=4`.
fn sheet_of(rows: [Text], empty: Str = "") -> Text {
  var lines: List<Text> = [sheet_header]
  lines.extend(rows)
  for block in empty.words() {
    (easts, some(norths)) = block.cut(',') else panic("a square has two coordinates")
    for north in coordinates(norths) {
      for east in coordinates(easts) {
        if rows.any(row => row.starts_with("{east},{north},")) { continue }
        lines.push("{east},{north},90,0,0,0,0,0,0")
      }
    }
  }

  lines.join("\n") + "\n"
}

fn coordinates(span: Str) -> List<Int> {
  ends = span.split_text("..=").map(end => end.to_int() else panic("a coordinate is a number"))
  List.filled_by(ends[ends.size - 1] - ends[0] + 1, step => ends[0] + step)
}

// Runs the command on the example, or on the files that are given in its place. If there's a
// register, it's passed with --register, and has to be left as it was.
fn run_designate(
  options: Str = "",
  project: Str = example_project,
  squares: Str = example_squares,
  register: Str? = none,
) -> CommandResult {
  var outcome = CommandResult {}
  with_example(() => {
    write_file("project.json", project)
    write_file("squares.csv", squares)
    if register is some(text) { write_file("register.csv", text) }

    register_option = if register is none { "" } else { "--register register.csv" }
    outcome = run_command("{options} {register_option} project.json squares.csv")
    expect read_file("register.csv") == register
  })

  outcome
}

// A machine that has the example's files, for a test that writes its own command line.
fn with_example(scene: fn()) {
  scenarios.run(main, autostart: false, () => {
    write_file("project.json", example_project)
    write_file("squares.csv", example_squares)
    scene()
  })
}

fn printed(stdout: Str) -> CommandResult { CommandResult { stdout } }

fn refused(exit_code: u8, message: Str) -> CommandResult {
  CommandResult { exit_code, stderr: "designate: {message}\n" }
}

test "reports on the example" with scenarios { expect run_designate() == printed(example_report) }

test "a sheet with no rows has no clusters" with scenarios {
  expect run_designate(squares: example_squares.cut('\n').0).stdout
    == "0 squares walked, with 0 sherds and 0 walls\n0 sites, 0 scatters and 0 clusters of isolated finds\n"
}

test "a mistake names its file and place, and no report is printed" with scenarios {
  with_example(() => {
    write_file("bad.csv", example_squares.replace("6,2,100", "6,1,100"))
    expect run_command("project.json bad.csv")
      == refused(1, "bad.csv: line 22: this square is listed twice")

    write_file("bad.json", example_project.replace(`"from": 600`, `"from": 500`))
    expect run_command("bad.json squares.csv")
      == refused(1, `bad.json: "periods": periods can't overlap`)

    expect run_command("project.json x") == refused(2, "x: no such file or folder")
    expect run_command("project.json").exit_code == 2
  })
}

test "a period's name can't forge a line of the report" with scenarios {
  project = example_project.replace("Late Horizon", `Late\n  Confirmed  Horizon`)
  expect run_designate(project: project).stdout.lines().size == example_report.lines().size
}

test "a reader that goes away ends the tool with 141" with scenarios {
  with_example(() => {
    process = start_command("project.json squares.csv")
    process.close_output()
    expect process.wait_for_exit(1m) == 141
  })
}

test "--json prints the whole designation, whatever the order of the rows" with scenarios {
  survey = sheet.read_survey(example_squares, Project.from_json(example_project))
  lines = example_squares.lines()
  reversed = ([lines[0]] + lines[1..].reversed()).join("\n")
  expect run_designate("--json", squares: reversed)
    == printed(json_report.render(designate(survey), survey))
}

test "--json prints JSON" with scenarios {
  report = run_designate("--json").stdout
  expect report.contains(`"walls":0,"total_sherds":32,"sherds":{"Wari":5,"Chimú":8,"plain":19}`)
}

const stray_quote = "squares.csv: line 2: a quotation mark may have taken in other rows. "
  + "Remove any stray one. If this is a real note, put it on one line, or use semicolons for its commas"

test "ditto marks don't hide a row that has dashes for counts" with scenarios {
  squares = "{sheet_header},notes\n1,0,90,0,0,0,0,0,0,\"\n2,0,90,3,-,9,-,-,40,\"\n"
  expect run_designate(squares: squares) == refused(1, stray_quote)
}

test "a note of two lines may have three commas, but not four" with scenarios {
  start = "{sheet_header},notes\n0,0,90,0,0,0,0,0,1,\"rim, base, lug\nshell, bone"
  expect run_designate(squares: "{start}, ash\"\n") == refused(1, stray_quote)

  squares = "{start}\"\n1,0,90,0,0,0,0,0,2,\"bags 1, 2, 3, 4, 5, 6\"\n"
  stdout = """
    2 squares walked, with 3 sherds and 0 walls
    0 sites, 0 scatters and 1 cluster of isolated finds

    Cluster 1: isolated finds
      Squares    (0,0) (1,0)
      Area       800 m²
      Density    27 to 55 adjusted sherds per hectare (thin)
      Walls      0
      Sherds     3 (plain 3)
      Unwalked   (-1,-1) (0,-1) (1,-1) (2,-1) (-1,0) (2,0) (-1,1) (0,1) (1,1) (2,1)

    """
  expect run_designate(squares: squares) == printed(stdout)
}

test "warns when one barely seen sherd joins two sites" with scenarios {
  squares = sheet_of(["0,0,90,3,0,9,0,0,30", "1,0,5,0,0,0,0,0,1", "2,0,90,3,0,0,0,9,30"])
  stdout = """
    3 squares walked, with 79 sherds and 6 walls
    1 site, 0 scatters and 0 clusters of isolated finds

    Cluster 1: site
      Squares    (0,0) (1,0) (2,0)
      Area       1200 m²
      Density    500 to 1083 adjusted sherds per hectare (core)
      Walls      6
      Sherds     79 (Wari 9, Inca 9, plain 61)
      Confirmed  Middle Horizon (9 diagnostic, 0 ambiguous)
      Confirmed  Late Horizon (9 diagnostic, 0 ambiguous)
      Doubtful   (1,0)
      Warning    2 separate sites without its doubtful squares
      Unwalked   (-1,-1) (0,-1) (1,-1) (2,-1) (3,-1) (-1,0) (3,0) (-1,1) (0,1) (1,1) (2,1) (3,1)

    """
  expect run_designate(squares: squares) == printed(stdout)
}

test "warns when a site needs its doubtful square, and only lists another cluster's"
    with scenarios {
  squares = sheet_of([
    "0,0,90,0,0,0,0,0,15", "1,0,90,0,0,0,0,0,14", "2,0,10,0,0,0,0,0,1", "9,0,10,0,0,0,0,0,1",
  ])
  stdout = """
    4 squares walked, with 31 sherds and 0 walls
    1 site, 0 scatters and 1 cluster of isolated finds

    Cluster 1: site
      Squares    (0,0) (1,0) (2,0)
      Area       1200 m²
      Density    250 to 416 adjusted sherds per hectare (core)
      Walls      0
      Sherds     30 (plain 30)
      Doubtful   (2,0)
      Warning    not a site without its doubtful squares
      Unwalked   (-1,-1) (0,-1) (1,-1) (2,-1) (3,-1) (-1,0) (3,0) (-1,1) (0,1) (1,1) (2,1) (3,1)

    Cluster 2: isolated finds
      Squares    (9,0)
      Area       400 m²
      Density    250 adjusted sherds per hectare (core)
      Walls      0
      Sherds     1 (plain 1)
      Doubtful   (9,0)
      Unwalked   (8,-1) (9,-1) (10,-1) (8,0) (10,0) (8,1) (9,1) (10,1)

    """
  expect run_designate(squares: squares) == printed(stdout)
}

test "gives no warning for a site that stands without its doubtful squares" with scenarios {
  squares = sheet_of([
    "0,0,90,2,0,0,0,0,0", "1,0,10,0,0,0,0,0,2", "2,0,5,1,0,0,0,0,1", "3,0,90,2,0,0,0,0,0",
    "0,1,5,0,0,0,0,0,1", "4,0,10,0,0,0,0,0,1", "5,0,15,0,0,0,0,0,1",
  ])
  stdout = """
    7 squares walked, with 6 sherds and 5 walls
    1 site, 0 scatters and 1 cluster of isolated finds

    Cluster 1: site
      Squares    (0,0) (1,0) (2,0) (3,0) (4,0) (0,1)
      Area       2400 m²
      Density    0 to 500 adjusted sherds per hectare (core)
      Walls      5
      Sherds     5 (plain 5)
      Doubtful   (4,0) (0,1)
      Unwalked   (-1,-1) (0,-1) (1,-1) (2,-1) (3,-1) (4,-1) (5,-1) (-1,0) (-1,1) (1,1) (2,1) (3,1) (4,1) (5,1) (-1,2) (0,2) (1,2)
      Obscured   (5,0)

    Cluster 2: isolated finds
      Squares    (5,0)
      Area       400 m²
      Density    166 adjusted sherds per hectare (thin)
      Walls      0
      Sherds     1 (plain 1)
      Unwalked   (4,-1) (5,-1) (6,-1) (6,0) (4,1) (5,1) (6,1)
      Obscured   (5,0)

    """
  expect run_designate(squares: squares) == printed(stdout)
}

test "--json ends each cluster with its doubtful squares, and its sites without them"
    with scenarios {
  squares = sheet_of([
    "0,0,90,2,0,0,0,0,0", "1,0,5,0,0,0,0,0,1", "1,1,90,2,0,0,0,0,0", "9,0,10,0,0,0,0,0,1",
  ])
  stdout = [
    `{"clusters":[{"number":1,"class":"site","is_core":true,"area_square_metres":1200,"walls":4,`,
    `"total_sherds":1,"sherds":{"plain":1},"periods":[],`,
    `"squares":[{"east":0,"north":0,"visibility":90,"walls":2,"sherds":{},"adjusted_density":0},`,
    `{"east":1,"north":0,"visibility":5,"walls":0,"sherds":{"plain":1},"adjusted_density":500},`,
    `{"east":1,"north":1,"visibility":90,"walls":2,"sherds":{},"adjusted_density":0}],`,
    `"unresolved":[{"east":0,"north":-1,"reason":"unwalked"},`,
    `{"east":1,"north":-1,"reason":"unwalked"},{"east":-1,"north":0,"reason":"unwalked"},`,
    `{"east":2,"north":0,"reason":"unwalked"},{"east":0,"north":1,"reason":"unwalked"},`,
    `{"east":2,"north":1,"reason":"unwalked"},{"east":1,"north":2,"reason":"unwalked"}],`,
    `"doubtful":[{"east":1,"north":0}],"sites_without_doubtful":2},`,
    `{"number":2,"class":"isolated","is_core":true,"area_square_metres":400,"walls":0,`,
    `"total_sherds":1,"sherds":{"plain":1},"periods":[],`,
    `"squares":[{"east":9,"north":0,"visibility":10,"walls":0,"sherds":{"plain":1},`,
    `"adjusted_density":250}],`,
    `"unresolved":[{"east":9,"north":-1,"reason":"unwalked"},`,
    `{"east":8,"north":0,"reason":"unwalked"},{"east":10,"north":0,"reason":"unwalked"},`,
    `{"east":9,"north":1,"reason":"unwalked"}],`,
    `"doubtful":[{"east":9,"north":0}],"sites_without_doubtful":0}],"links":[]}`,
    "\n",
  ].join("")
  expect run_designate("--json", project: edges_project, squares: squares) == printed(stdout)
}

test "three sites in a row have two links" with scenarios {
  squares = sheet_of(["0,0,90,3,0,0,0,0,0", "2,0,90,3,0,0,0,0,0", "4,0,90,3,0,0,0,0,0"])
  stdout = """
    3 squares walked, with 0 sherds and 9 walls
    3 sites, 0 scatters and 0 clusters of isolated finds

    Cluster 1: site
      Squares    (0,0)
      Area       400 m²
      Density    0 adjusted sherds per hectare (core)
      Walls      3
      Sherds     0
      Unwalked   (0,-1) (-1,0) (1,0) (0,1)

    Cluster 2: site
      Squares    (2,0)
      Area       400 m²
      Density    0 adjusted sherds per hectare (core)
      Walls      3
      Sherds     0
      Unwalked   (2,-1) (1,0) (3,0) (2,1)

    Cluster 3: site
      Squares    (4,0)
      Area       400 m²
      Density    0 adjusted sherds per hectare (core)
      Walls      3
      Sherds     0
      Unwalked   (4,-1) (3,0) (5,0) (4,1)

    Sites 1 and 2 could be joined by as few as 1 square
      Unwalked   (1,0)

    Sites 2 and 3 could be joined by as few as 1 square
      Unwalked   (3,0)

    """
  expect run_designate(project: edges_project, squares: squares) == printed(stdout)
}

test "--register puts a site's code after its number" with scenarios {
  stdout = example_report
    .replace("Cluster 2:", "Cluster 2 (S7):")
    .replace("Sites 1 and 2 ", "Sites 1 and 2 (S7) ")
  expect run_designate(register: "code,name,east,north\nS3,,1,2\nS7,Cerro,5,1\nS8,,5,1\n")
    == printed(stdout)

  report = run_designate(register: "code,name,east,north\nS3,,2,1\n").stdout
  expect report.contains("Sites 1 (S3) and 2 could")
  expect run_designate(register: "code,name,east,north\n").stdout == example_report
}

test "a register that's empty or unreadable stops the report" with scenarios {
  expect run_designate(register: "") == refused(1, "register.csv: line 1: the register is empty")
  with_example(() => {
    expect run_command("--register x project.json squares.csv")
      == refused(2, "x: no such file or folder")
  })
}

test "--json with --register ends each cluster with its code, or null" with scenarios {
  squares = sheet_of(
    ["1,1,90,2,0,0,0,0,0", "3,1,90,3,0,0,0,0,0", "5,1,100,0,0,0,0,0,1"],
    empty: "0..=6,0..=2",
  )
  stdout = [
    `{"clusters":[{"number":1,"class":"site","is_core":true,"area_square_metres":400,"walls":2,`,
    `"total_sherds":0,"sherds":{},"periods":[],`,
    `"squares":[{"east":1,"north":1,"visibility":90,"walls":2,"sherds":{},"adjusted_density":0}],`,
    `"unresolved":[],"doubtful":[],"sites_without_doubtful":1,"code":null},`,
    `{"number":2,"class":"site","is_core":true,"area_square_metres":400,"walls":3,`,
    `"total_sherds":0,"sherds":{},"periods":[],`,
    `"squares":[{"east":3,"north":1,"visibility":90,"walls":3,"sherds":{},"adjusted_density":0}],`,
    `"unresolved":[],"doubtful":[],"sites_without_doubtful":1,"code":"S4"},`,
    `{"number":3,"class":"isolated","is_core":false,"area_square_metres":400,"walls":0,`,
    `"total_sherds":1,"sherds":{"plain":1},"periods":[],`,
    `"squares":[{"east":5,"north":1,"visibility":100,"walls":0,"sherds":{"plain":1},`,
    `"adjusted_density":25}],`,
    `"unresolved":[],"doubtful":[],"sites_without_doubtful":0,"code":null}],"links":[]}`,
    "\n",
  ].join("")
  register = "code,name,east,north\nS4,,3,1\nS2,,5,1\n"
  expect run_designate("--json", squares: squares, register: register) == printed(stdout)
  expect run_designate("--json", squares: squares, register: "code,name,east,north\n")
    == printed(stdout.replace(`"S4"`, "null"))
}

const register_header = "code,name,east,north,status,cluster,area,walls,sherds,"
  + "confirmed,possible,unresolved,could_join,sites_without_doubtful"

// The example's walked squares, without their notes.
const example_rows: List<Text> = example_squares.lines()[1..]
  .filter(line => not line.contains(",,"))
  .map(line => Text(line.cut_last(',').0))

test "--sites starts a register" with scenarios {
  stdout = """
    {register_header}
    S1,,1,1,site,1,800,0,32,Middle Horizon,Late Intermediate; Late Horizon,2,S2,1
    S2,,5,1,site,2,400,3,12,,Middle Horizon; Late Intermediate; Late Horizon,1,S1,1

    """
  expect run_designate("--sites") == printed(stdout)
}

test "codes and names last when the clusters are renumbered" with scenarios {
  squares = sheet_of(
    example_rows + [
      "10,-5,20,0,0,0,0,0,9", "11,-5,100,0,0,0,0,3,13", "10,-4,50,0,0,0,0,0,16",
      "20,-5,90,0,4,0,0,0,40", "21,-5,90,1,0,0,0,0,0",
    ]
  )
  register = """
    {register_header}
    S1,,1,1,site,1,800,0,32,Middle Horizon,Late Intermediate; Late Horizon,2,S2,1
    S2,"Huaca ""El Sol"", north mound",5,1,site,2,400,3,12,,Middle Horizon; Late Intermediate; Late Horizon,1,S1,1

    """
  stdout = """
    {register_header}
    S1,,1,1,site,3,800,0,32,Middle Horizon,Late Intermediate; Late Horizon,2,S2,1
    S2,"Huaca ""El Sol"", north mound",5,1,site,4,400,3,12,,Middle Horizon; Late Intermediate; Late Horizon,1,S1,1
    S3,,11,-5,site,1,1200,0,41,Late Horizon,,12,,1
    S4,,21,-5,site,2,800,1,44,Early Intermediate,,10,,1

    """
  expect run_designate("--sites", squares: squares, register: register) == printed(stdout)
}

test "sites that are joined take the lowest code, by number" with scenarios {
  squares = sheet_of(
    example_rows
      + ["3,1,5,0,0,0,0,0,1", "4,1,10,0,0,0,0,2,0", "2,-2,90,2,0,0,0,0,0", "4,-2,90,2,0,0,0,0,0"]
  )
  register = """
    north,east,name,code
    1,1,Pampa,S10
    -2,2,,S100
    ,,,
    1,5,Cerro,S9
    -2,4,,S20

    """
  stdout = """
    {register_header}
    S9,Cerro,5,1,site,3,2000,3,47,Middle Horizon; Late Horizon,Late Intermediate,1,S20; S100,2
    S10,Pampa,1,1,merged into S9,3,,,,,,,,
    S20,,4,-2,site,2,400,2,0,,,8,S9; S100,1
    S100,,2,-2,site,1,400,2,0,,,8,S9; S20,1

    """
  expect run_designate("--sites", squares: squares, register: register) == printed(stdout)
}

test "each status is worked out afresh, and no code is dropped" with scenarios {
  squares = sheet_of(example_rows + ["30,30,0,2,0,0,0,0,0"])
    .replace("3,0,10,0,0,0,0,0,0", "3,0,15,0,0,0,0,0,1")
  register = """
    code,name,east,north,status
    S1,,2,1,site
    S2,,5,1,merged into S1
    S3,,3,1,site
    S4,,3,0,site
    S5,,2,2,site
    S6,,6,2,site
    S12,Los Pozos,0,0,site

    """
  stdout = """
    {register_header}
    S1,,2,1,site,1,800,0,32,Middle Horizon,Late Intermediate; Late Horizon,2,S2,1
    S2,,5,1,site,2,400,3,12,,Middle Horizon; Late Intermediate; Late Horizon,1,S1,1
    S3,,3,1,unwalked,,,,,,,,,
    S4,,3,0,obscured,4,,,,,,,,
    S5,,2,2,scatter,5,,,,,,,,
    S6,,6,2,isolated finds,6,,,,,,,,
    S12,Los Pozos,0,0,empty,,,,,,,,,
    S13,,30,30,site,3,400,2,0,,,8,,1

    """
  expect run_designate("--sites", squares: squares, register: register) == printed(stdout)
}

test "a mistake in the register names its file and line, and nothing is printed" with scenarios {
  options = each("--sites", "--json", "")
  expect run_designate(options, register: "code,name,east,north\nS1,,1,1\nS2,,5,1\nS1,,9,9\n")
    == refused(1, "register.csv: line 4: S1 is listed twice")

  ditto_marks = "code,name,east,north\nS1,Pampa,1,1\nS2,\",5,1\nS3,\",9,9\n"
  message = "register.csv: line 3: a cell can't have a line break. Look for a stray quotation mark"
  expect run_designate(options, register: ditto_marks) == refused(1, message)
}

test "running out of codes stops --sites, but not a report" with scenarios {
  register = "code,name,east,north\nS999999999,,1,1\n"
  expect run_designate("--sites", register: register)
    == refused(1, "register.csv: a site needs a new code, and there's none after S999999999")
  expect run_designate(register: register).stdout.contains("Cluster 1 (S999999999): site")
}

test "--sites can't be used with --json" with scenarios {
  result = run_designate("--sites --json")
  expect result.exit_code == 2 and result.stdout == ""
  expect result.stderr.contains("--sites can't be used with --json")
}

test "a register is accepted back even if a period's name has a line break" with scenarios {
  project = example_project.replace("Late Horizon", `\"Late\",\r\nHorizon`)
  stdout = run_designate("--sites", project: project).stdout
  expect stdout.contains(`,"Late Intermediate; ""Late"",��Horizon",`)
  expect run_designate("--sites", project: project, register: stdout) == printed(stdout)
}

test "a second register is refused, so that the first one's codes aren't lost" with scenarios {
  with_example(() => {
    write_file("other.csv", "code,name,east,north\nS1,,9,9\n")
    write_file("register.csv", "code,name,east,north\n")
    options = "--sites --register other.csv --register register.csv"
    expect run_command("{options} project.json squares.csv")
      == refused(2, "--register was given twice (see --help)")
  })
}

test "--help describes each option" with scenarios {
  stdout = """
    usage: designate [options] PROJECT SQUARES
    Decides which clusters of surface finds are sites.
      PROJECT          the criteria, periods and styles, as JSON
      SQUARES          the counts for each square, as CSV
      --json           print JSON in place of text
      --register FILE  read the sites' codes from this CSV file, which is never written
      --sites          print the updated register in place of the report, or start one
      --halos          show the thin clusters that touch just one site in that site's section
      -h, --help

    """
  with_example(() => { expect run_command("--help") == printed(stdout) })
}

test "--halos ends each site's section with its halo" with scenarios {
  stdout = """
    19 squares walked, with 51 sherds and 3 walls
    2 sites, 1 scatter and 1 cluster of isolated finds

    Cluster 1: site
      Squares    (1,1) (2,1)
      Area       800 m²
      Density    500 to 750 adjusted sherds per hectare (core)
      Walls      0
      Sherds     32 (Wari 5, Chimú 8, plain 19)
      Confirmed  Middle Horizon (5 diagnostic, 8 ambiguous)
      Possible   Late Intermediate (0 diagnostic, 8 ambiguous)
      Possible   Late Horizon (0 diagnostic, 8 ambiguous)
      Unwalked   (3,1)
      Obscured   (3,0)
      Halo       (1,2) (2,2)
      In halo    6 (Chimú 1, plain 5)
      Halo gaps  unwalked (3,1) (0,3) (1,3) (2,3) (3,3)

    Cluster 2: site
      Squares    (5,1)
      Area       400 m²
      Density    428 adjusted sherds per hectare (core)
      Walls      3
      Sherds     12 (Chimú 9, Inca 1, plain 2)
      Possible   Middle Horizon (0 diagnostic, 9 ambiguous)
      Possible   Late Intermediate (0 diagnostic, 9 ambiguous)
      Possible   Late Horizon (1 diagnostic, 9 ambiguous)
      Unwalked   (4,1)
      Halo       (6,2)
      In halo    1 (Gallinazo 1)
      Halo gaps  unwalked (7,1) (7,2) (5,3) (6,3) (7,3)

    Sites 1 and 2 could be joined by as few as 2 squares
      Unwalked   (3,1) (4,1)
      Obscured   (3,0)

    """
  expect run_designate("--halos") == printed(stdout)
}

test "--halos lists several clusters together, however far they trail" with scenarios {
  squares = sheet_of(
    [
      "1,1,100,0,0,0,0,1,0", "6,1,100,0,0,0,0,0,1", "2,2,100,0,0,2,0,0,3", "3,2,100,2,0,0,0,0,12",
      "4,2,100,0,0,2,0,0,0", "5,2,100,0,1,0,0,0,0", "1,3,100,0,0,0,0,0,1",
    ],
    empty: "0..=7,0..=4",
  )
  stdout = """
    40 squares walked, with 23 sherds and 2 walls
    1 site, 1 scatter and 1 cluster of isolated finds

    Cluster 1: site
      Squares    (3,2)
      Area       400 m²
      Density    300 adjusted sherds per hectare (core)
      Walls      2
      Sherds     12 (plain 12)
      Halo       (1,1) (6,1) (2,2) (4,2) (5,2) (1,3)
      In halo    11 (Gallinazo 1, Wari 4, Inca 1, plain 5)

    """
  expect run_designate("--halos", squares: squares) == printed(stdout)
}

test "--halos goes by the project's neighbors" with scenarios {
  squares = sheet_of(["1,1,100,2,0,0,0,0,0", "2,2,100,0,0,0,0,1,0"], empty: "0..=3,0..=3")
  by_corners = """
    16 squares walked, with 1 sherd and 2 walls
    1 site, 0 scatters and 1 cluster of isolated finds

    Cluster 1: site
      Squares    (1,1)
      Area       400 m²
      Density    0 adjusted sherds per hectare (core)
      Walls      2
      Sherds     0
      Halo       (2,2)
      In halo    1 (Inca 1)

    """
  by_edges = """
    16 squares walked, with 1 sherd and 2 walls
    1 site, 0 scatters and 1 cluster of isolated finds

    Cluster 1: site
      Squares    (1,1)
      Area       400 m²
      Density    0 adjusted sherds per hectare (core)
      Walls      2
      Sherds     0

    Cluster 2: isolated finds
      Squares    (2,2)
      Area       400 m²
      Density    25 adjusted sherds per hectare (thin)
      Walls      0
      Sherds     1 (Inca 1)
      Possible   Late Horizon (1 diagnostic, 0 ambiguous)

    """
  expect run_designate("--halos", squares: squares) == printed(by_corners)
  expect run_designate("--halos", project: edges_project, squares: squares) == printed(by_edges)
}

test "--halos gives no halo to a core cluster that isn't a site" with scenarios {
  squares = sheet_of(
    ["1,1,100,0,0,0,0,0,12", "2,1,100,0,0,0,0,0,5", "5,1,100,2,0,0,0,0,0"],
    empty: "0..=6,0..=2",
  )
  stdout = """
    21 squares walked, with 17 sherds and 2 walls
    1 site, 2 scatters and 0 clusters of isolated finds

    Cluster 1: scatter
      Squares    (1,1)
      Area       400 m²
      Density    300 adjusted sherds per hectare (core)
      Walls      0
      Sherds     12 (plain 12)

    Cluster 2: site
      Squares    (5,1)
      Area       400 m²
      Density    0 adjusted sherds per hectare (core)
      Walls      2
      Sherds     0

    Cluster 3: scatter
      Squares    (2,1)
      Area       400 m²
      Density    125 adjusted sherds per hectare (thin)
      Walls      0
      Sherds     5 (plain 5)

    """
  expect run_designate("--halos", squares: squares) == printed(stdout)
}

test "--halos works with --register" with scenarios {
  squares = sheet_of(
    [
      "1,1,100,0,0,0,2,0,0", "2,1,100,2,0,0,0,0,0", "3,1,,,,,,,", "4,1,100,3,0,0,0,0,4",
      "5,1,100,0,0,1,0,0,6",
    ],
    empty: "0..=6,0..=2",
  )
  stdout = """
    20 squares walked, with 13 sherds and 5 walls
    2 sites, 1 scatter and 1 cluster of isolated finds

    Cluster 1: site
      Squares    (2,1)
      Area       400 m²
      Density    0 adjusted sherds per hectare (core)
      Walls      2
      Sherds     0
      Unwalked   (3,1)
      Halo       (1,1)
      In halo    2 (Chimú 2)

    Cluster 2 (S7): site
      Squares    (4,1)
      Area       400 m²
      Density    100 adjusted sherds per hectare (core)
      Walls      3
      Sherds     4 (plain 4)
      Unwalked   (3,1)
      Halo       (5,1)
      In halo    7 (Wari 1, plain 6)

    Sites 1 and 2 (S7) could be joined by as few as 1 square
      Unwalked   (3,1)

    """
  register = "code,name,east,north\nS7,Pampa,4,1\n"
  expect run_designate("--halos", squares: squares, register: register) == printed(stdout)
}

test "with --halos, a cluster that touches two sites keeps its section and its number"
    with scenarios {
  squares = sheet_of(
    ["1,1,100,0,0,0,0,1,0", "2,1,100,2,0,0,0,0,0", "3,1,100,0,0,0,0,0,5", "4,1,100,3,0,0,0,0,0"],
    empty: "0..=5,0..=2",
  )
  stdout = """
    18 squares walked, with 6 sherds and 5 walls
    2 sites, 1 scatter and 1 cluster of isolated finds

    Cluster 1: site
      Squares    (2,1)
      Area       400 m²
      Density    0 adjusted sherds per hectare (core)
      Walls      2
      Sherds     0
      Halo       (1,1)
      In halo    1 (Inca 1)

    Cluster 2: site
      Squares    (4,1)
      Area       400 m²
      Density    0 adjusted sherds per hectare (core)
      Walls      3
      Sherds     0

    Cluster 4: scatter
      Squares    (3,1)
      Area       400 m²
      Density    125 adjusted sherds per hectare (thin)
      Walls      0
      Sherds     5 (plain 5)

    """
  expect run_designate("--halos", squares: squares) == printed(stdout)
}

test "--halos lists the unwalked ground that a halo runs into" with scenarios {
  squares = sheet_of(
    ["0,0,90,2,0,0,0,0,0", "1,0,90,0,0,0,0,3,0"],
    empty: "-1,-1 0,-1 1,-1 -1,0 -1,1 0,1 1,1",
  )
  stdout = """
    9 squares walked, with 3 sherds and 2 walls
    1 site, 0 scatters and 1 cluster of isolated finds

    Cluster 1: site
      Squares    (0,0)
      Area       400 m²
      Density    0 adjusted sherds per hectare (core)
      Walls      2
      Sherds     0
      Halo       (1,0)
      In halo    3 (Inca 3)
      Halo gaps  unwalked (2,-1) (2,0) (2,1)

    """
  expect run_designate("--halos", squares: squares) == printed(stdout)
}

test "a halo's gaps include its own obscured squares" with scenarios {
  squares = sheet_of(
    ["0,0,90,2,0,0,0,0,0", "1,0,90,0,0,0,0,0,2", "2,0,15,0,0,0,0,0,1", "3,1,0,0,0,0,0,0,0"],
    empty: "-1,-1 0,-1 1,-1 2,-1 3,-1 -1,0 3,0 -1,1 0,1 1,1 2,1",
  )
  stdout = """
    15 squares walked, with 3 sherds and 2 walls
    1 site, 0 scatters and 1 cluster of isolated finds

    Cluster 1: site
      Squares    (0,0)
      Area       400 m²
      Density    0 adjusted sherds per hectare (core)
      Walls      2
      Sherds     0
      Halo       (1,0) (2,0)
      In halo    3 (plain 3)
      Halo gaps  obscured (2,0) (3,1)

    """
  expect run_designate("--halos", squares: squares) == printed(stdout)
}

test "a halo's gaps come from all its clusters, even if the site lists them too" with scenarios {
  squares = sheet_of(
    ["2,-1,10,0,0,0,0,0,0", "-1,0,90,0,0,0,0,0,1", "0,0,90,2,0,0,0,0,0", "1,0,90,0,0,0,0,0,6"],
    empty: "-2,-1 -1,-1 0,-1 1,-1 2,0 -2,1 -1,1 1,1 2,1",
  )
  stdout = """
    13 squares walked, with 7 sherds and 2 walls
    1 site, 1 scatter and 1 cluster of isolated finds

    Cluster 1: site
      Squares    (0,0)
      Area       400 m²
      Density    0 adjusted sherds per hectare (core)
      Walls      2
      Sherds     0
      Unwalked   (0,1)
      Halo       (-1,0) (1,0)
      In halo    7 (plain 7)
      Halo gaps  unwalked (-2,0) (0,1); obscured (2,-1)

    """
  expect run_designate("--halos", squares: squares) == printed(stdout)
}

test "a halo's gaps go by the project's neighbors, with a register too" with scenarios {
  squares = sheet_of(
    ["0,0,90,2,0,0,0,0,0", "1,0,90,0,0,0,0,0,1", "2,0,90,0,0,0,0,0,2"],
    empty: "0,-1 1,-1 2,-1 -1,0 -1,1 0,1 1,1",
  )
  stdout = """
    10 squares walked, with 3 sherds and 2 walls
    1 site, 0 scatters and 1 cluster of isolated finds

    Cluster 1 (S7): site
      Squares    (0,0)
      Area       400 m²
      Density    0 adjusted sherds per hectare (core)
      Walls      2
      Sherds     0
      Halo       (1,0) (2,0)
      In halo    3 (plain 3)
      Halo gaps  unwalked (3,0) (2,1)

    """
  register = "code,name,east,north\nS7,Cerro,0,0\n"
  expect run_designate("--halos", project: edges_project, squares: squares, register: register)
    == printed(stdout)
}

test "a halo with no gaps has no row for them, and doesn't take a shared cluster's" with scenarios {
  squares = sheet_of(
    ["-1,0,90,0,0,0,0,0,1", "0,0,90,2,0,0,0,0,0", "1,0,90,0,0,0,0,0,8", "2,0,90,2,0,0,0,0,0"],
    empty: "-2,-1 -1,-1 0,-1 1,-1 2,-1 3,-1 -2,0 3,0 -2,1 -1,1 0,1 1,1 3,1",
  )
  stdout = """
    17 squares walked, with 9 sherds and 4 walls
    2 sites, 1 scatter and 1 cluster of isolated finds

    Cluster 1: site
      Squares    (0,0)
      Area       400 m²
      Density    0 adjusted sherds per hectare (core)
      Walls      2
      Sherds     0
      Halo       (-1,0)
      In halo    1 (plain 1)

    Cluster 2: site
      Squares    (2,0)
      Area       400 m²
      Density    0 adjusted sherds per hectare (core)
      Walls      2
      Sherds     0
      Unwalked   (2,1)

    Cluster 4: scatter
      Squares    (1,0)
      Area       400 m²
      Density    222 adjusted sherds per hectare (thin)
      Walls      0
      Sherds     8 (plain 8)
      Unwalked   (2,1)

    """
  expect run_designate("--halos", squares: squares) == printed(stdout)
}

test "--halos can't be used with --json or --sites" with scenarios {
  options = each("--json", "--sites", "--json --sites")
  expect run_designate("--halos {options}")
    == refused(2, "--halos can't be used with --json or --sites (see --help)")
}
