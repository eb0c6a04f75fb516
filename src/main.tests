// These tests run the real main on a simulated machine.
import server/scenarios { CommandResult, read_file, run_command, start_command, write_file }

const project_file: [u8] = embed "../example/project.json"
const squares_file: [u8] = embed "../example/squares.csv"
const report_file: [u8] = embed "../example/report.txt"

fn with_example(scene: fn()) {
  scenarios.run(main, autostart: false, () => {
    write_file("project.json", project_file)
    write_file("squares.csv", squares_file)
    scene()
  })
}

fn refused(exit_code: u8, message: Str) -> CommandResult {
  CommandResult { exit_code, stderr: "designate: {message}\n" }
}

test "reports on the example" with scenarios {
  with_example(() => {
    expect run_command("project.json squares.csv")
      == CommandResult { stdout: report_file.utf8_lossy() }
  })
}

test "a sheet with no rows has no clusters" with scenarios {
  with_example(() => {
    write_file("squares.csv", squares_file.cut('\n').0)
    expect run_command("project.json squares.csv").stdout
      == "0 squares walked, with 0 sherds and 0 walls\n0 sites, 0 scatters and 0 clusters of isolated finds\n"
  })
}

test "a mistake names its file and place, and no report is printed" with scenarios {
  with_example(() => {
    write_file("bad.csv", squares_file.replace("6,2,100", "6,1,100"))
    expect run_command("project.json bad.csv")
      == refused(1, "bad.csv: line 22: this square is listed twice")

    write_file("bad.json", project_file.replace(`"from": 600`, `"from": 500`))
    expect run_command("bad.json squares.csv")
      == refused(1, `bad.json: "periods": periods can't overlap`)

    expect run_command("project.json x") == refused(2, "x: no such file or folder")
    expect run_command("project.json").exit_code == 2
  })
}

test "a period's name can't forge a line of the report" with scenarios {
  with_example(() => {
    write_file("project.json", project_file.replace("Late Horizon", `Late\n  Confirmed  Horizon`))
    report = run_command("project.json squares.csv").stdout
    expect report.lines().size == report_file.utf8_lossy().lines().size
  })
}

test "a reader that goes away ends the tool with 141" with scenarios {
  with_example(() => {
    process = start_command("project.json squares.csv")
    process.close_output()
    expect process.wait_for_exit(1m) == 141
  })
}

test "--json prints the whole designation, whatever the order of the rows" with scenarios {
  survey = sheet.read_survey(squares_file.utf8_lossy(), Project.from_json(project_file))
  sheet_text = squares_file.utf8_lossy()
  lines = sheet_text.lines()
  with_example(() => {
    write_file("reversed.csv", ([lines[0]] + lines[1..].reversed()).join("\n"))
    expect run_command("--json project.json reversed.csv")
      == CommandResult { stdout: json_report.render(designate(survey), survey) }
  })
}

test "--json prints JSON" with scenarios {
  with_example(() => {
    report = run_command("--json project.json squares.csv").stdout
    expect report.contains(`"walls":0,"total_sherds":32,"sherds":{"Wari":5,"Chimú":8,"plain":19}`)
  })
}

const header = "east,north,visibility,walls,Gallinazo,Wari,Chimú,Inca,plain"

const stray_quote = "squares.csv: line 2: a quotation mark may have taken in other rows. "
  + "Remove any stray one. If this is a real note, put it on one line, or use semicolons for its commas"

test "ditto marks don't hide a row that has dashes for counts" with scenarios {
  with_example(() => {
    write_file("squares.csv", "{header},notes\n1,0,90,0,0,0,0,0,0,\"\n2,0,90,3,-,9,-,-,40,\"\n")
    expect run_command("project.json squares.csv") == refused(1, stray_quote)
  })
}

test "a note of two lines may have three commas, but not four" with scenarios {
  start = "{header},notes\n0,0,90,0,0,0,0,0,1,\"rim, base, lug\nshell, bone"
  with_example(() => {
    write_file("squares.csv", "{start}, ash\"\n")
    expect run_command("project.json squares.csv") == refused(1, stray_quote)

    write_file("squares.csv", "{start}\"\n1,0,90,0,0,0,0,0,2,\"bags 1, 2, 3, 4, 5, 6\"\n")
    stdout = """
      2 squares walked, with 3 sherds and 0 walls
      0 sites, 0 scatters and 1 cluster of isolated finds

      Cluster 1: isolated finds
        Squares    (0,0) (1,0)
        Area       800 m²
        Density    27 to 55 adjusted sherds per hectare (thin)
        Walls      0
        Sherds     3 (plain 3)
        Unwalked   (-1,-1) (0,-1) (1,-1) (2,-1) (-1,0) (2,0) (-1,1) (0,1) (1,1) (2,1)

      """
    expect run_command("project.json squares.csv") == CommandResult { stdout }
  })
}

fn expect_report(rows: Str, report: Str) {
  with_example(() => {
    write_file("squares.csv", "{header}\n{rows}\n")
    expect run_command("project.json squares.csv") == CommandResult { stdout: "{report}\n" }
  })
}

test "warns when one barely seen sherd joins two sites" with scenarios {
  rows = """
    0,0,90,3,0,9,0,0,30
    1,0,5,0,0,0,0,0,1
    2,0,90,3,0,0,0,9,30
    """
  report = """
    3 squares walked, with 79 sherds and 6 walls
    1 site, 0 scatters and 0 clusters of isolated finds

    Cluster 1: site
      Squares    (0,0) (1,0) (2,0)
      Area       1200 m²
      Density    500 to 1083 adjusted sherds per hectare (core)
      Walls      6
      Sherds     79 (Wari 9, Inca 9, plain 61)
      Confirmed  Middle Horizon (9 diagnostic, 0 ambiguous)
      Confirmed  Late Horizon (9 diagnostic, 0 ambiguous)
      Doubtful   (1,0)
      Warning    2 separate sites without its doubtful squares
      Unwalked   (-1,-1) (0,-1) (1,-1) (2,-1) (3,-1) (-1,0) (3,0) (-1,1) (0,1) (1,1) (2,1) (3,1)
    """
  expect_report(rows, report)
}

test "warns when a site needs its doubtful square, and only lists another cluster's"
    with scenarios {
  rows = """
    0,0,90,0,0,0,0,0,15
    1,0,90,0,0,0,0,0,14
    2,0,10,0,0,0,0,0,1
    9,0,10,0,0,0,0,0,1
    """
  report = """
    4 squares walked, with 31 sherds and 0 walls
    1 site, 0 scatters and 1 cluster of isolated finds

    Cluster 1: site
      Squares    (0,0) (1,0) (2,0)
      Area       1200 m²
      Density    250 to 416 adjusted sherds per hectare (core)
      Walls      0
      Sherds     30 (plain 30)
      Doubtful   (2,0)
      Warning    not a site without its doubtful squares
      Unwalked   (-1,-1) (0,-1) (1,-1) (2,-1) (3,-1) (-1,0) (3,0) (-1,1) (0,1) (1,1) (2,1) (3,1)

    Cluster 2: isolated finds
      Squares    (9,0)
      Area       400 m²
      Density    250 adjusted sherds per hectare (core)
      Walls      0
      Sherds     1 (plain 1)
      Doubtful   (9,0)
      Unwalked   (8,-1) (9,-1) (10,-1) (8,0) (10,0) (8,1) (9,1) (10,1)
    """
  expect_report(rows, report)
}

test "gives no warning for a site that stands without its doubtful squares" with scenarios {
  rows = """
    0,0,90,2,0,0,0,0,0
    1,0,10,0,0,0,0,0,2
    2,0,5,1,0,0,0,0,1
    3,0,90,2,0,0,0,0,0
    0,1,5,0,0,0,0,0,1
    4,0,10,0,0,0,0,0,1
    5,0,15,0,0,0,0,0,1
    """
  report = """
    7 squares walked, with 6 sherds and 5 walls
    1 site, 0 scatters and 1 cluster of isolated finds

    Cluster 1: site
      Squares    (0,0) (1,0) (2,0) (3,0) (4,0) (0,1)
      Area       2400 m²
      Density    0 to 500 adjusted sherds per hectare (core)
      Walls      5
      Sherds     5 (plain 5)
      Doubtful   (4,0) (0,1)
      Unwalked   (-1,-1) (0,-1) (1,-1) (2,-1) (3,-1) (4,-1) (5,-1) (-1,0) (-1,1) (1,1) (2,1) (3,1) (4,1) (5,1) (-1,2) (0,2) (1,2)
      Obscured   (5,0)

    Cluster 2: isolated finds
      Squares    (5,0)
      Area       400 m²
      Density    166 adjusted sherds per hectare (thin)
      Walls      0
      Sherds     1 (plain 1)
      Unwalked   (4,-1) (5,-1) (6,-1) (6,0) (4,1) (5,1) (6,1)
      Obscured   (5,0)
    """
  expect_report(rows, report)
}

test "--json ends each cluster with its doubtful squares, and its sites without them"
    with scenarios {
  rows = """
    0,0,90,2,0,0,0,0,0
    1,0,5,0,0,0,0,0,1
    1,1,90,2,0,0,0,0,0
    9,0,10,0,0,0,0,0,1
    """
  stdout = [
    `{"clusters":[{"number":1,"class":"site","is_core":true,"area_square_metres":1200,"walls":4,`,
    `"total_sherds":1,"sherds":{"plain":1},"periods":[],`,
    `"squares":[{"east":0,"north":0,"visibility":90,"walls":2,"sherds":{},"adjusted_density":0},`,
    `{"east":1,"north":0,"visibility":5,"walls":0,"sherds":{"plain":1},"adjusted_density":500},`,
    `{"east":1,"north":1,"visibility":90,"walls":2,"sherds":{},"adjusted_density":0}],`,
    `"unresolved":[{"east":0,"north":-1,"reason":"unwalked"},`,
    `{"east":1,"north":-1,"reason":"unwalked"},{"east":-1,"north":0,"reason":"unwalked"},`,
    `{"east":2,"north":0,"reason":"unwalked"},{"east":0,"north":1,"reason":"unwalked"},`,
    `{"east":2,"north":1,"reason":"unwalked"},{"east":1,"north":2,"reason":"unwalked"}],`,
    `"doubtful":[{"east":1,"north":0}],"sites_without_doubtful":2},`,
    `{"number":2,"class":"isolated","is_core":true,"area_square_metres":400,"walls":0,`,
    `"total_sherds":1,"sherds":{"plain":1},"periods":[],`,
    `"squares":[{"east":9,"north":0,"visibility":10,"walls":0,"sherds":{"plain":1},`,
    `"adjusted_density":250}],`,
    `"unresolved":[{"east":9,"north":-1,"reason":"unwalked"},`,
    `{"east":8,"north":0,"reason":"unwalked"},{"east":10,"north":0,"reason":"unwalked"},`,
    `{"east":9,"north":1,"reason":"unwalked"}],`,
    `"doubtful":[{"east":9,"north":0}],"sites_without_doubtful":0}],"links":[]}`,
    "\n",
  ].join("")
  with_example(() => {
    write_file("project.json", project_file.replace("edges_and_corners", "edges"))
    write_file("squares.csv", "{header}\n{rows}\n")
    expect run_command("--json project.json squares.csv") == CommandResult { stdout }
  })
}

test "three sites in a row have two links" with scenarios {
  rows = """
    0,0,90,3,0,0,0,0,0
    2,0,90,3,0,0,0,0,0
    4,0,90,3,0,0,0,0,0
    """
  stdout = """
    3 squares walked, with 0 sherds and 9 walls
    3 sites, 0 scatters and 0 clusters of isolated finds

    Cluster 1: site
      Squares    (0,0)
      Area       400 m²
      Density    0 adjusted sherds per hectare (core)
      Walls      3
      Sherds     0
      Unwalked   (0,-1) (-1,0) (1,0) (0,1)

    Cluster 2: site
      Squares    (2,0)
      Area       400 m²
      Density    0 adjusted sherds per hectare (core)
      Walls      3
      Sherds     0
      Unwalked   (2,-1) (1,0) (3,0) (2,1)

    Cluster 3: site
      Squares    (4,0)
      Area       400 m²
      Density    0 adjusted sherds per hectare (core)
      Walls      3
      Sherds     0
      Unwalked   (4,-1) (3,0) (5,0) (4,1)

    Sites 1 and 2 could be joined by as few as 1 square
      Unwalked   (1,0)

    Sites 2 and 3 could be joined by as few as 1 square
      Unwalked   (3,0)

    """
  with_example(() => {
    write_file("project.json", project_file.replace("edges_and_corners", "edges"))
    write_file("squares.csv", "{header}\n{rows}\n")
    expect run_command("project.json squares.csv") == CommandResult { stdout }
  })
}

// Runs the command on the example's project, with this register.
fn run_with(register: Str, options: Str = "") -> CommandResult {
  write_file("register.csv", register)
  run_command("{options} --register register.csv project.json squares.csv")
}

test "--register puts a site's code after its number" with scenarios {
  stdout = report_file.utf8_lossy()
    .replace("Cluster 2:", "Cluster 2 (S7):")
    .replace("Sites 1 and 2 ", "Sites 1 and 2 (S7) ")
  with_example(() => {
    expect run_with("code,name,east,north\nS3,,1,2\nS7,Cerro,5,1\nS8,,5,1\n")
      == CommandResult { stdout }
    expect run_with("code,name,east,north\nS3,,2,1\n").stdout.contains("Sites 1 (S3) and 2 could")
    expect run_with("code,name,east,north\n").stdout == report_file.utf8_lossy()
  })
}

test "a register that's empty or unreadable stops the report" with scenarios {
  with_example(() => {
    expect run_with("") == refused(1, "register.csv: line 1: the register is empty")
    expect run_command("--register x project.json squares.csv")
      == refused(2, "x: no such file or folder")
  })
}

test "--json with --register ends each cluster with its code, or null" with scenarios {
  finds = Map.of_pairs([(8, "90,2,0,0,0,0,0"), (10, "90,3,0,0,0,0,0"), (12, "100,0,0,0,0,0,1")])
  rows = List.filled_by(21, at => "{at % 7},{at / 7},{finds.get(at) else "90,0,0,0,0,0,0"}")
  stdout = [
    `{"clusters":[{"number":1,"class":"site","is_core":true,"area_square_metres":400,"walls":2,`,
    `"total_sherds":0,"sherds":{},"periods":[],`,
    `"squares":[{"east":1,"north":1,"visibility":90,"walls":2,"sherds":{},"adjusted_density":0}],`,
    `"unresolved":[],"doubtful":[],"sites_without_doubtful":1,"code":null},`,
    `{"number":2,"class":"site","is_core":true,"area_square_metres":400,"walls":3,`,
    `"total_sherds":0,"sherds":{},"periods":[],`,
    `"squares":[{"east":3,"north":1,"visibility":90,"walls":3,"sherds":{},"adjusted_density":0}],`,
    `"unresolved":[],"doubtful":[],"sites_without_doubtful":1,"code":"S4"},`,
    `{"number":3,"class":"isolated","is_core":false,"area_square_metres":400,"walls":0,`,
    `"total_sherds":1,"sherds":{"plain":1},"periods":[],`,
    `"squares":[{"east":5,"north":1,"visibility":100,"walls":0,"sherds":{"plain":1},`,
    `"adjusted_density":25}],`,
    `"unresolved":[],"doubtful":[],"sites_without_doubtful":0,"code":null}],"links":[]}`,
    "\n",
  ].join("")
  with_example(() => {
    write_file("squares.csv", "{header}\n{rows.join("\n")}\n")
    expect run_with("code,name,east,north\nS4,,3,1\nS2,,5,1\n", "--json")
      == CommandResult { stdout }
    expect run_with("code,name,east,north\n", "--json").stdout == stdout.replace(`"S4"`, "null")
  })
}

const register_header = "code,name,east,north,status,cluster,area,walls,sherds,"
  + "confirmed,possible,unresolved,could_join,sites_without_doubtful"

// The example's walked squares, and more rows whose notes are blank.
fn squares_with(rows: [Str]) -> Text {
  walked = squares_file.replace("3,1,,,,,,,,standing maize\n4,1,,,,,,,,standing maize\n", "")
  walked.utf8_lossy() + rows.map(row => "{row},\n").join("")
}

test "--sites starts a register" with scenarios {
  stdout = """
    {register_header}
    S1,,1,1,site,1,800,0,32,Middle Horizon,Late Intermediate; Late Horizon,2,S2,1
    S2,,5,1,site,2,400,3,12,,Middle Horizon; Late Intermediate; Late Horizon,1,S1,1

    """
  with_example(() => {
    expect run_command("--sites project.json squares.csv") == CommandResult { stdout }
  })
}

test "codes and names last when the clusters are renumbered" with scenarios {
  squares = squares_with([
    "10,-5,20,0,0,0,0,0,9", "11,-5,100,0,0,0,0,3,13", "10,-4,50,0,0,0,0,0,16",
    "20,-5,90,0,4,0,0,0,40", "21,-5,90,1,0,0,0,0,0",
  ])
  register = """
    {register_header}
    S1,,1,1,site,1,800,0,32,Middle Horizon,Late Intermediate; Late Horizon,2,S2,1
    S2,"Huaca ""El Sol"", north mound",5,1,site,2,400,3,12,,Middle Horizon; Late Intermediate; Late Horizon,1,S1,1

    """
  stdout = """
    {register_header}
    S1,,1,1,site,3,800,0,32,Middle Horizon,Late Intermediate; Late Horizon,2,S2,1
    S2,"Huaca ""El Sol"", north mound",5,1,site,4,400,3,12,,Middle Horizon; Late Intermediate; Late Horizon,1,S1,1
    S3,,11,-5,site,1,1200,0,41,Late Horizon,,12,,1
    S4,,21,-5,site,2,800,1,44,Early Intermediate,,10,,1

    """
  with_example(() => {
    write_file("squares.csv", squares)
    expect run_with(register, "--sites") == CommandResult { stdout }
    expect read_file("register.csv") == register
  })
}

test "sites that are joined take the lowest code, by number" with scenarios {
  squares = squares_with([
    "3,1,5,0,0,0,0,0,1", "4,1,10,0,0,0,0,2,0", "2,-2,90,2,0,0,0,0,0", "4,-2,90,2,0,0,0,0,0",
  ])
  register = """
    north,east,name,code
    1,1,Pampa,S10
    -2,2,,S100
    ,,,
    1,5,Cerro,S9
    -2,4,,S20

    """
  stdout = """
    {register_header}
    S9,Cerro,5,1,site,3,2000,3,47,Middle Horizon; Late Horizon,Late Intermediate,1,S20; S100,2
    S10,Pampa,1,1,merged into S9,3,,,,,,,,
    S20,,4,-2,site,2,400,2,0,,,8,S9; S100,1
    S100,,2,-2,site,1,400,2,0,,,8,S9; S20,1

    """
  with_example(() => {
    write_file("squares.csv", squares)
    expect run_with(register, "--sites") == CommandResult { stdout }
  })
}

test "each status is worked out afresh, and no code is dropped" with scenarios {
  squares =
    squares_with(["30,30,0,2,0,0,0,0,0"]).replace("3,0,10,0,0,0,0,0,0", "3,0,15,0,0,0,0,0,1")
  register = """
    code,name,east,north,status
    S1,,2,1,site
    S2,,5,1,merged into S1
    S3,,3,1,site
    S4,,3,0,site
    S5,,2,2,site
    S6,,6,2,site
    S12,Los Pozos,0,0,site

    """
  stdout = """
    {register_header}
    S1,,2,1,site,1,800,0,32,Middle Horizon,Late Intermediate; Late Horizon,2,S2,1
    S2,,5,1,site,2,400,3,12,,Middle Horizon; Late Intermediate; Late Horizon,1,S1,1
    S3,,3,1,unwalked,,,,,,,,,
    S4,,3,0,obscured,4,,,,,,,,
    S5,,2,2,scatter,5,,,,,,,,
    S6,,6,2,isolated finds,6,,,,,,,,
    S12,Los Pozos,0,0,empty,,,,,,,,,
    S13,,30,30,site,3,400,2,0,,,8,,1

    """
  with_example(() => {
    write_file("squares.csv", squares)
    expect run_with(register, "--sites") == CommandResult { stdout }
  })
}

test "a mistake in the register names its file and line, and nothing is printed" with scenarios {
  options = each("--sites", "--json", "")
  with_example(() => {
    expect run_with("code,name,east,north\nS1,,1,1\nS2,,5,1\nS1,,9,9\n", options)
      == refused(1, "register.csv: line 4: S1 is listed twice")
    expect run_with("code,name,east,north\nS1,Pampa,1,1\nS2,\",5,1\nS3,\",9,9\n", options)
      == refused(
        1,
        "register.csv: line 3: a cell can't have a line break. Look for a stray quotation mark",
      )
  })
}

test "running out of codes stops --sites, but not a report" with scenarios {
  register = "code,name,east,north\nS999999999,,1,1\n"
  with_example(() => {
    expect run_with(register, "--sites")
      == refused(1, "register.csv: a site needs a new code, and there's none after S999999999")
    expect run_with(register).stdout.contains("Cluster 1 (S999999999): site")
  })
}

test "--sites can't be used with --json" with scenarios {
  with_example(() => {
    result = run_command("--sites --json project.json squares.csv")
    expect result.exit_code == 2 and result.stdout == ""
    expect result.stderr.contains("--sites can't be used with --json")
  })
}

test "a register is accepted back even if a period's name has a line break" with scenarios {
  with_example(() => {
    write_file("project.json", project_file.replace("Late Horizon", `\"Late\",\r\nHorizon`))
    stdout = run_command("--sites project.json squares.csv").stdout
    expect stdout.contains(`,"Late Intermediate; ""Late"",��Horizon",`)
    expect run_with(stdout, "--sites") == CommandResult { stdout }
  })
}

test "a second register is refused, so that the first one's codes aren't lost" with scenarios {
  with_example(() => {
    write_file("other.csv", "code,name,east,north\nS1,,9,9\n")
    result = run_with("code,name,east,north\n", "--sites --register other.csv")
    expect result == refused(2, "--register was given twice (see --help)")
  })
}

test "--help describes each option" with scenarios {
  stdout = """
    usage: designate [options] PROJECT SQUARES
    Decides which clusters of surface finds are sites.
      PROJECT          the criteria, periods and styles, as JSON
      SQUARES          the counts for each square, as CSV
      --json           print JSON in place of text
      --register FILE  read the sites' codes from this CSV file, which is never written
      --sites          print the updated register in place of the report, or start one
      --halos          show the thin clusters that touch just one site in that site's section
      -h, --help

    """
  with_example(() => { expect run_command("--help") == CommandResult { stdout } })
}

test "--halos ends each site's section with its halo" with scenarios {
  stdout = """
    19 squares walked, with 51 sherds and 3 walls
    2 sites, 1 scatter and 1 cluster of isolated finds

    Cluster 1: site
      Squares    (1,1) (2,1)
      Area       800 m²
      Density    500 to 750 adjusted sherds per hectare (core)
      Walls      0
      Sherds     32 (Wari 5, Chimú 8, plain 19)
      Confirmed  Middle Horizon (5 diagnostic, 8 ambiguous)
      Possible   Late Intermediate (0 diagnostic, 8 ambiguous)
      Possible   Late Horizon (0 diagnostic, 8 ambiguous)
      Unwalked   (3,1)
      Obscured   (3,0)
      Halo       (1,2) (2,2)
      In halo    6 (Chimú 1, plain 5)
      Halo gaps  unwalked (3,1) (0,3) (1,3) (2,3) (3,3)

    Cluster 2: site
      Squares    (5,1)
      Area       400 m²
      Density    428 adjusted sherds per hectare (core)
      Walls      3
      Sherds     12 (Chimú 9, Inca 1, plain 2)
      Possible   Middle Horizon (0 diagnostic, 9 ambiguous)
      Possible   Late Intermediate (0 diagnostic, 9 ambiguous)
      Possible   Late Horizon (1 diagnostic, 9 ambiguous)
      Unwalked   (4,1)
      Halo       (6,2)
      In halo    1 (Gallinazo 1)
      Halo gaps  unwalked (7,1) (7,2) (5,3) (6,3) (7,3)

    Sites 1 and 2 could be joined by as few as 2 squares
      Unwalked   (3,1) (4,1)
      Obscured   (3,0)

    """
  with_example(() => {
    expect run_command("--halos project.json squares.csv") == CommandResult { stdout }
  })
}

// A sheet for a field whose corner is (0,0), and which is in full view and empty but for these
// rows.
fn field(width: Size, height: Size, rows: [Str]) -> Text {
  lines = List.filled_by(width * height, at => {
    square = "{at % width},{at / width},"
    "{rows.first_where(row => row.starts_with(square)) else "{square}100,0,0,0,0,0,0"}\n"
  })

  "{header}\n{lines.join("")}"
}

test "--halos lists several clusters together, however far they trail" with scenarios {
  squares = field(8, 5, [
    "1,1,100,0,0,0,0,1,0", "6,1,100,0,0,0,0,0,1", "2,2,100,0,0,2,0,0,3", "3,2,100,2,0,0,0,0,12",
    "4,2,100,0,0,2,0,0,0", "5,2,100,0,1,0,0,0,0", "1,3,100,0,0,0,0,0,1",
  ])
  stdout = """
    40 squares walked, with 23 sherds and 2 walls
    1 site, 1 scatter and 1 cluster of isolated finds

    Cluster 1: site
      Squares    (3,2)
      Area       400 m²
      Density    300 adjusted sherds per hectare (core)
      Walls      2
      Sherds     12 (plain 12)
      Halo       (1,1) (6,1) (2,2) (4,2) (5,2) (1,3)
      In halo    11 (Gallinazo 1, Wari 4, Inca 1, plain 5)

    """
  with_example(() => {
    write_file("squares.csv", squares)
    expect run_command("--halos project.json squares.csv") == CommandResult { stdout }
  })
}

test "--halos goes by the project's neighbors" with scenarios {
  by_corners = """
    16 squares walked, with 1 sherd and 2 walls
    1 site, 0 scatters and 1 cluster of isolated finds

    Cluster 1: site
      Squares    (1,1)
      Area       400 m²
      Density    0 adjusted sherds per hectare (core)
      Walls      2
      Sherds     0
      Halo       (2,2)
      In halo    1 (Inca 1)

    """
  by_edges = """
    16 squares walked, with 1 sherd and 2 walls
    1 site, 0 scatters and 1 cluster of isolated finds

    Cluster 1: site
      Squares    (1,1)
      Area       400 m²
      Density    0 adjusted sherds per hectare (core)
      Walls      2
      Sherds     0

    Cluster 2: isolated finds
      Squares    (2,2)
      Area       400 m²
      Density    25 adjusted sherds per hectare (thin)
      Walls      0
      Sherds     1 (Inca 1)
      Possible   Late Horizon (1 diagnostic, 0 ambiguous)

    """
  with_example(() => {
    write_file("squares.csv", field(4, 4, ["1,1,100,2,0,0,0,0,0", "2,2,100,0,0,0,0,1,0"]))
    expect run_command("--halos project.json squares.csv") == CommandResult { stdout: by_corners }

    write_file("project.json", project_file.replace("edges_and_corners", "edges"))
    expect run_command("--halos project.json squares.csv") == CommandResult { stdout: by_edges }
  })
}

test "--halos gives no halo to a core cluster that isn't a site" with scenarios {
  stdout = """
    21 squares walked, with 17 sherds and 2 walls
    1 site, 2 scatters and 0 clusters of isolated finds

    Cluster 1: scatter
      Squares    (1,1)
      Area       400 m²
      Density    300 adjusted sherds per hectare (core)
      Walls      0
      Sherds     12 (plain 12)

    Cluster 2: site
      Squares    (5,1)
      Area       400 m²
      Density    0 adjusted sherds per hectare (core)
      Walls      2
      Sherds     0

    Cluster 3: scatter
      Squares    (2,1)
      Area       400 m²
      Density    125 adjusted sherds per hectare (thin)
      Walls      0
      Sherds     5 (plain 5)

    """
  with_example(() => {
    write_file("squares.csv", field(7, 3, [
      "1,1,100,0,0,0,0,0,12", "2,1,100,0,0,0,0,0,5", "5,1,100,2,0,0,0,0,0",
    ]))
    expect run_command("--halos project.json squares.csv") == CommandResult { stdout }
  })
}

test "--halos works with --register" with scenarios {
  squares = field(7, 3, [
    "1,1,100,0,0,0,2,0,0", "2,1,100,2,0,0,0,0,0", "3,1,,,,,,,", "4,1,100,3,0,0,0,0,4",
    "5,1,100,0,0,1,0,0,6",
  ])
  stdout = """
    20 squares walked, with 13 sherds and 5 walls
    2 sites, 1 scatter and 1 cluster of isolated finds

    Cluster 1: site
      Squares    (2,1)
      Area       400 m²
      Density    0 adjusted sherds per hectare (core)
      Walls      2
      Sherds     0
      Unwalked   (3,1)
      Halo       (1,1)
      In halo    2 (Chimú 2)

    Cluster 2 (S7): site
      Squares    (4,1)
      Area       400 m²
      Density    100 adjusted sherds per hectare (core)
      Walls      3
      Sherds     4 (plain 4)
      Unwalked   (3,1)
      Halo       (5,1)
      In halo    7 (Wari 1, plain 6)

    Sites 1 and 2 (S7) could be joined by as few as 1 square
      Unwalked   (3,1)

    """
  with_example(() => {
    write_file("squares.csv", squares)
    expect run_with("code,name,east,north\nS7,Pampa,4,1\n", "--halos") == CommandResult { stdout }
  })
}

test "with --halos, a cluster that touches two sites keeps its section and its number"
    with scenarios {
  squares = field(6, 3, [
    "1,1,100,0,0,0,0,1,0", "2,1,100,2,0,0,0,0,0", "3,1,100,0,0,0,0,0,5", "4,1,100,3,0,0,0,0,0",
  ])
  stdout = """
    18 squares walked, with 6 sherds and 5 walls
    2 sites, 1 scatter and 1 cluster of isolated finds

    Cluster 1: site
      Squares    (2,1)
      Area       400 m²
      Density    0 adjusted sherds per hectare (core)
      Walls      2
      Sherds     0
      Halo       (1,1)
      In halo    1 (Inca 1)

    Cluster 2: site
      Squares    (4,1)
      Area       400 m²
      Density    0 adjusted sherds per hectare (core)
      Walls      3
      Sherds     0

    Cluster 4: scatter
      Squares    (3,1)
      Area       400 m²
      Density    125 adjusted sherds per hectare (thin)
      Walls      0
      Sherds     5 (plain 5)

    """
  with_example(() => {
    write_file("squares.csv", squares)
    expect run_command("--halos project.json squares.csv") == CommandResult { stdout }
  })
}

// A sheet with these rows, and with these other squares walked and empty.
fn sheet_of(rows: [Str], empty: Str) -> Text {
  "{header}\n{rows.join("\n")}\n{empty.words().map(square => "{square},90,0,0,0,0,0,0\n").join("")}"
}

test "--halos lists the unwalked ground that a halo runs into" with scenarios {
  squares = sheet_of(
    ["0,0,90,2,0,0,0,0,0", "1,0,90,0,0,0,0,3,0"],
    empty: "-1,-1 0,-1 1,-1 -1,0 -1,1 0,1 1,1",
  )
  stdout = """
    9 squares walked, with 3 sherds and 2 walls
    1 site, 0 scatters and 1 cluster of isolated finds

    Cluster 1: site
      Squares    (0,0)
      Area       400 m²
      Density    0 adjusted sherds per hectare (core)
      Walls      2
      Sherds     0
      Halo       (1,0)
      In halo    3 (Inca 3)
      Halo gaps  unwalked (2,-1) (2,0) (2,1)

    """
  with_example(() => {
    write_file("squares.csv", squares)
    expect run_command("--halos project.json squares.csv") == CommandResult { stdout }
  })
}

test "a halo's gaps include its own obscured squares" with scenarios {
  squares = sheet_of(
    ["0,0,90,2,0,0,0,0,0", "1,0,90,0,0,0,0,0,2", "2,0,15,0,0,0,0,0,1", "3,1,0,0,0,0,0,0,0"],
    empty: "-1,-1 0,-1 1,-1 2,-1 3,-1 -1,0 3,0 -1,1 0,1 1,1 2,1",
  )
  stdout = """
    15 squares walked, with 3 sherds and 2 walls
    1 site, 0 scatters and 1 cluster of isolated finds

    Cluster 1: site
      Squares    (0,0)
      Area       400 m²
      Density    0 adjusted sherds per hectare (core)
      Walls      2
      Sherds     0
      Halo       (1,0) (2,0)
      In halo    3 (plain 3)
      Halo gaps  obscured (2,0) (3,1)

    """
  with_example(() => {
    write_file("squares.csv", squares)
    expect run_command("--halos project.json squares.csv") == CommandResult { stdout }
  })
}

test "a halo's gaps come from all its clusters, even if the site lists them too" with scenarios {
  squares = sheet_of(
    ["2,-1,10,0,0,0,0,0,0", "-1,0,90,0,0,0,0,0,1", "0,0,90,2,0,0,0,0,0", "1,0,90,0,0,0,0,0,6"],
    empty: "-2,-1 -1,-1 0,-1 1,-1 2,0 -2,1 -1,1 1,1 2,1",
  )
  stdout = """
    13 squares walked, with 7 sherds and 2 walls
    1 site, 1 scatter and 1 cluster of isolated finds

    Cluster 1: site
      Squares    (0,0)
      Area       400 m²
      Density    0 adjusted sherds per hectare (core)
      Walls      2
      Sherds     0
      Unwalked   (0,1)
      Halo       (-1,0) (1,0)
      In halo    7 (plain 7)
      Halo gaps  unwalked (-2,0) (0,1); obscured (2,-1)

    """
  with_example(() => {
    write_file("squares.csv", squares)
    expect run_command("--halos project.json squares.csv") == CommandResult { stdout }
  })
}

test "a halo's gaps go by the project's neighbors, with a register too" with scenarios {
  squares = sheet_of(
    ["0,0,90,2,0,0,0,0,0", "1,0,90,0,0,0,0,0,1", "2,0,90,0,0,0,0,0,2"],
    empty: "0,-1 1,-1 2,-1 -1,0 -1,1 0,1 1,1",
  )
  stdout = """
    10 squares walked, with 3 sherds and 2 walls
    1 site, 0 scatters and 1 cluster of isolated finds

    Cluster 1 (S7): site
      Squares    (0,0)
      Area       400 m²
      Density    0 adjusted sherds per hectare (core)
      Walls      2
      Sherds     0
      Halo       (1,0) (2,0)
      In halo    3 (plain 3)
      Halo gaps  unwalked (3,0) (2,1)

    """
  with_example(() => {
    write_file("project.json", project_file.replace("edges_and_corners", "edges"))
    write_file("squares.csv", squares)
    expect run_with("code,name,east,north\nS7,Cerro,0,0\n", "--halos") == CommandResult { stdout }
  })
}

test "a halo with no gaps has no row for them, and doesn't take a shared cluster's" with scenarios {
  squares = sheet_of(
    ["-1,0,90,0,0,0,0,0,1", "0,0,90,2,0,0,0,0,0", "1,0,90,0,0,0,0,0,8", "2,0,90,2,0,0,0,0,0"],
    empty: "-2,-1 -1,-1 0,-1 1,-1 2,-1 3,-1 -2,0 3,0 -2,1 -1,1 0,1 1,1 3,1",
  )
  stdout = """
    17 squares walked, with 9 sherds and 4 walls
    2 sites, 1 scatter and 1 cluster of isolated finds

    Cluster 1: site
      Squares    (0,0)
      Area       400 m²
      Density    0 adjusted sherds per hectare (core)
      Walls      2
      Sherds     0
      Halo       (-1,0)
      In halo    1 (plain 1)

    Cluster 2: site
      Squares    (2,0)
      Area       400 m²
      Density    0 adjusted sherds per hectare (core)
      Walls      2
      Sherds     0
      Unwalked   (2,1)

    Cluster 4: scatter
      Squares    (1,0)
      Area       400 m²
      Density    222 adjusted sherds per hectare (thin)
      Walls      0
      Sherds     8 (plain 8)
      Unwalked   (2,1)

    """
  with_example(() => {
    write_file("squares.csv", squares)
    expect run_command("--halos project.json squares.csv") == CommandResult { stdout }
  })
}

test "--halos can't be used with --json or --sites" with scenarios {
  options = each("--json", "--sites", "--json --sites")
  with_example(() => {
    expect run_command("--halos {options} project.json squares.csv")
      == refused(2, "--halos can't be used with --json or --sites (see --help)")
  })
}
