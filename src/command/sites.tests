// The command with --sites.
import server/scenarios
import ../main { example_project, example_squares, printed, refused, run_designate, sheet_of }

const register_header = "code,name,east,north,status,cluster,area,walls,sherds,"
  + "confirmed,possible,unresolved,could_join,sites_without_doubtful"

// The example's walked squares, without their notes.
const example_rows: List<Text> = example_squares.lines()[1..]
  .filter(line => not line.contains(",,"))
  .map(line => Text(line.cut_last(',').0))

test "--sites starts a register" with scenarios {
  stdout = """
    {register_header}
    S1,,1,1,site,1,800,0,32,Middle Horizon,Late Intermediate; Late Horizon,2,S2,1
    S2,,5,1,site,2,400,3,12,,Middle Horizon; Late Intermediate; Late Horizon,1,S1,1

    """
  expect run_designate("--sites") == printed(stdout)
}

test "codes and names last when the clusters are renumbered" with scenarios {
  squares = sheet_of(
    example_rows + [
      "10,-5,20,0,0,0,0,0,9", "11,-5,100,0,0,0,0,3,13", "10,-4,50,0,0,0,0,0,16",
      "20,-5,90,0,4,0,0,0,40", "21,-5,90,1,0,0,0,0,0",
    ]
  )
  register = """
    {register_header}
    S1,,1,1,site,1,800,0,32,Middle Horizon,Late Intermediate; Late Horizon,2,S2,1
    S2,"Huaca ""El Sol"", north mound",5,1,site,2,400,3,12,,Middle Horizon; Late Intermediate; Late Horizon,1,S1,1

    """
  stdout = """
    {register_header}
    S1,,1,1,site,3,800,0,32,Middle Horizon,Late Intermediate; Late Horizon,2,S2,1
    S2,"Huaca ""El Sol"", north mound",5,1,site,4,400,3,12,,Middle Horizon; Late Intermediate; Late Horizon,1,S1,1
    S3,,11,-5,site,1,1200,0,41,Late Horizon,,12,,1
    S4,,21,-5,site,2,800,1,44,Early Intermediate,,10,,1

    """
  expect run_designate("--sites", squares: squares, register: register) == printed(stdout)
}

test "sites that are joined take the lowest code, by number" with scenarios {
  squares = sheet_of(
    example_rows
      + ["3,1,5,0,0,0,0,0,1", "4,1,10,0,0,0,0,2,0", "2,-2,90,2,0,0,0,0,0", "4,-2,90,2,0,0,0,0,0"]
  )
  register = """
    north,east,name,code
    1,1,Pampa,S10
    -2,2,,S100
    ,,,
    1,5,Cerro,S9
    -2,4,,S20

    """
  stdout = """
    {register_header}
    S9,Cerro,5,1,site,3,2000,3,47,Middle Horizon; Late Horizon,Late Intermediate,1,S20; S100,2
    S10,Pampa,1,1,merged into S9,3,,,,,,,,
    S20,,4,-2,site,2,400,2,0,,,8,S9; S100,1
    S100,,2,-2,site,1,400,2,0,,,8,S9; S20,1

    """
  expect run_designate("--sites", squares: squares, register: register) == printed(stdout)
}

test "each status is worked out afresh, and no code is dropped" with scenarios {
  squares = sheet_of(example_rows + ["30,30,0,2,0,0,0,0,0"])
    .replace("3,0,10,0,0,0,0,0,0", "3,0,15,0,0,0,0,0,1")
  register = """
    code,name,east,north,status
    S1,,2,1,site
    S2,,5,1,merged into S1
    S3,,3,1,site
    S4,,3,0,site
    S5,,2,2,site
    S6,,6,2,site
    S12,Los Pozos,0,0,site

    """
  stdout = """
    {register_header}
    S1,,2,1,site,1,800,0,32,Middle Horizon,Late Intermediate; Late Horizon,2,S2,1
    S2,,5,1,site,2,400,3,12,,Middle Horizon; Late Intermediate; Late Horizon,1,S1,1
    S3,,3,1,unwalked,,,,,,,,,
    S4,,3,0,obscured,4,,,,,,,,
    S5,,2,2,scatter,5,,,,,,,,
    S6,,6,2,isolated finds,6,,,,,,,,
    S12,Los Pozos,0,0,empty,,,,,,,,,
    S13,,30,30,site,3,400,2,0,,,8,,1

    """
  expect run_designate("--sites", squares: squares, register: register) == printed(stdout)
}

test "a site gets a new code if its only datum drops out of it" with scenarios {
  squares = sheet_of([
    "0,0,100,0,0,0,0,0,9", "1,0,30,0,0,0,0,0,8", "2,0,30,0,0,0,0,0,8", "3,0,30,0,0,0,0,0,8",
    "4,0,30,0,0,0,0,0,8", "9,9,0,0,0,0,0,0,0",
  ])
  register = ",,,\ncode,name,east,north\n S1 , Pampa , 0,0 \nS4,,9,9\n"
  stdout = """
    {register_header}
    S1, Pampa ,0,0,scatter,2,,,,,,,,
    S4,,9,9,obscured,,,,,,,,,
    S5,,1,0,site,1,1600,0,32,,,13,,1

    """
  expect run_designate("--sites", squares: squares, register: register) == printed(stdout)
}

test "a register is accepted back even if a period's name has a line break" with scenarios {
  project = example_project.replace("Late Horizon", `\"Late\",\r\nHorizon`)
  stdout = run_designate("--sites", project: project).stdout
  expect stdout.contains(`,"Late Intermediate; ""Late"",��Horizon",`)
  expect run_designate("--sites", project: project, register: stdout) == printed(stdout)
}

test "running out of codes stops --sites, but not a report" with scenarios {
  register = "code,name,east,north\nS999999999,,1,1\n"
  expect run_designate("--sites", register: register)
    == refused(1, "register.csv: a site needs a new code, and there's none after S999999999")
  expect run_designate(register: register).stdout.contains("Cluster 1 (S999999999): site")
}

test "the last code isn't issued again, even if it's no longer a site's" with scenarios {
  squares = sheet_of(["0,0,90,2,0,0,0,0,0"])
  register = "code,name,east,north\nS999999999,,9,9\n"
  expect run_designate("--sites", squares: squares, register: register)
    == refused(1, "register.csv: a site needs a new code, and there's none after S999999999")
}

test "--sites can't be used with --json" with scenarios {
  result = run_designate("--sites --json")
  expect result.exit_code == 2 and result.stdout == ""
  expect result.stderr.contains("--sites can't be used with --json")
}
