// The command with no options, which prints the text report.
import server/scenarios
import ../main {
  edges_project, example_project, example_report, example_squares, printed, run_designate, sheet_of,
}

test "reports on the example" with scenarios { expect run_designate() == printed(example_report) }

test "a sheet with no rows has no clusters" with scenarios {
  expect run_designate(squares: example_squares.cut('\n').0).stdout
    == "0 squares walked, with 0 sherds and 0 walls\n0 sites, 0 scatters and 0 clusters of isolated finds\n"
}

test "a period's name can't forge a line of the report" with scenarios {
  project = example_project.replace("Late Horizon", `Late\n  Confirmed  Horizon`)
  expect run_designate(project: project).stdout.lines().size == example_report.lines().size
}

test "an obscured square counts as walked, and isn't listed if it's away from every cluster"
    with scenarios {
  // This is how a spreadsheet might save it.
  squares = [
    "\u{feff}plain,Inca, Chimu\u{301} ,Wari,Gallinazo,walls,visibility,north,east,notes\r\n",
    "0,0,0,0,0,2,0,0,0,\"under cane, looted\"\r\n",
    ",,,,,,,,,\r\n",
    "2,0,4,0,0,1,50,0,6,\r\n",
    "0,0,0,0,0,1,0,0,5,\r\n",
    "0,0,0,0,0,0,5,20,20,thicket\r\n",
  ].join("")
  stdout = """
    4 squares walked, with 6 sherds and 4 walls
    2 sites, 0 scatters and 0 clusters of isolated finds

    Cluster 1: site
      Squares    (0,0)
      Area       400 m²
      Density    unknown (core)
      Walls      2
      Sherds     0
      Unwalked   (-1,-1) (0,-1) (1,-1) (-1,0) (1,0) (-1,1) (0,1) (1,1)

    Cluster 2: site
      Squares    (5,0) (6,0)
      Area       800 m²
      Density    300 adjusted sherds per hectare, partly unknown (core)
      Walls      2
      Sherds     6 (Chimú 4, plain 2)
      Possible   Middle Horizon (0 diagnostic, 4 ambiguous)
      Possible   Late Intermediate (0 diagnostic, 4 ambiguous)
      Possible   Late Horizon (0 diagnostic, 4 ambiguous)
      Unwalked   (4,-1) (5,-1) (6,-1) (7,-1) (4,0) (7,0) (4,1) (5,1) (6,1) (7,1)

    """
  expect run_designate(squares: squares) == printed(stdout)
}

test "three sites in a row have two links" with scenarios {
  squares = sheet_of(["0,0,90,3,0,0,0,0,0", "2,0,90,3,0,0,0,0,0", "4,0,90,3,0,0,0,0,0"])
  stdout = """
    3 squares walked, with 0 sherds and 9 walls
    3 sites, 0 scatters and 0 clusters of isolated finds

    Cluster 1: site
      Squares    (0,0)
      Area       400 m²
      Density    0 adjusted sherds per hectare (core)
      Walls      3
      Sherds     0
      Unwalked   (0,-1) (-1,0) (1,0) (0,1)

    Cluster 2: site
      Squares    (2,0)
      Area       400 m²
      Density    0 adjusted sherds per hectare (core)
      Walls      3
      Sherds     0
      Unwalked   (2,-1) (1,0) (3,0) (2,1)

    Cluster 3: site
      Squares    (4,0)
      Area       400 m²
      Density    0 adjusted sherds per hectare (core)
      Walls      3
      Sherds     0
      Unwalked   (4,-1) (3,0) (5,0) (4,1)

    Sites 1 and 2 could be joined by as few as 1 square
      Unwalked   (1,0)

    Sites 2 and 3 could be joined by as few as 1 square
      Unwalked   (3,0)

    """
  expect run_designate(project: edges_project, squares: squares) == printed(stdout)
}

test "warns when one barely seen sherd joins two sites" with scenarios {
  squares = sheet_of(["0,0,90,3,0,9,0,0,30", "1,0,5,0,0,0,0,0,1", "2,0,90,3,0,0,0,9,30"])
  stdout = """
    3 squares walked, with 79 sherds and 6 walls
    1 site, 0 scatters and 0 clusters of isolated finds

    Cluster 1: site
      Squares    (0,0) (1,0) (2,0)
      Area       1200 m²
      Density    500 to 1083 adjusted sherds per hectare (core)
      Walls      6
      Sherds     79 (Wari 9, Inca 9, plain 61)
      Confirmed  Middle Horizon (9 diagnostic, 0 ambiguous)
      Confirmed  Late Horizon (9 diagnostic, 0 ambiguous)
      Doubtful   (1,0)
      Warning    2 separate sites without its doubtful squares
      Unwalked   (-1,-1) (0,-1) (1,-1) (2,-1) (3,-1) (-1,0) (3,0) (-1,1) (0,1) (1,1) (2,1) (3,1)

    """
  expect run_designate(squares: squares) == printed(stdout)
}

test "warns when a site needs its doubtful square, and only lists another cluster's"
    with scenarios {
  squares = sheet_of([
    "0,0,90,0,0,0,0,0,15", "1,0,90,0,0,0,0,0,14", "2,0,10,0,0,0,0,0,1", "9,0,10,0,0,0,0,0,1",
  ])
  stdout = """
    4 squares walked, with 31 sherds and 0 walls
    1 site, 0 scatters and 1 cluster of isolated finds

    Cluster 1: site
      Squares    (0,0) (1,0) (2,0)
      Area       1200 m²
      Density    250 to 416 adjusted sherds per hectare (core)
      Walls      0
      Sherds     30 (plain 30)
      Doubtful   (2,0)
      Warning    not a site without its doubtful squares
      Unwalked   (-1,-1) (0,-1) (1,-1) (2,-1) (3,-1) (-1,0) (3,0) (-1,1) (0,1) (1,1) (2,1) (3,1)

    Cluster 2: isolated finds
      Squares    (9,0)
      Area       400 m²
      Density    250 adjusted sherds per hectare (core)
      Walls      0
      Sherds     1 (plain 1)
      Doubtful   (9,0)
      Unwalked   (8,-1) (9,-1) (10,-1) (8,0) (10,0) (8,1) (9,1) (10,1)

    """
  expect run_designate(squares: squares) == printed(stdout)
}

test "gives no warning for a site that stands without its doubtful squares" with scenarios {
  squares = sheet_of([
    "0,0,90,2,0,0,0,0,0", "1,0,10,0,0,0,0,0,2", "2,0,5,1,0,0,0,0,1", "3,0,90,2,0,0,0,0,0",
    "0,1,5,0,0,0,0,0,1", "4,0,10,0,0,0,0,0,1", "5,0,15,0,0,0,0,0,1",
  ])
  stdout = """
    7 squares walked, with 6 sherds and 5 walls
    1 site, 0 scatters and 1 cluster of isolated finds

    Cluster 1: site
      Squares    (0,0) (1,0) (2,0) (3,0) (4,0) (0,1)
      Area       2400 m²
      Density    0 to 500 adjusted sherds per hectare (core)
      Walls      5
      Sherds     5 (plain 5)
      Doubtful   (4,0) (0,1)
      Unwalked   (-1,-1) (0,-1) (1,-1) (2,-1) (3,-1) (4,-1) (5,-1) (-1,0) (-1,1) (1,1) (2,1) (3,1) (4,1) (5,1) (-1,2) (0,2) (1,2)
      Obscured   (5,0)

    Cluster 2: isolated finds
      Squares    (5,0)
      Area       400 m²
      Density    166 adjusted sherds per hectare (thin)
      Walls      0
      Sherds     1 (plain 1)
      Unwalked   (4,-1) (5,-1) (6,-1) (6,0) (4,1) (5,1) (6,1)
      Obscured   (5,0)

    """
  expect run_designate(squares: squares) == printed(stdout)
}
