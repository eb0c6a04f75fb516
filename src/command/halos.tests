// The command with --halos.
import server/scenarios
import ../main { edges_project, printed, refused, run_designate, sheet_of }

test "--halos ends each site's section with its halo" with scenarios {
  stdout = """
    19 squares walked, with 51 sherds and 3 walls
    2 sites, 1 scatter and 1 cluster of isolated finds

    Cluster 1: site
      Squares    (1,1) (2,1)
      Area       800 m²
      Density    500 to 750 adjusted sherds per hectare (core)
      Walls      0
      Sherds     32 (Wari 5, Chimú 8, plain 19)
      Confirmed  Middle Horizon (5 diagnostic, 8 ambiguous)
      Possible   Late Intermediate (0 diagnostic, 8 ambiguous)
      Possible   Late Horizon (0 diagnostic, 8 ambiguous)
      Unwalked   (3,1)
      Obscured   (3,0)
      Halo       (1,2) (2,2)
      In halo    6 (Chimú 1, plain 5)
      Halo gaps  unwalked (3,1) (0,3) (1,3) (2,3) (3,3)

    Cluster 2: site
      Squares    (5,1)
      Area       400 m²
      Density    428 adjusted sherds per hectare (core)
      Walls      3
      Sherds     12 (Chimú 9, Inca 1, plain 2)
      Possible   Middle Horizon (0 diagnostic, 9 ambiguous)
      Possible   Late Intermediate (0 diagnostic, 9 ambiguous)
      Possible   Late Horizon (1 diagnostic, 9 ambiguous)
      Unwalked   (4,1)
      Halo       (6,2)
      In halo    1 (Gallinazo 1)
      Halo gaps  unwalked (7,1) (7,2) (5,3) (6,3) (7,3)

    Sites 1 and 2 could be joined by as few as 2 squares
      Unwalked   (3,1) (4,1)
      Obscured   (3,0)

    """
  expect run_designate("--halos") == printed(stdout)
}

test "--halos lists several clusters together, however far they trail" with scenarios {
  squares = sheet_of(
    [
      "1,1,100,0,0,0,0,1,0", "6,1,100,0,0,0,0,0,1", "2,2,100,0,0,2,0,0,3", "3,2,100,2,0,0,0,0,12",
      "4,2,100,0,0,2,0,0,0", "5,2,100,0,1,0,0,0,0", "1,3,100,0,0,0,0,0,1",
    ],
    empty: "0..=7,0..=4",
  )
  stdout = """
    40 squares walked, with 23 sherds and 2 walls
    1 site, 1 scatter and 1 cluster of isolated finds

    Cluster 1: site
      Squares    (3,2)
      Area       400 m²
      Density    300 adjusted sherds per hectare (core)
      Walls      2
      Sherds     12 (plain 12)
      Halo       (1,1) (6,1) (2,2) (4,2) (5,2) (1,3)
      In halo    11 (Gallinazo 1, Wari 4, Inca 1, plain 5)

    """
  expect run_designate("--halos", squares: squares) == printed(stdout)
}

test "--halos goes by the project's neighbors" with scenarios {
  squares = sheet_of(["1,1,100,2,0,0,0,0,0", "2,2,100,0,0,0,0,1,0"], empty: "0..=3,0..=3")
  by_corners = """
    16 squares walked, with 1 sherd and 2 walls
    1 site, 0 scatters and 1 cluster of isolated finds

    Cluster 1: site
      Squares    (1,1)
      Area       400 m²
      Density    0 adjusted sherds per hectare (core)
      Walls      2
      Sherds     0
      Halo       (2,2)
      In halo    1 (Inca 1)

    """
  by_edges = """
    16 squares walked, with 1 sherd and 2 walls
    1 site, 0 scatters and 1 cluster of isolated finds

    Cluster 1: site
      Squares    (1,1)
      Area       400 m²
      Density    0 adjusted sherds per hectare (core)
      Walls      2
      Sherds     0

    Cluster 2: isolated finds
      Squares    (2,2)
      Area       400 m²
      Density    25 adjusted sherds per hectare (thin)
      Walls      0
      Sherds     1 (Inca 1)
      Possible   Late Horizon (1 diagnostic, 0 ambiguous)

    """
  expect run_designate("--halos", squares: squares) == printed(by_corners)
  expect run_designate("--halos", project: edges_project, squares: squares) == printed(by_edges)
}

test "--halos gives no halo to a core cluster that isn't a site" with scenarios {
  squares = sheet_of(
    ["1,1,100,0,0,0,0,0,12", "2,1,100,0,0,0,0,0,5", "5,1,100,2,0,0,0,0,0"],
    empty: "0..=6,0..=2",
  )
  stdout = """
    21 squares walked, with 17 sherds and 2 walls
    1 site, 2 scatters and 0 clusters of isolated finds

    Cluster 1: scatter
      Squares    (1,1)
      Area       400 m²
      Density    300 adjusted sherds per hectare (core)
      Walls      0
      Sherds     12 (plain 12)

    Cluster 2: site
      Squares    (5,1)
      Area       400 m²
      Density    0 adjusted sherds per hectare (core)
      Walls      2
      Sherds     0

    Cluster 3: scatter
      Squares    (2,1)
      Area       400 m²
      Density    125 adjusted sherds per hectare (thin)
      Walls      0
      Sherds     5 (plain 5)

    """
  expect run_designate("--halos", squares: squares) == printed(stdout)
}

test "--halos works with --register" with scenarios {
  squares = sheet_of(
    [
      "1,1,100,0,0,0,2,0,0", "2,1,100,2,0,0,0,0,0", "3,1,,,,,,,", "4,1,100,3,0,0,0,0,4",
      "5,1,100,0,0,1,0,0,6",
    ],
    empty: "0..=6,0..=2",
  )
  stdout = """
    20 squares walked, with 13 sherds and 5 walls
    2 sites, 1 scatter and 1 cluster of isolated finds

    Cluster 1: site
      Squares    (2,1)
      Area       400 m²
      Density    0 adjusted sherds per hectare (core)
      Walls      2
      Sherds     0
      Unwalked   (3,1)
      Halo       (1,1)
      In halo    2 (Chimú 2)

    Cluster 2 (S7): site
      Squares    (4,1)
      Area       400 m²
      Density    100 adjusted sherds per hectare (core)
      Walls      3
      Sherds     4 (plain 4)
      Unwalked   (3,1)
      Halo       (5,1)
      In halo    7 (Wari 1, plain 6)

    Sites 1 and 2 (S7) could be joined by as few as 1 square
      Unwalked   (3,1)

    """
  register = "code,name,east,north\nS7,Pampa,4,1\n"
  expect run_designate("--halos", squares: squares, register: register) == printed(stdout)
}

test "with --halos, a cluster that touches two sites keeps its section and its number"
    with scenarios {
  squares = sheet_of(
    ["1,1,100,0,0,0,0,1,0", "2,1,100,2,0,0,0,0,0", "3,1,100,0,0,0,0,0,5", "4,1,100,3,0,0,0,0,0"],
    empty: "0..=5,0..=2",
  )
  stdout = """
    18 squares walked, with 6 sherds and 5 walls
    2 sites, 1 scatter and 1 cluster of isolated finds

    Cluster 1: site
      Squares    (2,1)
      Area       400 m²
      Density    0 adjusted sherds per hectare (core)
      Walls      2
      Sherds     0
      Halo       (1,1)
      In halo    1 (Inca 1)

    Cluster 2: site
      Squares    (4,1)
      Area       400 m²
      Density    0 adjusted sherds per hectare (core)
      Walls      3
      Sherds     0

    Cluster 4: scatter
      Squares    (3,1)
      Area       400 m²
      Density    125 adjusted sherds per hectare (thin)
      Walls      0
      Sherds     5 (plain 5)

    """
  expect run_designate("--halos", squares: squares) == printed(stdout)
}

test "--halos lists the unwalked ground that a halo runs into" with scenarios {
  squares = sheet_of(
    ["0,0,90,2,0,0,0,0,0", "1,0,90,0,0,0,0,3,0"],
    empty: "-1,-1 0,-1 1,-1 -1,0 -1,1 0,1 1,1",
  )
  stdout = """
    9 squares walked, with 3 sherds and 2 walls
    1 site, 0 scatters and 1 cluster of isolated finds

    Cluster 1: site
      Squares    (0,0)
      Area       400 m²
      Density    0 adjusted sherds per hectare (core)
      Walls      2
      Sherds     0
      Halo       (1,0)
      In halo    3 (Inca 3)
      Halo gaps  unwalked (2,-1) (2,0) (2,1)

    """
  expect run_designate("--halos", squares: squares) == printed(stdout)
}

test "the Halo gaps row includes the halo's own obscured squares" with scenarios {
  squares = sheet_of(
    ["0,0,90,2,0,0,0,0,0", "1,0,90,0,0,0,0,0,2", "2,0,15,0,0,0,0,0,1", "3,1,0,0,0,0,0,0,0"],
    empty: "-1,-1 0,-1 1,-1 2,-1 3,-1 -1,0 3,0 -1,1 0,1 1,1 2,1",
  )
  stdout = """
    15 squares walked, with 3 sherds and 2 walls
    1 site, 0 scatters and 1 cluster of isolated finds

    Cluster 1: site
      Squares    (0,0)
      Area       400 m²
      Density    0 adjusted sherds per hectare (core)
      Walls      2
      Sherds     0
      Halo       (1,0) (2,0)
      In halo    3 (plain 3)
      Halo gaps  obscured (2,0) (3,1)

    """
  expect run_designate("--halos", squares: squares) == printed(stdout)
}

test "the Halo gaps row has all its clusters' squares, even if the site lists them too"
    with scenarios {
  squares = sheet_of(
    ["2,-1,10,0,0,0,0,0,0", "-1,0,90,0,0,0,0,0,1", "0,0,90,2,0,0,0,0,0", "1,0,90,0,0,0,0,0,6"],
    empty: "-2,-1 -1,-1 0,-1 1,-1 2,0 -2,1 -1,1 1,1 2,1",
  )
  stdout = """
    13 squares walked, with 7 sherds and 2 walls
    1 site, 1 scatter and 1 cluster of isolated finds

    Cluster 1: site
      Squares    (0,0)
      Area       400 m²
      Density    0 adjusted sherds per hectare (core)
      Walls      2
      Sherds     0
      Unwalked   (0,1)
      Halo       (-1,0) (1,0)
      In halo    7 (plain 7)
      Halo gaps  unwalked (-2,0) (0,1); obscured (2,-1)

    """
  expect run_designate("--halos", squares: squares) == printed(stdout)
}

test "the Halo gaps row goes by the project's neighbors, with a register too" with scenarios {
  squares = sheet_of(
    ["0,0,90,2,0,0,0,0,0", "1,0,90,0,0,0,0,0,1", "2,0,90,0,0,0,0,0,2"],
    empty: "0,-1 1,-1 2,-1 -1,0 -1,1 0,1 1,1",
  )
  stdout = """
    10 squares walked, with 3 sherds and 2 walls
    1 site, 0 scatters and 1 cluster of isolated finds

    Cluster 1 (S7): site
      Squares    (0,0)
      Area       400 m²
      Density    0 adjusted sherds per hectare (core)
      Walls      2
      Sherds     0
      Halo       (1,0) (2,0)
      In halo    3 (plain 3)
      Halo gaps  unwalked (3,0) (2,1)

    """
  register = "code,name,east,north\nS7,Cerro,0,0\n"
  expect run_designate("--halos", project: edges_project, squares: squares, register: register)
    == printed(stdout)
}

test "a halo with nothing unresolved has no row for it, and doesn't take a shared cluster's"
    with scenarios {
  squares = sheet_of(
    ["-1,0,90,0,0,0,0,0,1", "0,0,90,2,0,0,0,0,0", "1,0,90,0,0,0,0,0,8", "2,0,90,2,0,0,0,0,0"],
    empty: "-2,-1 -1,-1 0,-1 1,-1 2,-1 3,-1 -2,0 3,0 -2,1 -1,1 0,1 1,1 3,1",
  )
  stdout = """
    17 squares walked, with 9 sherds and 4 walls
    2 sites, 1 scatter and 1 cluster of isolated finds

    Cluster 1: site
      Squares    (0,0)
      Area       400 m²
      Density    0 adjusted sherds per hectare (core)
      Walls      2
      Sherds     0
      Halo       (-1,0)
      In halo    1 (plain 1)

    Cluster 2: site
      Squares    (2,0)
      Area       400 m²
      Density    0 adjusted sherds per hectare (core)
      Walls      2
      Sherds     0
      Unwalked   (2,1)

    Cluster 4: scatter
      Squares    (1,0)
      Area       400 m²
      Density    222 adjusted sherds per hectare (thin)
      Walls      0
      Sherds     8 (plain 8)
      Unwalked   (2,1)

    """
  expect run_designate("--halos", squares: squares) == printed(stdout)
}

test "--halos can't be used with --json or --sites" with scenarios {
  options = each("--json", "--sites", "--json --sites")
  expect run_designate("--halos {options}")
    == refused(2, "--halos can't be used with --json or --sites (see --help)")
}
