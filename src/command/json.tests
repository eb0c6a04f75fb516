// The command with --json.
import server/scenarios
import ../designation { designate }
import ../json_report
import ../main { edges_project, example_project, example_squares, printed, run_designate, sheet_of }
import ../project { Project }
import ../sheet

test "--json prints JSON" with scenarios {
  report = run_designate("--json").stdout
  expect report.contains(`"walls":0,"total_sherds":32,"sherds":{"Wari":5,"Chimú":8,"plain":19}`)
}

test "--json prints the whole designation, whatever the order of the rows" with scenarios {
  survey = sheet.read_survey(example_squares, Project.from_json(example_project))
  lines = example_squares.lines()
  reversed = ([lines[0]] + lines[1..].reversed()).join("\n")
  expect run_designate("--json", squares: reversed)
    == printed(json_report.render(designate(survey), survey))
}

test "--json ends each cluster with its doubtful squares, and its sites without them"
    with scenarios {
  squares = sheet_of([
    "0,0,90,2,0,0,0,0,0", "1,0,5,0,0,0,0,0,1", "1,1,90,2,0,0,0,0,0", "9,0,10,0,0,0,0,0,1",
  ])
  stdout = [
    `{"clusters":[{"number":1,"class":"site","is_core":true,"area_square_metres":1200,"walls":4,`,
    `"total_sherds":1,"sherds":{"plain":1},"periods":[],`,
    `"squares":[{"east":0,"north":0,"visibility":90,"walls":2,"sherds":{},"adjusted_density":0},`,
    `{"east":1,"north":0,"visibility":5,"walls":0,"sherds":{"plain":1},"adjusted_density":500},`,
    `{"east":1,"north":1,"visibility":90,"walls":2,"sherds":{},"adjusted_density":0}],`,
    `"unresolved":[{"east":0,"north":-1,"reason":"unwalked"},`,
    `{"east":1,"north":-1,"reason":"unwalked"},{"east":-1,"north":0,"reason":"unwalked"},`,
    `{"east":2,"north":0,"reason":"unwalked"},{"east":0,"north":1,"reason":"unwalked"},`,
    `{"east":2,"north":1,"reason":"unwalked"},{"east":1,"north":2,"reason":"unwalked"}],`,
    `"doubtful":[{"east":1,"north":0}],"sites_without_doubtful":2},`,
    `{"number":2,"class":"isolated","is_core":true,"area_square_metres":400,"walls":0,`,
    `"total_sherds":1,"sherds":{"plain":1},"periods":[],`,
    `"squares":[{"east":9,"north":0,"visibility":10,"walls":0,"sherds":{"plain":1},`,
    `"adjusted_density":250}],`,
    `"unresolved":[{"east":9,"north":-1,"reason":"unwalked"},`,
    `{"east":8,"north":0,"reason":"unwalked"},{"east":10,"north":0,"reason":"unwalked"},`,
    `{"east":9,"north":1,"reason":"unwalked"}],`,
    `"doubtful":[{"east":9,"north":0}],"sites_without_doubtful":0}],"links":[]}`,
    "\n",
  ].join("")
  expect run_designate("--json", project: edges_project, squares: squares) == printed(stdout)
}

test "--json says whether each square of a link is unwalked or obscured" with scenarios {
  squares = sheet_of([
    "0,0,0,2,0,0,0,0,0", "2,0,100,0,0,0,0,0,10", "3,0,10,0,0,0,0,0,0", "4,0,90,2,0,0,0,0,0",
  ])
  stdout = [
    `{"clusters":[{"number":1,"class":"site","is_core":true,"area_square_metres":400,"walls":2,`,
    `"total_sherds":0,"sherds":{},"periods":[],`,
    `"squares":[{"east":0,"north":0,"visibility":0,"walls":2,"sherds":{},`,
    `"adjusted_density":null}],`,
    `"unresolved":[{"east":0,"north":-1,"reason":"unwalked"},`,
    `{"east":-1,"north":0,"reason":"unwalked"},{"east":1,"north":0,"reason":"unwalked"},`,
    `{"east":0,"north":1,"reason":"unwalked"}],`,
    `"doubtful":[],"sites_without_doubtful":1},`,
    `{"number":2,"class":"scatter","is_core":true,"area_square_metres":400,"walls":0,`,
    `"total_sherds":10,"sherds":{"plain":10},"periods":[],`,
    `"squares":[{"east":2,"north":0,"visibility":100,"walls":0,"sherds":{"plain":10},`,
    `"adjusted_density":250}],`,
    `"unresolved":[{"east":2,"north":-1,"reason":"unwalked"},`,
    `{"east":1,"north":0,"reason":"unwalked"},{"east":3,"north":0,"reason":"obscured"},`,
    `{"east":2,"north":1,"reason":"unwalked"}],`,
    `"doubtful":[],"sites_without_doubtful":0},`,
    `{"number":3,"class":"site","is_core":true,"area_square_metres":400,"walls":2,`,
    `"total_sherds":0,"sherds":{},"periods":[],`,
    `"squares":[{"east":4,"north":0,"visibility":90,"walls":2,"sherds":{},"adjusted_density":0}],`,
    `"unresolved":[{"east":4,"north":-1,"reason":"unwalked"},`,
    `{"east":3,"north":0,"reason":"obscured"},{"east":5,"north":0,"reason":"unwalked"},`,
    `{"east":4,"north":1,"reason":"unwalked"}],`,
    `"doubtful":[],"sites_without_doubtful":1}],`,
    `"links":[{"sites":[1,3],"fewest_squares":2,`,
    `"squares":[{"east":1,"north":0,"reason":"unwalked"},`,
    `{"east":3,"north":0,"reason":"obscured"}]}]}`,
    "\n",
  ].join("")
  expect run_designate("--json", project: edges_project, squares: squares) == printed(stdout)
}

test "--json with --register ends each cluster with its code, or null" with scenarios {
  squares = sheet_of(
    ["1,1,90,2,0,0,0,0,0", "3,1,90,3,0,0,0,0,0", "5,1,100,0,0,0,0,0,1"],
    empty: "0..=6,0..=2",
  )
  stdout = [
    `{"clusters":[{"number":1,"class":"site","is_core":true,"area_square_metres":400,"walls":2,`,
    `"total_sherds":0,"sherds":{},"periods":[],`,
    `"squares":[{"east":1,"north":1,"visibility":90,"walls":2,"sherds":{},"adjusted_density":0}],`,
    `"unresolved":[],"doubtful":[],"sites_without_doubtful":1,"code":null},`,
    `{"number":2,"class":"site","is_core":true,"area_square_metres":400,"walls":3,`,
    `"total_sherds":0,"sherds":{},"periods":[],`,
    `"squares":[{"east":3,"north":1,"visibility":90,"walls":3,"sherds":{},"adjusted_density":0}],`,
    `"unresolved":[],"doubtful":[],"sites_without_doubtful":1,"code":"S4"},`,
    `{"number":3,"class":"isolated","is_core":false,"area_square_metres":400,"walls":0,`,
    `"total_sherds":1,"sherds":{"plain":1},"periods":[],`,
    `"squares":[{"east":5,"north":1,"visibility":100,"walls":0,"sherds":{"plain":1},`,
    `"adjusted_density":25}],`,
    `"unresolved":[],"doubtful":[],"sites_without_doubtful":0,"code":null}],"links":[]}`,
    "\n",
  ].join("")
  register = "code,name,east,north\nS4,,3,1\nS2,,5,1\n"
  expect run_designate("--json", squares: squares, register: register) == printed(stdout)
  expect run_designate("--json", squares: squares, register: "code,name,east,north\n")
    == printed(stdout.replace(`"S4"`, "null"))
}
