import ./designation { designate }
import ./samples { at, mapped, survey_of, walked }

fn report_on(rows: [Str]) -> Text {
  survey = mapped(rows)
  render(designate(survey), survey)
}

test "a cluster has its counts, periods, squares and unresolved neighbors" {
  expect report_on(["?.", "7~", ".."])
    == [
      `{"clusters":[{"number":1,"class":"scatter","is_core":true,"area_square_metres":100,`,
      `"walls":0,"total_sherds":7,"sherds":{"fine":7},`,
      `"periods":[{"period":"early","status":"confirmed","diagnostic_sherds":7,"ambiguous_sherds":0}],`,
      `"squares":[{"east":0,"north":1,"visibility":100,"walls":0,"sherds":{"fine":7},"adjusted_density":700}],`,
      `"unresolved":[{"east":-1,"north":1,"reason":"unwalked"},{"east":1,"north":1,"reason":"obscured"},`,
      `{"east":0,"north":2,"reason":"unwalked"}],`,
      `"doubtful":[],"sites_without_doubtful":0}],"links":[]}`,
      "\n",
    ].join("")
}

test "a link names its sites by their numbers" {
  expect report_on(["W?W"]).contains(
    `"links":[{"sites":[1,2],"fewest_squares":1,"squares":[{"east":1,"north":0,"reason":"unwalked"}]}]`
  )
}

test "each class and kind has its own name" {
  report = json.parse(report_on(["W.9.22.1"]))
  outline = report.at("clusters").items().map(cluster => {
    "{cluster.at("number").int()} {cluster.at("class").text()} {cluster.at("is_core").bool()}"
  })

  expect outline == ["1 site true", "2 scatter true", "3 scatter false", "4 isolated false"]
}

test "a period with too few sherds is only possible" {
  expect report_on(["2"]).contains(
    `"periods":[{"period":"early","status":"possible","diagnostic_sherds":2,"ambiguous_sherds":0}]`
  )
}

test "a longer link has its length, and says why each square is unresolved" {
  expect report_on(["W?~W"]).contains(
    `"fewest_squares":2,"squares":[{"east":1,"north":0,"reason":"unwalked"},{"east":2,"north":0,"reason":"obscured"}]`
  )
}

test "a square that couldn't be seen has no density" {
  survey = survey_of([walked(at(0, 0), 0, visibility: 0, walls: 3)])
  expect render(designate(survey), survey).contains(`"sherds":{},"adjusted_density":null}`)
}

test "a cluster's squares are in the grid's order, and not the order they were joined in" {
  report = json.parse(report_on(["777", "7.7"]))
  squares = report.at("clusters").item(0).at("squares").items()
  expect squares.map(square => at(square.at("east").int(), square.at("north").int()))
    == [at(0, 0), at(2, 0), at(0, 1), at(1, 1), at(2, 1)]
}
