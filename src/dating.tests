const middle = Period { name: "Middle Horizon", years: Years { from: 600, to: 1000 } }

fn lot(from: Int, to: Int, sherds: Size) -> Pottery {
  Pottery { style: Style { name: "style", years: Years { from, to } }, sherds }
}

fn status(pottery: [Pottery]) -> Status? { support(middle, pottery, 3)?.status }

test "enough sherds from within a period confirm it" {
  expect status([lot(600, 1000, 3)]) == :confirmed
  expect status([lot(600, 700, 2), lot(900, 1000, 1)]) == :confirmed
  expect status([lot(600, 1000, 2)]) == :possible
}

test "a style that runs past a period, even by a year, only makes it possible" {
  expect status([lot(599, 1000, 5000)]) == :possible
  expect status([lot(600, 1001, 5000)]) == :possible
  expect status([lot(Int.min_value(), Int.max_value(), 5000)]) == :possible
}

test "wide styles don't confirm the period that they share, or make up a shortfall" {
  expect status([lot(200, 1000, 50), lot(600, 1470, 50)]) == :possible
  expect support(middle, [lot(600, 1000, 2), lot(600, 1470, 50)], 3) == PeriodSupport {
    period: "Middle Horizon",
    status: :possible,
    diagnostic_sherds: 2,
    ambiguous_sherds: 50,
  }
}

test "each style adds to a period's diagnostic or ambiguous sherds, or to neither" {
  pottery = [
    lot(200, 700, 1),
    lot(600, 700, 2),
    lot(900, 1470, 4),
    lot(1000, 1470, 8),
    lot(700, 1000, 16),
    lot(200, 1470, 32),
    lot(500, 900, 0),
  ]
  expect support(middle, pottery, 18) == PeriodSupport {
    period: "Middle Horizon",
    status: :confirmed,
    diagnostic_sherds: 18,
    ambiguous_sherds: 37,
  }

  expect support(middle, pottery, 19)?.status == :possible
}

test "a style that ends as a period begins, has no date or wasn't found says nothing" {
  expect status([lot(200, 600, 9), lot(1000, 1470, 9)]) is none
  expect status([Pottery { style: Style { name: "plain" }, sherds: 9 }]) is none
  expect status([lot(600, 1000, 0)]) is none
  expect status([]) is none
}
