import ./designation { designate }
import ./samples { at, mapped, register_of, survey_of, walked }

test parse_code {
  "S1"         => 1
  "S10"        => 10
  "S999999999" => 999_999_999
}

test "a code has one spelling, and a range" {
  label = each("", "S", "7", "s7", "S0", "S07", "S+7", "S-7", "S 7", "S7a", "S1_0", "S1000000000")
  expect parse_code(label) is none
}

test "a code's label reads back" (code: Code) { expect parse_code(code_label(code)) == code }

test "a site's code is the lowest on its squares, and no other cluster has one" {
  clusters = designate(mapped(["WWW1.W.9"])).clusters
  datums: List<(Code, Square)> = [
    (10, at(0, 0)),
    (9, at(1, 0)),
    (11, at(1, 0)),
    (1, at(3, 0)),
    (2, at(7, 0)),
  ]
  register = register_of(each(datums, datums.reversed()))
  expect register.site_codes(clusters) == [9, none, none, none]
}

test "new codes count on from the highest, in cluster order, and go only to sites" {
  clusters = designate(mapped(["W....", "..9..", ".W.W1"])).clusters
  expect Register {}.updated(clusters) == register_of([(1, at(1, 0)), (2, at(3, 0)), (3, at(0, 2))])
  expect register_of([(10, at(9, 9)), (9, at(3, 0))]).updated(clusters)
    == register_of([(9, at(3, 0)), (10, at(9, 9)), (11, at(1, 0)), (12, at(0, 2))])
}

test "a datum has the most walls, then the most raw sherds, and then comes first in the grid" {
  expect choose_datum(designate(mapped(["9W9"])).clusters[0]) == at(1, 0)
  expect choose_datum(designate(mapped(["999", "899"])).clusters[0]) == at(1, 0)

  denser_first = survey_of([walked(at(0, 0), 8, visibility: 20), walked(at(1, 0), 9)])
  expect choose_datum(designate(denser_first).clusters[0]) == at(1, 0)
}

test "codes run out only when a site needs one after the last" {
  clusters = designate(mapped(["W.W"])).clusters
  full = register_of([(999_999_997, at(9, 9))]).updated(clusters)
  expect full.site_codes(clusters) == [999_999_998, 999_999_999]
  expect full.updated(clusters) == full
  expect register_of([(999_999_998, at(9, 9))]).updated(clusters) fails OutOfCodes {}
}
