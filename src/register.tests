import ./designation { designate }
import ./samples { at, mapped, register_of }

test parse_code {
  "S1"         => 1
  "S10"        => 10
  "S999999999" => 999_999_999
}

test "a code has one spelling, and a range" {
  label = each("", "S", "7", "s7", "S0", "S07", "S+7", "S-7", "S 7", "S7a", "S1_0", "S1000000000")
  expect parse_code(label) is none
}

test "a code's label reads back" (code: Code) { expect parse_code(code_label(code)) == code }

test "a site's code is the lowest on its squares, and no other cluster has one" {
  clusters = designate(mapped(["WWW1.W.9"])).clusters
  datums: List<(Code, Square)> = [
    (10, at(0, 0)),
    (9, at(1, 0)),
    (11, at(1, 0)),
    (1, at(3, 0)),
    (2, at(7, 0)),
  ]
  register = register_of(each(datums, datums.reversed()))
  expect register.site_codes(clusters) == [9, none, none, none]
}
