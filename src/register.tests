test parse_code {
  "S1"         => 1
  "S10"        => 10
  "S999999999" => 999_999_999
}

test "a code has one spelling, and a range" {
  label = each("", "S", "7", "s7", "S0", "S07", "S+7", "S-7", "S 7", "S7a", "S1_0", "S1000000000")
  expect parse_code(label) is none
}

test "a code's label reads back" (code: Code) { expect parse_code(code_label(code)) == code }
