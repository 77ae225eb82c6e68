import ./helpers { passage_of }

fn measured(text: Str) -> Text {
  extent = passage_of(text).extent()
  "{extent.signs} in {extent.beats}"
}

test "a passage is measured in signs and in beats" {
  expect measured("") == "0 in 0"
  expect measured("1 0 - |") == "4 in 3"
  expect measured("(1' [2 3] |)*3 5@3/2") == "13 in 20/3"
  expect measured("(0:9999999):4 (1 2)*3:1/2 bar") == "7 in 6"
}

test "measuring makes no notes" {
  expect measured("(1 2)*4294967296@3") == "8589934592 in 8589934592/3"
}
