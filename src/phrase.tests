import ./helpers { lengths }

fn beat() -> Phrase { Phrase.single(:rest) }

fn ratio(numerator: Size, denominator: Size = 1) -> Fraction {
  Fraction { numerator: whole(numerator), denominator: whole(denominator) }
}

fn squeezed(phrases: [Phrase], beats: Fraction) -> Phrase {
  joined(phrases).fitted(beats) else panic("these phrases take time")
}

test "squeezes nest" {
  pair = squeezed([beat(), beat()], ratio(1))
  expect lengths(squeezed([beat(), pair, beat()], ratio(2))) == "2/3 1/3 1/3 2/3"
}

test "phrases at different speeds keep their lengths when they're joined" {
  speeds = [ratio(4), ratio(3, 2), ratio(1, 2), ratio(6)]
  expect lengths(joined(speeds.map(speed => beat().at_speed(speed)))) == "1/4 2/3 2 1/6"
}

test "a repeat copies the phrase" {
  expect beat().at_speed(ratio(3)).repeated(2).map(lengths) == "1/3 1/3"
  expect beat().repeated(1 << 55) is none
}

test "a phrase that takes no time can't be fitted" {
  expect joined([]).fitted(ratio(1)) is none
  expect Phrase.single(:bar_check(Place { line: 1, column: 1 })).fitted(ratio(1)) is none
}

test "lengths stay exact beyond 64 bits" {
  var quick = beat()
  for _ in 0..50 { quick = quick.at_speed(ratio(3)) }
  expect lengths(joined([quick, beat()])) == "1/717897987691852588770249 1"
}
