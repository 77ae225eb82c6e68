import ./fraction { whole }
import ./helpers { form_of }

test "each section begins where the one before it ends" {
  form = form_of([(2, 4), (1, 7), (3, 3)])
  expect form.sections.map(section => section.bars_before) == [0, 2, 3].map(whole)
  expect form.sections.map(section => section.beats_before) == [0, 8, 15].map(whole)
  expect form.bar_lengths() == [4, 4, 7, 3, 3, 3]
}

test "a position has its bar in the whole piece, and its beat in that bar" {
  form = form_of([(2, 4), (1, 7), (3, 3)])
  expect [15, 16, 29, 30, 36, 48].map(halves => "{form.position(whole(halves), whole(2))}") == [
    "bar 2, beat 4 + 1/2",
    "bar 3, beat 1",
    "bar 3, beat 7 + 1/2",
    "bar 4, beat 1",
    "bar 5, beat 1",
    "bar 7, beat 1",
  ]
}
