import ./fraction { Fraction, whole }
import ./helpers { form_of, melody_of, mistake_in }

fn laid_out(text: Str) -> Timeline { Timeline.new(melody_of(text), form_of([(4, 4)])) }

fn Timeline.outline(self) -> Text {
  names = @sounds.map(sound => {
    beats = Fraction { numerator: sound.ticks, denominator: @ticks_per_beat }
    if sound.note is none { "rest {beats}" } else { "note {beats}" }
  })

  names.join(", ")
}

fn mistake(text: Str) -> Text {
  mistake_in(() => { _ = laid_out(text) })
}

test "a hold lengthens a note across a change of speed" {
  expect laid_out("[1 2] - [- 3 3]").outline() == "note 1/2, note 11/6, note 1/3, note 1/3"
}

test "a hold reaches over a bar check" { expect laid_out("1:4 | -").outline() == "note 5" }

test "rests in a row are one silence" {
  expect laid_out("0 - [0 1] 0").outline() == "rest 5/2, note 1/2, rest 1"
}

test "a note belongs to the section where it begins, however long it's held" {
  melody = melody_of("1:7/2 2 3:1/2 0:2 4 - 5")
  timeline = Timeline.new(melody, form_of([(1, 4), (1, 2), (1, 1), (1, 2), (1, 4)]))
  expect timeline.sounds.filter_map(sound => sound.note?.section) == [0, 0, 1, 3, 4]
}

test "a hold needs something to hold" {
  expect mistake("| - 1") == "1:3: there's no note or rest before this hold"
}

test "a bar check says where it fell" {
  expect mistake("| 1 2 3 4 | 0:2 bars |") == "no mistake"
  expect mistake("1 2 3 |") == "1:7: this `|` falls at bar 1, beat 4, and not on a bar line"
  expect mistake("1:4 2@3 |") == "1:9: this `|` falls at bar 2, beat 1 + 1/3, and not on a bar line"
}

test "a bar that's begun can be filled" {
  var timeline = laid_out("1:8 0@7")
  timeline.fill_to(whole(12))
  expect timeline.outline() == "note 8, rest 4"
}
