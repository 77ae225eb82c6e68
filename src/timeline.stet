// Lays a player's melody out in time, as the notes and silences that are heard.
import big { Nat }
import ./bars { Heard, Sound, intended, total_ticks }
import ./form { Form, Note, sections_never_go_back }
import ./fraction { Positive }
import ./phrase { Event, Phrase }
import ./source { Mistake, Place }

pub type Timeline {
  pub readonly sounds: List<Sound>,
  pub readonly ticks: Nat,
  pub readonly ticks_per_beat: Positive,
}
  claim @ticks.value() == total_ticks(@sounds)

// What some events mean. A note belongs to the section where it begins, a hold lengthens the sound
// before it, and rests in a row are one silence.
pub spec fn meaning(events: [Event], ticks_per_beat: Positive, form: Form) -> [Heard] {
  event = events.last() else return []
  earlier = events[..events.size - 1]
  before = meaning(earlier, ticks_per_beat, form)
  match event.sign {
    :note(degree) => {
      section = form.section_of_note(phrase.total_ticks(earlier), ticks_per_beat)
      note = Note { above_home: degree.above_home, place: degree.place, section }
      before + [Heard { note, ticks: event.ticks.value(), continues: false }]
    }
    :rest | :gap => with_silence(before, event.ticks.value())
    :hold(_) => lengthened(before, event.ticks.value())
    :bar_check(_) => before
  }
}

spec fn lengthened(sounds: [Heard], ticks: Int) -> [Heard] {
  last = sounds.last() else return []
  sounds[..sounds.size - 1] + [Heard { ..last, ticks: last.ticks + ticks }]
}

pub spec fn with_silence(sounds: [Heard], ticks: Int) -> [Heard] {
  if ticks == 0 { return sounds }
  if sounds.last() is some(last) and last.note is none { return lengthened(sounds, ticks) }
  sounds + [Heard { note: none, ticks, continues: false }]
}

pub spec fn Timeline.lays_out(self, melody: Phrase, form: Form) -> Bool {
  intended(@sounds) == meaning(melody.events, melody.ticks_per_beat, form)
    and @ticks.value() == phrase.total_ticks(melody.events)
    and @ticks_per_beat == melody.ticks_per_beat
}

// Apart from bar checks, the last of these events is the rest that an `at` added.
spec fn ends_in_gap(events: [Event]) -> Bool {
  event = events.last() else return false
  if event.sign is :bar_check(_) {
    ends_in_gap(events[..events.size - 1])
  } else {
    event.sign is :gap
  }
}

// The event at this index is a bar check that's off a bar line, or a hold that has nothing to
// lengthen that the arranger wrote.
spec fn is_mistimed(melody: Phrase, at: Int, form: Form) -> Bool {
  event = melody.events.get(at) else return false
  elapsed = phrase.total_ticks(melody.events[..at])
  match event.sign {
    :bar_check(_) => not form.is_bar_line(elapsed, melody.ticks_per_beat)
    :hold(_) => elapsed == 0 or ends_in_gap(melody.events[..at])
    :note(_) | :rest | :gap => false
  }
}

pub spec fn keeps_time(melody: Phrase, form: Form) -> Bool {
  every at in 0..melody.events.size { not is_mistimed(melody, at, form) }
}

pub spec fn is_first_mistimed(place: Place, melody: Phrase, form: Form) -> Bool {
  any at, event in melody.events {
    (event.sign == :bar_check(place) or event.sign == :hold(place))
      and is_mistimed(melody, at, form)
      and every earlier in 0..at { not is_mistimed(melody, earlier, form) }
  }
}

pub fn Timeline.new(melody: Phrase, form: Form) -> Timeline {
  claim succeeds == keeps_time(melody, form)
  claim if succeeds { result.lays_out(melody, form) }
  claim if fails Mistake(mistake) { is_first_mistimed(mistake.place, melody, form) }

  var timeline = Timeline { sounds: [], ticks: Nat.zero(), ticks_per_beat: melody.ticks_per_beat }
  var follows_gap = false, section: Size = 0
  for at, event in melody.events {
    // The sounds so far are what the events so far mean, though a hold may yet lengthen the last.
    invariant intended(timeline.sounds) == meaning(melody.events[..at], melody.ticks_per_beat, form)
    invariant timeline.ticks.value() == phrase.total_ticks(melody.events[..at])
    invariant every earlier in 0..at { not is_mistimed(melody, earlier, form) }
    invariant follows_gap == ends_in_gap(melody.events[..at])

    // The last note's section is never past the next note's, so the search can go on from there.
    invariant section <= form.section_of_note(timeline.ticks.value(), melody.ticks_per_beat)

    spec start = timeline.ticks.value()
    proof sections_never_go_back(form, start, start + event.ticks.value(), melody.ticks_per_beat)

    match event.sign {
      :note(degree) => {
        section = form.find_section_from(section, timeline.ticks, timeline.ticks_per_beat)
        note = Note { above_home: degree.above_home, place: degree.place, section }
        timeline.add(note, event.ticks)
      }
      :rest | :gap => timeline.add_silence(event.ticks)
      :hold(place) => {
        if timeline.sounds.is_empty() {
          fail place.mistake("there's no note or rest before this hold")
        }

        if follows_gap {
          fail place.mistake("this hold would only lengthen the rest that an `at` added")
        }

        timeline.lengthen(event.ticks)
      }
      :bar_check(place) => {
        position = form.position(timeline.ticks, timeline.ticks_per_beat)
        if not position.is_on_bar_line() {
          fail place.mistake("this `|` falls at {position}, and not on a bar line")
        }
      }
    }

    if event.sign is not :bar_check(_) { follows_gap = event.sign is :gap }
  }

  timeline
}

fn Timeline.add(edit self, note: Note?, ticks: Positive) {
  claim intended(@sounds)
    == intended(old @sounds) + [Heard { note, ticks: ticks.value(), continues: false }]

  @sounds.push(Sound { note, ticks })
  @ticks = @ticks.add(ticks)
}

fn Timeline.lengthen(edit self, ticks: Nat) {
  require not @sounds.is_empty()
  claim intended(@sounds) == lengthened(intended(old @sounds), ticks.value())

  edit last = @sounds[@sounds.size - 1]
  last.ticks = last.ticks.add(ticks)
  @ticks = @ticks.add(ticks)
}

fn Timeline.add_silence(edit self, ticks: Nat) {
  claim intended(@sounds) == with_silence(intended(old @sounds), ticks.value())

  if ticks.is_zero() { return }
  if @sounds.last() is some(last) and last.note is none {
    @lengthen(ticks)
  } else {
    @add(none, ticks)
  }
}

// Adds silence until the timeline lasts this many beats.
pub fn Timeline.fill_to(edit self, beats: Nat) {
  proved require @ticks.value() <= beats.value() * @ticks_per_beat.value()
  claim @ticks.value() == beats.value() * @ticks_per_beat.value()
  claim @ticks.value() >= (old @ticks).value()
  claim intended(@sounds)
    == with_silence(intended(old @sounds), @ticks.value() - (old @ticks).value())

  @add_silence(fraction.subtract(beats.mul(@ticks_per_beat), @ticks))
}
