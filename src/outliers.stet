// Finds the notes that lie outside an instrument's range.
import big { Nat }
import ./bars { Heard, intended }
import ./cycle { Position }
import ./form { Form, Note }
import ./fraction { Positive }
import ./instrument { Range, Side }
import ./pitch { piano_key }
import ./timeline { Timeline }

pub data Outlier { note: Note, side: Side, position: Position }

// What an Outlier has to say. The note begins `start` ticks into its part.
pub spec data Stray { note: Note, side: Side, start: Int }

// Those of the notes that sound too low or too high, in order.
pub spec fn notes_outside(sounds: [Heard], form: Form, range: Range) -> [Stray] {
  last = sounds.last() else return []
  earlier = sounds[..sounds.size - 1]
  before = notes_outside(earlier, form, range)
  note = last.note else return before
  section = form.sections.get(note.section) else return before
  key = piano_key(section.settings.home) + note.above_home.semitones
  if piano_key(range.lowest) <= key <= piano_key(range.highest) { return before }
  side: Side = if key < piano_key(range.lowest) { :below } else { :above }
  before + [Stray { note, side, start: earlier.sum(sound => sound.ticks) }]
}

// There's an outlier for each stray note, with the side that it's on and where it begins.
pub spec fn reports(
  found: [Outlier],
  strays: [Stray],
  form: Form,
  ticks_per_beat: Positive,
) -> Bool {
  found.size == strays.size and every at, outlier in found {
    outlier.note == strays[at].note
      and outlier.side == strays[at].side
      and form.puts(strays[at].start, ticks_per_beat, outlier.position)
  }
}

pub fn find(timeline: Timeline, form: Form, range: Range) -> List<Outlier> {
  spec sounds = intended(timeline.sounds)
  claim reports(result, notes_outside(sounds, form, range), form, timeline.ticks_per_beat)

  var found = List<Outlier>(), start = Nat.zero()
  for at, sound in timeline.sounds {
    invariant start.value() == sounds[..at].sum(earlier => earlier.ticks)
    invariant reports(
      found,
      notes_outside(sounds[..at], form, range),
      form,
      timeline.ticks_per_beat,
    )

    if sound.note is some(note) and range.side_of(form.sounding(note)) is some(side) {
      found.push(Outlier { note, side, position: form.position(start, timeline.ticks_per_beat) })
    }

    start = start.add(sound.ticks)
  }

  found
}
