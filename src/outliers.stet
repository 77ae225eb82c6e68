// Finds the notes that lie outside an instrument's range.
import big { Nat }
import ./bars { Heard, intended }
import ./cycle { Cycle, Position }
import ./fraction { Positive }
import ./instrument { Range, Side }
import ./phrase { Note }
import ./pitch { Pitch, piano_key }
import ./score { Settings }
import ./timeline { Timeline }

pub data Outlier { note: Note, side: Side, position: Position }

// What an Outlier has to say. The note begins `start` ticks into its part.
pub spec data Stray { note: Note, side: Side, start: Int }

// Those of the notes that sound too low or too high, in order.
pub spec fn notes_outside(sounds: [Heard], home: Pitch, range: Range) -> [Stray] {
  last = sounds.last() else return []
  earlier = sounds[..sounds.size - 1]
  before = notes_outside(earlier, home, range)
  note = last.note else return before
  key = piano_key(home) + note.above_home.semitones
  if piano_key(range.lowest) <= key <= piano_key(range.highest) { return before }
  side: Side = if key < piano_key(range.lowest) { :below } else { :above }
  before + [Stray { note, side, start: earlier.sum(sound => sound.ticks) }]
}

// There's an outlier for each stray note, with the side that it's on and where it begins.
pub spec fn reports(
  found: [Outlier],
  strays: [Stray],
  cycle: Cycle,
  ticks_per_beat: Positive,
) -> Bool {
  found.size == strays.size and every at, outlier in found {
    outlier.note == strays[at].note
      and outlier.side == strays[at].side
      and outlier.position.is_at(strays[at].start, cycle, ticks_per_beat)
  }
}

pub fn find(timeline: Timeline, settings: Settings, range: Range) -> List<Outlier> {
  spec sounds = intended(timeline.sounds)
  claim reports(
    result,
    notes_outside(sounds, settings.home, range),
    settings.cycle,
    timeline.ticks_per_beat,
  )

  var found = List<Outlier>(), start = Nat.zero()
  for at, sound in timeline.sounds {
    invariant start.value() == sounds[..at].sum(earlier => earlier.ticks)
    invariant reports(
      found,
      notes_outside(sounds[..at], settings.home, range),
      settings.cycle,
      timeline.ticks_per_beat,
    )

    if sound.note is some(note) and range.side_of(settings.sounding(note)) is some(side) {
      found.push(Outlier {
        note,
        side,
        position: settings.cycle.position(start, timeline.ticks_per_beat),
      })
    }

    start = start.add(sound.ticks)
  }

  found
}
