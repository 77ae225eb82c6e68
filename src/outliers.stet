// Finds the notes that lie outside an instrument's range.
import big { Nat }
import ./bars { Heard, intended }
import ./cycle { Position }
import ./instrument { Range, Side }
import ./phrase { Note }
import ./pitch { Pitch, piano_key }
import ./score { Settings }
import ./timeline { Timeline }

pub data Outlier { note: Note, side: Side, position: Position }

// Those of the notes that sound too low or too high, in order.
pub spec fn notes_outside(sounds: [Heard], home: Pitch, range: Range) -> [Note] {
  last = sounds.last() else return []
  before = notes_outside(sounds[..sounds.size - 1], home, range)
  note = last.note else return before
  key = piano_key(home) + note.above_home.semitones
  if piano_key(range.lowest) <= key <= piano_key(range.highest) { before } else { before + [note] }
}

pub fn find(timeline: Timeline, settings: Settings, range: Range) -> List<Outlier> {
  claim result.map(outlier => outlier.note)
    == notes_outside(intended(timeline.sounds), settings.home, range)

  var found = List<Outlier>(), start = Nat.zero()
  for at, sound in timeline.sounds {
    invariant found.map(outlier => outlier.note)
      == notes_outside(intended(timeline.sounds[..at]), settings.home, range)

    if sound.note is some(note) and range.side_of(settings.sounding(note)) is some(side) {
      found.push(Outlier {
        note,
        side,
        position: settings.cycle.position(start, timeline.ticks_per_beat),
      })
    }

    start = start.add(sound.ticks)
  }

  found
}
