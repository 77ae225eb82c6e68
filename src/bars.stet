// Cuts notes and rests at every beat, and gathers the beats into bars.
import big { Nat }
import ./form { Note }
import ./fraction { Positive }

// A note or a rest at its full length. A rest has no note.
pub data Sound { note: Note?, ticks: Positive }

// As much of a sound as lies in one beat. A note that continues is tied to the next piece.
pub data Piece { note: Note?, ticks: Positive, continues: Bool }

pub data Beat { pieces: List<Piece> }
pub data Bar { beats: List<Beat> }

pub spec fn total_ticks(sounds: [Sound]) -> Int { sounds.sum(sound => sound.ticks.value()) }

pub spec fn ticks_of(pieces: [Piece]) -> Int { pieces.sum(piece => piece.ticks.value()) }

// The bar has all its beats, and the pieces in each add up to one beat.
pub spec fn is_full(bar: Bar, beats_per_bar: Int, ticks_per_beat: Int) -> Bool {
  bar.beats.size == beats_per_bar
    and every beat in bar.beats { ticks_of(beat.pieces) == ticks_per_beat }
}

pub spec data Heard { note: Note?, ticks: Int, continues: Bool }

// What a player makes of some pieces, by adding up each run that's tied together.
pub spec fn heard(pieces: [Piece]) -> [Heard] {
  piece = pieces.last() else return []
  before = heard(pieces[..pieces.size - 1])
  next = Heard { note: piece.note, ticks: piece.ticks.value(), continues: piece.continues }
  if before.last() is some(tied) and tied.continues and tied.note == piece.note {
    return before[..before.size - 1] + [Heard { ..next, ticks: tied.ticks + next.ticks }]
  }

  before + [next]
}

pub spec fn intended(sounds: [Sound]) -> [Heard] {
  sounds.map(sound => Heard { note: sound.note, ticks: sound.ticks.value(), continues: false })
}

pub spec fn pieces_in(beats: [Beat]) -> [Piece] { beats.flat_map(beat => beat.pieces) }

pub spec fn beats_in(bars: [Bar]) -> [Beat] { bars.flat_map(bar => bar.beats) }

fn split_into_beats(sounds: [Sound], ticks_per_beat: Positive) -> List<Beat> {
  proved require total_ticks(sounds) % ticks_per_beat.value() == 0
  claim every beat in result { ticks_of(beat.pieces) == ticks_per_beat.value() }
  claim result.size * ticks_per_beat.value() == total_ticks(sounds)
  claim heard(pieces_in(result)) == intended(sounds)

  spec beat_ticks = ticks_per_beat.value()

  // `pieces` are those of the beat that's being filled, which has `room` for that many more ticks.
  var beats = List<Beat>(), pieces = List<Piece>(), room: Nat = copy ticks_per_beat
  for at, sound in sounds {
    invariant 0 < room.value() <= beat_ticks and ticks_of(pieces) + room.value() == beat_ticks
    invariant beats.size * beat_ticks + ticks_of(pieces) == total_ticks(sounds[..at])
    invariant heard(pieces_in(beats) + pieces) == intended(sounds[..at])

    var left: Nat = copy sound.ticks
    while not left.is_zero() {
      invariant 0 < room.value() <= beat_ticks and ticks_of(pieces) + room.value() == beat_ticks
      invariant every beat in beats { ticks_of(beat.pieces) == beat_ticks }
      invariant beats.size * beat_ticks + ticks_of(pieces) + left.value()
        == total_ticks(sounds[..at]) + sound.ticks.value()
      invariant heard(pieces_in(beats) + pieces)
        == intended(sounds[..at]) + begun(sound, left.value())

      ticks = if left.compare(room) < 0 { left } else { room }
      spec left_before = left.value()
      left = fraction.subtract(left, ticks)
      room = fraction.subtract(room, ticks)
      piece = Piece { note: sound.note, ticks, continues: not left.is_zero() }
      proof hear_one_more(pieces_in(beats) + pieces, piece, sounds[..at], sound, left_before)
      spec written = pieces_in(beats) + pieces + [piece]
      pieces.push(piece)
      if room.is_zero() {
        beats.push(Beat { pieces: replace(edit pieces, []) })
        room = ticks_per_beat
      }

      prove identical(pieces_in(beats) + pieces, written)
    }
  }

  proof big.division_is_unique(total_ticks(sounds), beat_ticks, beats.size, ticks_of(pieces))
  beats
}

// What has been heard of a sound that has `left` ticks to go.
spec fn begun(sound: Sound, left: Int) -> [Heard] {
  if left == sound.ticks.value() { return [] }
  [Heard { note: sound.note, ticks: sound.ticks.value() - left, continues: left > 0 }]
}

proof fn hear_one_more(pieces: [Piece], piece: Piece, done: [Sound], sound: Sound, left: Int) {
  require heard(pieces) == intended(done) + begun(sound, left)
  require 0 < piece.ticks.value() <= left <= sound.ticks.value()
  require piece.note == sound.note, piece.continues == (piece.ticks.value() < left)
  claim heard(pieces + [piece]) == intended(done) + begun(sound, left - piece.ticks.value())
}

fn gather_into_bars(take beats: List<Beat>, lengths: [Size]) -> List<Bar> {
  proved require lengths.sum() == beats.size and every length in lengths { length > 0 }
  claim result.size == lengths.size and every at, bar in result { bar.beats.size == lengths[at] }
  claim identical(beats_in(result), old beats)

  var bars = List<Bar>(), open = List<Beat>()
  for at, beat in take beats {
    invariant bars.size <= lengths.size and lengths[..bars.size].sum() + open.size == at
    invariant open.is_empty() or (bars.size < lengths.size and open.size < lengths[bars.size])
    invariant identical(beats_in(bars) + open, (old beats)[..at])

    open.push(beat)
    if open.size == lengths[bars.size] { bars.push(Bar { beats: replace(edit open, []) }) }
  }

  bars
}

// The lengths are the beats in each bar, and the sounds have to fill them all.
pub fn split(sounds: [Sound], lengths: [Size], ticks_per_beat: Positive) -> List<Bar> {
  proved require total_ticks(sounds) == lengths.sum() * ticks_per_beat.value()
  proved require every length in lengths { length > 0 }
  claim result.size == lengths.size
  claim every at, bar in result { is_full(bar, lengths[at], ticks_per_beat.value()) }
  claim heard(pieces_in(beats_in(result))) == intended(sounds)

  gather_into_bars(split_into_beats(sounds, ticks_per_beat), lengths)
}
