// Turns a score into a barred part for each player.
import big { Nat }
import ./bars { Bar, beats_in, heard, pieces_in }
import ./fraction { Positive }
import ./instrument { Instrument }
import ./outliers { Outlier, notes_outside }
import ./phrase { Note }
import ./pitch { Pitch, piano_key, staff_position }
import ./score { Player, Score, Settings }
import ./source { Mistake }
import ./timeline { Timeline, bars_needed, is_first_mistimed, keeps_time, meaning, with_silence }

pub type Part {
  pub readonly name: Text,
  pub readonly settings: Settings,
  pub readonly instrument: Instrument,
  pub readonly written_home: Pitch,
  pub readonly bars: List<Bar>,
  pub readonly ticks_per_beat: Positive,
  pub readonly outliers: List<Outlier>,
}
  claim @instrument.transposition.may_write_home(@settings.home, @written_home)
  claim every bar in @bars {
    bars.is_full(bar, @settings.cycle.beats.value(), @ticks_per_beat.value())
  }

// The pitch that the player reads.
pub fn Part.written(self, note: Note) -> Pitch {
  claim @instrument.transposition.key_heard(result)
    == piano_key(@settings.home) + note.above_home.semitones
  claim staff_position(result) == staff_position(@written_home) + note.above_home.letters

  @written_home.raised_by(note.above_home)
}

pub spec fn Part.can_play(self, note: Note) -> Bool {
  key = piano_key(@settings.home) + note.above_home.semitones
  piano_key(@instrument.range.lowest) <= key <= piano_key(@instrument.range.highest)
}

pub fn Part.is_in_range(self, note: Note) -> Bool {
  claim result == @can_play(note)

  @instrument.range.side_of(@settings.sounding(note)) is none
}

// With its ties added up, the part is this player's melody, and then silence to its last bar line.
// It lists just the notes that are out of range, each at its bar and beat.
spec fn Part.is_faithful_to(self, player: Player, settings: Settings) -> Bool {
  ticks = @bars.size * settings.cycle.beats.value() * @ticks_per_beat.value()
  silence = ticks - phrase.total_ticks(player.melody.events)
  strays = notes_outside(meaning(player.melody.events), settings.home, player.instrument.range)
  @name == player.name
    and @instrument == player.instrument
    and @settings == settings
    and @ticks_per_beat == player.melody.ticks_per_beat
    and silence >= 0
    and heard(pieces_in(beats_in(@bars))) == with_silence(meaning(player.melody.events), silence)
    and outliers.reports(@outliers, strays, settings.cycle, @ticks_per_beat)
}

spec fn bars_for(player: Player, settings: Settings) -> Int {
  bars_needed(
    phrase.total_ticks(player.melody.events),
    player.melody.ticks_per_beat,
    settings.cycle,
  )
}

// The longest melody needs just this many bars.
spec fn is_longest(count: Int, players: [Player], settings: Settings) -> Bool {
  (every player in players { bars_for(player, settings) <= count })
    and (count == 0 or any player in players { bars_for(player, settings) == count })
}

pub fn arrange(score: Score) -> List<Part> {
  // A score is only refused for a mistake in timing, which is reported at its place.
  claim succeeds
    == every player in score.players { keeps_time(player.melody, score.settings.cycle) }
  claim if fails Mistake(mistake) {
    any player in score.players {
      is_first_mistimed(mistake.place, player.melody, score.settings.cycle)
    }
  }

  claim if succeeds {
    result.size == score.players.size and every at, player in score.players {
      result[at].is_faithful_to(player, score.settings)
        and result[at].bars.size == result[0].bars.size
        and is_longest(result[at].bars.size, score.players, score.settings)
    }
  }

  var timelines = List<Timeline>(), bar_count = Nat.zero()
  for at, player in score.players {
    invariant timelines.size == at
      and every done in 0..at { timelines[done].lays_out(score.players[done].melody) }
    invariant every earlier in score.players[..at] {
      keeps_time(earlier.melody, score.settings.cycle)
    }

    invariant is_longest(bar_count.value(), score.players[..at], score.settings)

    timeline = Timeline.new(player.melody, score.settings.cycle) catch mistake {
      fail mistake.place.mistake("{player.name}: {mistake.message}")
    }

    needed = timeline.bar_count(score.settings.cycle)
    if needed.compare(bar_count) > 0 { bar_count = needed }
    timelines.push(timeline)
  }

  var parts = List<Part>()
  for at, player in score.players {
    invariant parts.size == at and every done in 0..at {
      parts[done].is_faithful_to(score.players[done], score.settings)
        and parts[done].bars.size == bar_count.value()
    }

    parts.push(Part.new(player, score.settings, timelines[at], bar_count))
  }

  parts
}

fn Part.new(player: Player, settings: Settings, take timeline: Timeline, bar_count: Nat) -> Part {
  proved require timeline.lays_out(player.melody)
  proved require bars_for(player, settings) <= bar_count.value()
  claim result.bars.size == bar_count.value()
  claim result.is_faithful_to(player, settings)

  beats_per_bar = settings.cycle.beats
  timeline.fill_to(bar_count.mul(beats_per_bar))
  Part {
    name: player.name,
    settings,
    instrument: player.instrument,
    written_home: player.instrument.transposition.written_home(settings.home, settings.scale),
    bars: bars.split(timeline.sounds, beats_per_bar, timeline.ticks_per_beat),
    ticks_per_beat: timeline.ticks_per_beat,
    outliers: outliers.find(timeline, settings, player.instrument.range),
  }
}
