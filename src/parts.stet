// Turns a score into a barred part for each player.
import ./bars { Bar, beats_in, heard, pieces_in }
import ./form { Form, Note }
import ./fraction { Positive }
import ./instrument { Instrument }
import ./outliers { Outlier, notes_outside }
import ./phrase
import ./pitch { Pitch, piano_key, staff_position }
import ./player { Player }
import ./score { Score }
import ./source { Mistake }
import ./timeline { Timeline, is_first_mistimed, keeps_time, meaning, with_silence }

pub type Part {
  pub readonly name: Text,
  pub readonly title: Text?,
  pub readonly form: Frozen<Form>,
  pub readonly instrument: Instrument,
  pub readonly written_homes: List<Pitch>,  // One for each section.
  pub readonly bars: List<Bar>,
  pub readonly ticks_per_beat: Positive,
  pub readonly outliers: List<Outlier>,
}
  claim @written_homes.size == @form.sections.size and every at, section in @form.sections {
    @instrument.transposition.may_write_home(section.settings.home, @written_homes[at])
  }

  // It has just the sections' bars, and each adds up to its own section's cycle.
  claim @bars.size == @form.bars.value() and every section in @form.sections {
    every at, bar in @bars {
      if section.has_bar(at) {
        bars.is_full(bar, section.settings.cycle.beats.value(), @ticks_per_beat.value())
      }
    }
  }

// The pitch that the player reads.
pub fn Part.written(self, note: Note) -> Pitch {
  claim @instrument.transposition.key_heard(result)
    == piano_key(@form.sections[note.section].settings.home) + note.above_home.semitones
  claim staff_position(result)
    == staff_position(@written_homes[note.section]) + note.above_home.letters

  @written_homes[note.section].raised_by(note.above_home)
}

pub spec fn Part.can_play(self, note: Note) -> Bool {
  section = @form.sections.get(note.section) else return false
  key = piano_key(section.settings.home) + note.above_home.semitones
  piano_key(@instrument.range.lowest) <= key <= piano_key(@instrument.range.highest)
}

pub fn Part.is_in_range(self, note: Note) -> Bool {
  claim result == @can_play(note)

  @instrument.range.side_of(@form.sounding(note)) is none
}

// With its ties added up, the part is this player's melody, and then silence to its last bar line.
// It lists just the notes that are out of range, each at its bar and beat.
spec fn Part.is_faithful_to(self, player: Player, score: Score) -> Bool {
  ticks = score.form.beats.value() * @ticks_per_beat.value()
  silence = ticks - phrase.total_ticks(player.melody.events)
  meant = meaning(player.melody.events, player.melody.ticks_per_beat, score.form)
  strays = notes_outside(meant, score.form, player.instrument.range)
  @name == player.name
    and @instrument == player.instrument
    and @title == score.title
    and @form == score.form
    and @ticks_per_beat == player.melody.ticks_per_beat
    and silence >= 0
    and heard(pieces_in(beats_in(@bars))) == with_silence(meant, silence)
    and outliers.reports(@outliers, strays, score.form, @ticks_per_beat)
}

pub fn arrange(score: Score) -> List<Part> {
  // A score is only refused for a mistake in timing, which is reported at its place.
  claim succeeds == every player in score.players { keeps_time(player.melody, score.form) }
  claim if fails Mistake(mistake) {
    any player in score.players { is_first_mistimed(mistake.place, player.melody, score.form) }
  }

  claim if succeeds {
    result.size == score.players.size and every at, player in score.players {
      result[at].is_faithful_to(player, score) and result[at].bars.size == score.form.bars.value()
    }
  }

  var timelines = List<Timeline>()
  for at, player in score.players {
    invariant timelines.size == at and every done in 0..at {
      timelines[done].lays_out(score.players[done].melody, score.form)
    }

    timeline = Timeline.new(player.melody, score.form) catch mistake {
      fail mistake.place.mistake("{player.name}: {mistake.message}")
    }

    timelines.push(timeline)
  }

  var parts = List<Part>()
  for at, timeline in take timelines {
    invariant parts.size == at
      and every done in 0..at { parts[done].is_faithful_to(score.players[done], score) }

    parts.push(Part.new(score.players[at], score, timeline))
  }

  parts
}

fn Part.new(player: Player, score: Score, take timeline: Timeline) -> Part {
  proved require timeline.lays_out(player.melody, score.form)
  proved require player.ends_within(score.form)
  claim result.is_faithful_to(player, score)

  form = score.form
  timeline.fill_to(form.beats)
  Part {
    name: player.name,
    title: score.title,
    form,
    instrument: player.instrument,
    written_homes: form.sections.map(section => {
      player.instrument.transposition.written_home(section.settings.home, section.settings.scale)
    }),
    bars: bars.split(timeline.sounds, form.bar_lengths(), timeline.ticks_per_beat),
    ticks_per_beat: timeline.ticks_per_beat,
    outliers: outliers.find(timeline, form, player.instrument.range),
  }
}
