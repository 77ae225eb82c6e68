// The sections that all the parts share, and where each begins.
import big { Nat }
import ./cycle { Cycle, Position }
import ./fraction { Positive }
import ./pitch { Interval, Pitch, piano_key, staff_position }
import ./scale { Scale }
import ./source { Place }

// In beats a minute.
pub type Tempo = Int where 1 <= it <= 999

pub data Settings { home: Pitch, scale: Scale, cycle: Cycle, tempo: Tempo? = none }

// A score that lists no sections is one section with no name.
pub data Section { name: Text?, settings: Settings, bars: Nat, bars_before: Nat, beats_before: Nat }

pub spec fn Section.beats(self) -> Int { @bars.value() * @settings.cycle.beats.value() }

pub spec fn Section.has_bar(self, index: Int) -> Bool {
  @bars_before.value() <= index < @bars_before.value() + @bars.value()
}

// In beats since the piece began.
pub fn Section.end(self) -> Nat { @beats_before.add(@bars.mul(@settings.cycle.beats)) }

pub type Form {
  pub readonly sections: List<Section>,
  pub readonly bars: Nat,
  pub readonly beats: Nat,
}
  // Each section begins where those before it end.
  claim every at, section in @sections {
    section.bars_before.value() == @sections[..at].sum(earlier => earlier.bars.value())
      and section.beats_before.value() == @sections[..at].sum(earlier => earlier.beats())
  }

  claim @bars.value() == @sections.sum(section => section.bars.value())
  claim @beats.value() == @sections.sum(section => section.beats())

  // So they're in order, and can be searched by halves.
  claim every at, section in @sections {
    section.beats_before.value() <= @beats.value() and every earlier in @sections[..at] {
      earlier.beats_before.value() <= section.beats_before.value()
    }
  }

pub fn Form.new() -> Form { Form { sections: [], bars: Nat.zero(), beats: Nat.zero() } }

pub fn Form.add(edit self, name: Text, settings: Settings, bars: Nat) {
  claim @sections
    == old @sections
      + [Section { name, settings, bars, bars_before: old @bars, beats_before: old @beats }]

  @sections.push(Section { name, settings, bars, bars_before: @bars, beats_before: @beats })
  @bars = @bars.add(bars)
  @beats = @beats.add(bars.mul(settings.cycle.beats))
}

pub fn Form.without_sections(settings: Settings, bars: Nat) -> Form {
  whole_piece = Section {
    name: none,
    settings,
    bars,
    bars_before: Nat.zero(),
    beats_before: Nat.zero(),
  }

  Form { sections: [whole_piece], bars, beats: bars.mul(settings.cycle.beats) }
}

// Its home note is that of the section where it begins, even if it's held into another.
pub data Note { above_home: Interval, place: Place, section: Size }

pub fn Form.sounding(self, note: Note) -> Pitch {
  spec home = @sections[note.section].settings.home
  claim piano_key(result) == piano_key(home) + note.above_home.semitones
  claim staff_position(result) == staff_position(home) + note.above_home.letters

  @sections[note.section].settings.home.raised_by(note.above_home)
}

// Each of these sections' bars has the beats of that section's cycle.
spec fn follow_cycles(lengths: [Size], sections: [Section]) -> Bool {
  every section in sections {
    section.bars_before.value() + section.bars.value() <= lengths.size
      and every at, length in lengths {
        if section.has_bar(at) { length == section.settings.cycle.beats.value() }
      }
  }
}

// A player who counts out the bars before a section reaches it just as it begins.
spec fn reach_on_time(lengths: [Size], sections: [Section]) -> Bool {
  every section in sections {
    section.bars_before.value() <= lengths.size
      and lengths[..section.bars_before.value()].sum() == section.beats_before.value()
  }
}

pub fn Form.bar_lengths(self) -> List<Size> {
  claim result.size == @bars.value() and result.sum() == @beats.value()
  claim reach_on_time(result, @sections)
  claim follow_cycles(result, @sections) and every length in result { length > 0 }

  var lengths = List<Size>()
  for at, section in @sections {
    invariant lengths.size == @sections[..at].sum(earlier => earlier.bars.value())
    invariant lengths.sum() == @sections[..at].sum(earlier => earlier.beats())
    invariant follow_cycles(lengths, @sections[..at]) and every length in lengths { length > 0 }

    // A section with no bars may have a cycle that no Size can hold.
    if section.bars.is_zero() { continue }
    beats = fraction.to_size(section.settings.cycle.beats)
    lengths.append(List.filled(fraction.to_size(section.bars), beats))
  }

  lengths
}

spec fn Section.ticks_before(self, ticks_per_beat: Positive) -> Int {
  @beats_before.value() * ticks_per_beat.value()
}

// The last section to have begun after this many ticks.
spec fn Form.section_at(self, ticks: Int, ticks_per_beat: Positive) -> Int? {
  @sections.find_last_where(section => section.ticks_before(ticks_per_beat) <= ticks)
}

// The section of a note that begins after this many ticks.
pub spec fn Form.section_of_note(self, ticks: Int, ticks_per_beat: Positive) -> Size {
  Size(@section_at(ticks, ticks_per_beat) else 0)
}

pub proof fn sections_never_go_back(form: Form, ticks: Int, later: Int, ticks_per_beat: Positive) {
  require ticks <= later
  claim form.section_of_note(ticks, ticks_per_beat) <= form.section_of_note(later, ticks_per_beat)
}

// Finds a note's section by going on from one that's no later, such as that of the note before.
pub fn Form.find_section_from(self, earlier: Size, ticks: Nat, ticks_per_beat: Positive) -> Size {
  proved require earlier <= @section_of_note(ticks.value(), ticks_per_beat)
  claim result == @section_of_note(ticks.value(), ticks_per_beat)

  var at = earlier
  while @sections.get(at + 1) is some(next)
      and next.beats_before.mul(ticks_per_beat).compare(ticks) <= 0 {
    invariant at <= @section_of_note(ticks.value(), ticks_per_beat)

    at += 1
  }

  at
}

pub spec fn Form.is_bar_line(self, ticks: Int, ticks_per_beat: Positive) -> Bool {
  at = @section_at(ticks, ticks_per_beat) else return false
  section = @sections[at]
  within = ticks - section.ticks_before(ticks_per_beat)
  within % section.settings.cycle.bar_ticks(ticks_per_beat) == 0
}

// The position's bars run through the whole piece, and its beats are those of its own section.
pub spec fn Form.puts(self, ticks: Int, ticks_per_beat: Positive, position: Position) -> Bool {
  at = @section_at(ticks, ticks_per_beat) else return false
  section = @sections[at]
  cycle = section.settings.cycle
  within = ticks - section.ticks_before(ticks_per_beat)
  before = section.bars_before.value() * cycle.bar_ticks(ticks_per_beat)
  position.is_at(before + within, cycle, ticks_per_beat)
}

pub fn Form.position(self, ticks: Nat, ticks_per_beat: Positive) -> Position {
  claim @puts(ticks.value(), ticks_per_beat, result)
  claim result.is_on_bar_line() == @is_bar_line(ticks.value(), ticks_per_beat)

  beats = fraction.divide(ticks, ticks_per_beat).quotient
  begun = @sections.partition_point(section => section.beats_before.compare(beats) <= 0)
  section = @sections[begun - 1]
  prove @section_at(ticks.value(), ticks_per_beat) == begun - 1
  within = fraction.subtract(ticks, section.beats_before.mul(ticks_per_beat))
  var position = section.settings.cycle.position(within, ticks_per_beat)
  position.bars = position.bars.add(section.bars_before)
  position
}
