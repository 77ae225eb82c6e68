// Makes the notes of the `play` lines, each in the section that it belongs to.
import ./fraction { Positive }
import ./passage { Passage }
import ./phrase { Phrase }
import ./plan { Plan }
import ./scale { Scale }

pub data Play { section: Size, passage: Passage }

// Gives a phrase for each line, in order. It's only for lines that are known to fit in memory.
pub fn written_out(take plays: List<Play>, named: Map<Text, Passage>, plan: Plan) -> List<Phrase> {
  alike = first_alike(plan)
  var groups = Map<Size, List<Size>>()
  for at, play in plays { groups.get_or_insert(alike[play.section], []).push(at) }

  var lines = List.filled(plays.size, phrase.joined([]))
  for section, group in groups {
    // A phrase is made once for all the sections that read it alike, and then dropped.
    settings = plan.settings_in(section)
    var phrases = Map<Text, Phrase>()
    for at in group {
      // Each passage is dropped as it's written out, which leaves its memory for the notes.
      passage = replace(edit plays[at].passage, Passage.new())
      passage.write_out_phrases(named, settings, edit phrases)
      lines[at] = passage.written_out(settings, phrases)
      lines[at].move_to(plays[at].section)
    }
  }

  lines
}

// For each section, the first that has the same scale, and as many beats in a bar.
fn first_alike(plan: Plan) -> List<Size> {
  var firsts = Map<(Scale, Positive), Size>(), alike = List<Size>()
  for at in 0..plan.section_count() {
    settings = plan.settings_in(at)
    alike.push(firsts.get_or_insert((settings.scale, settings.cycle.beats), at))
  }

  alike
}
