// A melody comes in segments: the shorthand of each `play` line, and the rest that each `at` adds.
// They're kept as they were read until the whole score is known to be within its limits.
import ./fraction { Fraction, Positive }
import ./passage { Passage }
import ./phrase { Phrase }
import ./plan { Plan }
import ./scale { Scale }

pub type Segment =
  | play(Play)
  | gap(Fraction)  // It lasts this many beats.

// The passage is read in the scale and the cycle of the section with this index.
pub data Play { section: Size, passage: Passage }

// A `play` line whose notes have yet to be made, and which segment of whose melody it is.
type Pending { player: Size, at: Size, passage: Passage }

// Takes each player's segments, and gives a phrase in place of each. They have to fit in memory.
pub fn make_phrases(
  take melodies: List<List<Segment>>,
  named: Map<Text, Passage>,
  plan: Plan,
) -> List<List<Phrase>> {
  // The `play` lines of all the players are grouped by the sections that read them alike, so that a
  // named phrase is made just once for a group, and then dropped.
  alike = first_alike(plan)
  var made = List<List<Phrase>>(), groups = Map<Size, List<Pending>>()
  for player, segments in take melodies {
    made.push(List.filled(segments.size, phrase.joined([])))
    for at, segment in take segments {
      match take segment {
        :play(play) => groups.get_or_insert(alike[play.section], [])
          .push(Pending { player, at, passage: play.passage })
        :gap(beats) => made[player][at] = gap_of(beats)
      }
    }
  }

  for section, group in take groups {
    settings = plan.settings_in(section)
    var cache = Map<Text, Phrase>()

    // Each passage is dropped once its notes are made, which leaves its memory for the next ones.
    for pending in take group {
      Pending { player, at, passage } = take pending
      passage.cache_named_phrases(named, settings, edit cache)
      made[player][at] = passage.to_phrase(settings, cache)
    }
  }

  made
}

fn gap_of(beats: Fraction) -> Phrase {
  Phrase.single(:gap).fitted(beats) else panic("a gap takes time")
}

// For each section, the first that has the same scale, and as many beats in a bar.
fn first_alike(plan: Plan) -> List<Size> {
  var firsts = Map<(Scale, Positive), Size>(), alike = List<Size>()
  for at in 0..plan.section_count() {
    settings = plan.settings_in(at)
    alike.push(firsts.get_or_insert((settings.scale, settings.cycle.beats), at))
  }

  alike
}
