// Scores that are drawn at random: whole ones whose meaning is known, and the examples with typos.
import server/scenarios { run_command }
import ./composer
import ./main { with_tool }
import ./parts
import ./score
import ./sheet
import ./sight_reading

test "players who read their parts play what the arranger meant" (seed: u64) with scenarios {
  meant = composer.compose(seed)
  with_tool(() => sight_reading.expect_faithful(meant, run_command("", input: meant.text)))
}

test "players who read a cue in sections play what the arranger meant" (seed: u64) with scenarios {
  meant = composer.compose(seed, has_sections: true)
  with_tool(() => sight_reading.expect_faithful(meant, run_command("", input: meant.text)))
}

const rain: [u8] = embed "../examples/rain.score"
const chase: [u8] = embed "../examples/chase.score"
const typos = "0178 -,|()[]'_*@:/=+#bC\n"

test "a typo anywhere gives parts or a mistake, and never a crash" (position: u16, choice: u8?) {
  var damaged = copy each(rain, chase)
  at = Int(position) % damaged.size
  if choice is some(typo) {
    damaged[at] = typos[Int(typo) % typos.size]
  } else {
    damaged.truncate(at)
  }

  text = damaged.utf8_lossy()
  arranged = parts.arrange(score.parse(text)) catch mistake {
    expect 1 <= mistake.place.line <= text.count("\n") + 1
    return
  }

  for part in arranged { expect sheet.render(part, :long).starts_with(part.name) }
}
