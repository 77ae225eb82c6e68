// The command on scores that have comments, and on a `//` that isn't one.
import sim
import server/scenarios { CommandResult, run_command }
import ./composer
import ./fixtures { flute, sheet_of }
import ./main { with_tool }

const touching_comment = "a `//` needs a space before it to begin a comment on this line"

test "a doubled slash in a fraction is a mistake, and not a comment" with scenarios {
  with_tool(() => {
    expect run_command("", input: "{flute}play 1:3//2 2:1/2 3 4 |\nplay 5 6 7 1\n")
      == CommandResult { exit_code: 1, stderr: "<stdin>:6:9: {touching_comment}\n" }
  })
}

test "a comment may follow a space in shorthand, and anything on other lines" with scenarios {
  text = "{flute.replace("home C4", "home C4//low")}play 1:3/2 2:1/2 3 4 | //was 1:3//2\n//play 5\n"
  stdout = sheet_of("Flute", "C4", "C D E F G A B", "1 | C4~ [C4:1/2 D4:1/2] E4 F4 |")
  with_tool(() => {
    expect run_command("", input: text) == CommandResult { stdout }
  })
}

test "a `//` anywhere is a comment, or a mistake if it touches shorthand" (seed: u64)
    with scenarios {
  lines = composer.compose(seed, has_sections: each(false, true)).lines
  at = Sim.below(lines.size)
  column = Sim.below(lines[at].size + 1)
  typed = "{lines[at][..column]}//{lines[at][column..]}"
  (code, _) = typed.cut_text("//")
  (above, below) = (lines[..at].map(line => "{line}\n").join(""), lines[at + 1..].join("\n"))
  with_tool(() => {
    run = run_command("", input: "{above}{typed}\n{below}")
    if composer.has_shorthand(code) and not code.ends_with(" ") {
      // It ranks as any line that can't be read, so only one above it comes first.
      unreadable = run_command("", input: "{above}play ?\n{below}")
      place = "<stdin>:{at + 1}:"
      expect run
        == if unreadable.stderr.starts_with(place) {
          CommandResult { exit_code: 1, stderr: "{place}{code.size + 1}: {touching_comment}\n" }
        } else {
          unreadable
        }
    } else {
      expect run == run_command("", input: "{above}{code}\n{below}")
    }
  })
}
