// The scores, parts and messages that several of the command's test files share.
import server/scenarios { CommandResult, main_host }
import ./helpers { legend }

// The lines that are added to it begin on line 6.
pub const flute = "home C4\nscale 1 2 3 4 5 6 7\ncycle 4\nplayer Flute\nrange C4 to C7\n"

// The lines are the flute's, and begin on line 8.
pub fn in_two_sections(lines: Str) -> Text {
  flute.replace("player", "section A 2 bars\nsection B 2 bars\nplayer") + lines
}

pub const duet = """
  home C4
  scale 1 2 3 5 6
  cycle 2
  player Flute
    range C4 to C7
    play 1 3
  player Horn
    written C4 sounds F3
    range B1 to F5
    play 5_
  """

pub fn sheet_of(player: Str, home: Str, scale: Str, bars: Str, beats: Int = 4) -> Text {
  "{player}\n\nHome:  {home}\nScale: {scale}\nBar:   {beats} beats\n\n{legend}\n\n{bars}\n"
}

// The duet's two parts.
pub const duet_flute = sheet_of("Flute", "C4", "C D E G A", "1 | C4 E4 |", beats: 2)
pub const duet_horn = sheet_of("Horn", "G4 (sounds C4)", "G A B D E", "1 | D4 r |", beats: 2)

pub fn refused(reason: Str) -> CommandResult {
  CommandResult { exit_code: 2, stderr: "parts: {reason}\n" }
}

pub fn stale(path: Str) -> Text { "parts: {path} no longer matches the score\n" }

// Every file and folder on the machine.
pub fn disk_contents() -> (Map<Text, List<u8>>, Map<Text, Bool>) {
  main_host().edit_disk(disk => (disk.files, disk.folders))
}

// From the rule's words. It holds of any file, whoever wrote it.
pub fn begins_as_part(contents: Str, first_line: Str) -> Bool {
  [first, second, third, ..] = contents.replace("\r\n", "\n").split('\n').list() else return false
  first == first_line and second.is_empty() and third.starts_with("Home:")
}
