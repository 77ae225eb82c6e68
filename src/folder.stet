// The folder that parts are saved in: what its files are called, and what they hold.
import file_details
import io
import ./sheet

pub data Folder { path: Path }

// A player who doubles may be called "Flute/Piccolo".
pub fn file_name(player: Str) -> Text { "{player.replace("/", "-")}.txt" }

pub fn Folder.path_of(self, name: Str) -> Path { "{@path}/{name}" }

// A link counts, even if it leads nowhere.
pub fn Folder.has(self, name: Str) -> Bool {
  file_details.metadata(@path_of(name), follow: false) is not none
}

// Whether the file begins as every part with this first line does.
pub fn Folder.has_part(self, name: Str, first_line: Str) -> Bool {
  opening = sheet.opening(first_line)
  @read_to_compare(name, opening) is some(start) and start.starts_with(opening)
}

// Whether the file is just this text, in any mix of LF and CR LF.
pub fn Folder.has_text(self, name: Str, text: Str) -> Bool {
  @read_to_compare(name, text) is some(start) and start == text.bytes
}

// Reads enough to hold the text with every line in CR LF, and a byte to show if the file goes on.
fn Folder.read_to_compare(self, name: Str, text: Str) -> List<u8>? {
  @read_start(name, text.size + text.count("\n") + 1)
}

// The file's first bytes, with LF for each CR LF. Returns none for anything but a plain file.
pub fn Folder.read_start(self, name: Str, max_bytes: Size) -> List<u8>? {
  path = @path_of(name)
  if file_details.metadata(path, follow: false)?.kind != :file { return none }

  var start = List.filled(max_bytes, u8(0))
  size = io.open(path).read_at(0, edit start)
  start[..size].replace("\r\n", "\n")
}
