// Finds the parts of this cue that an earlier run saved, and that no longer match the score.
import io
import ./folder { Folder, file_name }
import ./parts { Part }
import ./score
import ./sheet { Style }

// Returns the files' names, in order. It only fails if the folder can't be listed.
pub fn find(saved: [Part], arranged: [Part], folder: Folder) -> List<Text> {
  names = io.list_names(folder.path)
  listed = Set.of(names)
  just_saved = Set.of(saved.map(part => file_name(part.name)))
  var indexes = Map<Text, Size>()
  for at, part in arranged { indexes[part.name] = at }

  var stale = List<Text>()
  for name in names {
    if just_saved.has(name) { continue }

    // Nothing is said of a file that can't be read.
    owner = player_of(folder, name, listed, arranged[0].title) catch _ { continue }
    player = owner else continue
    if indexes.get(player) is some(at) {
      is_current = matches(folder, name, arranged[at]) catch _ { continue }
      if is_current { continue }
    }

    stale.push(name)
  }

  stale
}

// The player, in the score or not, whose part under this title would replace the file.
fn player_of(folder: Folder, name: Str, listed: Set<Text>, title: Text?) -> Text? {
  // The file's name doesn't say which hyphens were slashes, but a part begins with its player's.
  stem = try name.lower_ascii().strip_suffix(".txt")
  start = try folder.read_start(name, stem.size)
  player = try start.into_text()
  if not score.is_player_name(player) { return none }

  // A disk that ignores case may list the file under another spelling.
  own_name = file_name(player)
  has_own_name = own_name == name
    or (not listed.has(own_name)
      and io.is_same_file(folder.path_of(own_name), folder.path_of(name)))
  if not has_own_name { return none }

  if folder.has_part(name, sheet.first_line(player, title)) { player } else { none }
}

fn matches(folder: Folder, name: Str, part: Part) -> Bool {
  Style.all.any(style => folder.has_text(name, sheet.render(part, style)))
}
