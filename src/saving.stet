// Saves parts in a folder, once it's sure that they replace nothing but their own older copies.
import io
import unicode
import ./folder { Folder, file_name }
import ./parts { Part }
import ./sheet { Style }

// Saving could have lost something, so it wasn't begun.
pub data Refusal { message: Text }

// Saving had begun when it failed.
pub data PartlySaved { cause: io.Error }

// Returns the folder's lock, so that the caller can look there before another run changes it.
pub fn save(
  chosen: [Part],
  style: Style,
  arranged: [Part],
  folder: Folder,
  score_path: Path,
) -> io.Lock? {
  // Once a part may have been saved, a failure says so.
  claim if fails and not fails PartlySaved(_) { io.save never called }

  check_score_is_file(score_path)
  check_names(chosen, arranged, folder, score_path)
  io.make_folders(folder.path)

  // Keeps another run from changing what's been checked or saved, if the disk has locks.
  lock: io.Lock? = io.lock("{folder.path}/") catch io.Error { reason: :unsupported, .. } { none }
  for part in chosen { check_nothing_is_in_the_way(part, folder) }

  for part in chosen {
    io.save(folder.path_of(file_name(part.name)), sheet.render(part, style)) catch cause {
      fail PartlySaved { cause }
    }
  }

  lock
}

// A pipe hides which file the score came from.
fn check_score_is_file(score_path: Path) {
  if io.stat(score_path)?.kind != :file {
    fail Refusal { message: "--out needs SCORE to be a file, to be sure that no part replaces it" }
  }
}

// No chosen part may take the name of the score, or of another part. One that wasn't chosen counts
// too, since an earlier run may have saved it.
fn check_names(chosen: [Part], arranged: [Part], folder: Folder, score_path: Path) {
  wanted = Set.of(chosen.map(part => unicode.name_key(file_name(part.name))))
  var taken = Set<Text>()
  for part in arranged {
    name = file_name(part.name)
    key = unicode.name_key(name)
    if not wanted.has(key) { continue }
    if not taken.add(key) {
      fail Refusal { message: "two parts would both be saved as {name}" }
    }

    if io.is_same_file(folder.path_of(name), score_path) {
      fail Refusal { message: "the part {name} would replace the score" }
    }
  }
}

fn check_nothing_is_in_the_way(part: Part, folder: Folder) {
  (name, first_line) = (file_name(part.name), sheet.first_line(part.name, part.title))
  if folder.has(name) and not folder.has_part(name, first_line) {
    path = folder.path_of(name)
    fail Refusal { message: "nothing was saved, since {path} isn't a part headed `{first_line}`" }
  }
}
