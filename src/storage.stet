// Keeps a project in a JSON file, without ever overwriting what another program put there.
import io
import json
import ./project { Project }

pub data Failure { message: Text }

pub type ProjectFile {
  // The project as it was last read or saved.
  pub readonly saved: Project,
  // What the file may hold if nobody else has touched it, where none is no file at all. A save that
  // failed may still have been written, so there can be two.
  known: List<List<u8>?>,
  // Whether it has been saved since it was opened.
  pub readonly is_written: Bool = false,
}

// A missing file is a new project.
pub fn ProjectFile.open(path: Path) -> ProjectFile {
  // It's taken for new only if it's missing, and not if it merely couldn't be read.
  claim if succeeds {
    (any io.read(_, _) returned contents { result.known == [some(contents)] })
      or (result.known == [none] and io.read failed io.Error { reason: :missing, .. })
  }

  contents = io.read(path) catch e {
    if e.reason is :missing { return ProjectFile { saved: Project.new(), known: [none] } }
    fail Failure { message: "can't read {e}" }
  }

  saved = json.decode_saved<Project>(contents) catch e {
    fail Failure { message: "{path.display()} doesn't hold a house, so it's left alone: {e}" }
  }

  ProjectFile { saved, known: [contents] }
}

pub fn encode(current: Project) -> Text { json.pretty(json.encode(current)) + "\n" }

pub fn ProjectFile.save(edit self, path: Path, current: Project) {
  // **Saved means written.** The work counts as saved only once the file has been updated.
  claim if succeeds {
    identical(@saved, current)
      and @is_written
      and any io.update(updated, _, _, _) returned _ { updated == path }
  } else {
    identical(@saved, old @saved)
  }

  contents = encode(current).into_bytes()
  io.update(path, wait: 1s, f: found => {
    had: List<u8>? = found.map(bytes => copy bytes)

    // A file that has been deleted holds nothing to lose.
    if had is not none and not @known.has(had) {
      fail Failure { message: "another program has changed the file" }
    }

    @known = [had, contents]
    copy contents
  }) catch io.Error(e) {
    fail Failure { message: "{e}" }
  }

  (@saved, @known, @is_written) = (current, [contents], true)
}

// Returns whether the file is found to hold this project, just as a save would leave it.
pub fn holds(path: Path, current: Project) -> Bool {
  claim if result {
    any io.read(file, _) returned contents { file == path and contents == encode(current).bytes }
  }

  found = io.read(path) catch _ { return false }
  found == encode(current).bytes
}
