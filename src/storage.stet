// Keeps a project in a JSON file, without ever overwriting what another program put there.
import io
import json
import ./project { Project }

pub data Failure { message: Text }

pub type ProjectFile {
  // The project as it was last read or saved.
  pub readonly saved: Project,
  // What the file may hold if nobody else has touched it, where none is no file at all. A save that
  // failed may still have been written, so there can be two.
  known: List<List<u8>?>,
}

// A missing file is a new project.
pub fn ProjectFile.open(path: Path) -> ProjectFile {
  contents = io.read(path) catch e {
    if e.reason is :missing { return ProjectFile { saved: Project.new(), known: [none] } }
    fail Failure { message: "can't read {e}" }
  }

  saved = json.decode_saved<Project>(contents) catch e {
    fail Failure { message: "{path.display()} doesn't hold a house, so it's left alone: {e}" }
  }

  ProjectFile { saved, known: [contents] }
}

pub fn encode(current: Project) -> Text { json.pretty(json.encode(current)) + "\n" }

pub fn ProjectFile.save(edit self, path: Path, current: Project) {
  contents = encode(current).into_bytes()
  io.update(path, wait: 1s, f: found => {
    had: List<u8>? = found.map(bytes => copy bytes)

    // A file that has been deleted holds nothing to lose.
    if had is not none and not @known.has(had) {
      fail Failure { message: "another program has changed the file" }
    }

    @known = [had, contents]
    copy contents
  }) catch io.Error(e) {
    fail Failure { message: "{e}" }
  }

  (@saved, @known) = (current, [contents])
}
