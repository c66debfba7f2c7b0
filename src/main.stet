// breakers [--print] FILE
//
// Maps a home's outlets to its circuit breakers. The work is saved in FILE as it changes, and if
// FILE is already there, it carries on from that.
import cli
import io
import json
import screen_io { ScreenIo }
import system
import terminal
import extra/term_ui as ui
import ./app { App }
import ./directory
import ./storage { Failure, ProjectFile }
import ./view

// Maps a home's outlets to its circuit breakers, and keeps the work in FILE.
data Options {
  file: cli.File,
  print: Bool,  // print the panel directory, and exit
}

Options is cli.Cli { file as "FILE" }

// How long the program has to finish after a signal such as SIGTERM.
const time_to_stop = 5s
const save_delay = 200ms

// **Only two things write files:** saving the house, and saving the printout.
claim never uses files except [files.read, ProjectFile.save, save_printout]

type State { app: App, file: ProjectFile }

fn State.has_unsaved_work(self) -> Bool { @app.project != @file.saved }

// After a failure the owner can go on testing, with a warning, and the save is tried again.
fn autosave(path: Path, edit state: State) {
  if not state.has_unsaved_work() { return state.app.save_problem.clear() }
  if ui.every("save", save_delay) {
    state.file.save(path, state.app.project) catch e { state.app.save_problem = e.message }
  }
}

// Returns whether saving this page there would lose nothing. A file that can't be read might.
fn is_missing_or_same(path: Path, page: Str) -> Bool {
  claim result
    == (io.stat(path) returned none
      or any io.read(file, _) returned contents { file == path and contents == page.bytes })

  {
    found = io.stat(path) else return true

    // Reading a pipe would freeze the screen, and a file of another size might be huge.
    found.kind is :file and found.size == page.size and io.read(path) == page.bytes
  } catch _ {
    false
  }
}

fn save_printout(house_path: Path, edit state: State) {
  // **Her additions go only if she says so,** and each yes is good for one save.
  claim before io.save(saved, page, _) {
    (old state).app.printout is :may_replace
      or any is_missing_or_same(file, same) returned true { file == saved and same.bytes == page }
  }

  claim state.app.printout is :idle | :asking

  // **The printout doesn't replace the house,** or take its place before it has been saved.
  claim before io.save(saved, _, _) { last io.is_same_file(saved, house_path) returned false }
  claim before io.is_same_file(_, _) {
    io.stat(house_path) returned some(_) or ProjectFile.save(_, house_path, _) called
  }

  claim never uses files except [files.read, io.save, ProjectFile.save]

  printout: Path = "panel-directory.txt"
  may_replace = replace(edit state.app.printout, :idle) is :may_replace
  {
    // Only files that exist can be compared. If the house can't be saved, she still gets her page.
    if io.stat(house_path) is none {
      state.file.save(house_path, state.app.project) catch e { state.app.save_problem = e.message }
    }

    must_ask = not may_replace and not is_missing_or_same(printout, state.app.directory)

    // She's asked even about a file that can't be compared, such as a link that can't be followed.
    is_house = io.is_same_file(printout, house_path) catch e {
      if must_ask { false } else { fail e }
    }

    if is_house {
      state.app.notice = "That would overwrite your house. Use --print instead."
    } else if must_ask {
      state.app.printout = :asking
    } else {
      io.save(printout, state.app.directory)
      state.app.notice = "Saved {directory.file_name} in the folder that you started from."
    }
  } catch e {
    state.app.notice = "Can't save {e}"
  }
}

fn run_on_screen(path: Path, edit state: State) -> ui.Ending {
  // Nothing uses Alt or the mouse, and without them a quick key after Esc isn't lost.
  options = ui.Options { uses_alt: false, uses_mouse: false }
  (ending, received) = terminal.full_screen(time_to_stop, screen => with ScreenIo = screen.io() {
    ui.run(edit state, options, (edit draft, edit provider) => with ui.View = edit provider {
      autosave(path, edit draft)  // This comes first, so that the screen shows how it went.
      view.show(edit draft.app)
      if draft.app.printout is :wanted | :may_replace { save_printout(path, edit draft) }
    })
  }) catch e {
    fail Failure { message: "can't use the terminal: {e}" }
  }

  // If a signal stopped the program, it exits by that signal once main has returned.
  if received is some(signal) { Signals.exit_with_signal(signal) }
  ending
}

fn save_before_leaving(path: Path, edit state: State) {
  // **Quitting loses nothing.** If she did any work, it's saved now or found in the file now, or
  // else it's printed. An earlier save isn't enough, since the file may have been replaced.
  claim identical(state.app.project, old state.app.project)
  claim if succeeds {
    state.file.saved == state.app.project
      and (not state.file.is_written
        or ProjectFile.save(_, path, state.app.project) returned _
        or storage.holds(path, state.app.project) returned true)
  } else {
    Console.print(json.encode(state.app.project)) called
  }

  if not state.has_unsaved_work() {
    if not state.file.is_written or storage.holds(path, state.app.project) { return }
  }

  state.file.save(path, state.app.project) catch e {
    // Laid out as in the file, it would be thousands of lines, and its top would scroll away.
    Console.print(json.encode(state.app.project))
    fail Failure { message: "can't save your work, so it's printed above: {e.message}" }
  }
}

fn run(path: Path) -> u8 {
  claim after run_on_screen(_, _) returned _ { save_before_leaving called }
  claim after run_on_screen(_, _) failed _ { save_before_leaving called }
  claim if succeeds { save_before_leaving returned _ }

  // **A file that can't be read is left alone.**
  claim before run_on_screen(shown, _) { ProjectFile.open(shown) returned _ }
  claim before save_before_leaving(saved, _) { ProjectFile.open(saved) returned _ }

  file = ProjectFile.open(path)
  var state = State { app: App.new(file.saved), file }
  ending = run_on_screen(path, edit state) catch e {
    save_before_leaving(path, edit state)
    fail e
  }

  save_before_leaving(path, edit state)
  match ending {
    :quit => 0
    :interrupted => 130  // as a shell reports Ctrl-C
  }
}

fn print_directory(path: Path) -> u8 {
  claim never uses files except [files.read]

  {
    if not io.exists(path) { fail io.error(path, :missing) }
    io.write_stdout(directory.text(ProjectFile.open(path).saved))
  } catch io.Error(e) {
    fail Failure { message: "can't print the directory: {e}" }
  }

  0
}

fn main() -> u8 {
  options = cli.read<Options>("breakers") catch e { return cli.report(e) }
  path = options.file.path()
  (if options.print { print_directory(path) } else { run(path) }) catch e {
    io.report(1, "breakers: {system.unquoted_line(e.message)}")
  }
}
