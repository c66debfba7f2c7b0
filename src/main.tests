// These tests run the real main on a simulated machine, with a terminal and a disk.
import file_details
import json
import extra/tui
import server/scenarios {
  CommandResult, HostProcess, becomes_true, main_host, read_file, read_file_bytes, remove_file,
  run_command, start_command, wait, write_file,
}
import ./project { Project }
import ./samples { at, cottage_file, finish_testing, flat, great_hall }
import ./survey { Breaker }
import ./typing { right }
import ./wording

fn screen(program: HostProcess) -> Text {
  var pane = tui.Pane.new(80, 24, 0)
  _ = pane.push(program.terminal_output().bytes)
  pane.frame(0).text()
}

// Types the keys, and waits for the screen to show the text.
fn press(program: HostProcess, keys: Str, expected: Str) {
  program.type_text(keys)
  expect becomes_true(2s, () => screen(program).contains(expected))
}

fn open_house() -> HostProcess {
  program = start_command("house.json", has_terminal: true)
  press(program, "", "Ground floor")
  program
}

fn save_flat() {
  write_file("house.json", storage.encode(Project.untested(flat(), 4)))
}

fn saved() -> Project { json.decode<Project>(read_file("house.json") else "") }

test "a new house is saved on quitting, and is there the next time" with scenarios {
  scenarios.run(main, autostart: false, () => {
    first = open_house()
    first.type_text("r{right}{right}{typing.down}{typing.down}\rLarder\rq")
    expect first.wait_for_exit(2s) == 0 and saved().sketch.rooms[0].name == "Larder"
    press(open_house(), "{right}{typing.down}", "Larder")
  })
}

test "marks and labels are there the next time, and on the printed card" with scenarios {
  scenarios.run(main, autostart: false, () => {
    save_flat()
    first = open_house()
    first.type_text("5tknFreezer\r{right}eq")
    expect first.wait_for_exit(2s) == 0
    second = open_house()
    press(second, "5", `1 Tied to 3, Stays on, "Freezer"`)
    press(second, "2", "Switch OFF 4.")
    expect run_command("house.json --print").stdout.contains("Old label: Freezer")
  })
}

test "a check of one breaker is resumed the next time, with its short walk" with scenarios {
  scenarios.run(main, autostart: false, () => {
    save_flat()
    first = open_house()

    // A and B are on breaker 2, and C is on 3.
    press(first, "2m d d l\rm l l d\r", "Every outlet is mapped.")
    press(first, " o", "Then visit 2 outlets.")
    first.type_text("m dq")
    expect first.wait_for_exit(2s) == 0
    second = open_house()
    press(second, "3 o", "Then visit 1 outlet.")
    press(second, "m", "Round 3: 1 stop left")
  })
}

test "work is kept after Ctrl-C, a hangup, or a kill a moment later" with scenarios {
  scenarios.run(main, autostart: false, () => {
    save_flat()
    program = open_house()
    press(program, "{right}o", "Kitchen D")
    match each(0..3) {
      0 => {
        program.type_text("\x03")
        expect program.wait_for_exit(2s) == 130
      }
      1 => program.signal(:hup)
      else => {
        wait(500ms)
        program.signal(:kill)
      }
    }

    expect program.wait_for_exit(2s) is not none and saved().sketch.outlets.size == 4
  })
}

test "whatever fails during a save, the file holds the old house or the new one" with scenarios {
  scenarios.run(main, autostart: false, () => {
    save_flat()
    var exit_code: Int? = none
    simulate(() => {
      program = start_command("house.json", has_terminal: true)
      wait(1s)
      program.type_text("{right}o")
      wait(1s)
      program.type_text("q")
      exit_code = program.wait_for_exit(1m)
    })

    outlet_count = saved().sketch.outlets.size
    expect outlet_count == 4 or (outlet_count == 3 and exit_code != 0)
  })
}

test "a second copy can't overwrite the first one's work, and prints its own" with scenarios {
  scenarios.run(main, autostart: false, () => {
    save_flat()
    (first, second) = (open_house(), open_house())
    press(first, "{right}o", "Kitchen D")
    wait(1s)
    press(second, "{right}nPantry\r", "NOT SAVED: another program has changed the file")
    second.type_text("q")
    expect second.wait_for_exit(2s) == 1 and second.terminal_output().contains(`"KitchenPantry"`)
    expect saved().sketch.outlets.size == 4 and saved().sketch.rooms[0].name == "Kitchen"
  })
}

test "a change by an editor is left alone, however small" with scenarios {
  scenarios.run(main, autostart: false, () => {
    save_flat()
    program = open_house()
    press(program, "{right}o", "Kitchen D")
    wait(1s)

    // The second is the same size, and the last is what the file held when it was opened.
    current = read_file("house.json") else ""
    edited = each(
      "",
      current.replace("Den", "Bar"),
      current + "\n",
      storage.encode(Project.untested(flat(), 4)),
    )
    write_file("house.json", edited)
    press(program, "{right}o", "NOT SAVED: another program has changed the file")
    program.type_text("q")
    expect program.wait_for_exit(2s) == 1 and read_file("house.json") == edited
  })
}

test "saved work isn't lost on quitting if its file has been deleted or replaced" with scenarios {
  scenarios.run(main, autostart: false, () => {
    save_flat()
    program = open_house()
    press(program, "{right}o", "Kitchen D")
    wait(1s)

    is_deleted = each(true, false)
    if is_deleted { remove_file("house.json") } else { save_flat() }
    program.type_text("q")
    if is_deleted {
      expect program.wait_for_exit(2s) == 0 and read_file("house.json") is not none
      expect saved().sketch.outlets.size == 4
    } else {
      expect program.wait_for_exit(2s) == 1 and program.terminal_output().contains(`"next_outlet"`)
      expect saved().sketch.outlets.size == 3
    }
  })
}

// Returns the house that the program printed after it gave the terminal back.
fn printed_house(program: HostProcess) -> Project? {
  printed = try program.terminal_output().cut_text("\x1b[?1049l").1
  json.decode<Project>(printed.cut_text("breakers: ").0) catch _ { none }
}

type Happening = rename_room | pause | delete_file | restore_file | overwrite_file | fill_disk
type Happenings = List<Happening> where it.size <= 8

test "whatever happens to the file, a sitting's work ends up in it or is printed" (
  happenings: Happenings,
) with scenarios {
  scenarios.run(main, autostart: false, () => {
    save_flat()
    program = open_house()
    var work = Project.untested(flat(), 4), name = "Kitchen", is_overwritten = false
    for happening in happenings {
      match happening {
        :rename_room => {
          name.add("s")
          work.change_sketch(:rename(at(1, 2), name))
          program.type_text("ns\r")
          wait(10ms)
        }
        :pause => wait(1s)
        :delete_file => remove_file("house.json")
        :restore_file => save_flat()
        :overwrite_file => write_file("house.json", "shopping list")
        :fill_disk => main_host().edit_disk((edit disk) => disk.free_bytes = 0)
      }

      if happening is :delete_file | :restore_file | :overwrite_file {
        is_overwritten = happening is :overwrite_file
      }
    }

    before = read_file("house.json")
    program.type_text("q")
    exit_code = program.wait_for_exit(5s)
    if is_overwritten { expect read_file("house.json") == "shopping list" }
    if not happenings.has(:rename_room) or before == storage.encode(work) {
      expect exit_code == 0 and read_file("house.json") == before
    } else if exit_code == 0 {
      expect read_file("house.json") == storage.encode(work)
    } else {
      expect exit_code == 1 and printed_house(program) == work and read_file("house.json") == before
      expect happenings.any(happening => happening is :restore_file | :overwrite_file | :fill_disk)
    }
  })
}

// Returns what she could scroll back to and copy, in a terminal that keeps 2,000 lines as tmux
// does.
fn scrollback(program: HostProcess) -> Text {
  var pane = tui.Pane.new(80, 24, 2000), text = ""
  _ = pane.push(program.terminal_output().bytes)
  for number in pane.lines_scrolled - pane.scrollback_size()..pane.lines_scrolled + pane.rows {
    text.add(pane.row(number).map(run => run.text).join(""))
  }

  text
}

// Makes a change to a finished house that can't be saved, quits, and gets the house back from the
// terminal.
fn check_rescue(outlet_count: Size, breaker_count: Breaker) {
  var work = great_hall(outlet_count, breaker_count)
  finish_testing(edit work, (_, _) => {})
  write_file("house.json", storage.encode(work))
  program = open_house()
  write_file("house.json", "shopping list")
  press(program, "nway\r", "NOT SAVED")
  program.type_text("q")
  expect program.wait_for_exit(2s) == 1

  work.change_sketch(:rename(at(20, 20), "Great hallway"))
  write_file("rescued.json", scrollback(program).cut_text("breakers: ").0)
  expect run_command("rescued.json --print") == CommandResult { stdout: directory.text(work) }
  expect json.decode<Project>(read_file("rescued.json") else "") == work
}

test "a house of sixty outlets that can't be saved can be copied from the terminal" with scenarios {
  scenarios.run(main, autostart: false, () => check_rescue(60, 30))
}

type OutletCount = Int where 0 <= it <= 200

test "any house that can't be saved reads back from the terminal" (
  outlet_count: OutletCount,
  breaker_count: Breaker,
) with scenarios {
  set_time_limit(120s)
  scenarios.run(main, autostart: false, () => check_rescue(outlet_count, breaker_count))
}

test "answers are saved even while the keys keep coming" with scenarios {
  scenarios.run(main, autostart: false, () => {
    save_flat()
    program = open_house()
    press(program, "2m ", "Plug in the lamp.")
    for index in 0..40 {
      program.type_text(if index % 2 == 0 { "d" } else { "l" })
      wait(50ms)
    }

    // A change is saved within 200 ms, which is four of these answers.
    program.signal(:kill)
    expect program.wait_for_exit(2s) is not none and saved().survey.rounds.size == 1
    expect saved().survey.answers_at(0).size >= 36
  })
}

test "a full disk is shown, and the work is saved once there's room" with scenarios {
  scenarios.run(main, autostart: false, () => {
    save_flat()
    program = open_house()
    main_host().edit_disk((edit disk) => disk.free_bytes = 0)
    press(program, "{right}o", "NOT SAVED")
    main_host().edit_disk((edit disk) => disk.free_bytes = 1 << 30)
    expect becomes_true(2s, () => not screen(program).contains("NOT SAVED"))
    expect saved().sketch.outlets.size == 4
  })
}

test "a file that isn't a house is left alone" with scenarios {
  scenarios.run(main, autostart: false, () => {
    house = json.encode(Project.untested(flat(), 4))
    contents = each(
      "shopping list",
      house.replace(`"breaker_count":4`, `"breaker_count":0`),
      house.replace(`"next_outlet":3`, `"next_outlet":2`),
      house.replace(`"answers":[]`, `"answers":[[0,[{"round":0,"lamp":"lit"}]]]`),
      house.replace(`"rooms"`, `"cellars":[],"rooms"`),
    )
    write_file("house.json", contents)
    result = run_command("house.json")
    expect result.exit_code == 1 and result.stderr.contains("doesn't hold a house")
    expect read_file("house.json") == contents
  })
}

// Returns the cottage's file with these answers, in a round with 1 off and then one with 2 off.
fn cottage_with(answers: Str) -> Text {
  rounds = `"breaker_count": 12, "rounds": [{"off": [1]}, {"off": [2]}], "answers": `
  cottage_file.utf8_lossy().replace(`"breaker_count": 12`, rounds + "[{answers}]")
}

test "a file whose parts don't fit together is left alone" with scenarios {
  scenarios.run(main, autostart: false, () => {
    (dark, lit) = (`{"round": 0, "lamp": "dark"}`, `{"round": 1, "lamp": "lit"}`)
    good = cottage_with("[15, [{dark}, {lit}]]")
    write_file("house.json", good)
    expect run_command("house.json --print").stdout.contains("Mapped: 1 of 16 outlets.")

    contents = each(
      // The next outlet to be sketched would get these.
      cottage_with("[16, [{dark}, {lit}]]"),
      cottage_with(`[16, [{"round": 0, "lamp": "dark", "is_set_aside": true}]]`),
      // Nothing would show these.
      cottage_with("[16, [{dark}, {lit}]]").replace(`"next_outlet": 16`, `"next_outlet": 17`),
      cottage_with("[15, [{dark}]], [15, [{lit}]]"),
      cottage_with("[15, [{lit}, {dark}]]"),
      good.replace(`"x": 6, "y": 1,`, `"x": 1, "y": 1,`),  // Outlets A and B are in one cell.
      good.replace(`"left": 14`, `"left": 30`),
    )
    write_file("house.json", contents)
    result = run_command(each("house.json", "house.json --print"))
    expect result.exit_code == 1 and result.stderr.contains("doesn't hold a house")
    expect read_file("house.json") == contents
  })
}

test "it says so if there's no terminal" with scenarios {
  scenarios.run(main, autostart: false, () => {
    result = run_command("house.json")
    expect result.exit_code == 1 and result.stderr.contains("can't use the terminal")
  })
}

test "p and --print both give the directory" with scenarios {
  scenarios.run(main, autostart: false, () => {
    save_flat()
    press(open_house(), "4p", "Saved panel-directory.txt")
    printed = run_command("house.json --print")
    expect printed.exit_code == 0 and printed.stdout.starts_with("PANEL DIRECTORY")
    expect printed.stdout.count("Maybe: 3 unsettled outlets") == 4
    expect read_file(directory.file_name) == printed.stdout
    expect run_command("missing.json --print").exit_code == 1
  })
}

const replace_question = "Replace panel-directory.txt?"

test "a printout that she has added to is replaced only once she says so" with scenarios {
  scenarios.run(main, autostart: false, () => {
    save_flat()
    page = run_command("house.json --print").stdout
    program = open_house()
    for keys in ["4p", "p"] {
      program.type_text(keys)
      wait(1s)
      expect screen(program).contains("Saved panel-directory.txt")
      expect not screen(program).contains(replace_question)
        and read_file(directory.file_name) == page
    }

    edited = page + "5: hall light\n"
    write_file(directory.file_name, edited)
    program.type_text("p")
    wait(1s)
    expect read_file(directory.file_name) == edited and screen(program).contains(replace_question)

    program.type_text(typing.escape)
    wait(1s)
    expect read_file(directory.file_name) == edited
      and not screen(program).contains(replace_question)

    press(program, "p", replace_question)
    press(program, "y", "Saved panel-directory.txt")
    expect read_file(directory.file_name) == page and not screen(program).contains(replace_question)
  })
}

test "quitting at the question leaves the printout as it is" with scenarios {
  scenarios.run(main, autostart: false, () => {
    save_flat()
    write_file(directory.file_name, "5: hall light\n")
    program = open_house()

    // Keys that are typed ahead go to the question, which ignores these.
    press(program, "{right}o4pp\r1", replace_question)
    expect screen(program).contains(wording.caution)
    match each(0..3) {
      0 => {
        program.type_text("q")
        expect program.wait_for_exit(2s) == 0
      }
      1 => {
        program.type_text("\x03")
        expect program.wait_for_exit(2s) == 130
      }
      else => program.signal(:hup)
    }

    expect program.wait_for_exit(2s) is not none and saved().sketch.outlets.size == 4
    expect read_file(directory.file_name) == "5: hall light\n"
  })
}

type Unreadable = write_only | folder | pipe | looped_link

test "she's asked about a printout that can't be read" with scenarios {
  scenarios.run(main, autostart: false, () => {
    save_flat()
    kind = each(Unreadable.all)
    page = run_command("house.json --print").stdout
    if kind is :write_only { write_file(directory.file_name, page) }
    if kind is :folder { write_file("{directory.file_name}/page", page) }
    main_host().edit_disk((edit disk) => with Fs, Disk, FileInfo, FileControl = edit disk {
      path: Path = "panel-directory.txt"
      {
        match kind {
          :write_only => file_details.chmod(path, 0o200)
          :folder => {}
          :pipe => file_details.make_pipe(path, 0o600)
          :looped_link => file_details.make_symlink("panel-directory.txt", path)
        }
      } catch e {
        panic("{e}")
      }
    })

    program = open_house()
    press(program, "4p", replace_question)
    press(
      program,
      "y",
      if kind is :write_only { "Saved panel-directory.txt" } else { "Can't save" },
    )
    expect not screen(program).contains(replace_question)
  })
}

test "y doesn't replace a printout that has become the house while she was asked" with scenarios {
  scenarios.run(main, autostart: false, () => {
    save_flat()
    write_file(directory.file_name, "5: hall light\n")
    program = open_house()
    press(program, "4p", replace_question)
    remove_file(directory.file_name)
    main_host().edit_disk((edit disk) => with Fs, Disk, FileInfo, FileControl = edit disk {
      file_details.make_symlink("house.json", "panel-directory.txt") catch e { panic("{e}") }
    })

    press(program, "y", "That would overwrite your house.")
    expect saved() == Project.untested(flat(), 4)
  })
}

type Change = add_line | add_newline | change_letter | cut_short | empty | other_encoding

fn Change.made_to(self, page: Str) -> List<u8> {
  match self {
    :add_line => concat([page, "5: hall light\n"])
    :add_newline => concat([page, "\n"])
    :change_letter => concat([page.replace("Den", "Pen")])
    :cut_short => concat([page.trim_end()])
    :empty => []
    :other_encoding => concat([page]) + [0xe9]
  }
}

// The file can change at any point, even while she's being asked about it.
type PrintStep = p | y | escape | enter | change(Change) | restore | delete | add_outlet
type PrintSteps = List<PrintStep> where it.size <= 12

test "whatever she does, a printout that differs is replaced only by y at the question" (
  first: Change,
  steps: PrintSteps,
) with scenarios {
  scenarios.run(main, autostart: false, () => {
    save_flat()
    var page = run_command("house.json --print").stdout, is_asked = false
    var expected: List<u8>? = none
    program = open_house()
    press(program, "4", "PANEL DIRECTORY")
    for step in [PrintStep.change(first), :p] + steps {
      match step {
        :p => {
          program.type_text("p")
          if expected is some(had) and had != page.bytes { is_asked = true }
          if not is_asked { expected = copy page.bytes }
        }
        :y => {
          program.type_text("y")
          if replace(edit is_asked, false) { expected = copy page.bytes }
        }
        :escape => {
          program.type_text(typing.escape)
          is_asked = false
        }
        :enter => program.type_text("\r")
        :change(change) => {
          write_file(directory.file_name, change.made_to(page))
          expected = change.made_to(page)
        }
        :restore => {
          write_file(directory.file_name, page)
          expected = copy page.bytes
        }
        :delete => if expected.take() is not none { remove_file(directory.file_name) }
        :add_outlet => {
          program.type_text("1{right}o4")
          wait(1s)
          page = run_command("house.json --print").stdout
        }
      }

      wait(1s)
      expect read_file_bytes(directory.file_name) == expected
      expect screen(program).contains(replace_question) == is_asked
    }

    program.type_text("q")
    expect program.wait_for_exit(2s) == 0 and read_file_bytes(directory.file_name) == expected
  })
}

test "the directory isn't saved over the house" with scenarios {
  scenarios.run(main, autostart: false, () => {
    contents = storage.encode(Project.new())
    write_file(directory.file_name, contents)
    program = start_command(directory.file_name, has_terminal: true)
    press(program, "", "Ground floor")
    press(program, "4p", "That would overwrite your house.")
    expect not screen(program).contains(replace_question)
    program.type_text("yq")
    expect program.wait_for_exit(2s) == 0 and read_file(directory.file_name) == contents
  })
}

test "the directory isn't saved where a new house is about to be" with scenarios {
  scenarios.run(main, autostart: false, () => {
    main_host().edit_disk((edit disk) => with Fs, Disk, FileInfo, FileControl = edit disk {
      file_details.make_symlink("panel-directory.txt", "link.json") catch e { panic("{e}") }
    })

    program = start_command(
      each(directory.file_name, "./{directory.file_name}", "link.json"),
      has_terminal: true,
    )
    press(program, "", "Ground floor")
    press(program, "4p", "That would overwrite your house.")
    program.type_text("1r{right}{right}{typing.down}{typing.down}\rLarder\rq")
    expect program.wait_for_exit(2s) == 0
    expect json.decode<Project>(read_file(directory.file_name) else "").sketch.rooms.size == 1
  })
}
