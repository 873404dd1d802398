// These tests of the terminal and its keys run the real main on a simulated machine.
import server/scenarios { CommandResult, becomes_true, run_command, start_command, write_file }
import ./commands { changes_tried, keys, press, screen, start_and_wait, write_drive }
import ./samples { listing_of }

const needs_terminal = "can't use the terminal: the map needs one, though --save doesn't"

// Taking the terminal and giving it back

test "it says so if there's no terminal" with scenarios {
  scenarios.run(main, autostart: false, () => {
    write_drive()
    result = run_command("drive")
    expect result.exit_code == 1 and result.stderr.contains("can't use the terminal")
  })
}

test "it says so too if its input is a pipe" with scenarios {
  scenarios.run(main, autostart: false, () => {
    write_drive()
    process = start_command("drive", piped_input: "".bytes, has_terminal: true)
    expect process.wait_for_exit(1s) == 1 and process.terminal_output().contains(needs_terminal)
  })
}

test "q quits, and Ctrl-C isn't a success" with scenarios {
  scenarios.run(main, autostart: false, () => {
    write_drive()
    for (key, exit_code) in [("q", 0), ("\x03", 130)] {
      process = start_and_wait("drive", "quit")
      process.type_text(key)
      expect process.wait_for_exit(1s) == exit_code
    }
  })
}

test "the terminal is put back after SIGTERM" with scenarios {
  scenarios.run(main, autostart: false, () => {
    write_drive()
    process = start_and_wait("drive", "quit")
    process.signal(:term)
    expect process.wait_for_exit(1s) == 143 and not screen(process).contains("quit")
  })
}

test "after the terminal is made wider, the header has the whole path" with scenarios {
  scenarios.run(main, autostart: false, () => {
    write_file("a.json", listing_of("the_first_long_name/the_second_long_name/third/a=1").encode())
    process = start_and_wait("a.json", "quit")
    process.resize(40, 24)
    process.type_text("\r\r\r")
    expect becomes_true(1s, () => screen(process).starts_with("…/the_second_long_name/third/"))
    process.resize(80, 24)
    expect becomes_true(1s, () => screen(process).starts_with("/drive/the_first_long_name/"))
  })
}

// The keys

test "a key that comes straight after Esc isn't lost" with scenarios {
  scenarios.run(main, autostart: false, () => {
    write_drive()
    process = start_and_wait("drive", "quit")
    process.type_text("\x1bq")
    expect process.wait_for_exit(1s) == 0
  })
}

test "two keys do the same whether they come together or apart" with scenarios {
  first = keys[each(0..keys.size)]
  second = keys[each(0..keys.size)]
  scenarios.run(main, autostart: false, () => {
    write_file("old.json", listing_of("x=50 y=40 z=30").encode())
    write_file(
      "new.json",
      listing_of("home/docs/a=30 home/docs/b=20 home/c=9 x=50 y=40 z=30").encode(),
    )

    // Both runs start in docs/.
    together = press(start_and_wait("new.json --since old.json", "quit"), first + second)
    process = start_and_wait("new.json --since old.json", "quit")
    _ = press(process, first)
    expect press(process, second) == together
  })
}

test "the list takes keys that come together, writes no file, and q quits from it" with scenarios {
  scenarios.run(main, autostart: false, () => {
    write_file("old.json", listing_of("").encode())
    write_file("new.json", listing_of("a/x=30 b/y=20 c/z=9").encode())
    before = changes_tried()
    process = start_and_wait("new.json --since old.json", "c changes")
    expect press(process, "c\x1b[B\r").starts_with("/drive/b/ ")
    expect press(process, "c\x1b[B\x1bc\r").starts_with("/drive/c/ ")
    process.type_text("cq")
    expect process.wait_for_exit(1s) == 0 and changes_tried() == before
  })
}

test "looking at a folder and a listing tries no change to the disk" with scenarios {
  scenarios.run(main, autostart: false, () => {
    write_drive()
    expect run_command("drive --save a.json") == CommandResult {}
    before = changes_tried()
    process = start_and_wait("drive --since a.json", "quit")
    process.type_text("\r\r\x7f\x1b[Ctgq")
    expect process.wait_for_exit(1s) == 0 and before > 0 and changes_tried() == before
  })
}
