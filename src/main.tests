// These tests run the real main on a simulated machine.
import extra/tui
import server/scenarios {
  CommandResult, HostProcess, becomes_true, main_host, read_file, run_command, start_command,
  write_file,
}
import ./samples { listing_of }

fn write_drive() {
  write_file("drive/docs/report.txt", "x".repeat(3000))
  write_file("drive/video/clip.mp4", "x".repeat(6000))
}

fn saved_rows(file: Str) -> List<listing.Row> {
  Listing.decode(read_file(file) else panic("{file} wasn't saved")).rows
}

fn screen(process: HostProcess) -> Text {
  var pane = tui.Pane.new(80, 24, 0)
  _ = pane.push(process.terminal_output().bytes)
  pane.frame(0).text()
}

fn start_and_wait(arguments: Str, expected: Str) -> HostProcess {
  process = start_command(arguments, has_terminal: true)
  expect becomes_true(1s, () => screen(process).contains(expected))
  process
}

test "--save writes a listing, and needs no terminal" with scenarios {
  scenarios.run(main, autostart: false, () => {
    write_drive()
    expect run_command("drive --save a.json") == CommandResult {}
    expect saved_rows("a.json") == listing_of("docs/report.txt=3000 video/clip.mp4=6000").rows
  })
}

test "--save says when something couldn't be read" with scenarios {
  scenarios.run(main, autostart: false, () => {
    write_drive()
    main_host().edit_disk(disk => { disk.denied = ["drive/video"] })
    expect run_command("drive --save a.json")
      == CommandResult { stderr: "treemap: couldn't read 1 item, saved as unknown\n" }
    expect saved_rows("a.json") == listing_of("docs/report.txt=3000 video?").rows
  })
}

test "the last listing survives a failed scan and a full disk" with scenarios {
  scenarios.run(main, autostart: false, () => {
    write_drive()
    write_file("a.json", "kept")
    expect run_command("gone --save a.json") == CommandResult {
      exit_code: 1,
      stderr: "treemap: can't scan \"gone\": no such file or folder\n",
    }

    main_host().edit_disk(disk => { disk.free_bytes = 0 })
    full = run_command("drive --save a.json")
    expect full.exit_code == 1 and full.stderr.contains("can't save")
    expect read_file("a.json") == "kept"
  })
}

test "q quits, and Ctrl-C isn't a success" with scenarios {
  scenarios.run(main, autostart: false, () => {
    write_drive()
    for (key, exit_code) in [("q", 0), ("\x03", 130)] {
      process = start_and_wait("drive", "quit")
      process.type_text(key)
      expect process.wait_for_exit(1s) == exit_code
    }
  })
}

test "the terminal is put back after SIGTERM" with scenarios {
  scenarios.run(main, autostart: false, () => {
    write_drive()
    process = start_and_wait("drive", "quit")
    process.signal(:term)
    expect process.wait_for_exit(1s) == 143 and not screen(process).contains("quit")
  })
}

test "it says so if there's no terminal" with scenarios {
  scenarios.run(main, autostart: false, () => {
    write_drive()
    result = run_command("drive")
    expect result.exit_code == 1 and result.stderr.contains("can't use the terminal")
  })
}

test "a saved listing shows the same map as its folder" with scenarios {
  scenarios.run(main, autostart: false, () => {
    write_drive()
    expect run_command("drive --save a.json") == CommandResult {}
    scanned = screen(start_and_wait("drive", "clip.mp4"))
    expect screen(start_and_wait("a.json", "clip.mp4")) == scanned
  })
}

test "what isn't a whole listing is refused, with the reason" with scenarios {
  scenarios.run(main, autostart: false, () => {
    write_file("cut.json", listing_of("a=1 b=2").encode().trim_suffix("]}"))
    write_file("twice.json", listing_of("a=1 b=2 a=1").encode())
    write_file("huge.json", listing_of("a={Int.max_value()} b=1").encode())
    for (file, reason) in [
      ("cut.json", "isn't a saved listing, or is damaged"),
      ("twice.json", "in one folder twice"),
      ("huge.json", "adds up to more than"),
      ("gone.json", "no such file or folder"),
    ] {
      result = run_command(file, has_terminal: true)
      expect result.exit_code == 1 and (result.stdout + result.stderr).contains(reason)
    }
  })
}

test "--since shows what grew, and not what can no longer be read" with scenarios {
  scenarios.run(main, autostart: false, () => {
    write_drive()
    expect run_command("drive --save a.json") == CommandResult {}
    write_file("drive/docs/draft.txt", "x".repeat(2000))
    main_host().edit_disk(disk => { disk.denied = ["drive/video"] })
    shown = screen(start_and_wait("drive --since a.json", "▲draft.txt"))
    expect shown.contains("+2.0 kB") and not shown.contains("▼")
    expect run_command("drive --since a.json --save b.json").exit_code == 2
  })
}
