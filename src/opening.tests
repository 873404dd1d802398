// These tests of opening folders and listings run the real main on a simulated machine.
import server/scenarios { CommandResult, run_command, write_file }
import ./commands { screen, start_and_wait, write_drive }
import ./main
import ./samples { listing_of, other_files, pretty }

test "a saved listing shows the same map as its folder" with scenarios {
  scenarios.run(main.main, autostart: false, () => {
    write_drive()
    expect run_command("drive --save a.json") == CommandResult {}
    scanned = screen(start_and_wait("drive", "clip.mp4"))
    expect screen(start_and_wait("a.json", "clip.mp4")) == scanned
  })
}

test "a listing opens the same if it's indented and has its rows first" with scenarios {
  arguments = each("", "drive --since ")
  scenarios.run(main.main, autostart: false, () => {
    write_drive()
    write_file("pretty.json", pretty)
    write_file("plain.json", Listing.decode(pretty).encode())
    plain = screen(start_and_wait("{arguments}plain.json", "quit"))
    expect screen(start_and_wait("{arguments}pretty.json", "quit")) == plain
  })
}

test "what isn't a whole listing is refused, with the reason" with scenarios {
  scenarios.run(main.main, autostart: false, () => {
    write_file("cut.json", listing_of("a=1 b=2").encode().trim_suffix("]}"))
    write_file("twice.json", listing_of("a=1 b=2 a=1").encode())
    write_file("huge.json", listing_of("a={Int.max_value()} b=1").encode())
    for (file, reason) in [
      ("cut.json", "isn't a saved listing, or is damaged"),
      ("twice.json", "in one folder twice"),
      ("huge.json", "adds up to more than"),
      ("gone.json", "no such file or folder"),
    ] {
      result = run_command(file, has_terminal: true)
      expect result.exit_code == 1 and (result.stdout + result.stderr).contains(reason)
    }
  })
}

test "what isn't a listing is named, as PATH and after --since" with scenarios {
  arguments = each("mine", "drive --since mine")
  scenarios.run(main.main, autostart: false, () => {
    write_drive()
    for contents in other_files[..] + [""] {
      write_file("mine", contents)
      result = run_command(arguments, has_terminal: true)
      expect result.exit_code == 1
      expect (result.stdout + result.stderr).contains(`"mine" isn't a listing`)
    }
  })
}

test "the older listing is checked before the scan, even inside a skipped folder" with scenarios {
  scenarios.run(main.main, autostart: false, () => {
    write_file("notes.txt", "mine")
    write_file("twice.json", listing_of("it/a=1 it/b=2 it/a=1").encode())
    for (options, reason) in [
      ("--since notes.txt", `"notes.txt" isn't a listing`),
      ("--skip it --since twice.json", "a is in one folder twice"),
    ] {
      result = run_command("gone {options} --report")
      expect result.exit_code == 1 and result.stdout == ""
      expect result.stderr.contains(reason) and not result.stderr.contains("gone")
    }
  })
}
