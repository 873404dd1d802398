// These tests run the real main on a simulated machine.
import server/scenarios {
  CommandResult, becomes_true, main_host, read_file, run_command, start_command, write_file,
}
import ./commands {
  changes_tried, keys, make_link, one_unknown, press, rename_on, run_during, screen, set_mode,
  shown, start_and_wait, total_in, write_drive, write_live, write_two_drives,
}
import ./listing { Listing }
import ./samples { listing_of }

test "looking at a folder and a listing tries no change to the disk" with scenarios {
  scenarios.run(main, autostart: false, () => {
    write_drive()
    expect run_command("drive --save a.json") == CommandResult {}
    before = changes_tried()
    process = start_and_wait("drive --since a.json", "quit")
    process.type_text("\r\r\x7f\x1b[Ctgq")
    expect process.wait_for_exit(1s) == 0 and before > 0 and changes_tried() == before
  })
}

test "q quits, and Ctrl-C isn't a success" with scenarios {
  scenarios.run(main, autostart: false, () => {
    write_drive()
    for (key, exit_code) in [("q", 0), ("\x03", 130)] {
      process = start_and_wait("drive", "quit")
      process.type_text(key)
      expect process.wait_for_exit(1s) == exit_code
    }
  })
}

test "a key that comes straight after Esc isn't lost" with scenarios {
  scenarios.run(main, autostart: false, () => {
    write_drive()
    process = start_and_wait("drive", "quit")
    process.type_text("\x1bq")
    expect process.wait_for_exit(1s) == 0
  })
}

test "two keys do the same whether they come together or apart" with scenarios {
  first = keys[each(0..keys.size)]
  second = keys[each(0..keys.size)]
  scenarios.run(main, autostart: false, () => {
    write_file("old.json", listing_of("x=50 y=40 z=30").encode())
    write_file(
      "new.json",
      listing_of("home/docs/a=30 home/docs/b=20 home/c=9 x=50 y=40 z=30").encode(),
    )

    // Both runs start in docs/.
    together = press(start_and_wait("new.json --since old.json", "quit"), first + second)
    process = start_and_wait("new.json --since old.json", "quit")
    _ = press(process, first)
    expect press(process, second) == together
  })
}

test "the list takes keys that come together, writes no file, and q quits from it" with scenarios {
  scenarios.run(main, autostart: false, () => {
    write_file("old.json", listing_of("").encode())
    write_file("new.json", listing_of("a/x=30 b/y=20 c/z=9").encode())
    before = changes_tried()
    process = start_and_wait("new.json --since old.json", "c changes")
    expect press(process, "c\x1b[B\r").starts_with("/drive/b/ ")
    expect press(process, "c\x1b[B\x1bc\r").starts_with("/drive/c/ ")
    process.type_text("cq")
    expect process.wait_for_exit(1s) == 0 and changes_tried() == before
  })
}

test "after the terminal is made wider, the header has the whole path" with scenarios {
  scenarios.run(main, autostart: false, () => {
    write_file("a.json", listing_of("the_first_long_name/the_second_long_name/third/a=1").encode())
    process = start_and_wait("a.json", "quit")
    process.resize(40, 24)
    process.type_text("\r\r\r")
    expect becomes_true(1s, () => screen(process).starts_with("…/the_second_long_name/third/"))
    process.resize(80, 24)
    expect becomes_true(1s, () => screen(process).starts_with("/drive/the_first_long_name/"))
  })
}

test "the terminal is put back after SIGTERM" with scenarios {
  scenarios.run(main, autostart: false, () => {
    write_drive()
    process = start_and_wait("drive", "quit")
    process.signal(:term)
    expect process.wait_for_exit(1s) == 143 and not screen(process).contains("quit")
  })
}

test "it says so if there's no terminal" with scenarios {
  scenarios.run(main, autostart: false, () => {
    write_drive()
    result = run_command("drive")
    expect result.exit_code == 1 and result.stderr.contains("can't use the terminal")
  })
}

const needs_terminal = "can't use the terminal: the map needs one, though --save doesn't"

test "it says so too if its input is a pipe" with scenarios {
  scenarios.run(main, autostart: false, () => {
    write_drive()
    process = start_command("drive", piped_input: "".bytes, has_terminal: true)
    expect process.wait_for_exit(1s) == 1 and process.terminal_output().contains(needs_terminal)
  })
}

test "--since shows what grew, and not what can no longer be read" with scenarios {
  scenarios.run(main, autostart: false, () => {
    write_drive()
    expect run_command("drive --save a.json") == CommandResult {}
    write_file("drive/docs/draft.txt", "x".repeat(2000))
    main_host().edit_disk(disk => { disk.denied = ["drive/video"] })
    shown = screen(start_and_wait("drive --since a.json", "▲draft.txt"))
    expect shown.contains("+2.0 kB") and not shown.contains("▼")
    expect run_command("drive --since a.json --save b.json").exit_code == 2
  })
}

// What's in rx can be listed but not measured, once `lock_rx` has been called.
fn write_rx() {
  write_file("drive/ok.txt", "x".repeat(4000))
  write_file("drive/rx/report.pdf", "x".repeat(4000))
  write_file("drive/rx/sub/a", "x")
}

fn lock_rx() { set_mode("drive/rx", 0o444) }

test "a file that can't be measured has no slash, in a scan and in its listing" with scenarios {
  path = each("drive", "a.json")
  scenarios.run(main, autostart: false, () => {
    write_rx()
    lock_rx()
    expect run_command("drive --save a.json")
      == CommandResult { stderr: "treemap: couldn't read 2 items, saved as unknown\n" }
    process = start_and_wait(path, "quit")
    expect screen(process).lines()[0].ends_with("≥4.0 kB")
    inside = press(process, "\x1b[C\r")
    expect inside.contains("?report.pdf═") and inside.contains("?sub/")
    expect inside.contains("\nreport.pdf  size unknown: it couldn't be read")
  })
}

test "a file that can no longer be measured hasn't shrunk, and nor has its folder" with scenarios {
  path = each("drive", "new.json")
  scenarios.run(main, autostart: false, () => {
    write_rx()
    expect run_command("drive --save old.json") == CommandResult {}
    lock_rx()
    expect run_command("drive --save new.json").exit_code == 0
    process = start_and_wait("{path} --since old.json", "quit")
    top = screen(process)
    inside = press(process, "\x1b[C\r")
    expect top.contains("?") and not top.contains("▼") and not inside.contains("▼")
    expect inside.contains("?report.pdf") and inside.contains("UTC unknown")
    expect press(process, "t").contains("\nrx/  0 bytes in 0 files, plus what couldn't be read")
    expect screen(process).contains("UTC unknown")
  })
}

test "--report needs no terminal, writes no file and blames nothing that it can't read"
    with scenarios {
  scenarios.run(main, autostart: false, () => {
    write_file("drive/hr/pay.xls", "x".repeat(800))
    write_file("drive/pub/pay.xls", "x".repeat(800))
    expect run_command("drive --save old.json") == CommandResult {}
    older = Listing.decode(read_file("old.json") else panic("it was saved"))
    rows = listing_of("hr/pay.xls=800 pub/x.log=300 t.tmp=200").rows
    write_file("old.json", Listing { ..older, rows }.encode())
    main_host().edit_disk(disk => { disk.denied = ["drive/hr"] })
    before = changes_tried()
    expect run_command("drive --since old.json --report")
      == CommandResult { stdout: "grew\t500\tpub/\nshrank\t200\telsewhere\nunknown\n" }
    expect changes_tried() == before
  })
}

test "--report prints nothing for no change, and one line for a name with a newline"
    with scenarios {
  scenarios.run(main, autostart: false, () => {
    write_drive()
    expect run_command("drive --save a.json") == CommandResult {}
    expect run_command("a.json --since a.json --report") == CommandResult {}
    write_file("drive/two\nlines/f", "x".repeat(10))
    expect run_command("drive --since a.json --report")
      == CommandResult { stdout: "grew\t10\ttwo\\nlines/\tnew\n" }
  })
}

test "--report needs --since, and a listing after it" with scenarios {
  scenarios.run(main, autostart: false, () => {
    write_drive()
    for arguments in ["", "--save a.json", "--since b.json --save a.json"] {
      result = run_command("drive --report {arguments}".trim())
      expect result.exit_code == 2 and result.stdout == "" and result.stderr.contains("--since")
    }

    missing = run_command("drive --since a.json --report")
    expect missing.exit_code == 1 and missing.stdout == "" and read_file("a.json") is none
  })
}

test "--report warns of a mismatched listing on standard error" with scenarios {
  scenarios.run(main, autostart: false, () => {
    write_file("new.json", listing_of("a=3").encode())
    write_file("old.json", Listing { ..listing_of("a=1"), folder: "/x\ny" }.encode())
    expect run_command("new.json --since old.json --report") == CommandResult {
      stdout: "grew\t2\t./\n",
      stderr: "treemap: The --since listing is of /x\\ny\n",
    }
  })
}

test "a folder that's renamed during a scan is unknown, and hasn't been removed" with scenarios {
  scenarios.run(main, autostart: false, () => {
    write_live()
    expect run_command("live --save mon.json") == CommandResult {}
    saved = run_during("live --save tue.json", "live/a", disk => {
      rename_on(edit disk, "live/video", "live/videos")
    })

    expect saved == CommandResult { stderr: one_unknown }
    expect run_command("tue.json --since mon.json --report")
      == CommandResult { stdout: "unknown\n" }

    main_host().edit_disk(disk => rename_on(edit disk, "live/videos", "live/video"))
    reported = run_during("live --since mon.json --report", "live/a", disk => {
      rename_on(edit disk, "live/video", "live/videos")
    })

    expect reported == CommandResult { stdout: "unknown\n" }
  })
}

test "a folder that's moved ahead of a scan is counted once" with scenarios {
  scenarios.run(main, autostart: false, () => {
    write_live()
    write_file("live/0/big", "x".repeat(7_000_000))
    main_host().edit_disk(disk => { disk.folders["live/z"] = true })
    expect run_command("live --save mon.json") == CommandResult {}
    saved = run_during("live --save tue.json", "live/a", disk => {
      rename_on(edit disk, "live/0", "live/z/0")
    })

    expect saved == CommandResult { stderr: one_unknown }
    map = shown("tue.json")
    expect total_in(map) == "≥12.0 MB" and map.contains("?0/")
    expect run_command("tue.json --since mon.json --report")
      == CommandResult { stdout: "grew\t7000000\tz/0/\tnew\nunknown\n" }
  })
}

test "files that come or go, new folders and skipped ones make nothing unknown" with scenarios {
  scenarios.run(main, autostart: false, () => {
    write_live()
    write_file("live/note", "")
    main_host().edit_disk(disk => { disk.folders["live/tmp"] = true })
    expect run_command("live --skip tmp --save mon.json") == CommandResult {}
    saved = run_during("live --skip tmp --save tue.json", "live/a", disk => {
      _ = disk.files.swap_remove("live/note")
      _ = disk.folders.swap_remove("live/tmp")
      disk.write_file("live/new_file", "")
      disk.folders["live/new_folder"] = true
    })

    expect saved == CommandResult {}
    expect run_command("tue.json --since mon.json --report") == CommandResult {}
  })
}

test "if PATH is a link that's repointed, the listing names the folder that was scanned"
    with scenarios {
  scenarios.run(main, autostart: false, () => {
    write_file("mon/a/empty", "")
    write_file("mon/film", "x".repeat(1000))
    write_file("tue/film", "x".repeat(5000))
    make_link("mon", "latest")
    make_link("tue", "next")
    saved = run_during("latest --save l.json", "mon/a", disk => {
      rename_on(edit disk, "next", "latest")
    })

    expect saved == CommandResult {}
    expect run_command("mon --since l.json --report") == CommandResult {}
    expect run_command("tue --since l.json --report") == CommandResult {
      stdout: "grew\t4000\t./\n",
      stderr: "treemap: The --since listing is of /here/mon\n",
    }

    expect shown("l.json").starts_with("/here/mon/ ")
  })
}

const is_newer = "The --since listing is the newer of the two"
const is_of_drive = "The --since listing is of /here/drive"
const skipped_snapshot = "The --since listing skipped .snapshot"

fn unknown_with(warnings: [Str]) -> CommandResult {
  CommandResult { stdout: "unknown\n", stderr: warnings.map(text => "treemap: {text}\n").join("") }
}

test "a listing of another path that skipped a folder gets both warnings" with scenarios {
  scenarios.run(main, autostart: false, () => {
    write_two_drives()
    expect run_command("drive --skip .snapshot --save mon.json") == CommandResult {}
    expect run_command("drive2 --since mon.json --report")
      == unknown_with([is_of_drive, skipped_snapshot])

    process = start_and_wait("drive2 --since mon.json", "quit")
    map = press(process, "t\x1b[D")
    expect map.contains(is_of_drive) and map.contains(skipped_snapshot)
    expect map.contains("\n.snapshot/  4,000 bytes") and not map.contains("read")
  })
}

test "one that's also the newer gets three" with scenarios {
  scenarios.run(main, autostart: false, () => {
    write_two_drives()
    expect run_command("drive2 --save early.json") == CommandResult {}
    expect run_command("drive --skip .snapshot --save late.json") == CommandResult {}
    expect run_command("early.json --since late.json --report")
      == unknown_with([is_newer, is_of_drive, skipped_snapshot])
  })
}

test "just the warnings that apply are given, in the report, on the map and on the list"
    with scenarios {
  applies = [each(false, true), each(false, true), each(false, true)]
  scenarios.run(main, autostart: false, () => {
    now = Listing { ..listing_of("a=1 .snapshot/a=1"), folder: "/here/drive2" }
    older = Listing {
      scanned: now.scanned + if applies[0] { 1s } else { 0s },
      folder: if applies[1] { "/here/drive" } else { now.folder },
      rows: if applies[2] { listing_of("a=1 .snapshot!").rows } else { now.rows },
    }

    write_file("new.json", now.encode())
    write_file("old.json", older.encode())
    reported = run_command("new.json --since old.json --report").stderr
    process = start_and_wait("new.json --since old.json", "quit")
    for output in [reported, screen(process), press(process, "c")] {
      expect [is_newer, is_of_drive, skipped_snapshot].map(text => output.contains(text)) == applies
    }
  })
}
