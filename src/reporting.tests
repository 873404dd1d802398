// These tests of --report and of the warnings run the real main on a simulated machine.
import server/scenarios { CommandResult, main_host, read_file, run_command, write_file }
import ./commands { changes_tried, press, screen, start_and_wait, write_drive, write_two_drives }
import ./listing { Listing }
import ./main
import ./samples { listing_of }

const is_newer = "The --since listing is the newer of the two"
const is_of_drive = "The --since listing is of /here/drive"
const skipped_snapshot = "The --since listing skipped .snapshot"

fn unknown_with(warnings: [Str]) -> CommandResult {
  CommandResult { stdout: "unknown\n", stderr: warnings.map(text => "treemap: {text}\n").join("") }
}

// The report

test "--report needs --since, and a listing after it" with scenarios {
  scenarios.run(main.main, autostart: false, () => {
    write_drive()
    for arguments in ["", "--save a.json", "--since b.json --save a.json"] {
      result = run_command("drive --report {arguments}".trim())
      expect result.exit_code == 2 and result.stdout == "" and result.stderr.contains("--since")
    }

    missing = run_command("drive --since a.json --report")
    expect missing.exit_code == 1 and missing.stdout == "" and read_file("a.json") is none
  })
}

test "--report prints nothing for no change, and one line for a name with a newline"
    with scenarios {
  scenarios.run(main.main, autostart: false, () => {
    write_drive()
    expect run_command("drive --save a.json") == CommandResult {}
    expect run_command("a.json --since a.json --report") == CommandResult {}
    write_file("drive/two\nlines/f", "x".repeat(10))
    expect run_command("drive --since a.json --report")
      == CommandResult { stdout: "grew\t10\ttwo\\nlines/\tnew\n" }
  })
}

test "--report needs no terminal, writes no file and blames nothing that it can't read"
    with scenarios {
  scenarios.run(main.main, autostart: false, () => {
    write_file("drive/hr/pay.xls", "x".repeat(800))
    write_file("drive/pub/pay.xls", "x".repeat(800))
    expect run_command("drive --save old.json") == CommandResult {}
    older = Listing.decode(read_file("old.json") else panic("it was saved"))
    rows = listing_of("hr/pay.xls=800 pub/x.log=300 t.tmp=200").rows
    write_file("old.json", Listing { ..older, rows }.encode())
    main_host().edit_disk(disk => { disk.denied = ["drive/hr"] })
    before = changes_tried()
    expect run_command("drive --since old.json --report")
      == CommandResult { stdout: "grew\t500\tpub/\nshrank\t200\telsewhere\nunknown\n" }
    expect changes_tried() == before
  })
}

// The warnings

test "--report warns of a mismatched listing on standard error" with scenarios {
  scenarios.run(main.main, autostart: false, () => {
    write_file("new.json", listing_of("a=3").encode())
    write_file("old.json", Listing { ..listing_of("a=1"), folder: "/x\ny" }.encode())
    expect run_command("new.json --since old.json --report") == CommandResult {
      stdout: "grew\t2\t./\n",
      stderr: "treemap: The --since listing is of /x\\ny\n",
    }
  })
}

test "a listing of another path that skipped a folder gets both warnings" with scenarios {
  scenarios.run(main.main, autostart: false, () => {
    write_two_drives()
    expect run_command("drive --skip .snapshot --save mon.json") == CommandResult {}
    expect run_command("drive2 --since mon.json --report")
      == unknown_with([is_of_drive, skipped_snapshot])

    process = start_and_wait("drive2 --since mon.json", "quit")
    map = press(process, "t\x1b[D")
    expect map.contains(is_of_drive) and map.contains(skipped_snapshot)
    expect map.contains("\n.snapshot/  4,000 bytes") and not map.contains("read")
  })
}

test "one that's also the newer gets three" with scenarios {
  scenarios.run(main.main, autostart: false, () => {
    write_two_drives()
    expect run_command("drive2 --save early.json") == CommandResult {}
    expect run_command("drive --skip .snapshot --save late.json") == CommandResult {}
    expect run_command("early.json --since late.json --report")
      == unknown_with([is_newer, is_of_drive, skipped_snapshot])
  })
}

test "just the warnings that apply are given, in the report, on the map and on the list"
    with scenarios {
  applies = [each(false, true), each(false, true), each(false, true)]
  scenarios.run(main.main, autostart: false, () => {
    now = Listing { ..listing_of("a=1 .snapshot/a=1"), folder: "/here/drive2" }
    older = Listing {
      scanned: now.scanned + if applies[0] { 1s } else { 0s },
      folder: if applies[1] { "/here/drive" } else { now.folder },
      rows: if applies[2] { listing_of("a=1 .snapshot!").rows } else { now.rows },
    }

    write_file("new.json", now.encode())
    write_file("old.json", older.encode())
    reported = run_command("new.json --since old.json --report").stderr
    process = start_and_wait("new.json --since old.json", "quit")
    for output in [reported, screen(process), press(process, "c")] {
      expect [is_newer, is_of_drive, skipped_snapshot].map(text => output.contains(text)) == applies
    }
  })
}
