// Most of these tests of --skip run the real main on a simulated machine.
import random
import system { FakeDisk }
import extra/term_ui as ui
import server/scenarios { CommandResult, main_host, read_file, run_command, write_file }
import ./app { App }
import ./commands {
  changes_tried, drive_rows, keys, press, rename_on, saved_rows, screen, set_mode, shown,
  start_and_wait, total_in, write_drive, write_monday,
}
import ./main
import ./opening
import ./samples { all_nodes, listing_of, random_names, random_sketch }
import ./skip
import ./view

fn write_snapshots() {
  write_file("drive/film.mp4", "x".repeat(4000))
  write_file("drive/docs/a.txt", "x".repeat(3000))
  write_file("drive/docs/.snapshot/a.txt", "x".repeat(2000))
  write_file("drive/.snapshot/mon/film.mp4", "x".repeat(4000))
}

fn grow_snapshots() {
  write_file("drive/docs/a.txt", "x".repeat(3600))
  write_file("drive/.snapshot/tue/film.mp4", "x".repeat(4000))
}

// Returns what --report does with two listings.
fn report_of(before: Str, now: Str, options: Str = "") -> CommandResult {
  write_file("old.json", listing_of(before).encode())
  write_file("new.json", listing_of(now).encode())
  run_command("new.json --since old.json --report {options}".trim())
}

// The command line

test "--skip takes several names, drops a final slash and matches exactly" with scenarios {
  scenarios.run(main.main, autostart: false, () => {
    write_snapshots()
    only_film = shown("drive --skip .snapshot/ --skip docs --skip nothing")
    expect total_in(only_film) == "4.0 kB" and only_film.contains("film.mp4")
    expect not only_film.contains("docs") and not only_film.contains("snapshot")
    for name in [".Snapshot", ".snap", ".snap*"] {
      other = shown("drive --skip {name}")
      expect total_in(other) == "13.0 kB" and other == shown("drive")
    }
  })
}

test "a name that starts with a dash is skipped by --skip=NAME" with scenarios {
  scenarios.run(main.main, autostart: false, () => {
    write_monday()
    write_file("drive/-old/x", "x".repeat(900))
    reporting = "drive --since mon.json --report"
    expect run_command(reporting) == CommandResult { stdout: "grew\t900\t-old/\tnew\n" }
    expect run_command("{reporting} --skip=-old") == CommandResult {}
    expect run_command("{reporting} --skip -old").exit_code == 2
  })
}

test "an empty name or a path after --skip is a wrong command line" with scenarios {
  name = each("''", "/", "//", "docs/.snapshot", "docs//", "/docs")
  scenarios.run(main.main, autostart: false, () => {
    write_snapshots()
    for more in ["", " --save new.json"] {
      result = run_command("drive --skip docs --skip {name}{more}")
      expect result.exit_code == 2 and result.stderr.contains("--skip")
      expect result.stderr.contains("takes a folder's name") and read_file("new.json") is none
    }
  })
}

test "--help describes --skip, with a nightly job" with scenarios {
  scenarios.run(main.main, autostart: false, () => {
    help = run_command("--help").stdout
    expect help.contains("--skip NAME") and help.contains("nightly job")
    expect help.contains("--skip .snapshot --save")
  })
}

// Skipping in a scan

test "a skipped folder has no rectangle, size or files, and leaves no doubt" with scenarios {
  scenarios.run(main.main, autostart: false, () => {
    write_snapshots()
    process = start_and_wait("drive --skip .snapshot", "quit")
    top = screen(process)
    expect total_in(top) == "7.0 kB" and not top.contains("≥") and not top.contains("?")
    expect top.contains("\nfilm.mp4  4,000 bytes") and not top.contains("snapshot")
    expect press(process, "\x1b[C").contains("\ndocs/  3,000 bytes in 1 file")
    expect total_in(shown("drive")) == "13.0 kB"
  })
}

test "--skip leaves a file with that name, and PATH itself" with scenarios {
  scenarios.run(main.main, autostart: false, () => {
    write_file("work/cache", "x".repeat(500))
    write_file("work/a/cache/x", "x".repeat(900))
    expect total_in(shown("work --skip cache")) == "500 B"
    inside = shown("work/a/cache --skip cache")
    expect total_in(inside) == "900 B" and inside.contains("\nx  900 bytes")
  })
}

test "a skipped folder that can't be read isn't unknown, though another still is" with scenarios {
  scenarios.run(main.main, autostart: false, () => {
    write_snapshots()
    write_file("drive/lost+found/x", "x")
    set_mode("drive/lost+found", 0)
    expect run_command("drive --skip lost+found --save mon.json") == CommandResult {}
    nightly = "drive --skip lost+found --since mon.json --report"
    expect run_command(nightly) == CommandResult {}
    write_file("drive/hr/x", "x")
    set_mode("drive/hr", 0)
    expect run_command(nightly) == CommandResult { stdout: "unknown\n" }
  })
}

// Skipping in a listing

test "a listing that's saved with --skip opens as its scan did, without the names" with scenarios {
  scenarios.run(main.main, autostart: false, () => {
    write_snapshots()
    expect run_command("drive --skip .snapshot --save mon.json") == CommandResult {}
    expect total_in(shown("mon.json")) == "7.0 kB"
    expect shown("mon.json") == shown("drive --skip .snapshot")
  })
}

test "a name that matches nothing leaves no trace in the listing" with scenarios {
  scenarios.run(main.main, autostart: false, () => {
    write_drive()
    expect run_command("drive --skip report.txt --skip drive --save a.json") == CommandResult {}
    expect saved_rows("a.json") == drive_rows()
  })
}

test "--skip leaves folders out of a listing, and doesn't change the file" with scenarios {
  scenarios.run(main.main, autostart: false, () => {
    write_snapshots()
    expect run_command("drive --save all.json") == CommandResult {}
    saved = read_file("all.json")
    before = changes_tried()
    expect shown("all.json --skip .snapshot") == shown("drive --skip .snapshot")
    expect total_in(shown("all.json --skip .snapshot")) == "7.0 kB"
    expect read_file("all.json") == saved and changes_tried() == before

    expect run_command("drive --skip .snapshot --save mon.json") == CommandResult {}
    expect total_in(shown("mon.json --skip docs")) == "4.0 kB"
  })
}

test "a listing that's damaged inside a skipped folder is still refused" with scenarios {
  scenarios.run(main.main, autostart: false, () => {
    write_file("twice.json", listing_of("it/a=1 it/b=2 it/a=1").encode())
    result = run_command("twice.json --skip it", has_terminal: true)
    expect result.exit_code == 1 and (result.stdout + result.stderr).contains("in one folder twice")
  })
}

// Comparing scans that skipped differently

test "what's skipped now is left out of the comparison, even if the older scan has it"
    with scenarios {
  older = each("mon.json", "all.json")
  now = each("drive --skip .snapshot", "tue.json", "tue-all.json --skip .snapshot")
  scenarios.run(main.main, autostart: false, () => {
    write_snapshots()
    expect run_command("drive --skip .snapshot --save mon.json") == CommandResult {}
    expect run_command("drive --save all.json") == CommandResult {}
    grow_snapshots()
    expect run_command("drive --skip .snapshot --save tue.json") == CommandResult {}
    expect run_command("drive --save tue-all.json") == CommandResult {}
    expect run_command("{now} --since {older} --report")
      == CommandResult { stdout: "grew\t600\tdocs/\n" }
    map = shown("{now} --since {older}")
    expect map.starts_with("/here/drive/docs/ ") and total_in(map) == "3.6 kB  +600 B"
  })
}

test "a skipped folder that has gone, come or was unreadable is no change" with scenarios {
  scenarios.run(main.main, autostart: false, () => {
    expect report_of("a=1 it/x=5", "a=1", "--skip it") == CommandResult {}
    expect report_of("a=1 it!", "a=1") == CommandResult {}
    expect report_of("a=1", "a=1 it!") == CommandResult {}
    expect report_of("a/it/x=5 b/", "a/ b/it!") == CommandResult {}
    expect report_of("a=1 it?", "a=1 it!") == CommandResult {}
  })
}

test "a name that matched nothing isn't kept, so its last folder is reported as removed"
    with scenarios {
  scenarios.run(main.main, autostart: false, () => {
    write_file("g/keep/a", "x".repeat(100))
    write_file("g/cache/x", "x".repeat(900))
    expect run_command("g --save mon.json") == CommandResult {}
    main_host().edit_disk(disk => rename_on(edit disk, "g/cache", "away"))
    expect run_command("g --skip cache --save tue.json") == CommandResult {}
    expect run_command("tue.json --since mon.json --report")
      == CommandResult { stdout: "shrank\t900\tcache/\tremoved\n" }
    expect run_command("tue.json --skip cache --since mon.json --report") == CommandResult {}
  })
}

test "a file with a skipped folder's name is compared as usual" with scenarios {
  scenarios.run(main.main, autostart: false, () => {
    expect report_of("it=5", "it!") == CommandResult { stdout: "shrank\t5\t./\n" }
    expect report_of("it!", "it=5") == CommandResult { stdout: "grew\t5\t./\n" }
  })
}

test "a folder that only the older scan skipped is shown, but hasn't grown" with scenarios {
  now = each("drive", "tue.json")
  scenarios.run(main.main, autostart: false, () => {
    write_snapshots()
    expect run_command("drive --skip .snapshot --save mon.json") == CommandResult {}
    grow_snapshots()
    expect run_command("drive --save tue.json") == CommandResult {}
    expect run_command("{now} --since mon.json --report") == CommandResult {
      stdout: "grew\t600\tdocs/\nunknown\n",
      stderr: "treemap: The --since listing skipped .snapshot\n",
    }

    process = start_and_wait("{now} --since mon.json", "The --since listing skipped .snapshot")
    expect screen(process).starts_with("/here/drive/docs/ ")
    top = press(process, "t")
    expect total_in(top) == "17.6 kB  +600 B?" and top.contains("?.snapshot/")
    expect not top.contains("≥") and not top.contains("▲.snapshot/")
  })
}

test "the warning names just the skipped folders that are shown now" with scenarios {
  scenarios.run(main.main, autostart: false, () => {
    for file in ["cache/x", "docs/cache/y", "old/q", "tmp/z"] {
      write_file("w/{file}", "x".repeat(100))
    }

    write_file("w/docs/a.txt", "x".repeat(3000))
    expect run_command("w --skip tmp --skip cache --skip old --save w.json") == CommandResult {}
    main_host().edit_disk(disk => {
      _ = disk.files.swap_remove("w/old/q")
      _ = disk.folders.swap_remove("w/old")
    })

    write_file("w/docs/a.txt", "x".repeat(3600))
    for (options, names) in [("", "cache, tmp"), (" --skip tmp", "cache")] {
      expect run_command("w --since w.json --report{options}") == CommandResult {
        stdout: "grew\t600\tdocs/\nunknown\n",
        stderr: "treemap: The --since listing skipped {names}\n",
      }
    }

    expect run_command("w --since w.json --report --skip tmp --skip cache")
      == CommandResult { stdout: "grew\t600\tdocs/\n" }
  })
}

test "whatever each scan skipped, a drive that stayed the same has no changes" (seed: u64)
    with Fs, Disk, FileInfo, FileControl = FakeDisk.new() {
  var rng = random.new(seed)
  whole = listing_of(random_sketch(edit rng, 4))
  now = skip.leave_out(whole, random_names(edit rng))
  Fs.write_file("new.json", now.encode())
  Fs.write_file("old.json", skip.leave_out(whole, random_names(edit rng)).encode())
  names = random_names(edit rng)
  comparison = opening.compare("new.json", names, "old.json")
  top = comparison.top.value
  expect all_nodes(top).all(node => node.growth?.bytes == 0)
  expect comparison.changes.lines.is_empty()

  // What the older scan skipped hides nothing, and makes no size doubtful.
  alone = skip.leave_out(now, names).to_tree()
  expect top.bytes == alone.bytes and top.files == alone.files
  expect top.is_complete == alone.is_complete
}

// The older scan skipped `it`, at some depth, and nothing was unreadable.
test "no screen says that something couldn't be read, if it was only skipped" (seed: u64)
    with Fs, Disk, FileInfo, FileControl = FakeDisk.new() {
  var rng = random.new(seed)
  folder = "a/".repeat(rng.below(3))
  Fs.write_file("old.json", listing_of("{folder}x={rng.below(9)} {folder}it!").encode())
  Fs.write_file("new.json", listing_of("{folder}x={rng.below(9)} {folder}it/x=5").encode())
  var app = App.comparing(opening.compare("new.json", Set(), "old.json"))
  var session = ui.Session.new((80, 24))
  for key in ["t", "c", "c"] + List.filled_by(8, _ => keys[rng.below(keys.size)]) {
    session.send_keys(key, uses_alt: false)
    expect not view.draw(edit session, edit app).text().contains("read")
  }
}
