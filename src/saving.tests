// Most of these tests of --save run the real main on a simulated machine.
import file_details
import random
import system { FakeDisk }
import server/scenarios {
  CommandResult, check_all_or_nothing, main_host, read_file, read_file_bytes, run_command,
  start_command, write_file,
}
import ./commands {
  all_paths, changes_tried, drive_rows, make_link, one_unknown, result_of, run_during, saved_rows,
  set_mode, write_drive, write_live, write_monday, write_two_drives,
}
import ./main
import ./samples { listing_of, other_files, pretty }

const most_disk_calls = 60

fn last_listing() -> Listing { listing_of("old=1") }

fn refusal(file: Str) -> CommandResult {
  CommandResult {
    exit_code: 1,
    stderr: "treemap: won't replace {file} because it isn't a listing\n",
  }
}

// What's saved

test "--save writes a listing, and needs no terminal" with scenarios {
  scenarios.run(main.main, autostart: false, () => {
    write_drive()
    expect run_command("drive --save a.json") == CommandResult {}
    expect saved_rows("a.json") == drive_rows()
  })
}

test "--save says when something couldn't be read" with scenarios {
  scenarios.run(main.main, autostart: false, () => {
    write_drive()
    main_host().edit_disk(disk => { disk.denied = ["drive/video"] })
    expect run_command("drive --save a.json") == CommandResult { stderr: one_unknown }
    expect saved_rows("a.json") == listing_of("docs/report.txt=3000 video?").rows
  })
}

test "--save can't copy a listing, and leaves nothing behind" with scenarios {
  scenarios.run(main.main, autostart: false, () => {
    write_monday()
    before = all_paths()
    expect run_command("mon.json --save copy.json") == CommandResult {
      exit_code: 1,
      stderr: "treemap: can't scan \"mon.json\": it isn't a folder\n",
    }

    expect all_paths() == before
  })
}

// What may be replaced

test "--save writes a file that's missing, empty or any listing, even a damaged one"
    with scenarios {
  name = each("a.json", "link.json")
  scenarios.run(main.main, autostart: false, () => {
    write_drive()
    make_link("a.json", "link.json")
    another = listing_of(samples.many_files(100, 5)).encode()
    half = another[..another.size / 2]
    files: List<Text?> = [none, "", another, half, half + "\x00".repeat(99), pretty]
    for file in files {
      if file is some(contents) { write_file("a.json", contents) }
      expect run_command("drive --save {name}") == CommandResult {}
      expect saved_rows("a.json") == drive_rows()
    }
  })
}

test "--save leaves a document as it was, and nothing beside it" with scenarios {
  scenarios.run(main.main, autostart: false, () => {
    var rng = random.new(1)
    budget = rng.bytes(5000)
    write_file("drive/docs/budget.xlsx", budget)
    before = changes_tried()
    expect run_command("drive --save drive/docs/budget.xlsx") == refusal("drive/docs/budget.xlsx")
    expect read_file_bytes("drive/docs/budget.xlsx") == budget and changes_tried() == before
  })
}

test "--save leaves another program's JSON, and a link to it" with scenarios {
  scenarios.run(main.main, autostart: false, () => {
    write_drive()
    write_file("package.json", `{"name":"app"}`)
    make_link("package.json", "link.json")
    before = changes_tried()
    for file in ["package.json", "link.json"] {
      expect run_command("drive --save {file}") == refusal(file)
      expect read_file("package.json") == `{"name":"app"}` and changes_tried() == before
    }
  })
}

// The file may have come during the scan, so this starts when that has finished.
test "no save changes a file that isn't a listing, by any of its names" (first: u8, rest: List<u8>)
    with Fs, Disk, FileInfo, FileControl = FakeDisk.new() {
  file_details.make_symlink("mine", "link")
  names: List<Path> = ["mine", "link"]
  for contents in [concat([[first], rest])] + other_files.map(text => copy text.bytes) {
    Fs.write_file("mine", contents)
    before = Fs.changes_tried
    for name in names {
      expect save_listing(listing_of("a=1"), name) fails Failure { .. }
    }

    expect io.read("mine") == contents and Fs.changes_tried == before
  }
}

test "--save refuses a file before it scans, and says why if it can't read it" with scenarios {
  scenarios.run(main.main, autostart: false, () => {
    write_file("notes.txt", "mine")
    expect run_command("gone --save notes.txt") == refusal("notes.txt")

    write_file("a.json", last_listing().encode())
    set_mode("a.json", 0o200)
    expect run_command("gone --save a.json") == CommandResult {
      exit_code: 1,
      stderr: "treemap: won't replace a file that it can't read: \"a.json\": access is denied\n",
    }
  })
}

// What's found out before the scan

test "a save that can't succeed says why before it scans, and leaves nothing" with scenarios {
  (file, reason) = each(
    ("nodir/x.json", "no such file or folder"),
    ("drive2", "it's a folder"),
    ("locked/x.json", "access is denied"),
  )

  scenarios.run(main.main, autostart: false, () => {
    write_two_drives()
    write_file("locked/other", "")
    set_mode("locked", 0o555)
    before = all_paths()

    // A scan would never end.
    scenarios.set_disk_fault(:stalled("drive"), optional: true)
    expect result_of(start_command("drive --save {file}"))
      == CommandResult { exit_code: 1, stderr: "treemap: can't save \"{file}\": {reason}\n" }
    expect all_paths() == before
  })
}

// Whatever is at the path, the save itself says what's right.
test "a save gets as far as scanning just if it could be written"
    with Fs, Disk, FileInfo, FileControl = FakeDisk.new() {
  Fs.write_file("drive/a", "abc")
  Fs.write_file("out/listing", last_listing().encode())
  Fs.write_file("out/read_only", last_listing().encode())
  Fs.write_file("/dev/printer", "")
  io.make_folders("out/folder")
  file_details.chmod("out/read_only", 0o444)
  file_details.make_pipe("out/pipe", 0o644)
  file_details.make_symlink("../elsewhere", "out/link")
  file_details.chmod("out", each(0o755, 0o555, 0o333, 0))
  targets: List<Path> = [
    "out/new", "out/new/", "out/listing", "out/read_only", "out/folder", "out/pipe", "out/link",
    "out/nodir/new", "out/listing/new", "/dev/null", "/dev/printer", "/dev/new", "/dev/nodir/new",
  ]

  target = targets[each(0..targets.size)]
  file_details.make_symlink(target, "alias")
  file: Path = if each(false, true) { "alias" } else { target }
  before = Fs.files.keys()
  is_saved = {
    scan_and_save("drive", Set(), file)
    true
  } catch _ {
    false
  }

  if is_saved { return }
  expect FileInfo.read_names never called
  expect Fs.files.keys() == before
  expect io.save(file, "abc") fails _
}

test "a disk that's full before the scan doesn't stop a save, if it has room by the end"
    with scenarios {
  scenarios.run(main.main, autostart: false, () => {
    write_live()
    main_host().edit_disk(disk => { disk.free_bytes = 0 })
    saved = run_during("live --save a.json", "live/a", disk => { disk.free_bytes = 1_000_000 })
    expect saved == CommandResult {} and saved_rows("a.json").size == 4
  })
}

// What a failure leaves

test "the last listing survives a failed scan and a full disk" with scenarios {
  scenarios.run(main.main, autostart: false, () => {
    write_drive()
    write_file("a.json", last_listing().encode())
    expect run_command("gone --save a.json") == CommandResult {
      exit_code: 1,
      stderr: "treemap: can't scan \"gone\": no such file or folder\n",
    }

    main_host().edit_disk(disk => { disk.free_bytes = 0 })
    full = run_command("drive --save a.json")
    expect full.exit_code == 1 and full.stderr.contains("can't save")
    expect read_file("a.json") == last_listing().encode()
  })
}

// A few sparse files can add up to this much.
test "the last listing survives a scan that's too large to be opened again"
    with Fs, Disk, FileInfo, FileControl = FakeDisk.new() {
  Fs.write_file("a.json", last_listing().encode())
  expect save_listing(listing_of("a={Int.max_value()} b=1"), "a.json") fails Failure { .. }
  expect io.read_text("a.json") == last_listing().encode()
  save_listing(listing_of("a={Int.max_value()} b=0"), "a.json")
  expect opening.snapshot_of(listing_file.load("a.json")).top.bytes == Int.max_value()
}

test "--save replaces the last listing whole or not at all, whenever it's stopped" with scenarios {
  scenarios.run(main.main, autostart: false, () => {
    write_drive()
    write_file("a.json", last_listing().encode())

    // A failed read rightly gives another listing, with an unknown item. The next test has those.
    check_all_or_nothing("drive --save a.json", except: [:error])
  })
}

test "whichever disk call fails, a whole listing is left, and --save says which" with scenarios {
  calls_before = each(0..=most_disk_calls)
  scenarios.run(main.main, autostart: false, () => {
    write_drive()
    earlier = last_listing()
    everything = drive_rows()
    write_file("a.json", earlier.encode())
    main_host().edit_disk(disk => { disk.failing_calls = [calls_before] })
    result = run_command("drive --save a.json")
    main_host().edit_disk(disk => {
      // The last case lets every call through, so none is left untried.
      expect calls_before < most_disk_calls or not disk.failing_calls.is_empty()
      disk.failing_calls = []
    })

    rows = saved_rows("a.json")
    if result.stderr.starts_with("treemap: can't scan")
        or result.stderr.starts_with("treemap: won't replace a file that it can't read") {
      expect result.exit_code == 1 and rows == earlier.rows
    } else if result.stderr.starts_with("treemap: can't save") {
      // If it's the sync after the rename that fails, the new one is already in place.
      expect result.exit_code == 1 and (rows == earlier.rows or rows == everything)
    } else if rows == everything {
      expect result == CommandResult {}
    } else {
      expect result == CommandResult { stderr: one_unknown }
      expect rows.count(row => row.found is :unreadable | :unmeasured) == 1
    }
  })
}
