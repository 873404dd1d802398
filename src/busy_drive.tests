// These tests change a drive while the real main scans it, on a simulated machine.
import server/scenarios { CommandResult, main_host, run_command, write_file }
import ./commands { make_link, one_unknown, rename_on, run_during, shown, total_in, write_live }
import ./main

test "a folder that's renamed during a scan is unknown, and hasn't been removed" with scenarios {
  scenarios.run(main.main, autostart: false, () => {
    write_live()
    expect run_command("live --save mon.json") == CommandResult {}
    saved = run_during("live --save tue.json", "live/a", disk => {
      rename_on(edit disk, "live/video", "live/videos")
    })

    expect saved == CommandResult { stderr: one_unknown }
    expect run_command("tue.json --since mon.json --report")
      == CommandResult { stdout: "unknown\n" }

    main_host().edit_disk(disk => rename_on(edit disk, "live/videos", "live/video"))
    reported = run_during("live --since mon.json --report", "live/a", disk => {
      rename_on(edit disk, "live/video", "live/videos")
    })

    expect reported == CommandResult { stdout: "unknown\n" }
  })
}

test "a folder that's moved ahead of a scan is counted once" with scenarios {
  scenarios.run(main.main, autostart: false, () => {
    write_live()
    write_file("live/0/big", "x".repeat(7_000_000))
    main_host().edit_disk(disk => { disk.folders["live/z"] = true })
    expect run_command("live --save mon.json") == CommandResult {}
    saved = run_during("live --save tue.json", "live/a", disk => {
      rename_on(edit disk, "live/0", "live/z/0")
    })

    expect saved == CommandResult { stderr: one_unknown }
    map = shown("tue.json")
    expect total_in(map) == "≥12.0 MB" and map.contains("?0/")
    expect run_command("tue.json --since mon.json --report")
      == CommandResult { stdout: "grew\t7000000\tz/0/\tnew\nunknown\n" }
  })
}

test "files that come or go, new folders and skipped ones make nothing unknown" with scenarios {
  scenarios.run(main.main, autostart: false, () => {
    write_live()
    write_file("live/note", "")
    main_host().edit_disk(disk => { disk.folders["live/tmp"] = true })
    expect run_command("live --skip tmp --save mon.json") == CommandResult {}
    saved = run_during("live --skip tmp --save tue.json", "live/a", disk => {
      _ = disk.files.swap_remove("live/note")
      _ = disk.folders.swap_remove("live/tmp")
      disk.write_file("live/new_file", "")
      disk.folders["live/new_folder"] = true
    })

    expect saved == CommandResult {}
    expect run_command("tue.json --since mon.json --report") == CommandResult {}
  })
}

test "if PATH is a link that's repointed, the listing names the folder that was scanned"
    with scenarios {
  scenarios.run(main.main, autostart: false, () => {
    write_file("mon/a/empty", "")
    write_file("mon/film", "x".repeat(1000))
    write_file("tue/film", "x".repeat(5000))
    make_link("mon", "latest")
    make_link("tue", "next")
    saved = run_during("latest --save l.json", "mon/a", disk => {
      rename_on(edit disk, "next", "latest")
    })

    expect saved == CommandResult {}
    expect run_command("mon --since l.json --report") == CommandResult {}
    expect run_command("tue --since l.json --report") == CommandResult {
      stdout: "grew\t4000\t./\n",
      stderr: "treemap: The --since listing is of /here/mon\n",
    }

    expect shown("l.json").starts_with("/here/mon/ ")
  })
}
