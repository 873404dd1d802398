// These tests run the real main on a simulated drive that it can't wholly read.
import server/scenarios { CommandResult, main_host, run_command, write_file }
import ./commands { press, screen, set_mode, shown, start_and_wait, write_drive }
import ./main

// What's in rx can be listed but not measured, once `lock_rx` has been called.
fn write_rx() {
  write_file("drive/ok.txt", "x".repeat(4000))
  write_file("drive/rx/report.pdf", "x".repeat(4000))
  write_file("drive/rx/sub/a", "x")
}

fn lock_rx() { set_mode("drive/rx", 0o444) }

test "--since shows what grew, and not what can no longer be read" with scenarios {
  scenarios.run(main.main, autostart: false, () => {
    write_drive()
    expect run_command("drive --save a.json") == CommandResult {}
    write_file("drive/docs/draft.txt", "x".repeat(2000))
    main_host().edit_disk(disk => { disk.denied = ["drive/video"] })
    shown = screen(start_and_wait("drive --since a.json", "▲draft.txt"))
    expect shown.contains("+2.0 kB") and not shown.contains("▼")
    expect run_command("drive --since a.json --save b.json").exit_code == 2
  })
}

test "a file that can't be measured has no slash, in a scan and in its listing" with scenarios {
  path = each("drive", "a.json")
  scenarios.run(main.main, autostart: false, () => {
    write_rx()
    lock_rx()
    expect run_command("drive --save a.json")
      == CommandResult { stderr: "treemap: couldn't read 2 items, saved as unknown\n" }
    process = start_and_wait(path, "quit")
    expect screen(process).lines()[0].ends_with("≥4.0 kB")
    inside = press(process, "\x1b[C\r")
    expect inside.contains("?report.pdf═") and inside.contains("?sub/")
    expect inside.contains("\nreport.pdf  size unknown: it couldn't be read")
  })
}

test "a file that can no longer be measured hasn't shrunk, and nor has its folder" with scenarios {
  path = each("drive", "new.json")
  scenarios.run(main.main, autostart: false, () => {
    write_rx()
    expect run_command("drive --save old.json") == CommandResult {}
    lock_rx()
    expect run_command("drive --save new.json").exit_code == 0
    process = start_and_wait("{path} --since old.json", "quit")
    top = screen(process)
    inside = press(process, "\x1b[C\r")
    expect top.contains("?") and not top.contains("▼") and not inside.contains("▼")
    expect inside.contains("?report.pdf") and inside.contains("UTC unknown")
    expect press(process, "t").contains("\nrx/  0 bytes in 0 files, plus what couldn't be read")
    expect screen(process).contains("UTC unknown")
  })
}
