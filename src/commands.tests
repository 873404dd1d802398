// Helpers for the tests that run the real main on a simulated machine.
import file_details
import system { FakeDisk }
import tasks
import unix { FileControl, FileInfo }
import extra/tui
import server/scenarios {
  CommandResult, HostProcess, becomes_true, main_host, read_file, run_command, start_command,
  write_file,
}
import ./listing { Listing, Row }
import ./samples { listing_of }

pub fn write_drive() {
  write_file("drive/docs/report.txt", "x".repeat(3000))
  write_file("drive/video/clip.mp4", "x".repeat(6000))
}

// What a scan finds after `write_drive`.
pub fn drive_rows() -> List<Row> { listing_of("docs/report.txt=3000 video/clip.mp4=6000").rows }

// A drive of one file, with its listing in mon.json.
pub fn write_monday() {
  write_file("drive/docs/a.txt", "x".repeat(3000))
  expect run_command("drive --save mon.json") == CommandResult {}
}

// A scan comes to live/a first, so `run_during` can hold it up there.
pub fn write_live() {
  write_file("live/a/empty", "")
  write_file("live/video/film", "x".repeat(5_000_000))
}

pub fn write_two_drives() {
  for drive in ["drive", "drive2"] {
    write_file("{drive}/film.mp4", "x".repeat(4000))
    write_file("{drive}/.snapshot/mon/film.mp4", "x".repeat(4000))
  }
}

pub fn saved_rows(file: Str) -> List<Row> {
  Listing.decode(read_file(file) else panic("{file} wasn't saved")).rows
}

pub const one_unknown = "treemap: couldn't read 1 item, saved as unknown\n"

pub fn make_link(target: Path, at: Path) {
  main_host().edit_disk(disk => with Fs, Disk, FileInfo, FileControl = edit disk {
    file_details.make_symlink(target, at) catch e { panic("{e}") }
  })
}

pub fn set_mode(path: Path, mode: Int) {
  main_host().edit_disk(disk => with Fs, Disk, FileInfo, FileControl = edit disk {
    file_details.chmod(path, mode) catch e { panic("{e}") }
  })
}

pub fn rename_on(edit disk: FakeDisk, from: Path, to: Path) {
  with Fs, Disk, FileInfo, FileControl = edit disk {
    expect Fs.rename(:path(from), :path(to)) is :done
  }
}

pub fn changes_tried() -> Int {
  var count = 0
  main_host().edit_disk(disk => { count = disk.changes_tried })
  count
}

pub fn all_paths() -> List<Text> {
  var paths = List<Text>()
  main_host().edit_disk(disk => { paths = disk.files.keys() + disk.folders.keys() })
  paths.sorted()
}

pub fn result_of(process: HostProcess) -> CommandResult {
  exit_code = process.wait_for_exit(1s) else panic("it didn't end")
  CommandResult { exit_code, stdout: process.stdout(), stderr: process.stderr() }
}

// Holds the command up in the folder `slow`, and makes the change meanwhile.
pub fn run_during(arguments: Str, slow: Str, change: fn(edit FakeDisk)) -> CommandResult {
  main_host().set_disk_fault(:stalled(slow))
  process = start_command(arguments)
  expect process.wait_for_exit(1s) is none
  main_host().edit_disk(disk => change(edit disk))
  main_host().set_disk_fault(:ok)
  result_of(process)
}

pub fn screen(process: HostProcess) -> Text {
  var pane = tui.Pane.new(80, 24, 0)
  _ = pane.push(process.terminal_output().bytes)
  pane.frame(0).text()
}

pub fn start_and_wait(arguments: Str, expected: Str) -> HostProcess {
  process = start_command(arguments, has_terminal: true)
  expect becomes_true(1s, () => screen(process).contains(expected))
  process
}

pub fn shown(arguments: Str) -> Text { screen(start_and_wait(arguments, "quit")) }

pub fn total_in(shown: Str) -> Str { shown.lines()[0].cut(' ').1?.trim() else panic("no total") }

// The arrows, Enter, Esc, Backspace, t, g and c.
pub const keys = ["\x1b[A", "\x1b[B", "\x1b[C", "\x1b[D", "\r", "\x1b", "\x7f", "t", "g", "c"]

pub fn press(process: HostProcess, typed: Str) -> Text {
  process.type_text(typed)
  _ = tasks.sleep(1s)
  screen(process)
}
