import file_details
import system { FakeDisk }
import ./samples { listing_of }

with Fs, Disk, FileInfo, FileControl = FakeDisk.new()

fn write_files(paths: [Str]) {
  for path in paths { Fs.write_file("top/{path}", "abc") }
}

fn rows() -> List<Row> {
  scan("top", _ => {}).rows
}

test "a scan lists each folder and then what's in it" {
  write_files(["b/x", "b/y/z", "a", ".hidden"])
  io.make_folders("top/empty")
  expect rows() == listing_of(".hidden=3 a=3 b/x=3 b/y/z=3 empty/").rows
  expect scan("top", _ => {}).folder == "/here/top"
}

test "what can't be read is marked, and the scan goes on" {
  write_files(["closed/x", "names_only/d/x", "names_only/x", "open/x", "refused/x"])
  file_details.chmod("top/closed", 0)
  file_details.chmod("top/names_only", 0o400)
  Fs.denied = ["top/refused"]
  expect rows() == listing_of("closed? names_only/d? names_only/x? open/x=3 refused?").rows
}

test "an unreadable folder isn't mistaken for an earlier one with its name" {
  write_files(["a/same/x", "b/same/x"])
  Fs.denied = ["top/b/same"]
  expect rows() == listing_of("a/same/x=3 b/same?").rows
}

test "a link isn't followed, unless it's the folder to scan" {
  write_files(["a/x"])
  file_details.make_symlink("a", "top/link")
  file_details.make_symlink("top", "alias")
  expect rows() == listing_of("a/x=3 link=1").rows
  expect scan("alias", _ => {}).rows == rows()
}

test "names that aren't UTF-8 stay apart" {
  write_files([system.decode_file_name([0xfe]), system.decode_file_name([0xff])])
  expect Listing.decode(scan("top", _ => {}).encode()).to_tree().files == 2
}

test "a scan fails if the folder itself can't be read" {
  write_files(["a"])
  expect scan("missing", _ => {}) fails io.Error { reason: :missing, .. }
  file_details.chmod("top", 0)
  expect rows() fails io.Error { reason: :denied, .. }
}

test "whichever call fails, a total that's too low is never passed off as complete" {
  write_files(["a/b/x", "a/y", "c/z", "d"])
  Fs.failing_calls = [each(0..40)]
  top = scan("top", _ => {}) catch _ { return }
  expect top.to_tree().bytes == 12 or not top.to_tree().is_complete
}
