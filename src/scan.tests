import file_details
import random
import system { FakeDisk }
import unix
import ./growth
import ./labels
import ./samples { all_nodes, listing_of, paths_in, random_names, random_sketch }

with Fs, Disk, FileInfo, FileControl = FakeDisk.new()

fn write_files(paths: [Str]) {
  for path in paths { Fs.write_file("top/{path}", "abc") }
}

fn rows() -> List<Row> {
  scan("top", Set(), _ => {}).rows
}

test "a scan lists each folder and then what's in it" {
  write_files(["b/x", "b/y/z", "a", ".hidden"])
  io.make_folders("top/empty")
  expect rows() == listing_of(".hidden=3 a=3 b/x=3 b/y/z=3 empty/").rows
  expect scan("top", Set(), _ => {}).folder == "/here/top"
}

test "what can't be read is marked, and the scan goes on" {
  write_files(["closed/x", "names_only/d/x", "names_only/x", "open/x", "refused/x"])
  file_details.chmod("top/closed", 0)
  file_details.chmod("top/names_only", 0o400)
  Fs.denied = ["top/refused"]
  expect rows() == listing_of("closed? names_only/d? names_only/x=? open/x=3 refused?").rows
}

test "if the disk doesn't say what an item is, it's only taken for a folder once it's seen to be" {
  write_files(["closed/x", "file", "folder/x"])
  file_details.chmod("top/closed", 0)
  Fs.denied = ["top/file", "top/folder"]
  kinds: [(Str, system.FileKind); 3] = [
    ("closed", :unknown),
    ("file", :unknown),
    ("folder", :folder),
  ]
  entries = kinds.map(((name, kind)) => unix.Entry { name: name.bytes, kind })
  FileInfo.read_names.answer_next(:ok(entries))
  FileInfo.read_names.answer_next(:ok([]))
  expect rows() == listing_of("closed? file=? folder?").rows
}

test "an item that goes before it's examined is unknown, unless it was listed as a file" {
  io.make_folders("top")
  kinds: [system.FileKind; 3] = [:file, :folder, :unknown]
  entries = kinds.map(kind => unix.Entry { name: kind.name.bytes, kind })
  FileInfo.read_names.answer_next(:ok(entries))
  expect rows() == listing_of("folder? unknown=?").rows
}

test "an unreadable folder isn't mistaken for an earlier one with its name" {
  write_files(["a/same/x", "b/same/x"])
  Fs.denied = ["top/b/same"]
  expect rows() == listing_of("a/same/x=3 b/same?").rows
}

test "a link isn't followed, unless it's the folder to scan" {
  write_files(["a/x"])
  file_details.make_symlink("a", "top/link")
  file_details.make_symlink("top", "alias")
  expect rows() == listing_of("a/x=3 link=1").rows
  expect scan("alias", Set(), _ => {}).rows == rows()
}

test "names that aren't UTF-8 stay apart" {
  write_files([system.decode_file_name([0xfe]), system.decode_file_name([0xff])])
  expect Listing.decode(scan("top", Set(), _ => {}).encode()).to_tree().files == 2
}

test "a file that's removed during the scan is left out, and a folder that takes its place is read" {
  write_files(["a", "removed", "replaced"])
  scanned = scan("top", Set(), count => if count == 1 and Fs.files.has("top/removed") {
    io.remove("top/removed")
    io.remove("top/replaced")
    write_files(["replaced/x"])
  })

  expect scanned.rows == listing_of("a=3 replaced/x=3").rows
}

test "a scan fails if the folder itself can't be read" {
  write_files(["a"])
  expect scan("missing", Set(), _ => {}) fails io.Error { reason: :missing, .. }
  file_details.chmod("top", 0)
  expect rows() fails io.Error { reason: :denied, .. }
}

test "whichever call fails, a total that's too low is never passed off as complete" {
  write_files(["a/b/x", "a/y", "c/z", "d"])
  Fs.failing_calls = [each(0..40)]
  top = scan("top", Set(), _ => {}) catch _ { return }
  expect top.to_tree().bytes == 12 or not top.to_tree().is_complete
}

test "whichever call fails, nothing looks as if it has shrunk or grown" {
  write_files(["a/b/x", "a/y", "c/z", "d"])
  whole = scan("top", Set(), _ => {}).to_tree()
  calls_before = each(0..=60)
  Fs.failing_calls = [calls_before]
  scanned = scan("top", Set(), _ => {}) catch _ { return }

  // The last case lets every call through, so none is left untried.
  expect calls_before < 60 or not Fs.failing_calls.is_empty()
  for top in [growth.compare(scanned.to_tree(), whole), growth.compare(whole, scanned.to_tree())] {
    expect all_nodes(top).all(node => node.growth?.bytes == 0)
  }
}

test "a scan of any tree lists all that can be read, and marks the rest" (seed: u64) {
  var rng = random.new(seed), expected = List<Row>(), folders: List<Text> = ["top"]
  io.make_folders("top")
  for row in listing_of(random_sketch(edit rng, 4)).rows {
    if row.depth > folders.size { continue }  // It's in a folder that will be refused.
    folders.truncate(row.depth)
    path = "{folders.join("/")}/{row.name}"
    expected.push(row)
    if row.found is :file(bytes) {
      Fs.write_file(path, "x".repeat(bytes))
    } else if row.found is :unmeasured {
      Fs.write_file(path, "x")
      Fs.denied.push(path)
    } else {
      Fs.folders[path] = true
      if row.found is :folder { folders.push(row.name) } else { Fs.denied.push(path) }
    }
  }

  expect rows() == expected
}

fn expect_true_slashes(folder: tree.Node, path: Str) {
  for item in folder.children {
    inner = "{path}/{item.name}"
    expect labels.name_of(item.value) == item.name + if Fs.is_folder(inner) { "/" } else { "" }
    expect_true_slashes(item.value, inner)
  }
}

// Fills a folder with files, links and folders, some of which are closed or can only be listed.
fn fill_at_random(edit rng: random.Rng, folder: Path, levels: Size) {
  io.make_folders(folder)
  for name in ["a", "b", "c"] {
    path: Path = "{folder}/{name}"
    match rng.below(if levels > 1 { 4 } else { 2 }) {
      0 => io.save(path, "abc")
      1 => file_details.make_symlink("nowhere", path)
      else => {
        fill_at_random(edit rng, path, levels - 1)
        file_details.chmod(path, [0o700, 0o700, 0o400, 0][rng.below(4)])
      }
    }
  }
}

test "whatever can't be read, just the folders are labeled as folders" (seed: u64) {
  var rng = random.new(seed)
  fill_at_random(edit rng, "top", 3)
  Fs.failing_calls = [rng.below(60)]
  scanned = scan("top", Set(), _ => {}) catch _ { return }
  expect_true_slashes(Listing.decode(scanned.encode()).to_tree(), "top")
}

fn rows_skipping(names: [Text]) -> List<Row> {
  scan("top", Set.of(names), _ => {}).rows
}

test "folders are skipped by their whole name at any depth, and files, links and the top aren't" {
  write_files(["a/top/x", "a/z", "b/top", "c/Top/x", "c/to/x", "c/tops/x", "top/top/x", "z"])
  file_details.make_symlink("../a", "top/c/top")
  expect rows_skipping(["top", "t*"])
    == listing_of("a/top! a/z=3 b/top=3 c/Top/x=3 c/to/x=3 c/top=4 c/tops/x=3 top! z=3").rows
}

test "a folder that can't be read is skipped too, but not an item that may be a file" {
  write_files(["closed/it/x", "file/it", "names_only/it/x", "refused/it/x"])
  file_details.chmod("top/closed/it", 0)
  file_details.chmod("top/file", 0o400)
  file_details.chmod("top/names_only", 0o400)
  Fs.denied = ["top/refused/it"]
  expect rows_skipping(["it"]) == listing_of("closed/it! file/it=? names_only/it! refused/it!").rows
}

test "what's in a skipped folder is never listed or examined" {
  write_files(["a/it/inner/secret", "a/it/secret", "a/z"])
  expect rows_skipping(["it"]) == listing_of("a/it! a/z=3").rows

  var listed = List<unix.Entry>()
  for call in FileInfo.read_folder.calls {
    if call.result is some(:ok(entries)) { listed.extend(entries) }
  }

  for call in FileInfo.read_names.calls {
    if call.result is some(:ok(entries)) { listed.extend(entries) }
  }

  expect listed.map(entry => system.decode_file_name(entry.name)).sorted() == ["a", "it", "z"]

  // A folder that was entered is examined again at the end.
  expect FileInfo.stat.calls.size == listed.size + 1
}

test "whichever call fails, a skipped folder is neither entered nor unknown" {
  write_files(["a/it/x", "a/y", "it/x", "z"])
  calls_before = each(0..=40)
  Fs.failing_calls = [calls_before]
  scanned = rows_skipping(["it"]) catch _ { return }

  // The last case lets every call through, so none is left untried.
  expect calls_before < 40 or not Fs.failing_calls.is_empty()
  expect scanned.all(row => row.name != "x" and (row.name == "it") == (row.found is :skipped))
}

test "skipping in a scan is the same as skipping in its listing" (seed: u64) {
  var rng = random.new(seed)
  fill_at_random(edit rng, "top", 4)
  names = random_names(edit rng)
  expect scan("top", names, _ => {}).rows == skip.leave_out(scan("top", Set(), _ => {}), names).rows
}

fn is_below(path: Str, folder: Str) -> Bool { path.starts_with("{folder}/") }

fn on_disk(path: Str) -> Path { system.any_path(path) }

// No two files have the same name, so one that's counted twice shows.
fn fill_with_unique_files(edit rng: random.Rng, folder: Str, levels: Size) {
  Fs.write_file("{folder}/b{Fs.files.size}", "abc")
  for name in ["a", "b", "c"] {
    if levels > 0 and rng.chance(0.7) {
      fill_with_unique_files(edit rng, "{folder}/{name}", levels - 1)
    }
  }
}

// Moves or removes the folder, and may put something else in its place.
fn take_away(edit rng: random.Rng, folder: Str, destination: Str) {
  if rng.chance(0.2) {
    io.remove_tree(on_disk(folder))
    return
  }

  io.rename(on_disk(folder), on_disk("{destination}/{folder.replace("/", "-")}"))
  match rng.below(6) {
    0 => io.make_folders(on_disk(folder))
    1 => io.save(on_disk(folder), "abc")
    2 => file_details.make_symlink("nowhere", on_disk(folder))
    else => {}
  }
}

fn add_and_remove(edit rng: random.Rng, path: Str, found: Found) {
  if found is :file(_) {
    io.remove(on_disk(path))
    if rng.chance(0.5) { io.make_folders(on_disk(path)) }
  } else if rng.chance(0.5) {
    io.save(on_disk("{path}/{path.replace("/", "+")}"), "abc")
  } else {
    io.make_folders(on_disk("{path}/new"))
  }
}

test "whatever changes during a scan, just the subfolders that left around it are unknown" (
  seed: u64,
) {
  var rng = random.new(seed)
  fill_with_unique_files(edit rng, "top", 3)
  names = if rng.chance(0.3) { random_names(edit rng) } else { Set<Text>() }
  before = Map.of_pairs(paths_in(scan("top", names, _ => {}).rows, "top/"))
  paths = before.keys()

  // The changes come as the scan reaches this row, so it's inside each folder around that.
  moment = rng.below(paths.size)
  leaving = before.filter_map((path, found) => {
    is_watched = is_below(paths[moment], path.cut_last('/').0)
    if found is not :file(_) and is_watched and rng.chance(0.3) { copy path } else { none }
  })

  staying = paths.filter(path => not leaving.any(left => path == left or is_below(path, left)))
  destinations = ["top"] + staying.filter(path => before[path] is not :file(_))
  touched = staying.filter(_ => rng.chance(0.2))
  scanned = scan("top", names, count => if count == moment and not Fs.files.has("changed") {
    Fs.write_file("changed", "")
    for path in touched { add_and_remove(edit rng, path, before[path]) }
    for path in reverse leaving {
      take_away(edit rng, path, destinations[rng.below(destinations.size)])
    }
  })

  expect Fs.files.has("changed") and scanned.to_tree() succeeds
  after = Map.of_pairs(paths_in(scanned.rows, "top/"))
  for path, found in before {
    if leaving.any(left => is_below(path, left)) {
      expect not after.has(path)
    } else if leaving.has(path) and found is :folder {
      expect after.get(path) == :unreadable
    } else if not (touched.has(path) and found is :file(_)) {
      expect after.get(path) == found
    }
  }

  expect after.all((path, found) => not found.is_unknown() or leaving.has(path))
  files = scanned.rows.filter(row => row.found is :file(_) and row.name.size > 1)
  expect Set.of(files.map(row => copy row.name)).size == files.size
}

// Makes each change as the scan is about to add the row with that number.
fn rows_despite(moments: [Size], change: fn(Size) fails io.Error) -> List<Row> {
  var done = 0
  scan("top", Set(), count => if moments.get(done) == count {
    change(done) catch e { panic("{e}") }
    done += 1
  }).rows
}

test "a folder that's seen ahead of the scan and then put back is counted once" {
  write_files(["a/x", "b/y", "c/z", "d"])
  listed = rows_despite([2, 8], step => {
    if step == 0 { io.rename("top/a", "top/c/a") } else { io.rename("top/c/a", "top/a") }
  })

  expect listed == listing_of("a? b/y=3 c/a/x=3 c/z=3 d=3").rows
}

test "a folder that's away when its turn comes is unknown, though it's put back" {
  write_files(["a", "b/x", "c"])
  has_stand_in = each(false, true)
  listed = rows_despite([0, 2], step => if step == 0 {
    io.rename("top/b", "away")
    if has_stand_in { io.make_folders("top/b") }
  } else {
    io.remove("top/b")
    io.rename("away", "top/b")
  })

  expect listed == listing_of("a=3 b? c=3").rows
}

test "a folder that's removed and made again is unknown, though it has the old one's inode" {
  write_files(["a", "b/x"])
  listed = rows_despite([0], _ => {
    inode = io.stat("top/b")?.inode
    io.remove_tree("top/b")
    io.make_folders("top/b")
    made = io.stat("top/b") else panic("it was just made")
    expect made.inode == inode
    FileInfo.id_of.answer_next(:ok(unix.FileIdentity {
      mount: 1,
      created: made.modified.to_nanos(),
    }))
  })

  expect listed == listing_of("a=3 b?").rows
}

// Some network disks do this, and so does one that's mounted when it's first entered.
test "a folder whose inode changes hasn't left, if nothing changed around it" {
  write_files(["a/x"])
  metadata = file_details.metadata("top/a", false) else panic("it was just made")
  FileInfo.stat.answer_next(:ok(unix.Metadata { ..metadata, inode: 999 }))
  expect rows() == listing_of("a/x=3").rows
}

test "a folder with a very deep branch can gain a file, or lose a subfolder, like any other" {
  write_files(["p/a/{"d/".repeat(300)}x", "p/b/x", "p/c/x"])
  listed = rows_despite([302], _ => {
    io.save("top/p/note", "")
    io.rename("top/p/b", "away")
  })

  expect listed == listing_of("p/a/{"d/".repeat(300)}x=3 p/b? p/c/x=3").rows
}

test "a listing has the path that its folder has when the scan ends" {
  write_files(["a"])
  scanned = scan("top", Set(), _ => {
    io.rename("top", "moved")
    if each(false, true) { io.make_folders("top") }
  })

  expect scanned.folder == "/here/moved" and scanned.rows == listing_of("a=3").rows
}

test "a scan fails if the folder itself is removed meanwhile" {
  write_files(["a"])
  expect scan("top", Set(), _ => io.remove_tree("top")) fails io.Error { reason: :missing, .. }
}

test "if the system can't name an open folder, PATH is used, so long as it still leads there" {
  write_files(["a"])
  for _ in 0..2 { FileInfo.real_path_of.answer_next(:failed(:unsupported)) }
  expect scan("top", Set(), _ => {}).folder == "/here/top"
  expect scan("top", Set(), _ => {
    io.rename("top", "moved")
    io.make_folders("top")
  }) fails io.Error { reason: :changed, .. }
}
