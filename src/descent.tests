import io
import system { FakeDisk }

with Fs, Disk, FileInfo, FileControl = FakeDisk.new()

// Goes down a chain of folders until the first has been closed, and comes back to that.
fn down_and_back(top: io.Folder) -> Descent {
  Fs.write_file("top/a/x", "abc")
  Fs.write_file("top/a/{"d/".repeat(most_handles)}y", "")
  var descent = Descent.new(top.handle)
  _ = descent.enter("a")
  for _ in 0..most_handles { _ = descent.enter("d") }
  expect descent.handles.size == most_handles
  for _ in 0..most_handles { descent.leave() }
  expect descent.handles.is_empty()
  descent
}

test "a folder that was closed is found again, even if it has gained an item" {
  top = io.Folder.open_or_create("top")
  var descent = down_and_back(top)
  io.save("top/a/new", "")
  expect descent.metadata_of("x").size == 3
  expect descent.list().map(entry => entry.text()) == ["d", "new", "x"]
}

test "if a closed folder has been moved, nothing is said about what's in it" {
  top = io.Folder.open_or_create("top")
  var descent = down_and_back(top)
  io.rename("top/a", "top/b")
  if each(false, true) { Fs.write_file("top/a/x", "another") }
  expect descent.metadata_of("x") fails FsError.changed
  descent.leave()
  expect descent.metadata_of("b").kind is :folder
}

test "if too many files are open, it closes an outer folder and goes on" {
  Fs.write_file("top/a/b/c/x", "abc")
  top = io.Folder.open_to_read("top")
  var descent = Descent.new(top.handle)
  for name in ["a", "b"] { _ = descent.enter(name) }
  Disk.open.answer_next(:failed(:too_many))
  _ = descent.enter("c")
  expect descent.metadata_of("x").size == 3 and descent.handles.size == 2
}

test "a name that the disk gives twice is listed once" {
  top = io.Folder.open_or_create("top")
  entry = Entry { name: "a".bytes, kind: :file }
  for batch in [[entry], [entry], List<Entry>()] { FileInfo.read_names.answer_next(:ok(batch)) }
  var descent = Descent.new(top.handle)
  expect descent.list().size == 1
}
