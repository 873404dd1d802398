// Finds out whether a file could be saved, without saving it.
import io
import system
import unix { FileControl, FileInfo }

type GivenUp {}

// Fails if a save to this path would. It begins one and gives it up, which leaves the file as it
// was and nothing beside it.
pub fn rehearse_save(file: Path) {
  claim never uses files except [files.read, io.save_with, check_direct_write]
  claim before io.save_with(path, _, _) { path == file }

  io.save_with(file, _ => fail GivenUp {}) catch e {
    match e {
      GivenUp(_) => {}
      io.Error { reason: :invalid, .. } => check_direct_write(file)
      io.Error(error) => fail io.error(file, error.reason)
    }
  }
}

// `io.save` writes straight to what's in /dev, which `io.save_with` takes for an invalid path. Such
// a write can't be given up, so this only looks. A path that's really invalid comes here too.
fn check_direct_write(file: Path) {
  claim never uses files except [
    files.read,
    FileInfo.open_parent,
    FileControl.check_write_access_in,
  ]

  // What's already there, such as a terminal, passes unless it's a folder, as /dev itself is.
  if io.stat(file) is some(stat) {
    if stat.kind is :folder { fail io.error(file, :is_folder) }
    return
  }

  // A link to a name that's still free passes, since the folder that it leads to can't be opened
  // from here. But a name that ends in a slash can never be a file's.
  if Disk.save_target(file) is :other(linked) {
    if linked.ends_with("/") { fail io.error(file, :invalid) }
    return
  }

  // Otherwise the save would make a new file, so the path can't end in a slash either.
  path = system.raw_name_bytes(file.display())
  name = path.cut_last('/').1 else path[..]
  if name.is_empty() { fail io.error(file, :invalid) }

  // The new file needs a folder that exists, and that this user may write to.
  folder = match FileInfo.open_parent(file, :manage) {
    :ok(opened) => opened
    :failed(reason) => fail io.error(file, reason)
  }

  if FileControl.check_write_access_in(folder, name, false) is :failed(reason) {
    fail io.error(file, reason)
  }
}
