// Lists everything below a folder. It opens no file, follows no link and changes nothing.
import io
import system
import unix { Entry }
import ./descent { Descent }
import ./listing { Found, Listing, Row }
import ./skip
import ./tree { ByteCount }

// Fails only if the folder itself can't be read. `on_progress` gets the number of rows so far.
pub fn scan(path: Path, names_to_skip: Set<Text>, on_progress: fn(Size)) -> Listing {
  top = io.Folder.open_to_read(path)
  scanned = Clock.now()
  var progress = Progress { names_to_skip, descent: Descent.new(top.handle) }
  progress.read_folder(on_progress) catch reason { fail io.error(path, reason) }

  folder = match Disk.real_path(path) {
    :ok(full_path) => full_path
    :failed(reason) => fail io.error(path, reason)
  }

  Listing { folder, scanned, rows: progress.rows }
}

type Progress { names_to_skip: Set<Text>, descent: Descent, rows: List<Row> = [] }

// Adds the rows for all that's below the current folder. It only fails if that can't be listed.
fn Progress.read_folder(edit self, on_progress: fn(Size)) {
  for entry in @descent.list() {
    on_progress(@rows.size)
    match @look_at(entry) {
      some(:folder) => @read_subfolder(entry.name, on_progress)
      some(found) => @add(entry.name, found)
      none => {}
    }
  }
}

fn Progress.read_subfolder(edit self, name: [u8], on_progress: fn(Size)) {
  row = @rows.size
  if not @enter(name) { return }
  @read_folder(on_progress) catch _ { @rows[row].found = :unreadable }
  @descent.leave()
}

// Adds a folder's row, and returns whether the scan is now inside it.
fn Progress.enter(edit self, name: [u8]) -> Bool {
  // The scan stays out of a named folder, and out of no other unless it's too deep.
  claim if (old @names_to_skip).has(system.decode_file_name(name))
      or (old @descent).depth() + 1 == listing.max_levels {
    Descent.enter never called and not result
  } else {
    Descent.enter called
  }

  claim identical(@names_to_skip, old @names_to_skip)

  row = @rows.size
  @add(name, :unreadable)
  if @rows[row].found is :skipped or @rows[row].depth == listing.max_levels { return false }
  @descent.enter(name) catch _ { return false }
  @rows[row].found = :folder
  true
}

// A folder is skipped here, so that one that can't even be examined is skipped too.
fn Progress.add(edit self, name: [u8], found: Found) {
  var row = Row { depth: @descent.depth() + 1, name: system.decode_file_name(name), found }
  if skip.applies(@names_to_skip, row) { row.found = :skipped }
  @rows.push(row)
}

// Returns none if the item has been removed since its folder was listed. Some disks list a name
// without its kind, and that's only taken for a folder once it's seen to be one.
fn Progress.look_at(edit self, entry: Entry) -> Found? {
  metadata = @descent.metadata_of(entry.name) catch reason {
    if reason is :missing { return none }
    return if entry.kind is :folder { :unreadable } else { :unmeasured }
  }

  if metadata.kind is :folder {
    return if entry.kind is :folder | :unknown { :folder } else { :unreadable }
  }

  if ByteCount.of(metadata.size) is some(bytes) { :file(bytes) } else { :unmeasured }
}
