// Lists everything below a folder. It opens no file, follows no link and changes nothing.
import io
import system { FileTime, FsError }
import unix { Entry, FileInfo, Metadata }
import ./descent { Descent }
import ./listing { Depth, Found, Listing, Row }
import ./skip
import ./tree { ByteCount }

// Fails only if the folder itself can't be read. `on_progress` gets the number of rows so far.
pub fn scan(path: Path, names_to_skip: Set<Text>, on_progress: fn(Size)) -> Listing {
  top = io.Folder.open_to_read(path)
  scanned = Clock.now()
  rows = read_rows(top, names_to_skip, on_progress) catch reason { fail io.error(path, reason) }
  folder = full_path_of(top, path) catch FsError(reason) { fail io.error(path, reason) }
  Listing { folder, scanned, rows }
}

// `path` may lead to another folder by now, so it's only used if the system can't be asked.
fn full_path_of(top: io.Folder, path: Path) -> Text {
  match FileInfo.real_path_of(top.handle) {
    :ok(full_path) => return full_path
    :failed(:unsupported) => {}
    :failed(reason) => fail reason
  }

  full_path = match Disk.real_path(path) {
    :ok(found) => found
    :failed(reason) => fail reason
  }

  if io.stat(path) is some(now) and top.stat() is some(scanned) and now.is_same_file(scanned) {
    return full_path
  }

  fail FsError.changed
}

fn read_rows(top: io.Folder, names_to_skip: Set<Text>, on_progress: fn(Size)) -> List<Row> {
  var scanner = Scanner { names_to_skip, descent: Descent.new(top.handle) }
  scanner.read_folder(on_progress)
  forget_contents(take scanner.rows, scanner.departed)
}

// Tells one folder from another, whatever their names.
data FolderId { device: Int, inode: Int }

fn id_of(folder: Metadata) -> FolderId { FolderId { device: folder.device, inode: folder.inode } }

// A folder as the scan first saw it. Moving it, like any other change, makes `changed` later.
data FirstLook { id: FolderId, changed: FileTime }

type Item = folder(FirstLook) | other(Found) | gone

// `entered` is the folder that had the name when its turn came.
data Subfolder { name: List<u8>, row: Size, first: FirstLook, entered: FolderId }

// The whole state of a scan that's under way.
type Scanner {
  names_to_skip: Set<Text>,
  descent: Descent,
  rows: List<Row> = [],
  last_changed: Map<FolderId, FileTime> = Map(),  // the latest that was seen, under any name
  departed: Set<Size> = Set(),                    // the rows of folders that were read, but left
}

// Adds the rows for all that's below the current folder. It only fails if that can't be listed.
fn Scanner.read_folder(edit self, on_progress: fn(Size)) {
  entries = @descent.list()

  // Whatever may be a folder is examined at once, since another may have its name by its turn.
  var examined = Map<Size, Item>(), subfolders = List<Subfolder>()
  for at, entry in entries {
    if entry.kind is :folder | :unknown { examined[at] = @examine(entry) }
  }

  for at, entry in entries {
    on_progress(@rows.size)
    match examined.get(at) else @examine(entry) {
      :folder(first) => {
        row = @rows.size
        entered = @enter(entry.name) else continue
        @read_folder(on_progress) catch _ { @rows[row].found = :unreadable }
        @descent.leave()
        subfolders.push(Subfolder { name: entry.name, row, first, entered })
      }
      :other(found) => @add(entry.name, found)
      :gone => {}
    }
  }

  for subfolder in subfolders {
    if @has_left(subfolder) { _ = @departed.add(subfolder.row) }
  }
}

// Adds a folder's row, and returns none unless the scan is now inside it.
fn Scanner.enter(edit self, name: [u8]) -> FolderId? {
  // The scan stays out of a named folder, and out of no other unless it's too deep.
  claim if (old @names_to_skip).has(system.decode_file_name(name))
      or (old @descent).depth() + 1 == listing.max_levels {
    Descent.enter never called and result is none
  } else {
    Descent.enter(_, name) called
  }

  claim identical(@names_to_skip, old @names_to_skip)

  row = @row_for(name, :folder)
  if skip.applies(@names_to_skip, row) {
    @rows.push(Row { ..row, found: :skipped })
    return none
  }

  // What's in a folder at the last level would be too deep for a listing.
  if row.depth == listing.max_levels {
    @rows.push(Row { ..row, found: :unreadable })
    return none
  }

  metadata = @descent.enter(name) catch _ {
    @rows.push(Row { ..row, found: :unreadable })
    return none
  }

  @rows.push(row)
  id_of(metadata)
}

// Adds the row of a file, or of an item that couldn't be examined. If that was listed as a folder,
// it's skipped like any other.
fn Scanner.add(edit self, name: [u8], found: Found) {
  var row = @row_for(name, found)
  if skip.applies(@names_to_skip, row) { row.found = :skipped }
  @rows.push(row)
}

fn Scanner.row_for(self, name: [u8], found: Found) -> Row {
  Row { depth: @descent.depth() + 1, name: system.decode_file_name(name), found }
}

// Some disks list a name without its kind. That's only taken for a folder once it's seen to be one.
fn Scanner.examine(edit self, entry: Entry) -> Item {
  metadata = @descent.metadata_of(entry.name) catch reason {
    if entry.kind is :folder { return :other(:unreadable) }
    return if reason is :missing and entry.kind is not :unknown {
      :gone
    } else {
      :other(:unmeasured)
    }
  }

  if metadata.kind is :folder {
    edit latest = @last_changed.get_or_insert(id_of(metadata), metadata.changed)
    if metadata.changed > latest { latest = metadata.changed }
    return :folder(FirstLook { id: id_of(metadata), changed: metadata.changed })
  }

  // If it was listed as a folder, that has left and something else has taken its name. But that
  // would have changed the current folder, so if it's unchanged, the disk listed the wrong kind.
  if entry.kind is :folder and @descent.may_have_changed() { return :other(:unreadable) }
  :other(if ByteCount.of(metadata.size) is some(bytes) { :file(bytes) } else { :unmeasured })
}

// Returns whether a subfolder that was read has left the current folder, or may have.
fn Scanner.has_left(edit self, subfolder: Subfolder) -> Bool {
  first = subfolder.first
  now = @descent.metadata_of(subfolder.name) catch _ { return true }
  if now.kind is not :folder { return true }

  is_another = subfolder.entered != first.id or id_of(now) != first.id
  was_seen_elsewhere = @last_changed[first.id] > first.changed

  // A new folder is often given the inode of one that was just removed.
  is_made_again = now.changed != first.changed
    and @descent.birth_of(subfolder.name) is some(birth)
    and birth > first.changed

  // On some disks an inode isn't lasting or unique, so these only count if something happened here.
  (is_another or was_seen_elsewhere or is_made_again) and @descent.may_have_changed()
}

// Makes the folders at these rows unknown, with nothing in them.
fn forget_contents(take rows: List<Row>, folders: Set<Size>) -> List<Row> {
  if folders.is_empty() { return rows }
  var kept = List<Row>(), forgotten_depth: Depth? = none
  for at, row in take rows {
    if forgotten_depth is some(depth) and row.depth > depth { continue }
    forgotten_depth = if folders.has(at) { row.depth } else { none }
    kept.push(if folders.has(at) { Row { ..row, found: :unreadable } } else { row })
  }

  kept
}
