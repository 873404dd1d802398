// Lists everything below a folder. It opens no file, follows no link and changes nothing.
import file_trees { WalkEntry }
import io
import system
import unix { FileInfo }
import ./listing { Depth, Found, Listing, Row }
import ./skip
import ./tree { ByteCount }

// Fails only if the folder itself can't be read. `on_progress` gets the number of rows so far.
pub fn scan(path: Path, names_to_skip: Set<Text>, on_progress: fn(Size)) -> Listing {
  top = io.Folder.open_to_read(path)
  scanned = Clock.now()
  var progress = Progress { names_to_skip }
  file_trees.walk_in(top, entry => {
    if entry.depth == 0 and entry.event is :failed(reason) { fail io.error(path, reason) }
    on_progress(progress.rows.size)
    progress.visit(entry)
  })

  folder = match Disk.real_path(path) {
    :ok(full_path) => full_path
    :failed(reason) => fail io.error(path, reason)
  }

  Listing { folder, scanned, rows: progress.rows }
}

type Progress {
  names_to_skip: Set<Text>,
  rows: List<Row> = [],
  open_folders: List<Size> = [],                      // the row of the latest folder at each depth
  kindless_names: Map<Size?, Set<List<u8>>> = Map(),  // by their folder's row, or none for the top
}

fn Progress.visit(edit self, entry: WalkEntry) -> file_trees.WalkAction {
  // The walk is kept out of a named folder, and out of no other unless it's too deep.
  claim if entry.event is :found(:folder) {
    is_named = @names_to_skip.has(system.decode_file_name(entry.name))
    if is_named or entry.depth == listing.max_levels { result is :skip } else { result is :enter }
  }

  claim identical(@names_to_skip, old @names_to_skip)

  match entry.event {
    :found(:folder) if entry.depth == listing.max_levels => {
      @add(entry, :unreadable)
      return :skip
    }
    :found(:folder) => {
      @add(entry, :folder)
      if @rows[@rows.size - 1].found is :skipped { return :skip }
    }
    :found(_) => if measure(entry) is some(found) { @add(entry, found) }
    :failed(_) => @mark_unreadable(entry)
    :leaving(_) => {}
  }

  :enter
}

// A folder is skipped here, since the walk may fail on one without ever reporting it as found.
fn Progress.add(edit self, entry: WalkEntry, found: Found) {
  depth: Depth = entry.depth
  @open_folders.truncate(depth - 1)
  var row = Row { depth, name: system.decode_file_name(entry.name), found }
  if skip.applies(@names_to_skip, row) { row.found = :skipped }
  if row.found is :folder { @open_folders.push(@rows.size) }
  @rows.push(row)
}

// A walk can fail on a folder before it has reported it, just after, or partway through it.
fn Progress.mark_unreadable(edit self, entry: WalkEntry) {
  if @open_folders.get(entry.depth - 1) is some(at)
      and @rows[at].name == system.decode_file_name(entry.name) {
    @rows[at].found = :unreadable
  } else {
    @add(entry, if @is_kindless(entry) { :unmeasured } else { :unreadable })
  }
}

// Some disks list a name without its kind. If it can't be examined either, the walk fails on it as
// it would on a folder, so only a second look at the list tells them apart.
fn Progress.is_kindless(edit self, entry: WalkEntry) -> Bool {
  folder_row = @open_folders.get(entry.depth - 2)
  @kindless_names.get_or_insert_by(folder_row, () => list_kindless(entry.folder)).has(entry.name)
}

// `FileInfo.read_folder` won't do, since a real disk denies it in a folder that can only be listed.
fn list_kindless(folder: system.OpenFile) -> Set<List<u8>> {
  var names = Set<List<u8>>(), is_first = true
  while FileInfo.read_names(folder, is_first) is :ok(items) and not items.is_empty() {
    is_first = false
    for item in items {
      if item.kind is :unknown { _ = names.add(item.name) }
    }
  }

  names
}

// Returns none if the file has been removed since its folder was listed.
fn measure(entry: WalkEntry) -> Found? {
  metadata = try (file_trees.metadata_of(entry) catch _ { return :unmeasured })

  // If a folder has taken the file's place, the walk won't enter it.
  if metadata.kind is :folder { return :unreadable }
  if ByteCount.of(metadata.size) is some(bytes) { :file(bytes) } else { :unmeasured }
}
