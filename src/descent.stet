// The way from the scanned folder down to the one that the scan is in. It goes by open handles, so
// it follows no link, and stays in a folder even if that's moved.
import system { FileId, FileTime, FsError, OpenFile }
import unix { Entry, FileInfo, Metadata }

// A tree can have more levels than a program can have open files.
const most_handles = 256

type Step { name: List<u8>, metadata: Metadata }

pub type Descent {
  top: FileId,
  top_changed: FileTime,
  steps: List<Step> = [],
  handles: Deque<OpenFile> = Deque(),  // for the last steps. The others are opened again if needed
}

// The caller keeps `top` open.
pub fn Descent.new(top: OpenFile) -> Descent {
  Descent { top: top.id(), top_changed: metadata_of_handle(top).changed }
}

// How far below the top the current folder is.
pub fn Descent.depth(self) -> Size { @steps.size }

// Returns the metadata of the folder that it went into.
pub fn Descent.enter(edit self, name: [u8]) -> Metadata {
  @reopen()
  metadata = @open(name)
  @steps.push(Step { name, metadata })
  metadata
}

pub fn Descent.leave(edit self) {
  _ = @steps.pop()
  _ = @handles.pop_back()
}

// Returns what's in the current folder, in order of name.
pub fn Descent.list(edit self) -> List<Entry> {
  @reopen()
  var entries = List<Entry>()
  loop {
    match FileInfo.read_names(@innermost(), entries.is_empty()) {
      :ok(batch) if batch.is_empty() => break
      :ok(batch) => entries.append(batch)
      :failed(reason) => fail reason
    }
  }

  // A name that's removed and made again meanwhile may come twice.
  entries.sort_by(entry => entry.name[..])
  entries.dedup_by(entry => entry.name[..])
  entries
}

// Returns the metadata of an item in the current folder. It follows no link.
pub fn Descent.metadata_of(edit self, name: [u8]) -> Metadata {
  @reopen()
  match FileInfo.stat(:below(@innermost(), name), false) {
    :ok(metadata) => metadata
    :failed(reason) => fail reason
  }
}

// Returns when a subfolder of the current folder was made, if the disk says.
pub fn Descent.birth_of(edit self, name: [u8]) -> FileTime? {
  _ = @enter(name) catch _ { return none }
  answer = FileInfo.id_of(@innermost())
  @leave()
  :ok(identity) = answer else return none
  FileTime.from_nanos(try identity.created)
}

// Returns whether the current folder may have gained or lost an item since it was entered.
pub fn Descent.may_have_changed(edit self) -> Bool {
  @reopen() catch _ { return true }
  now = metadata_of_handle(@innermost()) catch _ { return true }
  now.changed != (@steps.last()?.metadata.changed else @top_changed)
}

fn metadata_of_handle(folder: OpenFile) -> Metadata {
  match FileInfo.stat_of(folder) {
    :ok(metadata) => metadata
    :failed(reason) => fail reason
  }
}

fn Descent.innermost(self) -> FileId { @handles.last()?.id() else @top }

// Opens a folder in the innermost one that's open, and keeps its handle.
fn Descent.open(edit self, name: [u8]) -> Metadata {
  // The slash asks for a folder, so a file that has taken its name isn't opened.
  folder_name = concat([name, "/"])
  loop {
    match Disk.open(:below(@innermost(), folder_name), :read, :default) {
      :ok(handle) => {
        metadata = metadata_of_handle(handle)
        @handles.push_back(handle)
        if @handles.size > most_handles { _ = @handles.pop_front() }
        return metadata
      }
      :failed(:too_many) if @handles.size > 1 => _ = @handles.pop_front()
      :failed(reason) => fail reason
    }
  }
}

// Finds the current folder again if it was closed. It fails with `changed` if it can't, so as not
// to say that an item in there is missing.
fn Descent.reopen(edit self) {
  if not @handles.is_empty() { return }
  for step in copy @steps {
    is_found = @open(step.name).is_same_file(step.metadata) catch _ { false }
    if not is_found {
      @handles.clear()
      fail FsError.changed
    }
  }
}
