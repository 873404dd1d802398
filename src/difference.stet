// Finds which files are known to have come, gone or changed size between two scans.
import ./sighting { Sighting, is_unread }
import ./tree { ByteCount, Node }

// A folder is `kept` unless it's known to be new or gone.
pub type Fate = kept | new | removed

// A folder that either scan saw something in.
pub data Folder {
  name: Text,
  parent: Size?,  // its place among the folders, or none for the top
  fate: Fate,
  is_read: Bool,  // neither scan missed anything at any depth in it
  change: Int,    // the net change of the files directly in it
}

pub data File { folder: Size, name: Text, bytes: ByteCount }

// Each list is in order of path, so a folder is followed by those inside it.
pub data Difference { folders: List<Folder> = [], arrived: List<File> = [], gone: List<File> = [] }

// A file and a folder that took each other's place are two items.
type Item = arrived(ByteCount) | gone(ByteCount) | folder(now: Sighting, before: Sighting)

// What may have changed directly in one folder. Each item comes with its path from there, to be
// sorted by. That's a file's name, or a folder's name and a slash.
type Contents { items: List<(Text, Item)> = [], change: Int = 0 }

pub fn between(now: Frozen<Node>, before: Frozen<Node>) -> Difference {
  var difference = Difference {}
  difference.add_folder("", none, :seen(now), :seen(before))
  difference
}

fn Difference.add_folder(edit self, name: Str, parent: Size?, now: Sighting, before: Sighting) {
  Contents { items, change } = contents_of(now, before)
  folder = @folders.size
  is_read = now.exact_bytes() is not none and before.exact_bytes() is not none
  @folders.push(Folder { name, parent, fate: fate_of(now, before), is_read, change })
  for (path, item) in take items {
    match item {
      :arrived(bytes) => @arrived.push(File { folder, name: path, bytes })
      :gone(bytes) => @gone.push(File { folder, name: path, bytes })
      :folder(is_now, was) => {
        inner = is_now.name() else was.name() else panic("a scan saw something in it")
        @add_folder(inner, folder, is_now, was)
      }
    }
  }
}

fn contents_of(now: Sighting, before: Sighting) -> Contents {
  children = now.children()
  earlier = before.children()

  // Most folders list the same names in the same order, and those need no lookup.
  var contents = Contents {}, at = 0
  while at < min(children.size, earlier.size) and children[at].name == earlier[at].name {
    contents.add(children[at].name, :seen(children[at]), :seen(earlier[at]))
    at += 1
  }

  var unmatched = Map.of(earlier[at..], child => (copy child.name, copy child))
  for child in children[at..] {
    was = unmatched.swap_remove(child.name).map(found => Sighting.seen(found))
      else before.unlisted()
    contents.add(child.name, :seen(child), was)
  }

  for name, child in unmatched { contents.add(name, now.unlisted(), :seen(child)) }
  contents.items.sort_by(item => item.0[..])
  contents
}

fn Contents.add(edit self, name: Str, now: Sighting, before: Sighting) {
  // No file has come, gone or changed at a path that either scan couldn't read.
  claim if is_unread(now) or is_unread(before) {
    @change == old @change
      and @items.count(item => item.1 is not :folder(_, _))
        == (old @items).count(item => item.1 is not :folder(_, _))
  }

  match (now.file_bytes(), before.file_bytes()) {
    (some(bytes), some(bytes_before)) => @change += bytes - bytes_before
    (some(bytes), none) if before.is_no_file() => {
      @change += bytes
      @items.push((name, :arrived(bytes)))
    }
    (none, some(bytes)) if now.is_no_file() => {
      @change -= bytes
      @items.push((name, :gone(bytes)))
    }
    else => {}
  }

  if now.children().size + before.children().size > 0 {
    @items.push(("{name}/", :folder(now, before)))
  }
}

fn fate_of(now: Sighting, before: Sighting) -> Fate {
  claim if is_unread(now) { result is not :removed }
  claim if is_unread(before) { result is not :new }

  if before.is_no_folder() { :new } else if now.is_no_folder() { :removed } else { :kept }
}

// Returns the names that lead from the top to this folder.
pub fn names_of(folders: [Folder], folder: Size) -> List<Text> {
  var names = List<Text>(), at = folder
  while folders[at].parent is some(parent) {
    names.push(folders[at].name)
    at = parent
  }

  names.reversed()
}

// Returns the folder that these names lead to, or none if neither scan saw anything in it.
pub fn find(folders: [Folder], names: [Text]) -> Size? {
  var found: Size = 0, depth = 0
  for at, folder in folders {
    if depth < names.size and folder.parent == found and folder.name == names[depth] {
      found = at
      depth += 1
    }
  }

  if depth == names.size { found } else { none }
}

// Returns where the folders that are inside this one end.
pub fn end_of(folders: [Folder], folder: Size) -> Size {
  var end = folder + 1
  while end < folders.size and folders[end].parent is some(parent) and parent >= folder { end += 1 }
  end
}
