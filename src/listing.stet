// What a scan saw, as a flat list that can be saved, and the tree that it describes.
import json { Json }
import ./tree { ByteCount, Node }

// Trees are worked on by recursion, so their depth has to fit on the stack.
pub const max_levels = 10_000

// What's directly in the scanned folder has a depth of 1.
pub type Depth = Int where 1 <= it <= max_levels

pub type Found =
  | file(ByteCount)
  | folder
  // A folder whose contents aren't wholly known. It couldn't be read to its end, was too deep to
  // enter, or left during the scan. In a comparison, it may also be one that only the older scan
  // skipped. Listings from before `unmeasured` use this for those items too.
  | unreadable
  // Something whose size couldn't be found, and that isn't known to be a folder.
  | unmeasured
  // A folder that the user chose to leave out. It has no rows below it, and isn't in the tree.
  | skipped

pub fn Found.is_unknown(self) -> Bool { self is :unreadable | :unmeasured }

pub data Row { depth: Depth, name: Text, found: Found }

// Each folder's row is followed by the rows for what's in it.
pub data Listing { folder: Text, scanned: Moment, rows: List<Row> }

pub Listing is Json { is_saved = true }
pub Found is Json

pub type Damage = outside_any_folder(name: Text) | listed_twice(name: Text)

pub spec fn listed_bytes(rows: [Row]) -> Int {
  rows.sum(row => if row.found is :file(bytes) { bytes } else { 0 })
}

spec fn listed_files(rows: [Row]) -> Int { rows.count(row => row.found is :file(_)) }

pub spec fn is_all_read(rows: [Row]) -> Bool {
  every row in rows { row.found is :file(_) | :folder | :skipped }
}

// The row is beside the one before it or further out, or is the first in that one's folder.
spec fn has_a_folder(rows: [Row], at: Int) -> Bool {
  row = rows.get(at) else return true
  previous = rows.get(at - 1) else return row.depth == 1
  row.depth <= previous.depth + if previous.found is :folder | :unreadable { 1 } else { 0 }
}

// The folder whose rows begin at `start` hasn't ended before `end`.
spec fn is_open(rows: [Row], start: Int, end: Int, depth: Int) -> Bool {
  every at in 0..rows.size { not (start <= at < end) or rows[at].depth >= depth }
}

// An earlier row in the same folder has this one's name.
spec fn is_repeat(rows: [Row], at: Int) -> Bool {
  row = rows.get(at) else return false
  any earlier in 0..at {
    rows[earlier].name == row.name
      and rows[earlier].depth == row.depth
      and is_open(rows, earlier, at, row.depth)
  }
}

pub spec fn is_sound(rows: [Row]) -> Bool {
  every at in 0..rows.size { has_a_folder(rows, at) and not is_repeat(rows, at) }
    and listed_bytes(rows) <= Int.max_value()
}

// Each row of the folder whose rows begin at `start` is among the nodes, with all that's below it.
spec fn are_placed(nodes: [Frozen<Node>], rows: [Row], start: Int, depth: Int) -> Bool {
  decreases (rows.size - start, 1)

  every at in 0..rows.size {
    not (start <= at and rows[at].depth == depth and is_open(rows, start, at, depth))
      or rows[at].found is :skipped
      or any node in nodes { is_node_of(node.value, rows, at) }
  }
}

spec fn is_node_of(node: Node, rows: [Row], at: Int) -> Bool {
  decreases (rows.size - at, 0)

  row = rows.get(at) else return false
  node.name == row.name and match row.found {
    :file(bytes) => node.kind is :file and node.bytes == bytes
    :folder => node.kind is :folder and are_placed(node.children, rows, at + 1, row.depth + 1)
    :unreadable =>
      node.kind is :unreadable(true) and are_placed(node.children, rows, at + 1, row.depth + 1)
    :unmeasured => node.kind is :unreadable(false) and node.children.is_empty()
    :skipped => false
  }
}

pub fn Listing.encode(self) -> Text { json.encode(self) }

pub fn Listing.decode(saved: [u8]) -> Listing { json.decode_saved<Listing>(saved) }

pub proof fn reads_back(saved: Listing) { claim Listing.decode(saved.encode()) == saved }

pub fn Listing.to_tree(self) -> Node {
  // A listing is refused just if it doesn't describe a tree, or is too large.
  claim succeeds == is_sound(@rows)

  // Every row but a skipped one is in the tree at its path, with its size, or marked unreadable.
  claim if succeeds {
    result.name == @folder and result.kind is :folder and are_placed(result.children, @rows, 0, 1)
  }

  // Every file is counted once, and no unreadable folder is forgotten.
  claim if succeeds { result.bytes == listed_bytes(@rows) }
  claim if succeeds { result.files == listed_files(@rows) }
  claim if succeeds { result.is_complete == is_all_read(@rows) }

  (children, end) = read_folder(@rows, 0, 1)
  if end < @rows.size { fail Damage.outside_any_folder(@rows[end].name) }
  Node.holding(@folder, :folder, children)
}

// Returns the contents of the folder whose rows begin at `start`, and where those rows end.
fn read_folder(rows: [Row], start: Size, depth: Int) -> (List<Frozen<Node>>, Size) {
  require start <= rows.size
  proved require if start == 0 {
    depth == 1
  } else {
    rows[start - 1].depth == depth - 1 and rows[start - 1].found is :folder | :unreadable
  }

  claim if fails { not is_sound(rows) }

  // It reads sound rows up to the folder's end, or up to one that's in no folder.
  claim if succeeds {
    start <= result.1 <= rows.size and is_sound_part(rows, start, result.1, depth)
  }

  claim if succeeds and result.1 < rows.size {
    rows[result.1].depth < depth
      or (rows[result.1].depth > depth and not has_a_folder(rows, result.1))
  }

  claim if succeeds and has_a_folder(rows, result.1) { are_placed(result.0, rows, start, depth) }
  claim if succeeds { adds_up(result.0, rows[start..result.1]) }

  var nodes = List<Frozen<Node>>(), names = Set<Text>(), at = start
  while at < rows.size and rows[at].depth == depth {
    invariant start <= at <= rows.size and is_sound_part(rows, start, at, depth)
    invariant at == rows.size or rows[at].depth <= depth or not has_a_folder(rows, at)
    invariant adds_up(nodes, rows[start..at])
    invariant every done in start..at {
      not has_a_folder(rows, at)
        or rows[done].depth != depth
        or rows[done].found is :skipped
        or any node in nodes { is_node_of(node.value, rows, done) }
    }

    invariant every name: Text {
      names.has(name)
        == any done in start..at { rows[done].depth == depth and rows[done].name == name }
    }

    row = rows[at]
    if not names.add(row.name) {
      prove is_repeat(rows, at)
      fail Damage.listed_twice(row.name)
    }

    if row.found is :file(bytes) {
      nodes.push(Frozen.of(Node.file(row.name, bytes)))
      at += 1
    } else if row.found is :unmeasured {
      nodes.push(Frozen.of(Node.holding(row.name, :unreadable(is_folder: false), [])))
      at += 1
    } else if row.found is :skipped {
      at += 1
    } else {
      (children, end) = read_folder(rows, at + 1, depth + 1)
      prove listed_bytes(rows[at + 1..end]) <= listed_bytes(rows)
      kind: tree.Kind = if row.found is :folder { :folder } else { :unreadable(is_folder: true) }
      nodes.push(Frozen.of(Node.holding(row.name, kind, children)))
      at = end
    }
  }

  (nodes, at)
}

spec fn is_sound_part(rows: [Row], start: Int, end: Int, depth: Int) -> Bool {
  is_open(rows, start, end, depth)
    and every at in start..end { has_a_folder(rows, at) and not is_repeat(rows, at) }
}

spec fn adds_up(nodes: [Frozen<Node>], rows: [Row]) -> Bool {
  tree.total_bytes(nodes) == listed_bytes(rows)
    and nodes.sum(node => node.files) == listed_files(rows)
    and nodes.all(node => node.is_complete) == is_all_read(rows)
}
