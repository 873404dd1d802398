// What a scan saw, as a flat list that can be saved, and the tree that it describes.
import json { Json }
import ./tree { ByteCount, Node }

// Trees are worked on by recursion, so their depth has to fit on the stack.
pub const max_levels = 10_000

// What's directly in the scanned folder has a depth of 1.
pub type Depth = Int where 1 <= it <= max_levels

pub type Found = file(ByteCount) | folder | unreadable

pub data Row { depth: Depth, name: Text, found: Found }

// Each folder's row is followed by the rows for what's in it.
pub data Listing { folder: Text, scanned: Moment, rows: List<Row> }

pub Listing is Json { is_saved = true }

pub type Damage = outside_any_folder(name: Text) | listed_twice(name: Text)

pub spec fn listed_bytes(rows: [Row]) -> Int {
  rows.sum(row => if row.found is :file(bytes) { bytes } else { 0 })
}

pub spec fn is_all_read(rows: [Row]) -> Bool {
  every row in rows { row.found is not :unreadable }
}

pub fn Listing.encode(self) -> Text { json.encode(self) }

pub fn Listing.decode(saved: [u8]) -> Listing { json.decode_saved<Listing>(saved) }

pub fn Listing.to_tree(self) -> Node {
  // Every file is counted once, and no unreadable folder is forgotten.
  claim if succeeds { result.bytes == listed_bytes(@rows) }
  claim if succeeds { result.is_complete == is_all_read(@rows) }

  (children, end) = read_folder(@rows, 0, 1)
  if end < @rows.size { fail Damage.outside_any_folder(@rows[end].name) }
  Node.holding(@folder, :folder, children)
}

// Returns the contents of the folder whose rows begin at `start`, and where those rows end.
fn read_folder(rows: [Row], start: Size, depth: Int) -> (List<Frozen<Node>>, Size) {
  require start <= rows.size
  claim if succeeds { start <= result.1 <= rows.size }
  claim if succeeds {
    tree.total_bytes(result.0) == listed_bytes(rows[start..result.1])
  }

  claim if succeeds {
    result.0.all(node => node.is_complete) == is_all_read(rows[start..result.1])
  }

  var nodes = List<Frozen<Node>>(), names = Set<Text>(), at = start
  while at < rows.size and rows[at].depth == depth {
    invariant start <= at <= rows.size
    invariant tree.total_bytes(nodes) == listed_bytes(rows[start..at])

    row = rows[at]
    if not names.add(row.name) { fail Damage.listed_twice(row.name) }

    if row.found is :file(bytes) {
      nodes.push(Frozen.of(Node.file(row.name, bytes)))
      at += 1
    } else {
      (children, end) = read_folder(rows, at + 1, depth + 1)
      kind: tree.Kind = if row.found is :unreadable { :unreadable } else { :folder }
      nodes.push(Frozen.of(Node.holding(row.name, kind, children)))
      at = end
    }
  }

  (nodes, at)
}
