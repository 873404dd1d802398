// Compares a tree with an older scan.
import ./tree { Growth, Node }

pub type Trend = grew | shrank | unchanged | unknown

// What the older scan says about one path. `hidden` means that it couldn't read the folder above.
type Earlier = seen(Frozen<Node>) | absent | hidden

spec fn holds_unreadable(node: Node) -> Bool {
  node.kind is :unreadable or any child in node.children { holds_unreadable(child.value) }
}

// Returns none if the node hasn't been compared. Growth that was seen is reported even if there's
// more that wasn't, but a drop isn't, since the missing bytes may be in what couldn't be read.
pub fn trend(node: Node) -> Trend? {
  claim if holds_unreadable(node) { result != :shrank and result != :unchanged }
  claim (result == :grew) == (node.growth is some(change) and change.bytes > 0)
  claim (result == :shrank)
    == (node.growth is some(change) and change.is_exact and change.bytes < 0)

  proof incomplete_if_unreadable(node)
  growth = try node.growth
  if growth.bytes > 0 { return :grew }
  if not growth.is_exact { return :unknown }
  if growth.bytes < 0 { :shrank } else { :unchanged }
}

proof fn incomplete_if_unreadable(node: Node) {
  claim node.is_complete == not holds_unreadable(node)

  prove every child in node.children { child.is_complete == not holds_unreadable(child.value) } by {
    incomplete_if_unreadable(child.value)
  }
}

// Returns `now` with the growth of every node in it. Nodes are matched by their paths.
pub fn compare(now: Node, take before: Node) -> Node { compare_node(now, :seen(Frozen.of(before))) }

fn compare_node(now: Node, earlier: Earlier) -> Node {
  claim result.bytes == now.bytes and result.is_complete == now.is_complete

  // Where both scans read everything, growth is the difference in size. Elsewhere it isn't exact.
  claim result.growth is some(change) and match earlier {
    :seen(before) if now.is_complete and before.is_complete => {
      change.is_exact and change.bytes == now.bytes - before.bytes
    }
    :absent if now.is_complete => change.is_exact and change.bytes == now.bytes
    else => not change.is_exact
  }

  // What used to be in a folder that can't be opened isn't counted as lost.
  claim if now.kind is :unreadable and now.children.is_empty() { result.growth?.bytes == 0 }

  var unmatched = earlier.children_by_name(), children = List<Frozen<Node>>(), in_children = 0
  for child in now.children {
    child_earlier: Earlier = if unmatched.swap_remove(child.name) is some(found) {
      :seen(found)
    } else if earlier.lists_everything() {
      :absent
    } else {
      :hidden
    }

    compared = compare_node(child.value, child_earlier)
    in_children += (compared.growth else panic("it was just compared")).bytes
    children.push(Frozen.of(compared))
  }

  growth = if now.is_complete and earlier.exact_bytes() is some(bytes_before) {
    Growth { bytes: now.bytes - bytes_before, is_exact: true }
  } else {
    // A file that has taken a folder's place is new, however little of that folder was read.
    added = if now.kind is :file and earlier.lists_everything() { now.bytes } else { in_children }

    // An item is only known to be gone if what's now in its folder's place was read to its end.
    removed = if now.kind is :unreadable { 0 } else { earlier.removed_bytes(unmatched) }
    Growth { bytes: added - removed, is_exact: false }
  }

  now.compared(growth, children)
}

fn Earlier.children_by_name(self) -> Map<Text, Frozen<Node>> {
  :seen(node) = self else return Map()
  Map.of(node.children, child => (copy child.name, child))
}

// Returns whether an item that the older scan doesn't list here really wasn't here.
fn Earlier.lists_everything(self) -> Bool {
  match self {
    :seen(node) => node.kind is not :unreadable
    :absent => true
    :hidden => false
  }
}

fn Earlier.exact_bytes(self) -> Int? {
  match self {
    :seen(node) => if node.is_complete { node.bytes } else { none }
    :absent => 0
    :hidden => none
  }
}

// What an item has lost: the children that had no match, or the file whose place it took.
fn Earlier.removed_bytes(self, unmatched: Map<Text, Frozen<Node>>) -> Int {
  if self is :seen(node) and node.kind is :file { return node.bytes }
  unmatched.values().sum(child => child.bytes)
}
