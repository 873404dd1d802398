// Compares a tree with an older scan.
import ./sighting { Sighting, earlier_child }
import ./tree { Growth, Node }

pub type Trend = grew | shrank | unchanged | unknown

spec fn holds_unreadable(node: Node) -> Bool {
  node.kind is :unreadable(_) or any child in node.children { holds_unreadable(child.value) }
}

// Returns none if the node hasn't been compared. Growth that was seen is reported even if there's
// more that wasn't, but a drop isn't, since the missing bytes may be in what couldn't be read.
pub fn trend(node: Node) -> Trend? {
  claim if holds_unreadable(node) { result != :shrank and result != :unchanged }
  claim (result == :grew) == (node.growth is some(change) and change.bytes > 0)
  claim (result == :shrank)
    == (node.growth is some(change) and change.is_exact and change.bytes < 0)

  proof incomplete_if_unreadable(node)
  growth = try node.growth
  if growth.bytes > 0 { return :grew }
  if not growth.is_exact { return :unknown }
  if growth.bytes < 0 { :shrank } else { :unchanged }
}

proof fn incomplete_if_unreadable(node: Node) {
  claim node.is_complete == not holds_unreadable(node)

  prove every child in node.children { child.is_complete == not holds_unreadable(child.value) } by {
    incomplete_if_unreadable(child.value)
  }
}

// `shown` is `now` with the right growth on it, and on every item at any depth below it.
pub spec fn is_compared(shown: Node, now: Node, earlier: Sighting) -> Bool {
  shown.name == now.name
    and shown.kind == now.kind
    and shown.bytes == now.bytes
    and shown.files == now.files
    and shown.is_complete == now.is_complete
    and has_right_growth(shown, now, earlier)
    and shown.children.size == now.children.size
    and every at, child in now.children {
      is_compared(shown.children[at].value, child.value, earlier_child(earlier, child.name))
    }
}

// Where both scans read everything, growth is the difference in size. Elsewhere it isn't exact, and
// is what's known to have come less what's known to have gone.
spec fn has_right_growth(shown: Node, now: Node, earlier: Sighting) -> Bool {
  change = shown.growth else return false
  in_children = shown.children.sum(child => child.growth?.bytes else 0)
  match earlier {
    :seen(before) if now.is_complete and before.is_complete => {
      change.is_exact and change.bytes == now.bytes - before.bytes
    }
    :absent if now.is_complete => change.is_exact and change.bytes == now.bytes
    :seen(before) => {
      new_file = if now.kind is :file and before.kind is not :unreadable(_) { now.bytes } else { 0 }
      not change.is_exact and change.bytes == in_children + new_file - known_gone(before, now)
    }
    :absent | :hidden => not change.is_exact and change.bytes == in_children
  }
}

// What used to be in a folder that can't be read isn't counted as lost.
spec fn known_gone(before: Node, now: Node) -> Int {
  if now.kind is :unreadable(_) { return 0 }
  if before.kind is :file { return before.bytes }
  before.children.sum(was => {
    if any child in now.children { child.name == was.name } { 0 } else { was.bytes }
  })
}

// Returns `now` with the growth of every node in it. Nodes are matched by their paths.
pub fn compare(now: Node, take before: Node) -> Node {
  claim is_compared(result, now, :seen(Frozen.of(old before)))

  compare_node(now, :seen(Frozen.of(before)))
}

fn compare_node(now: Node, earlier: Sighting) -> Node {
  claim is_compared(result, now, earlier)
  claim result.bytes == now.bytes and result.is_complete == now.is_complete

  // What used to be in a folder that can't be opened isn't counted as lost.
  claim if now.kind is :unreadable(_) and now.children.is_empty() { result.growth?.bytes == 0 }

  // Nothing is said to have grown by more than it holds, or at all if the older scan was kept out.
  claim result.growth is some(change) and change.bytes <= now.bytes
  claim if earlier is :hidden { result.growth?.bytes == 0 }

  by_name = earlier.children_by_name()
  var children = List<Frozen<Node>>(), in_children = 0
  for at, child in now.children {
    invariant children.size == at and every done in 0..at {
      is_compared(
        children[done].value,
        now.children[done].value,
        earlier_child(earlier, now.children[done].name),
      )
    }

    invariant in_children == children.sum(each => each.growth?.bytes else 0)
    invariant in_children <= tree.total_bytes(now.children[..at])
    invariant if earlier is :hidden { in_children == 0 }

    child_earlier: Sighting = if by_name.get(child.name) is some(found) {
      :seen(found)
    } else {
      earlier.unlisted()
    }

    prove identical(child_earlier, earlier_child(earlier, child.name))
    compared = compare_node(child.value, child_earlier)
    in_children += (compared.growth else panic("it was just compared")).bytes
    children.push(Frozen.of(compared))
  }

  growth = if now.is_complete and earlier.exact_bytes() is some(bytes_before) {
    Growth { bytes: now.bytes - bytes_before, is_exact: true }
  } else {
    // A file that has taken a folder's place is new, however little of that folder was read.
    added = if now.kind is :file and earlier.lists_everything() { now.bytes } else { in_children }

    // An item is only known to be gone if what's now in its folder's place was read to its end.
    removed = if now.kind is :unreadable(_) { 0 } else { removed_bytes(earlier, now) }
    Growth { bytes: added - removed, is_exact: false }
  }

  now.compared(growth, children)
}

// What an item has lost: the children that had no match, or the file whose place it took.
fn removed_bytes(earlier: Sighting, now: Node) -> Int {
  claim if now.kind is not :unreadable(_) {
    result == if earlier is :seen(before) { known_gone(before.value, now) } else { 0 }
  }

  claim result >= 0

  :seen(node) = earlier else return 0
  if node.kind is :file { return node.bytes }
  names = Set.of(now.children.map(child => copy child.name))
  node.children.sum(child => if names.has(child.name) { 0 } else { child.bytes })
}
