// Compares a tree with an older scan.
import ./tree { Growth, Node }

pub type Trend = grew | shrank | unchanged | unknown

// What a scan says about one path. `hidden` means that it couldn't read the folder above.
pub type Sighting = seen(Frozen<Node>) | absent | hidden

spec fn holds_unreadable(node: Node) -> Bool {
  node.kind is :unreadable(_) or any child in node.children { holds_unreadable(child.value) }
}

// Returns none if the node hasn't been compared. Growth that was seen is reported even if there's
// more that wasn't, but a drop isn't, since the missing bytes may be in what couldn't be read.
pub fn trend(node: Node) -> Trend? {
  claim if holds_unreadable(node) { result != :shrank and result != :unchanged }
  claim (result == :grew) == (node.growth is some(change) and change.bytes > 0)
  claim (result == :shrank)
    == (node.growth is some(change) and change.is_exact and change.bytes < 0)

  proof incomplete_if_unreadable(node)
  growth = try node.growth
  if growth.bytes > 0 { return :grew }
  if not growth.is_exact { return :unknown }
  if growth.bytes < 0 { :shrank } else { :unchanged }
}

proof fn incomplete_if_unreadable(node: Node) {
  claim node.is_complete == not holds_unreadable(node)

  prove every child in node.children { child.is_complete == not holds_unreadable(child.value) } by {
    incomplete_if_unreadable(child.value)
  }
}

// `shown` is `now` with the right growth on it, and on every item at any depth below it.
pub spec fn is_compared(shown: Node, now: Node, earlier: Sighting) -> Bool {
  shown.name == now.name
    and shown.kind == now.kind
    and shown.bytes == now.bytes
    and shown.files == now.files
    and shown.is_complete == now.is_complete
    and has_right_growth(shown, now, earlier)
    and shown.children.size == now.children.size
    and every at, child in now.children {
      is_compared(shown.children[at].value, child.value, earlier_child(earlier, child.name))
    }
}

spec fn earlier_child(earlier: Sighting, name: Str) -> Sighting {
  :seen(before) = earlier else return earlier
  if last_named(before.children, name) is some(child) { return :seen(child) }
  if before.kind is :unreadable(_) { :hidden } else { :absent }
}

spec fn last_named(nodes: [Frozen<Node>], name: Str) -> Frozen<Node>? {
  last = try nodes.last()
  if last.name == name { last } else { last_named(nodes[..nodes.size - 1], name) }
}

// Where both scans read everything, growth is the difference in size. Elsewhere it isn't exact, and
// is what's known to have come less what's known to have gone.
spec fn has_right_growth(shown: Node, now: Node, earlier: Sighting) -> Bool {
  change = shown.growth else return false
  in_children = shown.children.sum(child => child.growth?.bytes else 0)
  match earlier {
    :seen(before) if now.is_complete and before.is_complete => {
      change.is_exact and change.bytes == now.bytes - before.bytes
    }
    :absent if now.is_complete => change.is_exact and change.bytes == now.bytes
    :seen(before) => {
      new_file = if now.kind is :file and before.kind is not :unreadable(_) { now.bytes } else { 0 }
      not change.is_exact and change.bytes == in_children + new_file - known_gone(before, now)
    }
    :absent | :hidden => not change.is_exact and change.bytes == in_children
  }
}

// What used to be in a folder that can't be read isn't counted as lost.
spec fn known_gone(before: Node, now: Node) -> Int {
  if now.kind is :unreadable(_) { return 0 }
  if before.kind is :file { return before.bytes }
  before.children.sum(was => {
    if any child in now.children { child.name == was.name } { 0 } else { was.bytes }
  })
}

// Returns `now` with the growth of every node in it. Nodes are matched by their paths.
pub fn compare(now: Node, take before: Node) -> Node {
  claim is_compared(result, now, :seen(Frozen.of(old before)))

  compare_node(now, :seen(Frozen.of(before)))
}

fn compare_node(now: Node, earlier: Sighting) -> Node {
  claim is_compared(result, now, earlier)
  claim result.bytes == now.bytes and result.is_complete == now.is_complete

  // What used to be in a folder that can't be opened isn't counted as lost.
  claim if now.kind is :unreadable(_) and now.children.is_empty() { result.growth?.bytes == 0 }

  // Nothing is said to have grown by more than it holds, or at all if the older scan was kept out.
  claim result.growth is some(change) and change.bytes <= now.bytes
  claim if earlier is :hidden { result.growth?.bytes == 0 }

  by_name = earlier.children_by_name()
  var children = List<Frozen<Node>>(), in_children = 0
  for at, child in now.children {
    invariant children.size == at and every done in 0..at {
      is_compared(
        children[done].value,
        now.children[done].value,
        earlier_child(earlier, now.children[done].name),
      )
    }

    invariant in_children == children.sum(each => each.growth?.bytes else 0)
    invariant in_children <= tree.total_bytes(now.children[..at])
    invariant if earlier is :hidden { in_children == 0 }

    child_earlier: Sighting = if by_name.get(child.name) is some(found) {
      :seen(found)
    } else if earlier.lists_everything() {
      :absent
    } else {
      :hidden
    }

    prove identical(child_earlier, earlier_child(earlier, child.name))
    compared = compare_node(child.value, child_earlier)
    in_children += (compared.growth else panic("it was just compared")).bytes
    children.push(Frozen.of(compared))
  }

  growth = if now.is_complete and earlier.exact_bytes() is some(bytes_before) {
    Growth { bytes: now.bytes - bytes_before, is_exact: true }
  } else {
    // A file that has taken a folder's place is new, however little of that folder was read.
    added = if now.kind is :file and earlier.lists_everything() { now.bytes } else { in_children }

    // An item is only known to be gone if what's now in its folder's place was read to its end.
    removed = if now.kind is :unreadable(_) { 0 } else { earlier.removed_bytes(now) }
    Growth { bytes: added - removed, is_exact: false }
  }

  now.compared(growth, children)
}

fn Sighting.children_by_name(self) -> Map<Text, Frozen<Node>> {
  claim every name: Text {
    match earlier_child(self, name) {
      :seen(child) => result.get(name) is some(found) and identical(found, child)
      :absent | :hidden => not result.has(name)
    }
  }

  :seen(node) = self else return Map()
  var by_name = Map<Text, Frozen<Node>>()
  by_name.reserve(node.children.size)
  for at, child in node.children {
    invariant every name: Text {
      identical(by_name.get(name), last_named(node.children[..at], name))
    }

    by_name[child.name] = child
  }

  by_name
}

// Returns whether an item that the scan doesn't list here really wasn't here.
pub fn Sighting.lists_everything(self) -> Bool {
  match self {
    :seen(node) => node.kind is not :unreadable(_)
    :absent => true
    :hidden => false
  }
}

pub fn Sighting.exact_bytes(self) -> Int? {
  match self {
    :seen(node) => if node.is_complete { node.bytes } else { none }
    :absent => 0
    :hidden => none
  }
}

// What an item has lost: the children that had no match, or the file whose place it took.
fn Sighting.removed_bytes(self, now: Node) -> Int {
  claim if now.kind is not :unreadable(_) {
    result == if self is :seen(before) { known_gone(before.value, now) } else { 0 }
  }

  claim result >= 0

  :seen(node) = self else return 0
  if node.kind is :file { return node.bytes }
  names = Set.of(now.children.map(child => copy child.name))
  node.children.sum(child => if names.has(child.name) { 0 } else { child.bytes })
}
