// What one scan says about one path. growth and difference both work from this, but each does its
// own calculation, so that each checks the other.
import ./tree { ByteCount, Node }

// `hidden` means that the scan didn't see all of the folder above.
pub type Sighting = seen(Frozen<Node>) | absent | hidden

pub spec fn is_unread(sighting: Sighting) -> Bool {
  sighting is :hidden or (sighting is :seen(node) and node.kind is :unreadable(_))
}

pub spec fn earlier_child(earlier: Sighting, name: Str) -> Sighting {
  :seen(before) = earlier else return earlier
  if last_named(before.children, name) is some(child) { return :seen(child) }
  if before.kind is :unreadable(_) { :hidden } else { :absent }
}

spec fn last_named(nodes: [Frozen<Node>], name: Str) -> Frozen<Node>? {
  last = try nodes.last()
  if last.name == name { last } else { last_named(nodes[..nodes.size - 1], name) }
}

pub fn Sighting.name(self) -> Str? {
  if self is :seen(node) { node.name[..] } else { none }
}

pub fn Sighting.file_bytes(self) -> ByteCount? {
  if self is :seen(node) and node.kind is :file { node.bytes } else { none }
}

pub fn Sighting.exact_bytes(self) -> Int? {
  match self {
    :seen(node) => if node.is_complete { node.bytes } else { none }
    :absent => 0
    :hidden => none
  }
}

// What couldn't be read may be a file, since older listings don't say.
pub fn Sighting.is_no_file(self) -> Bool {
  self is :absent or (self is :seen(node) and node.kind is :folder)
}

pub fn Sighting.is_no_folder(self) -> Bool {
  self is :absent or (self is :seen(node) and node.kind is :file)
}

pub fn Sighting.children(self) -> [Frozen<Node>] {
  if self is :seen(node) { node.children } else { [] }
}

pub fn Sighting.children_by_name(self) -> Map<Text, Frozen<Node>> {
  claim every name: Text {
    match earlier_child(self, name) {
      :seen(child) => result.get(name) is some(found) and identical(found, child)
      :absent | :hidden => not result.has(name)
    }
  }

  :seen(node) = self else return Map()
  var by_name = Map<Text, Frozen<Node>>()
  by_name.reserve(node.children.size)
  for at, child in node.children {
    invariant every name: Text {
      identical(by_name.get(name), last_named(node.children[..at], name))
    }

    by_name[child.name] = child
  }

  by_name
}

// Returns whether an item that the scan doesn't list here really wasn't here.
pub fn Sighting.lists_everything(self) -> Bool {
  match self {
    :seen(node) => node.kind is not :unreadable(_)
    :absent => true
    :hidden => false
  }
}

// What the scan says about a name that it doesn't list here.
pub fn Sighting.unlisted(self) -> Sighting {
  if @lists_everything() { :absent } else { :hidden }
}
