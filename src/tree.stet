// Files and folders with their sizes. A folder's totals always follow from what's in it.

pub type ByteCount = Int where it >= 0

pub type Kind =
  | file
  | folder
  // Something that the scan didn't see all of. It couldn't be read or measured, was too deep, left
  // during the scan, or was skipped by only the older of two scans. Its children are what was seen.
  // `is_folder` is whether the scan knew it to be one.
  | unreadable(is_folder: Bool)
  // Some of a folder's children, which are too small to draw one by one. It has no name.
  | gathered

// The sizes add up to more than an Int holds, which is 8 EiB.
pub data TooLarge {}

// The change since an older scan. If either scan didn't see everything, for any of the reasons that
// make a node `unreadable`, it isn't exact, and is the change in what both saw.
pub data Growth { bytes: Int, is_exact: Bool }

pub type Node {
  pub readonly name: Text,
  pub readonly kind: Kind,
  // What the scan didn't see isn't in these two, so they're lower bounds unless `is_complete`.
  pub readonly bytes: ByteCount,
  pub readonly files: Int,
  pub readonly is_complete: Bool,
  pub readonly children: List<Frozen<Node>>,  // the largest first
  pub readonly growth: Growth? = none,        // none if there's no older scan
}
  // A folder's size is exactly that of its contents.
  claim if @kind is :file { @children.is_empty() } else { @bytes == total_bytes(@children) }
  claim @files == if @kind is :file { 1 } else { @children.sum(child => child.files) }
  // Whatever holds something unreadable is marked too.
  claim @is_complete == (@kind is not :unreadable(_) and @children.all(child => child.is_complete))
  claim if @growth is some(growth) and growth.is_exact { @is_complete }

pub spec fn total_bytes(nodes: [Frozen<Node>]) -> Int { nodes.sum(node => node.bytes) }

// The blocks have all of the nodes' bytes, and hide nothing that's unreadable.
pub spec fn accounts_for(blocks: [Frozen<Node>], nodes: [Frozen<Node>]) -> Bool {
  total_bytes(blocks) == total_bytes(nodes)
    and blocks.all(block => block.is_complete) == nodes.all(node => node.is_complete)
}

// How many times `item` is among the blocks, either as itself or gathered in one.
pub spec fn times_among(blocks: [Frozen<Node>], item: Frozen<Node>) -> Int {
  blocks.sum(block => times_in(block, item))
}

pub spec fn times_in(block: Frozen<Node>, item: Frozen<Node>) -> Int {
  if block.kind is :gathered { return block.children.sum(child => times_in(child, item)) }
  if identical(block, item) { 1 } else { 0 }
}

// No item is left out of the blocks, or is in two, and they have nothing else.
pub spec fn same_items(blocks: [Frozen<Node>], nodes: [Frozen<Node>]) -> Bool {
  every item: Frozen<Node> { times_among(blocks, item) == times_among(nodes, item) }
}

pub fn Node.file(name: Str, bytes: ByteCount) -> Node {
  Node { name, kind: :file, bytes, files: 1, is_complete: true, children: [] }
}

pub fn Node.holding(name: Str, kind: Kind, take children: List<Frozen<Node>>) -> Node {
  proved require kind is not :file
  claim fails == (total_bytes(old children) > Int.max_value())
  claim if succeeds {
    result.name == name and result.kind == kind and is_permutation(result.children, old children)
  }

  claim if succeeds { result.bytes == total_bytes(old children) }

  children.sort_by_int(child => -child.bytes)
  Node {
    name,
    kind,
    bytes: add_up(children),
    files: children.sum(child => child.files),
    is_complete: kind is not :unreadable(_) and children.all(child => child.is_complete),
    children,
  }
}

// Returns a block that stands for some of one folder's children.
pub fn Node.gathering(take items: List<Frozen<Node>>) -> Node {
  claim result.bytes == total_bytes(old items)
  claim result.is_complete == (old items).all(item => item.is_complete)
  claim result.kind is :gathered and is_permutation(result.children, old items)

  // Its growth is that of its items, and is only exact if all of theirs is.
  claim (result.growth is not none) == result.children.all(item => item.growth is not none)
  claim if result.growth is some(total) {
    total.bytes == result.children.sum(item => item.growth?.bytes else 0)
      and total.is_exact == result.children.all(item => item.growth?.is_exact == true)
  }

  block = Node.holding("", :gathered, items) catch _ { panic("a part is larger than its folder") }
  var total = Growth { bytes: 0, is_exact: block.is_complete }
  for item in block.children {
    growth = item.growth else return block
    total = Growth {
      bytes: total.bytes + growth.bytes,
      is_exact: total.is_exact and growth.is_exact,
    }
  }

  Node { ..block, growth: total }
}

// Returns this node with its growth, given its children with theirs.
pub fn Node.compared(self, growth: Growth, take children: List<Frozen<Node>>) -> Node {
  proved require children.size == @children.size and accounts_for(children, @children)
  proved require children.sum(child => child.files) == @children.sum(child => child.files)
  proved require @is_complete or not growth.is_exact

  Node {
    name: @name,
    kind: @kind,
    bytes: @bytes,
    files: @files,
    is_complete: @is_complete,
    children,
    growth,
  }
}

// Returns the name of this node, or of the first item that's gathered in it.
pub fn Node.first_name(self) -> Text {
  if @kind is :gathered and @children.first() is some(first) { first.name } else { @name }
}

// Returns whether this is the item with that name, or has it among those that it gathers.
pub fn Node.stands_for(self, name: Str) -> Bool {
  if @kind is :gathered { @children.any(child => child.name == name) } else { @name == name }
}

fn add_up(nodes: [Frozen<Node>]) -> ByteCount {
  claim fails == (total_bytes(nodes) > Int.max_value())
  claim if succeeds { result == total_bytes(nodes) }

  var total: ByteCount = 0
  for node in nodes { total = total.checked_add(node.bytes) else fail TooLarge {} }
  total
}
