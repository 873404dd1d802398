// Decides which of a folder's children are drawn, gathers the rest, and gives each block its place.
import ./rect { Rect }
import ./squarify
import ./tree { Node, accounts_for, same_items, total_bytes }

// A child is drawn if its share comes to this many cells, which is about a box with a short name.
const min_cells = 16

// A gathered block whose items are still too small when it's opened is split into this many.
const max_batches = 8

// A folder's contents are drawn inside it if there's this much room.
const min_nested_width = 10
const min_nested_height = 3

data Tile { node: Frozen<Node>, rect: Rect }

// On a map of 32 cells or more, opening a gathered block has to take it apart.
spec fn must_split(parent: Node, cells: Int) -> Bool {
  parent.kind is :gathered and parent.children.size >= 2 and cells >= 32
}

// Returns the tiles for what's in `parent`, the largest first.
fn lay_out(parent: Node, area: Rect) -> List<Tile> {
  proved require not parent.children.is_empty(), area.width > 0 and area.height > 0
  claim rect.fill(result.map(tile => tile.rect), area)
  claim every tile in result { tile.rect.width > 0 and tile.rect.height > 0 }
  claim total_bytes(result.map(tile => tile.node)) == parent.bytes
  claim same_items(result.map(tile => tile.node), parent.children)
  claim if must_split(parent, area.width * area.height) { result.size >= 2 }
  claim result.all(tile => tile.node.is_complete) == parent.children.all(child => child.is_complete)

  var blocks = choose_blocks(parent, area.cells())
  blocks.sort_by_int(block => -block.bytes)
  rects = squarify.divide(area, blocks.map(block => weight(block, parent, area.cells())))
  tiles = List.filled_by(blocks.size, index => Tile { node: blocks[index], rect: rects[index] })
  prove tiles.map(tile => tile.node) == blocks
  tiles
}

// Returns how many cells a block should get. The few blocks that are drawn though they're too
// small get enough for a label.
fn weight(block: Node, parent: Node, cells: Int) -> F64 {
  share = if parent.bytes == 0 { 0.0 } else { F64(block.bytes) / F64(parent.bytes) }
  max(share * F64(cells), F64((cells / 20).clamp(3, min_cells)))
}

fn choose_blocks(parent: Node, cells: Int) -> List<Frozen<Node>> {
  proved require not parent.children.is_empty() and cells > 0
  claim 1 <= result.size <= cells
  claim accounts_for(result, parent.children)
  claim same_items(result, parent.children)
  claim if must_split(parent, cells) { result.size >= 2 }

  (blocks, small) = sift(parent, cells)
  if small.is_empty() { return blocks }
  gathered = as_one_block(small)

  // Without this, opening a block of many equal files would show the same block again.
  batch_count = min(max_batches, cells / min_cells)
  if parent.kind is :gathered and gathered.bytes >= parent.bytes / 2 and batch_count >= 2 {
    return batches(parent.children, batch_count)
  }

  blocks + [gathered]
}

// Returns the children to draw, and the others.
fn sift(parent: Node, cells: Int) -> (List<Frozen<Node>>, List<Frozen<Node>>) {
  proved require cells > 0
  claim result.0.size <= cells / min_cells
  claim result.0.size + result.1.size == parent.children.size
  claim accounts_for(result.0 + result.1, parent.children)
  claim same_items(result.0 + result.1, parent.children)

  room = cells / min_cells
  var drawn = List<Frozen<Node>>(), small = List<Frozen<Node>>(), room_for_unknown = room / 8
  for child in parent.children {
    is_large = i128(child.bytes) * i128(cells) >= i128(parent.bytes) * min_cells
    if drawn.size < room and is_large {
      drawn.push(child)
    } else if drawn.size < room and room_for_unknown > 0 and not child.is_complete {
      // What couldn't be read only looks small.
      room_for_unknown -= 1
      drawn.push(child)
    } else {
      small.push(child)
    }
  }

  (drawn, small)
}

fn batches(nodes: [Frozen<Node>], max_count: Int) -> List<Frozen<Node>> {
  proved require not nodes.is_empty() and max_count > 0
  claim 1 <= result.size <= max_count
  claim if max_count >= 2 and nodes.size >= 2 { result.size >= 2 }
  claim accounts_for(result, nodes)
  claim same_items(result, nodes)

  if max_count == 1 or nodes.size == 1 { return [as_one_block(nodes)] }
  first_size = max(nodes.size / max_count, 1)
  [as_one_block(nodes[..first_size])] + batches(nodes[first_size..], max_count - 1)
}

// A single item takes no more room than a block for it would, so it's drawn as itself.
fn as_one_block(nodes: [Frozen<Node>]) -> Frozen<Node> {
  claim accounts_for([result], nodes)
  claim same_items([result], nodes)

  if nodes is [only] { only } else { Frozen.of(Node.gathering(copy nodes)) }
}

// A tile, with the tiles that are drawn inside its border.
pub type Block {
  pub readonly node: Frozen<Node>,
  pub readonly rect: Rect,
  pub readonly contents: List<Block>,
}
  claim if is_nested(@node, @rect) {
    shows(@contents, @node, @rect.inside())
  } else {
    @contents.is_empty()
  }

// What's in a folder is drawn inside its border if that has 10 by 3 cells.
spec fn is_nested(node: Frozen<Node>, border: Rect) -> Bool {
  node.kind is :folder
    and not node.children.is_empty()
    and border.width >= 12
    and border.height >= 5
}

// The blocks fill the area. Unless it's empty, each can be seen, they add up to `parent`, and each
// of its items is in just one of them.
pub spec fn shows(blocks: [Block], parent: Frozen<Node>, area: Rect) -> Bool {
  nodes = blocks.map(block => block.node)
  rect.fill(blocks.map(block => block.rect), area)
    and every block in blocks { block.rect.width > 0 and block.rect.height > 0 }
    and (blocks.is_empty() or total_bytes(nodes) == parent.bytes)
    and (blocks.is_empty()
      or if parent.children.is_empty() {
        nodes == [parent]
      } else {
        same_items(nodes, parent.children)
      })
}

// Lays out `parent`, and then each folder in it, for as many levels as there's room for. If nothing
// is in it, it's drawn itself.
pub fn nest(parent: Frozen<Node>, area: Rect) -> List<Block> {
  claim shows(result, parent, area)
  claim if must_split(parent.value, area.width * area.height) { result.size >= 2 }

  // Any other way to gather items would lose their growth.
  claim never uses Node.holding except [Node.gathering]

  if area.width == 0 or area.height == 0 { return [] }
  if parent.children.is_empty() { return [Block { node: parent, rect: area, contents: [] }] }
  lay_out(parent.value, area).map(tile => {
    Block { node: tile.node, rect: tile.rect, contents: contents_of(tile) }
  })
}

fn contents_of(tile: Tile) -> List<Block> {
  claim if is_nested(tile.node, tile.rect) {
    shows(result, tile.node, tile.rect.inside())
  } else {
    result.is_empty()
  }

  if tile.node.kind is not :folder or tile.node.children.is_empty() { return [] }
  inside = tile.rect.inside()
  if inside.width < min_nested_width or inside.height < min_nested_height { return [] }
  nest(tile.node, inside)
}
