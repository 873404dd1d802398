// These tests hold the cells that are drawn to the rectangles that are proved.
import random
import unicode
import ./rect { Rect }
import ./samples { many_files, random_sketch, tree_of }
import ./tree { Node }

// The innermost block over a cell.
type Owner { block: Block, family: Size, level: Size }

fn owner_of(blocks: [Block], x: Int, y: Int) -> Owner? {
  family = try blocks.find_where(block => {
    0 <= x - block.rect.x < block.rect.width and 0 <= y - block.rect.y < block.rect.height
  })

  inner = owner_of(blocks[family].contents, x, y)
    else return Owner { block: blocks[family], family, level: 0 }
  Owner { block: inner.block, family, level: inner.level + 1 }
}

// What a block shows at a cell that has no label.
fn bare_char(block: Block, is_selected: Bool, x: Int, y: Int) -> Char {
  Rect { x: left, y: top, width, height } = block.rect
  column = if x == left { 0 } else if x == left + width - 1 { 2 } else { 1 }
  row = if y == top { 0 } else if y == top + height - 1 { 2 } else { 1 }
  if width == 1 {
    return if is_selected { '║' } else { '┊' }
  }

  if height == 1 {
    return (if is_selected { "«═»" } else { "[ ]" }).char_list()[column]
  }

  if column == 1 and row == 1 and block.node.kind is :unreadable(_) { return '░' }
  (if is_selected { "╔═╗║ ║╚═╝" } else { "┌─┐│ │└─┘" }).char_list()[3 * row + column]
}

// Returns the deepest level that was drawn.
fn expect_cells_match(top: Node, width: Size, height: Size, selected: Size) -> Size {
  blocks = tiles.nest(Frozen.of(top), Rect { x: 0, y: 0, width, height })

  // The frame has a spare row and column, which have to stay empty.
  var frame = Frame.new((width + 1, height + 1)), deepest: Size = 0
  paint_map(edit frame, blocks, selected)
  rows = frame.runs()
  expect rows.get(height)?.is_empty() else true
  for y in 0..height {
    cells = rows[y].flat_map(run => run.text.char_list().map(char => (char, run.style)))
    expect cells.size == width
    for x, (char, style) in cells {
      owner = owner_of(blocks, x, y) else panic("no block covers {x},{y}")
      node = owner.block.node.value
      expect style.background == palette.background(node, owner.family, owner.level)

      is_label = style.color == palette.ink and not "╔═╗║╚╝«»┌─┐│└┘[]┊░".char_list().has(char)
      is_selected = owner.level == 0 and owner.family == selected
      if not is_label { expect char == bare_char(owner.block, is_selected, x, y) }

      // A title starts just after its block's corner.
      if owner.block.rect.width >= 5 and (x, y) == (owner.block.rect.x + 1, owner.block.rect.y) {
        expect char == labels.title(node, owner.block.rect.width - 2).char_list()[0]
      }

      deepest = max(deepest, owner.level)
    }
  }

  deepest
}

test "blocks are drawn where they belong, through eight levels of nesting" {
  top = tree_of("a/b/c/d/e/f/g/h=900 a/b/c/d/e/f/g/i=800 a/b/c/d/e/j=300 a/b/c/k? a/b/l=200 m=300")
  expect expect_cells_match(top, 100, 30, each(0, 1)) == 7
}

test "blocks that are one cell thick are drawn where they belong" {
  top = tree_of("a=9000 b? {many_files(5, 1)}")
  _ = expect_cells_match(top, each(1, 2, 3, 40), each(1, 2, 3, 20), each(0, 1))
}

test "each cell shows the innermost block that covers it" (seed: u64) {
  var rng = random.new(seed)
  top = tree_of(random_sketch(edit rng, 5))
  _ = expect_cells_match(top, 1 + rng.below(90), 1 + rng.below(26), rng.below(3))
}

// Returns what a block of 12 rows shows in each of them.
fn sliver(name: Str, width: Size) -> List<Text> {
  var frame = Frame.new((width, 12))
  blocks = tiles.nest(Frozen.of(Node.file(name, 1)), Rect { x: 0, y: 0, width, height: 12 })
  paint_map(edit frame, blocks, none)
  frame.runs().map(row => row.map(run => copy run.text).join(""))
}

test "a name down a sliver keeps its accents, and leaves no holes" {
  expect sliver("re\u{301}sume\u{301}", 1).join("") == "re\u{301}sume\u{301}┊┊┊┊┊┊"
  expect sliver("a漢字", 1).join("") == "a…┊┊┊┊┊┊┊┊┊┊"
}

// Some of these are several code points, and some are two cells wide.
const letters = ["a", "é", "e\u{301}", "ที่", "漢", "👩\u{200d}💻", "🇳🇴"]

test "a sliver spells its name, or the start of it and an ellipsis" (picks: List<u8>) {
  width = each(1..=4)
  name = picks.map(pick => letters[pick % letters.size]).join("")
  rows = sliver(name, width)
  expect rows.all(row => tui.display_width(row) == width)
  written = rows.map(row => row.char_list().filter(char => not "┌─┐│└┘┊ ".char_list().has(char)))
  label = written.flat_map(row => row.map(char => "{char}")).join("")
  start = label.trim_suffix("…")
  expect start == unicode.first_graphemes(name, unicode.grapheme_count(start))
  expect (start == name) == (start == label)

  // It's only cut if it's too long, or has a letter that's too wide.
  if tui.display_width(name) <= 12 and width > 1 { expect label == name }
}
