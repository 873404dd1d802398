import random
import ./samples { many_files, tree_of }

const screen = Rect { x: 0, y: 0, width: 80, height: 20 }

fn summary(parent: Node) -> Text {
  require not parent.children.is_empty()

  lay_out(parent, screen)
    .map(tile => {
      name = if tile.node.kind is :gathered {
        "({tile.node.children.size})"
      } else {
        tile.node.name
      }

      "{name}={tile.node.bytes}"
    })
    .join(" ")
}

fn gathered_block(sketch: Str) -> Node {
  blocks = nest(Frozen.of(tree_of(sketch)), screen)
  (blocks.first_where(block => block.node.kind is :gathered) else panic("none gathered")).node.value
}

test "areas follow sizes" {
  tiles = lay_out(tree_of("a=100 b/x=150 b/y=50 c=100"), screen)
  expect tiles.map(tile => "{tile.node.name} {tile.rect.cells()}").join(", ")
    == "b 800, a 400, c 400"
}

test "what's under 16 cells is gathered into one block" {
  expect summary(tree_of("a=1553 b=16 c=15 d=15 e=1 f=0 empty/")) == "a=1553 (5)=31 b=16"
}

test "one small item is drawn as itself" { expect summary(tree_of("a=9000 b=1")) == "a=9000 b=1" }

test "a folder of empty files is still drawn" { expect summary(tree_of("a=0 b=0")) == "a=0 b=0" }

test "an unreadable folder gets a tile, however little of it was seen" {
  expect summary(tree_of("a=9000 b=1 c=1 home/ann? locked?")) == "a=9000 (2)=2 home=0 locked=0"
}

test "unreadable folders can't crowd out the rest" {
  tiles = lay_out(tree_of("a=9000 " + List.filled_by(500, index => "u{index}?").join(" ")), screen)
  expect tiles.size == 14 and tiles[0].rect.cells() >= screen.cells() * 8 / 10
  expect tiles[13].node.kind is :gathered and not tiles[13].node.is_complete
}

test "an opened block shows its items" {
  expect summary(gathered_block("a=9000 b=3 c=2")) == "b=3 c=2"
}

test "an opened block whose items are still too small shows them in batches" {
  expect summary(tree_of(many_files(800, 1))) == "(800)=800"
  expect summary(gathered_block(many_files(800, 1))) == ["(100)=100"; 8].join(" ")
}

test "the largest sizes don't overflow" {
  expect summary(tree_of("a={Int.max_value() - 2} b=1 c=1")) == "a={Int.max_value() - 2} (2)=2"
}

test "every cell is covered once, and every file is in one tile" (
  sizes: List<u32>,
  width: u8,
  height: u8,
) {
  area = Rect { x: 2, y: 1, width: width % 60 + 1, height: height % 30 + 1 }
  top = tree_of("a=1 " + List.filled_by(sizes.size, index => "f{index}={sizes[index]}").join(" "))
  var layers = List.filled(area.cells(), 0), names = List<Text>()
  for tile in lay_out(top, area) {
    for y in tile.rect.y..tile.rect.y + tile.rect.height {
      for x in tile.rect.x..tile.rect.x + tile.rect.width {
        layers[(y - area.y) * area.width + x - area.x] += 1
      }
    }

    if tile.node.kind is :gathered {
      names.append(tile.node.children.map(child => copy child.name))
    } else {
      names.push(tile.node.name)
    }
  }

  expect layers.all(count => count == 1)
  expect names.sorted() == top.children.map(child => copy child.name).sorted()
}

test "in any folder, just the small items are gathered, and the large tiles follow their sizes" {
  (width, height): (Size, Size) = each((40, 10), (80, 21), (200, 57))
  area = Rect { x: 0, y: 0, width, height }
  var rng = random.new(1)
  for _ in 0..200 {
    spread = rng.float() * 12.0
    sizes = List.filled_by(
      2 + rng.below(300),
      _ => (rng.float() * spread).exp().to_int_clamped(1, 1 << 20),
    )
    top = tree_of(List.filled_by(sizes.size, at => "f{at}={sizes[at]}").join(" "))
    small = top.children.filter(child => child.bytes * area.cells() < 16 * top.bytes)
    tiles = lay_out(top, area)
    gathered = tiles.filter(tile => tile.node.kind is :gathered).map(tile => tile.node.children)
    if small.size < 2 { expect gathered.is_empty() } else { expect gathered == [small] }

    // Rounding can cost a row or a column, so a tile of less than both may be further off.
    for tile in tiles {
      share = F64(tile.node.bytes * area.cells()) / F64(top.bytes)
      if share >= F64(width + height) { expect 0.8 < F64(tile.rect.cells()) / share < 1.25 }
    }
  }
}

test "folders are nested inside their borders until there's no room" {
  var blocks = nest(Frozen.of(tree_of("a/b/c/d/e=1")), Rect { x: 0, y: 0, width: 40, height: 8 })
  var seen = List<Text>()
  while blocks is [only] {
    seen.push("{only.node.name} {only.rect.x},{only.rect.y} {only.rect.width}x{only.rect.height}")
    blocks = copy only.contents
  }

  expect seen.join("; ") == "a 0,0 40x8; b 1,1 38x6; c 2,2 36x4"
}
