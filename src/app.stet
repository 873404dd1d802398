// What the user is looking at. This module knows nothing about the terminal.
import ./rect { Rect }
import ./tiles { Block }
import ./tree { Node }

pub type App {
  pub readonly top: Frozen<Node>,
  area: Rect,
  pub readonly blocks: Frozen<List<Block>>,
}
  claim rect.fill(@blocks.value.map(block => block.rect), @area)

// It has no blocks until it's given a size.
pub fn App.new(take top: Node) -> App {
  App { top: Frozen.of(top), area: Rect { x: 0, y: 0, width: 0, height: 0 }, blocks: Frozen.of([]) }
}

pub fn App.resize(edit self, width: Size, height: Size) {
  area = Rect { x: 0, y: 0, width, height }
  if area == @area { return }
  @blocks = Frozen.of(tiles.nest(@top, area))
  @area = area
}
