// Rectangles of character cells. Columns count to the right and rows downward, from 0.
part proofs/arrows

// A cell is about twice as tall as it's wide.
pub const cell_aspect = 2

pub data Rect { x: Size, y: Size, width: Size, height: Size }

// `across` puts the two parts of a cut side by side, and `down` puts one above the other.
pub type Axis = across | down

pub spec fn covers(rect: Rect, x: Int, y: Int) -> Bool {
  rect.x <= x < rect.x + rect.width and rect.y <= y < rect.y + rect.height
}

// Each cell of `whole` is in exactly one of the parts, and no other cell is in any.
pub spec fn fill(parts: [Rect], whole: Rect) -> Bool {
  every x: Int, y: Int {
    parts.count(part => covers(part, x, y)) == if covers(whole, x, y) { 1 } else { 0 }
  }
}

pub fn Rect.cells(self) -> Int { @width * @height }

pub fn Rect.length(self, axis: Axis) -> Size {
  if axis is :across { @width } else { @height }
}

pub fn Rect.breadth(self, axis: Axis) -> Size {
  if axis is :across { @height } else { @width }
}

pub fn Rect.cut(self, axis: Axis, at: Size) -> (Rect, Rect) {
  require at <= @length(axis)

  match axis {
    :across => (Rect { ..self, width: at }, Rect { ..self, x: @x + at, width: @width - at })
    :down => (Rect { ..self, height: at }, Rect { ..self, y: @y + at, height: @height - at })
  }
}

// Returns what's left inside a border of one cell, which may be nothing.
pub fn Rect.inside(self) -> Rect {
  claim every x: Int, y: Int {
    covers(result, x, y) == (covers(self, x - 1, y - 1) and covers(self, x + 1, y + 1))
  }

  Rect { x: @x + 1, y: @y + 1, width: max(@width - 2, 0), height: max(@height - 2, 0) }
}

pub type Direction = left | right | up | down

// Returns which of the parts touches `from` on that side, level with its top left corner, where its
// label is. These steps reach every part, as `arrows_reach` proves.
pub fn neighbor(parts: [Rect], from: Rect, direction: Direction) -> Size? {
  (x, y): (Int, Int) = match direction {
    :left => (from.x - 1, from.y)
    :right => (from.x + from.width, from.y)
    :up => (from.x, from.y - 1)
    :down => (from.x, from.y + from.height)
  }

  parts.find_where(part => part.x <= x < part.x + part.width and part.y <= y < part.y + part.height)
}
