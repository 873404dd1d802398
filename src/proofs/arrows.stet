// The arrows reach every part of a map, however it has been divided.
part of rect

// An arrow leads from one part to the other.
spec fn leads(parts: [Rect], from: Rect, direction: Direction, to: Rect) -> Bool {
  neighbor(parts, from, direction) is some(at) and parts.get(at) == to
}

// From each part, an arrow leads to one that's nearer the top left corner, and from a nearer one,
// an arrow leads to it. So by way of that corner, the arrows lead from any part to any other.
pub proof fn arrows_reach(parts: [Rect], whole: Rect, part: Rect) {
  require fill(parts, whole)
  require every each in parts { each.width > 0 and each.height > 0 }
  require parts.has(part) and not (part.x == whole.x and part.y == whole.y)
  claim any nearer in parts {
    nearer.x + nearer.y < part.x + part.y
      and (leads(parts, part, :left, nearer) or leads(parts, part, :up, nearer))
  }

  claim any nearer in parts {
    nearer.x + nearer.y < part.x + part.y
      and (leads(parts, nearer, :right, part) or leads(parts, nearer, :down, part))
  }

  (x, y) = (part.x, part.y)
  lies_within(parts, whole, part)
  covered_once(parts, part_at(parts, whole, x, y), part, x, y)
  if x > whole.x {
    left = part_at(parts, whole, x - 1, y)
    if left.y == y {
      // The part on the left starts in the same row, so its right arrow comes back here.
      prove leads(parts, left, :right, part)
      return
    }

    // It starts higher up, so it has the cell diagonally above, and the part above can't.
    covered_once(parts, left, part_at(parts, whole, x, y - 1), x - 1, y - 1)
  }

  above = part_at(parts, whole, x, y - 1)

  // The part above starts in the same column, so up leads there and down comes back.
  prove leads(parts, part, :up, above) and leads(parts, above, :down, part)
}

spec fn part_at(parts: [Rect], whole: Rect, x: Int, y: Int) -> Rect {
  require fill(parts, whole) and covers(whole, x, y)
  claim parts.has(result) and covers(result, x, y)

  parts[parts.find_where(part => covers(part, x, y)) else 0]
}

proof fn lies_within(parts: [Rect], whole: Rect, part: Rect) {
  require fill(parts, whole) and parts.has(part) and part.width > 0 and part.height > 0
  claim covers(whole, part.x, part.y)
}

proof fn covered_once(parts: [Rect], a: Rect, b: Rect, x: Int, y: Int) {
  require parts.has(a) and parts.has(b)
  claim if a != b and covers(a, x, y) and covers(b, x, y) {
    parts.count(part => covers(part, x, y)) >= 2
  }
}
