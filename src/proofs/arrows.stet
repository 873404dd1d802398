// The arrows reach every part of a map, however it has been divided.
part of rect

// An arrow leads from one part to the other.
spec fn leads(parts: [Rect], from: Rect, direction: Direction, to: Rect) -> Bool {
  neighbor(parts, from, direction) is some(at) and parts.get(at) == to
}

// From each part, an arrow leads to one that's nearer the top left corner, and from a nearer one,
// an arrow leads to it. So by way of that corner, the arrows lead from any part to any other.
pub proof fn arrows_reach(parts: [Rect], whole: Rect, part: Rect) {
  require fill(parts, whole)
  require every each in parts { each.width > 0 and each.height > 0 }
  require parts.has(part) and not (part.x == whole.x and part.y == whole.y)
  claim any nearer in parts {
    nearer.x + nearer.y < part.x + part.y
      and (leads(parts, part, :left, nearer) or leads(parts, part, :up, nearer))
  }

  claim any nearer in parts {
    nearer.x + nearer.y < part.x + part.y
      and (leads(parts, nearer, :right, part) or leads(parts, nearer, :down, part))
  }

  lies_within(parts, whole, part)
  if part.x > whole.x {
    left = parts[part_at(parts, whole, part.x - 1, part.y)]
    lies_within(parts, whole, left)
    covered_once(parts, left, part, part.x, part.y)
    prove left.x + left.width == part.x
    prove leads(parts, part, :left, left)
    if left.y == part.y {
      prove parts[part_at(parts, whole, part.x, part.y)] == part by {
        covered_once(parts, parts[part_at(parts, whole, part.x, part.y)], part, part.x, part.y)
      }

      prove leads(parts, left, :right, part)
      return
    }

    // The part on the left starts higher up, so the one above has to start in the same column.
    covered_once(
      parts,
      left,
      parts[part_at(parts, whole, part.x, part.y - 1)],
      part.x - 1,
      part.y - 1,
    )
  }

  above = parts[part_at(parts, whole, part.x, part.y - 1)]
  lies_within(parts, whole, above)
  covered_once(parts, above, part, part.x, part.y)
  prove above.x == part.x and above.y + above.height == part.y
  covered_once(parts, parts[part_at(parts, whole, part.x, part.y)], part, part.x, part.y)
  prove leads(parts, part, :up, above)
  prove leads(parts, above, :down, part)
}

spec fn part_at(parts: [Rect], whole: Rect, x: Int, y: Int) -> Int {
  require fill(parts, whole) and covers(whole, x, y) and 0 <= x <= 1 << 60 and 0 <= y <= 1 << 60
  claim 0 <= result < parts.size and covers(parts[result], x, y)

  parts.find_where(part => covers(part, x, y)) else 0
}

proof fn lies_within(parts: [Rect], whole: Rect, part: Rect) {
  require fill(parts, whole) and parts.has(part) and part.width > 0 and part.height > 0
  claim covers(whole, part.x, part.y)

  prove parts.count(each => covers(each, part.x, part.y)) > 0
}

proof fn covered_once(parts: [Rect], a: Rect, b: Rect, x: Int, y: Int) {
  require parts.has(a) and parts.has(b)
  claim if a != b and covers(a, x, y) and covers(b, x, y) {
    parts.count(part => covers(part, x, y)) >= 2
  }
}
