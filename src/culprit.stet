// Finds the deepest folder that explains most of the growth.
//
// If nothing shrank, that's the deepest one with more than half of the total's growth. But deleting
// files elsewhere can make the total so small that any folder has half of it. So a folder is judged
// against the `peak`, which is the most that it or a folder around it grew.
import ./tree { Node }

// It leads from the top folder down to the culprit.
pub type Trail = List<Frozen<Node>>

pub fn grown(node: Node) -> Int {
  claim if node.growth is some(change) { result == change.bytes } else { result == 0 }

  node.growth?.bytes else 0
}

// This is a folder that grew by more than half of `amount`, or has one somewhere below it.
spec fn holds_most_of(node: Node, amount: Int) -> Bool {
  node.kind is not :file
    and (2 * grown(node) > amount
      or any child in node.children { holds_most_of(child.value, amount) })
}

// `around` is the most that a folder around the trail's first one grew.
pub spec fn is_answer(trail: [Frozen<Node>], around: Int) -> Bool {
  folder = trail.first() else return false
  peak = max(around, grown(folder.value))
  if folder.kind is :file { return false }

  // It ends at a folder with most of the growth, which has no such folder below it.
  next = trail.get(1)
    else return 2 * grown(folder.value) > peak
      and every child in folder.children { not holds_most_of(child.value, peak) }

  // On the way, of the children that lead to such a folder, it takes one that grew most.
  folder.children.has(next)
    and every child in folder.children {
      not holds_most_of(child.value, peak) or grown(child.value) <= grown(next.value)
    }
    and is_answer(trail[1..], peak)
}

// No folder takes the blame for one around it unless it grew by more than half as much.
pub spec fn is_fair(trail: [Frozen<Node>]) -> Bool {
  blamed = trail.last() else return false
  every folder in trail { 2 * grown(blamed.value) > grown(folder.value) }
}

// Returns none if the top folder hasn't grown.
pub fn find(top: Frozen<Node>) -> Trail? {
  claim (result is not none) == (top.kind is not :file and grown(top.value) > 0)
  claim if result is some(trail) {
    trail.first() == top and is_answer(trail, 0) and is_fair(trail)
  }

  if grown(top.value) <= 0 { return none }
  search(top, 0)
}

fn search(node: Frozen<Node>, around: Int) -> Trail? {
  proved require around > 0 or grown(node.value) > 0
  claim (result is not none) == holds_most_of(node.value, around)
  claim if result is some(trail) { trail.first() == node and is_answer(trail, around) }
  claim if result is some(trail) {
    is_fair(trail) and 2 * grown(trail[trail.size - 1].value) > around
  }

  if node.kind is :file { return none }
  peak = max(around, grown(node.value))

  // If several children lead to a culprit, the one that grew most wins.
  var best: Trail? = none
  for at, child in node.children {
    invariant every done in node.children[..at] {
      not holds_most_of(done.value, peak)
        or (best is some(found)
          and found.first() is some(first)
          and grown(done.value) <= grown(first.value))
    }

    // What has been found is a right answer for one of the children.
    invariant if best is some(found) {
      found.first() is some(first)
        and node.children.has(first)
        and holds_most_of(first.value, peak)
        and is_answer(found, peak)
        and is_fair(found)
        and 2 * grown(found[found.size - 1].value) > peak
    }

    if best is some(found) and grown(found[0].value) >= grown(child.value) { continue }
    if search(child, peak) is some(found) { best = found }
  }

  if take best is some(found) { return [node] + found }
  if grown(node.value) > peak / 2 { [node] } else { none }
}
