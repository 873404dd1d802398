// Finds the deepest folder that explains most of the growth.
//
// If nothing shrank, that's the deepest one with more than half of the total's growth. But deleting
// files elsewhere can make the total so small that any folder has half of it. So a folder is judged
// against the `peak`, which is the most that it or a folder around it grew.
import ./tree { Node }

// The trail leads from the top folder down to the culprit.
pub data Culprit { trail: List<Frozen<Node>>, peak: Int }

pub fn grown(node: Node) -> Int { node.growth?.bytes else 0 }

// This is a folder that grew by more than half of `amount`, or has one somewhere below it.
spec fn holds_most_of(node: Node, amount: Int) -> Bool {
  node.kind is not :file
    and (2 * grown(node) > amount
      or any child in node.children { holds_most_of(child.value, amount) })
}

spec fn is_answer(culprit: Culprit, top: Frozen<Node>, amount: Int) -> Bool {
  trail = culprit.trail
  last = trail.last() else return false
  trail[0] == top
    and every at in 1..trail.size { trail[at - 1].children.has(trail[at]) }
    and culprit.peak >= amount
    and (culprit.peak == amount or any node in trail { grown(node.value) == culprit.peak })
    and last.kind is not :file
    and 2 * grown(last.value) > culprit.peak
    and every child in last.children { not holds_most_of(child.value, culprit.peak) }
}

// Returns none if the top folder hasn't grown.
pub fn find(top: Frozen<Node>) -> Culprit? {
  claim (result is not none) == (top.kind is not :file and grown(top.value) > 0)
  claim if result is some(culprit) { is_answer(culprit, top, grown(top.value)) }

  if grown(top.value) <= 0 { return none }
  search(top, grown(top.value))
}

fn search(node: Frozen<Node>, amount: Int) -> Culprit? {
  proved require amount > 0
  claim (result is not none) == holds_most_of(node.value, amount)
  claim if result is some(culprit) { is_answer(culprit, node, amount) }

  if node.kind is :file { return none }
  peak = max(amount, grown(node.value))

  // If several children lead to a culprit, the one that grew most wins.
  var best: Culprit? = none
  for at, child in node.children {
    invariant (best is none)
      == every done in node.children[..at] { not holds_most_of(done.value, peak) }

    // What has been found is a right answer for one of the children.
    invariant if best is some(found) {
      any done in node.children { is_answer(found, done, peak) }
    }

    if best is some(found) and grown(found.trail[0].value) >= grown(child.value) { continue }
    if search(child, peak) is some(found) { best = found }
  }

  if take best is some(found) {
    return Culprit { trail: [node] + found.trail, peak: found.peak }
  }

  if grown(node.value) > peak / 2 { Culprit { trail: [node], peak } } else { none }
}
