// All that's worked out from two scans, for the screen and for --report.
import ./changes { Changes }
import ./culprit
import ./difference
import ./growth
import ./moves
import ./tree { Node }

// A tree, and when it was scanned.
pub data Snapshot { top: Node, scanned: Moment }

pub data Comparison {
  top: Frozen<Node>,  // the newer tree, with the growth of each item
  since: Moment,
  warnings: List<Text>,  // the reasons to think that the wrong listings are being compared
  changes: Frozen<Changes>,
  moved_in: Int,  // the bytes that moved into the jump's folder from outside it
}

// `no_longer_skipped` has the names that the older scan skipped, but the newer has a folder for.
pub fn Comparison.of(
  now: Snapshot,
  take older: Snapshot,
  no_longer_skipped: [Text] = [],
) -> Comparison {
  claim growth.is_compared(result.top.value, now.top, :seen(Frozen.of((old older).top)))
  claim result.since == (old older).scanned

  // The list adds up to the growth on the map.
  claim result.changes.value.net() == culprit.grown(result.top.value)

  found = difference.between(Frozen.of(now.top), Frozen.of(older.top))
  moved = moves.pair(take found.gone, take found.arrived)
  warnings = mismatches(now, older, no_longer_skipped)
  top = Frozen.of(growth.compare(now.top, take older.top))
  listed = Changes.of(found.folders, moved)
  if listed.net() != culprit.grown(top.value) { panic("the changes don't add up") }
  landing = culprit.find(top) else [top]
  moved_in = moves.bytes_into(moved, found.folders, landing[1..].map(node => copy node.name))
  Comparison { top, since: older.scanned, warnings, changes: Frozen.of(listed), moved_in }
}

// These are only warnings, since a shared drive can be mounted anywhere, and clocks differ.
fn mismatches(now: Snapshot, older: Snapshot, no_longer_skipped: [Text]) -> List<Text> {
  var warnings = List<Text>()
  if older.scanned > now.scanned { warnings.push("The --since listing is the newer of the two") }
  if older.top.name != now.top.name { warnings.push("The --since listing is of {older.top.name}") }
  if not no_longer_skipped.is_empty() {
    warnings.push("The --since listing skipped {no_longer_skipped.join(", ")}")
  }

  warnings
}
