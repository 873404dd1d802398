// Ranks what grew, shrank and moved between two scans, as a short list of folders.
import ./difference { Folder }
import ./moves { Move }
import ./tree { ByteCount }

pub type Group = grew | shrank | moved
pub type Mark = new | removed | rest

// `names` lead from the top to the folder.
pub type Place = folder(names: List<Text>, mark: Mark?) | elsewhere

pub type Amount = Int where it > 0
pub data Line { group: Group, bytes: Amount, place: Place }

// If a scan didn't see everything, the line `unknown` comes after these.
pub data Changes { lines: List<Line>, has_unknown: Bool }

// A folder needs 5% of its group's total to get a line, which is one part in this many.
const parts = 20

spec fn total_of(lines: [Line], group: Group) -> Int {
  lines.sum(line => if line.group == group { line.bytes } else { 0 })
}

spec fn gained(changes: [Int]) -> Int {
  changes.sum(change => if change > 0 { change } else { 0 })
}

pub fn Changes.of(folders: [Folder], moved: [Move]) -> Changes {
  // Each gain, loss and move is counted once, and no folder cancels another.
  claim result.total(:grew) == gained(moves.net_changes(moved, folders))
  claim result.total(:grew) - result.total(:shrank) == folders.sum(folder => folder.change)
  claim result.total(:moved) == moved.sum(move => move.bytes)

  (gains, losses) = split(moves.net_changes(moved, folders))
  lines = rank(:grew, folders, gains)
    + rank(:shrank, folders, losses)
    + rank(:moved, folders, moves.arrivals(moved, folders.size))

  Changes { lines, has_unknown: not folders[0].is_read }
}

pub fn Changes.total(self, group: Group) -> Int {
  claim result == total_of(@lines, group)

  @lines.sum(line => if line.group == group { line.bytes } else { 0 })
}

pub fn Changes.net(self) -> Int { @total(:grew) - @total(:shrank) }

// Returns each folder's gain and each folder's loss, one of which is 0.
fn split(changes: [Int]) -> (List<ByteCount>, List<ByteCount>) {
  claim result.0.sum() == gained(changes) and result.0.sum() - result.1.sum() == changes.sum()

  var gains = List<ByteCount>(), losses = List<ByteCount>()
  for at, change in changes {
    invariant gains.sum() - losses.sum() == changes[..at].sum()

    gains.push(max(change, 0))
    losses.push(max(-change, 0))
  }

  (gains, losses)
}

// Returns one group's lines, given its bytes directly in each folder.
fn rank(group: Group, folders: [Folder], take amounts: List<ByteCount>) -> List<Line> {
  claim every other: Group {
    total_of(result, other) == if other == group { (old amounts).sum() } else { 0 }
  }

  (chosen, left_over) = choose(group, folders, amounts)
  var lines = chosen.sorted_by(choice => (-choice.bytes, choice.folder)).map(choice => {
    mark = mark_of(folders[choice.folder].fate, choice.has_line_inside)
    place = Place.folder(difference.names_of(folders, choice.folder), mark)
    Line { group, bytes: choice.bytes, place }
  })

  if left_over > 0 {
    lines.push(Line { group, bytes: left_over, place: :elsewhere })
  }

  lines
}

data Choice { folder: Size, bytes: Amount, has_line_inside: Bool }

// A line has 5% of its group, isn't inside a folder that's new or gone, and doesn't say that a
// folder shrank unless both scans read all of it.
spec fn is_allowed(choice: Choice, group: Group, folders: [Folder], total: Int) -> Bool {
  folder = folders.get(choice.folder) else return false
  100 * choice.bytes >= 5 * total
    and not (folder.parent is some(parent) and folders.get(parent)?.fate != :kept)
    and (group is not :shrank or folder.is_read)
}

// Returns the folders that get a line, and the bytes that none of them has.
fn choose(
  group: Group,
  folders: [Folder],
  take unlisted: List<ByteCount>,
) -> (List<Choice>, ByteCount) {
  claim result.0.sum(choice => choice.bytes) + result.1 == (old unlisted).sum()
  claim every choice in result.0 { is_allowed(choice, group, folders, (old unlisted).sum()) }

  least = max(unlisted.sum().ceil_div(parts), 1)
  var chosen = List<Choice>(), left_over: ByteCount = 0
  var has_line_inside = List.filled(folders.size, false)

  // Going backward, a folder comes after all that's inside it.
  while unlisted.pop() is some(bytes) {
    invariant chosen.sum(choice => choice.bytes) + left_over + unlisted.sum()
      == (old unlisted).sum()

    folder = unlisted.size
    has_line = bytes >= least and may_have_line(group, folders, folder)
    if has_line {
      chosen.push(Choice { folder, bytes, has_line_inside: has_line_inside[folder] })
    }

    passed_up = if has_line { 0 } else { bytes }
    if folders[folder].parent is some(parent) {
      unlisted[parent] += passed_up
      if has_line or has_line_inside[folder] { has_line_inside[parent] = true }
    } else {
      left_over += passed_up
    }
  }

  (chosen, left_over)
}

fn may_have_line(group: Group, folders: [Folder], folder: Size) -> Bool {
  if group is :shrank and not folders[folder].is_read { return false }
  parent = folders[folder].parent else return true
  folders[parent].fate is :kept
}

table mark_of(fate: difference.Fate, has_line_inside: Bool) -> Mark? {
  :new     | _     => :new
  :removed | _     => :removed
  :kept    | true  => :rest
  :kept    | false => none
}
