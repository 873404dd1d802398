import random
import ./samples { compared, random_sketch }

fn blamed(before: Str, now: Str) -> Text? {
  trail = try find(Frozen.of(compared(before, now)))
  trail[1..].map(node => copy node.name).join("/")
}

test "it goes as deep as more than half of the growth does" {
  expect blamed("big/x=9000", "big/x=9010 a/b/c/x=51 a/b/x=9 a/x=30") == "a/b/c"
  expect blamed("big/x=9000", "big/x=9010 a/b/c/x=50 a/b/x=10 a/x=30") == "a/b"
}

test "it stops at the folder that holds a file that grew" {
  expect blamed("logs/app.log=1", "logs/app.log=100") == "logs"
}

test "growth that's spread evenly belongs to the folder around it" {
  expect blamed("", "a/x=10 b/x=10") == ""
  expect blamed("", "home/a/x=10 home/b/x=10") == "home"
}

test "nothing is blamed if the total didn't grow" {
  expect blamed("a/x=5", "a/x=5") is none and blamed("a/x=5", "b/x=4") is none
  expect blamed("a?", "a/x=900") is none
}

test "a large removal doesn't put the blame on a small folder" {
  expect blamed("old/x=98", "a/x/f=40 a/y/f=30 a/z/f=30 tiny/in/deep/f=3") == "a"
}

test "backups that replace each other don't take the blame from real growth" {
  expect blamed("backups/monday/x=900", "backups/tuesday/x=900 mail/x=20") == "mail"
}

test "a folder needs half the growth of each folder around it, and not just of the total" {
  expect blamed("old/x=90", "a/x/f=40 a/y/f=30 a/z/f=30") == "a"
}

test "of two branches with most of the growth, the one that grew more wins, whatever its size" {
  expect blamed("big/x=900 old/x=100", "big/x=960 small/x=70") == "small"
}

test "a removal beside the culprit doesn't hide it" {
  expect blamed("a/old/x=50", "a/new/x=80 b/x=35 c/x=35") == "a/new"
}

test "an unreadable folder doesn't hide the culprit" {
  expect blamed("home/ann/x=9000 lost?", "home/ann? home/bob/iso/x=70 lost?") == "home/bob/iso"
}

const folders = ["a", "a/a", "a/a/a", "a/b", "b", "b/a", "c"]

test "when nothing shrinks, it's the deepest folder with more than half" (added: [u8; 7]) {
  total = added.sum(bytes => Int(bytes))
  var deepest: Text? = if total > 0 { "" } else { none }
  for folder in folders {
    var within = 0
    for at, other in folders {
      if "{other}/".starts_with("{folder}/") { within += added[at] }
    }

    if 2 * within > total { deepest = folder }
  }

  now = List.filled_by(7, at => "{folders[at]}/file={added[at]}").join(" ")
  expect blamed("", now) == deepest
}

// Lists the ways down to each folder that grew by more than half of every folder on the way.
fn suspects(way: [Node]) -> List<List<Node>> {
  folder = way[way.size - 1]
  if folder.kind is :file { return [] }
  below = folder.children.flat_map(child => suspects(way + [child.value]))
  if way.all(around => 2 * grown(folder) > grown(around)) { below + [copy way] } else { below }
}

test "whatever grew or shrank, it's the suspect whose branch grew most" (seed: u64) {
  var rng = random.new(seed)
  top = compared(random_sketch(edit rng, 4), random_sketch(edit rng, 4))
  trail = find(Frozen.of(top)) else {
    expect grown(top) <= 0
    return
  }

  found = trail.map(node => node.value)
  ways = suspects([top])
  expect grown(top) > 0 and ways.has(found)
  for way in ways {
    if way.size <= found.size and way == found[..way.size] { continue }
    fork = (List.filled_by(way.size, at => found.get(at) == way[at]).find(false) else panic("same"))
    expect fork < found.size and grown(way[fork]) <= grown(found[fork])
  }
}
