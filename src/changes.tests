import random
import ./listing { Found }
import ./samples { compared, listing_of, paths_in, random_sketch, tree_of }

fn changes_of(before: Str, now: Str) -> Changes {
  found = difference.between(Frozen.of(tree_of(now)), Frozen.of(tree_of(before)))
  Changes.of(found.folders, moves.pair(found.gone, found.arrived))
}

// Returns the lines as --report prints them, but with spaces for tabs and commas between lines.
fn listed(before: Str, now: Str) -> Text {
  changes = changes_of(before, now)
  var lines = changes.lines.map(line => match line.place {
    :elsewhere => "{line.group.name} {line.bytes} elsewhere"
    :folder(names, mark) => {
      path = if names.is_empty() { "." } else { names.join("/") }
      "{line.group.name} {line.bytes} {path}/ {mark.map(it => it.name) else ""}".trim()
    }
  })

  if changes.has_unknown { lines.push("unknown") }
  lines.join(", ")
}

test "three folders that grew alike are all named" {
  expect listed(
    "video/raw/ home/ann/ logs/app.log=1 docs/n.txt=1",
    "video/raw/c.mov=700000000 home/ann/d.iso=650000000 logs/app.log=600000001 docs/n.txt=10000001",
  )
    == "grew 700000000 video/raw/, grew 650000000 home/ann/, grew 600000000 logs/, "
      + "grew 10000000 elsewhere"
}

test "a move doesn't hide the real growth" {
  expect listed(
    "projects/2025/a.bin=4000000000 projects/2025/b.bin=100000000 mail/inbox=1",
    "projects/ archive/2025/a.bin=4000000000 archive/2025/b.bin=100000000 mail/inbox=1900000001",
  ) == "grew 1900000000 mail/, moved 4100000000 archive/ new"
}

test "nor does a clear-out" {
  expect listed("old/x/a=2000000000 old/y/b=1000000000 logs/app.log=1", "logs/app.log=500000001")
    == "grew 500000000 logs/, shrank 3000000000 old/ removed"
}

test "5% is just enough for a line, and small gains add up to it" {
  expect listed(
    "home/ann/f=0 home/bob/f=0 home/cy/f=0 tmp/f=0",
    "home/ann/f=901 home/bob/f=30 home/cy/f=20 tmp/f=49",
  ) == "grew 901 home/ann/, grew 50 home/ rest, grew 49 elsewhere"
  expect listed("a/f=0 b/f=0", "a/f=951 b/f=50") == "grew 951 a/, grew 50 elsewhere"
}

test "a second copy is growth, and a renamed file is no change" {
  expect listed("a/f.dat=500 b/p.txt=70", "a/ b/q.txt=70 c/f.dat=500 d/f.dat=500")
    == "grew 500 d/ new, moved 500 c/ new"
}

test "what couldn't be read hasn't shrunk, been removed or moved" {
  expect listed("hr/pay.xls=800 pub/x.log=300 t.tmp=200", "hr? pub/pay.xls=800")
    == "grew 500 pub/, shrank 200 elsewhere, unknown"
  expect listed("a/b/x=9 a/c?", "") == "shrank 9 elsewhere, unknown"
  expect listed("a/b/x=9 a/c/x=5", "a/b/x=2 a/c?") == "shrank 7 a/b/, unknown"
  expect listed("a?", "a?") == "unknown"
}

test "ties go by path, and the top can have a line" {
  expect listed("b/ a/c/ a-z/", "b/f=5 a/f=5 a/c/f=5 a-z/f=5 f=5")
    == "grew 5 ./ rest, grew 5 a-z/, grew 5 a/ rest, grew 5 a/c/, grew 5 b/"
}

test "no line has 0 bytes" {
  expect listed("a/f=5 gone/ b/empty=0", "a/f=5 new/ c/empty=0 c/another=0") == ""
}

test "the largest sizes don't overflow" {
  most = Int.max_value()
  expect listed("a/f={most}", "b/g={most}") == "grew {most} b/ new, shrank {most} a/ removed"
  expect listed("a/f={most} b/", "a/g={most - 1} b/f=1") == "grew 1 b/, shrank 1 a/"
  expect listed("a/f={most} b/g=0", "b/f={most}") == "moved {most} b/"
}

// The model follows the rules in README.md and NOTES.md, and works on whole paths. A folder's path
// has its final slash, and the top's is empty.
data Scan { found: Map<Text, Found> }

fn Scan.new(sketch: Str) -> Scan {
  Scan { found: Map.of_pairs(paths_in(listing_of(sketch).rows)) }
}

fn Scan.size_of(self, path: Str) -> Int? {
  if @found.get(path) is some(:file(bytes)) { bytes } else { none }
}

// It's marked unknown, or isn't listed in a folder that is.
fn Scan.missed(self, path: Str) -> Bool {
  if @found.get(path) is some(found) { return found.is_unknown() }
  path.cut_last('/') is (above, some(_)) and @missed(above)
}

fn Scan.lacks_folder(self, folder: Str) -> Bool {
  path = folder.trim_suffix("/")
  path != "" and not @missed(path) and @found.get(path) is not some(:folder)
}

fn Scan.read_all_of(self, folder: Str) -> Bool {
  not @missed(folder.trim_suffix("/"))
    and not @found.any((path, found) => path.starts_with(folder) and found.is_unknown())
}

// Returns the files that the other scan is known not to have, in order of path.
fn Scan.files_not_in(self, other: Scan) -> List<Text> {
  @found.keys().sorted().filter(path => {
    @size_of(path) is not none and other.size_of(path) is none and not other.missed(path)
  })
}

fn folder_of(path: Str) -> Text {
  if path.cut_last('/') is (above, some(_)) { "{above}/" } else { "" }
}

fn name_of(path: Str) -> Str { path[folder_of(path).size..] }

fn modeled(before: Scan, now: Scan) -> Text {
  var gone = before.files_not_in(now), net = Map<Text, Int>(), moved = Map<Text, Int>()
  for path in now.files_not_in(before) {
    bytes = now.size_of(path) else panic("it's a file")
    source = gone.find_where(was => name_of(was) == name_of(path) and before.size_of(was) == bytes)
    if source is some(at) {
      _ = gone.remove(at)
      moved.get_or_insert(folder_of(path), 0) += bytes
    } else {
      net.get_or_insert(folder_of(path), 0) += bytes
    }
  }

  for path in gone {
    net.get_or_insert(folder_of(path), 0) -= before.size_of(path) else panic("it's a file")
  }

  for path, _ in now.found {
    if now.size_of(path) is some(bytes) and before.size_of(path) is some(was) {
      net.get_or_insert(folder_of(path), 0) += bytes - was
    }
  }

  var lines = modeled_group("grew", net.map((path, n) => (copy path, max(n, 0))), before, now)
    + modeled_group("shrank", net.map((path, n) => (copy path, max(-n, 0))), before, now)
    + modeled_group("moved", moved.map((path, n) => (copy path, n)), before, now)

  if not before.read_all_of("") or not now.read_all_of("") { lines.push("unknown") }
  lines.join(", ")
}

fn modeled_group(
  group: Str,
  take amounts: List<(Text, Int)>,
  before: Scan,
  now: Scan,
) -> List<Text> {
  total = amounts.sum(amount => amount.1)
  folders = Set.of((before.found.keys() + now.found.keys()).map(path => folder_of(path))).keys()
  var lines = List<(Int, Text, Text)>()
  for folder in folders.sorted_by(path => -path.count("/")) {
    above = folder_of(folder.trim_suffix("/"))
    if before.lacks_folder(above) or now.lacks_folder(above) { continue }
    if group == "shrank" and not (before.read_all_of(folder) and now.read_all_of(folder)) {
      continue
    }

    bytes = amounts.sum(amount => if amount.0.starts_with(folder) { amount.1 } else { 0 })
    if bytes == 0 or 100 * bytes < 5 * total { continue }
    amounts.retain(amount => not amount.0.starts_with(folder))
    mark = if before.lacks_folder(folder) {
      " new"
    } else if now.lacks_folder(folder) {
      " removed"
    } else if lines.any(line => line.1.starts_with(folder)) {
      " rest"
    } else {
      ""
    }

    lines.push((-bytes, folder, mark))
  }

  left_over = amounts.sum(amount => amount.1)
  var texts = lines.sorted().map(((bytes, folder, mark)) => {
    "{group} {-bytes} {if folder == "" { "./" } else { folder }}{mark}"
  })

  if left_over > 0 { texts.push("{group} {left_over} elsewhere") }
  texts
}

// Two scans, which may have few sizes, so that many files move, and may be wholly read.
fn random_scans(seed: u64) -> (Text, Text) {
  var rng = random.new(seed)
  has_few_sizes = rng.below(2) == 0
  var sketches = List<Text>()
  for _ in 0..2 {
    is_read = rng.below(2) == 0
    words = random_sketch(edit rng, 4).words().map(word => match word.cut('=') {
      (path, some(size)) if has_few_sizes and size != "?" => "{path}={7 * rng.below(3)}"
      else => copy word
    })

    // One name sorts differently with its slash.
    sketch = words.join(" ").replace("c", "a-")
    sketches.push(if is_read { sketch.replace("=?", "=7").replace("?", "") } else { sketch })
  }

  (sketches[0], sketches[1])
}

test "the list is the model's" (seed: u64) {
  (before, now) = random_scans(seed)
  expect listed(before, now) == modeled(Scan(before), Scan(now))
}

test "what grew less what shrank is the top's growth, and moves go both ways" (seed: u64) {
  (before, now) = random_scans(seed)
  changes = changes_of(before, now)
  expect changes.total(:grew) - changes.total(:shrank) == compared(before, now).growth?.bytes
  expect changes.total(:moved) == changes_of(now, before).total(:moved)
}

test "locking any folder loses nothing, and a copy of it isn't a move" (seed: u64) {
  var rng = random.new(seed)
  (inside, _) = random_scans(seed)
  above = ["", "x/", "x/y/"][rng.below(3)]
  before = inside.words().map(word => "{above}locked/{word}").join(" ") + " {above}locked/"
  expect listed(before, "{above}locked?") == "unknown"
  expect listed("{above}locked?", before) == "unknown"
  expect changes_of(before, "{above}locked? {inside}").lines.all(line => line.group is :grew)
}
