import random
import ./listing { Found }
import ./samples { compared, find, listing_of, paths_in, random_sketch, tree_of }

fn exact(bytes: Int) -> Growth { Growth { bytes, is_exact: true } }

fn partial(bytes: Int) -> Growth { Growth { bytes, is_exact: false } }

test "growth counts what was added, changed and removed" {
  top = compared("a/x=10 a/gone=4 b/x=9 c=5 old/x=1", "a/x=30 a/new=2 b/x=3 c=5 new/x=7")
  expect top.growth == exact(18) and find(top, "a").growth == exact(18)
  expect find(top, "new/x").growth == exact(7)
  expect ["a", "b", "c"].map(name => trend(find(top, name))) == [:grew, :shrank, :unchanged]
  expect trend(tree_of("a=1")) is none
}

test "a folder that can't be read now hasn't shrunk, and nor have those around it" {
  top = compared("home/ann/x=900 home/bob/x=50", "home/ann? home/bob/x=20")
  expect trend(find(top, "home/ann")) == :unknown and trend(find(top, "home")) == :unknown
  expect trend(top) == :unknown and trend(find(top, "home/bob")) == :shrank
}

test "a folder that couldn't be read before hasn't grown" {
  top = compared("ann? bob/x=5", "ann/deep/x=900 bob/x=5")
  expect trend(top) == :unknown and trend(find(top, "ann/deep/x")) == :unknown
}

test "an unreadable folder doesn't hide the growth beside it" {
  top = compared("ann/x=900 bob/x=5 gone=3", "ann? bob/x=45")
  expect top.growth == partial(37) and trend(top) == :grew
}

test "in a folder that was only partly read, what wasn't reached isn't gone" {
  expect find(compared("a/x=5 a/y=900", "a?/x=8"), "a").growth == partial(3)
  expect find(compared("a?/x=5", "a/x=8 a/y=900"), "a").growth == partial(3)
}

test "a file and a folder can take each other's names" {
  expect compared("a=5 b/x=7", "a/x=6 b=9").growth == exact(3)
  expect compared("a=5", "a/x=6 a/y?").growth == partial(1)
}

test "a file that takes the place of a partly read folder counts, and so does what was in that" {
  expect compared("a/x=900 a/y?", "a=1 b/x=100").growth == partial(-799)
  expect compared("a/x=5 a/y?", "a=900").growth == partial(895)

  // What couldn't be read may have been this very file.
  expect compared("a?", "a=900").growth == partial(0)
}

test "a gathered block has the growth of its items" {
  top = compared("a=1 b=9 c/x=50", "a=4 b=2 c?")
  expect Node.gathering(copy top.children[..2]).growth == exact(-4)
  expect Node.gathering(top.children).growth == partial(-4)
  expect Node.gathering(tree_of("a=1 b=1").children).growth is none
}

// The model has seven folders with a file each, and works on their paths.
const folders = ["a", "a/a", "a/a/a", "a/b", "b", "b/a", "c"]

type Scan { sizes: [u8?; 7], is_locked: [Bool; 7] }

fn is_within(path: Str, folder: Str) -> Bool { "{path}/".starts_with("{folder}/") }

fn Scan.can_see(self, path: Str) -> Bool {
  for at, folder in folders {
    if @is_locked[at] and is_within(path, folder) { return false }
  }

  true
}

fn Scan.sketch(self) -> Text {
  var words = List<Text>()
  for at, folder in folders {
    (parent, name) = folder.cut_last('/')
    if name is not none and not @can_see(parent) { continue }
    words.push(if @is_locked[at] { "top/{folder}?" } else { "top/{folder}/" })
    if not @is_locked[at] and @sizes[at] is some(size) { words.push("top/{folder}/file={size}") }
  }

  words.join(" ")
}

fn expect_model(node: Node, path: Str, before: Scan, now: Scan) {
  var expected = exact(0)
  for at, folder in folders {
    if not is_within("top/{folder}", path) { continue }
    if before.can_see(folder) and now.can_see(folder) {
      expected.bytes += Int(now.sizes[at] else 0) - Int(before.sizes[at] else 0)
    } else {
      expected.is_exact = false
    }
  }

  expect node.growth == expected
  for child in node.children {
    if child.kind is not :file {
      expect_model(child.value, "{path}/{child.name}", before, now)
    }
  }
}

test "a folder's growth is that of the files that both scans could see" (before: Scan, now: Scan) {
  expect_model(find(compared(before.sketch(), now.sketch()), "top"), "top", before, now)
}

// This model is for any two trees. It works on their listings, one path at a time.

// Returns the size of the file at a path, 0 if there's no file, or none if the scan can't tell.
fn size_at(paths: Map<Text, Found>, path: Str) -> Int? {
  match paths.get(path) {
    some(:file(bytes)) => bytes
    some(:folder | :skipped) => 0
    some(:unreadable | :unmeasured) => none
    none => if path.is_empty() { 0 } else { size_at(paths, path.cut_last('/').0).map(_ => 0) }
  }
}

fn expect_paths_model(node: Node, path: Str, before: Map<Text, Found>, now: Map<Text, Found>) {
  var expected = exact(0)
  for inner in Set.of(before.keys() + now.keys()) {
    if not is_within(inner, path) { continue }
    if size_at(before, inner) is some(was) and size_at(now, inner) is some(size) {
      expected.bytes += size - was
    } else {
      expected.is_exact = false
    }
  }

  expect node.growth == expected
  for child in node.children {
    expect_paths_model(child.value, "{path}/{child.name}", before, now)
  }
}

test "each item's growth is that of the paths that both scans can tell about" (seed: u64) {
  var rng = random.new(seed)
  before = random_sketch(edit rng, 4)
  now = random_sketch(edit rng, 4)
  paths_before = Map.of_pairs(paths_in(listing_of(before).rows, "/"))
  paths_now = Map.of_pairs(paths_in(listing_of(now).rows, "/"))
  expect_paths_model(compared(before, now), "", paths_before, paths_now)
}
