import random
import ./samples { compared, random_sketch, tree_of }

fn difference_of(before: Str, now: Str) -> Difference {
  between(Frozen.of(tree_of(now)), Frozen.of(tree_of(before)))
}

fn Difference.paths(self, files: [File]) -> Text {
  files.map(file => (names_of(@folders, file.folder) + [file.name]).join("/")).join(" ")
}

// Returns the files that arrived, and then those that are gone.
fn came_and_went(before: Str, now: Str) -> Text {
  found = difference_of(before, now)
  "{found.paths(found.arrived)} | {found.paths(found.gone)}".trim()
}

fn folders_of(before: Str, now: Str) -> List<Text> {
  difference_of(before, now).folders
    .map(each => "{each.name}/ {each.fate.name} {each.change}{if each.is_read { "" } else { "?" }}")
}

test "a folder's change is that of the files directly in it" {
  expect folders_of("a/x=10 a/y=4 a/b/x=9 c=5 old/x=1", "a/x=30 a/z=2 a/b/x=3 c=4 new/x=7")
    == ["/ kept -1", "a/ kept 18", "b/ kept -6", "new/ new 7", "old/ removed -1"]
}

test "files are in order of path, whatever their sizes" {
  sketch = "z/f=9 f=8 a/z=7 a/b/f=6 a-b/f=5"
  expect came_and_went("", sketch) == "a-b/f a/b/f a/z f z/f |"
  expect came_and_went(sketch, "") == "| a-b/f a/b/f a/z f z/f"
}

test "a file and a folder can take each other's names" {
  expect came_and_went("a=5 b/x=7", "a/x=6 b=9") == "a/x b | a b/x"
  expect folders_of("a=5 b/x=7", "a/x=6 b=9") == ["/ kept 4", "a/ new 6", "b/ removed -7"]
}

test "what a scan couldn't read isn't known to have come or gone" {
  unread = each("a?", "a=?")
  read = each("a=5", "a/x=5", "a/b/x=5")
  expect came_and_went(read, unread) == "|" and came_and_went(unread, read) == "|"
}

test "what was seen in a partly read folder counts, and what wasn't reached doesn't" {
  expect came_and_went("a/x=1 a/y=2", "a?/x=1 a?/z=3") == "a/z |"
  expect came_and_went("a?/x=1 a?/z=3", "a/x=1 a/y=2") == "| a/z"
  expect folders_of("a/b/x=5 a/c/x=1", "a?/b/x=2")
    == ["/ kept 0?", "a/ kept 0?", "b/ kept -3", "c/ kept 0?"]
}

test "the folders' changes add up to the top's growth" (seed: u64) {
  var rng = random.new(seed)
  before = random_sketch(edit rng, 4)
  now = random_sketch(edit rng, 4)
  expect difference_of(before, now).folders.sum(folder => folder.change)
    == compared(before, now).growth?.bytes
}
