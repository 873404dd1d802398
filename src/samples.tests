// Small trees for the tests of every module.
import json
import random
import ./growth
import ./listing { Found, Listing, Row }
import ./tree { Node }

// Reads a sketch such as "docs/a=10 docs/b=? empty/ locked? skipped!". Each word is a file and its
// size, which may be unknown, or a folder that's empty, unreadable or skipped. The words for one
// folder have to be next to each other.
pub fn listing_of(sketch: Str) -> Listing {
  var rows = List<Row>(), previous = List<Str>()
  for word in sketch.words() {
    (path, size) = word.cut('=')
    names = path.trim_suffix("/").split('/').list()
    for index, name in names {
      if previous.first_items(index + 1) == names[..index + 1] { continue }
      found: Found = if name.ends_with("?") {
        :unreadable
      } else if name.ends_with("!") {
        :skipped
      } else if index == names.size - 1 and size is some(digits) {
        if digits == "?" {
          :unmeasured
        } else {
          :file(digits.to_int() else panic("not a size: {word}"))
        }
      } else {
        :folder
      }

      rows.push(Row { depth: index + 1, name: name.trim_suffix("?").trim_suffix("!"), found })
    }

    previous = names
  }

  Listing { folder: "/drive", scanned: Moment.epoch(), rows }
}

pub fn tree_of(sketch: Str) -> Node { listing_of(sketch).to_tree() }

// Returns each row's path, as in "docs/a" after the prefix, and what was found there.
pub fn paths_in(rows: [Row], prefix: Str = "") -> List<(Text, Found)> {
  var paths = List<(Text, Found)>(), names = List<Text>()
  for row in rows {
    names.truncate(row.depth - 1)
    names.push(row.name)
    paths.push((prefix + names.join("/"), row.found))
  }

  paths
}

pub fn find(top: Node, path: Str) -> Node {
  var node = top
  for name in path.split('/') {
    node = (node.children.first_where(child => child.name == name) else panic("no {path}")).value
  }

  node
}

pub fn all_nodes(top: Node) -> List<Node> {
  [top] + top.children.flat_map(child => all_nodes(child.value))
}

// A sketch of `count` files of the same size, named f0, f1 and so on.
pub fn many_files(count: Size, bytes: Int) -> Text {
  List.filled_by(count, index => "f{index}={bytes}").join(" ")
}

pub fn compared(before: Str, now: Str) -> Node { growth.compare(tree_of(now), tree_of(before)) }

// A sketch of up to `levels` levels, with files, folders and unreadable items. It has only three
// names, so two such sketches often have the same path, and as different kinds of thing.
pub fn random_sketch(edit rng: random.Rng, levels: Size, folder: Str = "") -> Text {
  var sketch = ""
  for name in ["a", "b", "c"] {
    match rng.below(if levels > 1 { 14 } else { 7 }) {
      0 | 1 => {}
      2..=4 => sketch.add("{folder}{name}={rng.below(10).pow(1 + rng.below(3))} ")
      5 => sketch.add("{folder}{name}? ")
      6 => sketch.add("{folder}{name}=? ")
      kind => {
        inner = "{folder}{name}{if kind == 7 { "?" } else { "" }}/"
        sketch.add("{inner} {random_sketch(edit rng, levels - 1, inner)}")
      }
    }
  }

  sketch
}

// Some of the names that a random sketch has.
pub fn random_names(edit rng: random.Rng) -> Set<Text> {
  var names = Set<Text>()
  for name in ["a", "b", "c"] {
    if rng.chance(0.3) { _ = names.add(name) }
  }

  names
}

// A listing that's indented, and has its rows first.
pub const pretty = json.pretty(
  `{"rows":[{"depth":1,"name":"old.txt","found":{"file":7000}}],`
    + `"folder":"/here/drive","scanned":"1970-01-01T00:00:00.000Z"}`
)

// Files that aren't listings, though most of them come close.
pub const other_files = [
  "\n",
  "\{",
  "\{}",
  "folder,scanned,rows\n",
  `{"folder":"/drive"}`,
  `{"folder":"inbox","messages":[]}`,
  `{"rows":[]}`,
  `{"rows":[[1,2]],"folder":"/drive"}`,
  `{"rows":[{"id":1,"name":"a"}]}`,
  `{"rows":[{"depth":1,"name":"a"}]}`,
  `{"rows":[{"depth":1,"name":"well 7","found":"oil"}]}`,
  `{"folder":"receipts","scanned":"yes","rows":[]}`,
  `{"folder":"receipts","scanned":"2027-01-01T00:00:00Z","rows":[{"total":5}]}`,
  `{"folder":"receipts","scanned":"2027-01-01T00:00:00Z","rows":[],"pages":3}`,
  `[{"folder":"/drive","scanned":"2027-01-01T00:00:00Z","rows":[]}]`,
  `See {"folder":"/drive","scanned":"2027-01-01T00:00:00Z","rows":[]}`,
]
