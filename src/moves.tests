import ./samples { tree_of }

// Returns each move as its size and its two folders, such as "5:a>b/c".
fn moves_in(before: Str, now: Str) -> Text {
  found = difference.between(Frozen.of(tree_of(now)), Frozen.of(tree_of(before)))
  pair(found.gone, found.arrived)
    .map(move => {
      from = difference.names_of(found.folders, move.from).join("/")
      to = difference.names_of(found.folders, move.to).join("/")
      "{move.bytes}:{from}>{to}"
    })
    .join(" ")
}

test "a file has moved only if it has the same name and size" {
  expect moves_in("a/f=5", "b/c/f=5") == "5:a>b/c"
  expect moves_in("a/f=5", each("b/f=6", "b/g=5", "a/g=5", "a/f=5 b/f=5", "a/f=4 b/f=5")) == ""
  expect moves_in("a/f=5 b/f=4", "b/f=5") == ""
}

test "as many as possible are paired, in order of path" {
  expect moves_in("b/f=5 a/f=5", "e/f=5 d/f=5 c/f=5") == "5:a>c 5:b>d"
  expect moves_in("z/f=5 f=5 a/f=5", "y/f=5 x/f=5") == "5:a>x 5:>y"
  expect moves_in("a/f=5 a/g=5 b/f=7", "c/f=7 c/g=5 d/f=5") == "5:a>d 5:a>c 7:b>c"
}

test "a file hasn't moved from or to a place that a scan couldn't read" {
  expect moves_in("a/f=5", each("a? b/f=5", "a/f=? b/f=5", "a=? b/f=5", "b/f=?", "b?")) == ""
  expect moves_in(each("a/f=5 b?", "a/f=5 b/f=?", "a/f=5 b=?"), "b/f=5") == ""
}

test "a move is left out at both ends, and counted where it arrived" {
  found = difference.between(Frozen.of(tree_of("b/f=5 b/g=1")), Frozen.of(tree_of("a/f=5 a/h=2")))
  moves = pair(found.gone, found.arrived)
  expect net_changes(moves, found.folders) == [0, -2, 1] and arrivals(moves, 3) == [0, 0, 5]
}

test "what moved within a folder, or out of it, didn't move into it" {
  found = difference.between(
    Frozen.of(tree_of("a/b/c/in=1 a/b/c/within=300 a/b/near=20 a/b-/out=4000 b/beside=50000")),
    Frozen.of(tree_of("a/near=20 a/b/within=300 a/b/out=4000 z/in=1 z/beside=50000")),
  )

  moves = pair(found.gone, found.arrived)
  paths: List<List<Text>> = [[], ["a"], ["a", "b"], ["a", "b", "c"], ["b"], ["z"], ["a", "c"]]
  expect paths.map(names => bytes_into(moves, found.folders, names)) == [0, 1, 21, 301, 50000, 0, 0]
}
