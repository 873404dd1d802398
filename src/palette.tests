import colors
import random
import ./samples { all_nodes, compared, find, random_sketch }

test "grown, shrunk, unchanged and unknown look different, even with few colors" {
  top = compared("grew=99 shrank=9 same=5 unknown/x=9", "grew=100 shrank=1 same=5 unknown?")
  support: colors.ColorSupport = each(:ansi16, :ansi256)
  var trend_of = Map<Text, Text>()
  for node in top.children {
    for level in 0..6 {
      run = tui.Run { text: "x", style: tui.Style { background: background(node.value, 0, level) } }
      expect trend_of.get_or_insert(tui.format_runs([run], support), node.name) == node.name
    }
  }
}

test "a folder around an unreadable one has the color of unknown, at every level" {
  top = compared("a/b/x=900 a/y=50 c/x=9 d=9", "a/b? a/y=20 c? d=1")
  level = each(0..6)
  expect background(find(top, "a"), 0, level) == background(find(top, "c"), 0, level)
  expect background(find(top, "a"), 0, level) != background(find(top, "d"), 0, level)
}

// Unlike violet, amber and red, a blue has more green in it than red.
fn looks_blue(shown: Color) -> Bool { shown is :rgb(r, g, b) and r < g and g + 40 < b }

test "nothing looks blue unless both scans read it and it's smaller" (seed: u64) {
  var rng = random.new(seed)
  top = compared(random_sketch(edit rng, 3), random_sketch(edit rng, 3))
  for node in all_nodes(top) + [Node.gathering(top.children)] {
    has_shrunk =
      node.is_complete and node.growth is some(change) and change.is_exact and change.bytes < 0
    for level in 0..6 {
      expect looks_blue(background(node, level, level)) == has_shrunk
      expect looks_blue(border(node, level, level)) == has_shrunk
    }
  }
}

// Returns the style that a terminal with fewer colors is sent for a node's border.
fn border_on(support: colors.ColorSupport, node: Node, family: Size, level: Size) -> tui.Style {
  style = tui.Style {
    color: border(node, family, level),
    background: background(node, family, level),
  }

  var pane = tui.Pane.new(2, 1, 0)
  _ = pane.push(tui.format_runs([tui.Run { text: "│", style }], support))
  pane.row(0)[0].style
}

test "a folder's border can be seen on a terminal with 16 colors" {
  shown = border_on(:ansi16, samples.tree_of("a=1"), 0, 0)
  expect shown.color != shown.background
}
