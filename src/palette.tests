import colors
import random
import ./samples { all_nodes, compared, find, random_sketch }

test "grown, shrunk, unchanged and unknown look different, even with few colors" {
  top = compared("grew=99 shrank=9 same=5 unknown/x=9", "grew=100 shrank=1 same=5 unknown?")
  support: colors.ColorSupport = each(:ansi16, :ansi256)
  var trend_of = Map<Text, Text>()
  for node in top.children {
    for level in 0..6 {
      run = tui.Run { text: "x", style: tui.Style { background: background(node.value, 0, level) } }
      expect trend_of.get_or_insert(tui.format_runs([run], support), node.name) == node.name
    }
  }
}

test "a folder around an unreadable one has the color of unknown, at every level" {
  top = compared("a/b/x=900 a/y=50 c/x=9 d=9", "a/b? a/y=20 c? d=1")
  level = each(0..6)
  expect background(find(top, "a"), 0, level) == background(find(top, "c"), 0, level)
  expect background(find(top, "a"), 0, level) != background(find(top, "d"), 0, level)
}

// Unlike violet, amber and red, a blue has more green in it than red.
fn looks_blue(shown: Color) -> Bool { shown is :rgb(r, g, b) and r < g and g + 40 < b }

test "nothing looks blue unless both scans read it and it's smaller" (seed: u64) {
  var rng = random.new(seed)
  top = compared(random_sketch(edit rng, 3), random_sketch(edit rng, 3))
  for node in all_nodes(top) + [Node.gathering(top.children)] {
    has_shrunk =
      node.is_complete and node.growth is some(change) and change.is_exact and change.bytes < 0
    for level in 0..6 {
      expect looks_blue(background(node, level, level)) == has_shrunk
    }
  }
}

// Returns whether the two are still different colors once they've been sent to this terminal.
fn shows_up(line: Color, fill: Color, support: colors.ColorSupport) -> Bool {
  var pane = tui.Pane.new(2, 1, 0)
  run = tui.Run { text: "│", style: tui.Style { color: line, background: fill } }
  _ = pane.push(tui.format_runs([run], support))
  shown = pane.row(0)[0].style
  shown.color != shown.background
}

test "a folder's border can be seen on a terminal with 16 colors" {
  expect shows_up(border, background(samples.tree_of("a=1"), 0, 0), :ansi16)
}

test "every block's border and label can be seen, however few colors the terminal has" {
  support: colors.ColorSupport = each(:ansi16, :ansi256, :true_color)
  before = "same=5 shrank=9 lost/x=1 " + List.filled_by(100, at => "f{at}={at}").join(" ")
  now = "same=5 shrank=1 lost? {samples.many_files(100, 100)}"
  for top in [samples.tree_of(now), compared(before, now)] {
    for node in all_nodes(top) + [Node.gathering(top.children)] {
      for family in 0..hues.size {
        for level in 0..6 {
          fill = background(node, family, level)
          expect shows_up(border, fill, support) and shows_up(ink, fill, support)
        }
      }
    }
  }
}
