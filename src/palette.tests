import colors
import ./samples { compared }

test "grown, shrunk, unchanged and unknown look different, even with few colors" {
  top = compared("grew=99 shrank=9 same=5 unknown/x=9", "grew=100 shrank=1 same=5 unknown?")
  support: colors.ColorSupport = each(:ansi16, :ansi256)
  var trend_of = Map<Text, Text>()
  for node in top.children {
    for level in 0..6 {
      run = tui.Run { text: "x", style: tui.Style { background: background(node.value, 0, level) } }
      expect trend_of.get_or_insert(tui.format_runs([run], support), node.name) == node.name
    }
  }
}
