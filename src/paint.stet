// Draws blocks as labeled boxes.
import extra/tui { Frame, Style }
import ./labels
import ./palette
import ./tiles { Block }

pub fn paint_map(edit screen: Frame, blocks: [Block]) {
  for family, block in blocks { paint_block(edit screen, block, family, 0) }
}

// Each block is drawn on a frame of its own, so that no name can spill into its neighbor.
fn paint_block(edit screen: Frame, block: Block, family: Size, level: Size) {
  background = palette.background(block.node.value, family, level)
  border = Style { color: palette.border(block.node.value, family, level), background }
  text = Style { color: palette.ink, background, bold: level == 0 }

  var frame = Frame.new((block.rect.width, block.rect.height))
  draw_box(edit frame, if block.node.kind is :unreadable { "░" } else { " " }, border)
  draw_label(edit frame, block, text)
  screen.put_frame(block.rect.x, block.rect.y, frame)
  for inner in block.contents { paint_block(edit screen, inner, family, level + 1) }
}

fn draw_box(edit frame: Frame, filler: Str, style: Style) {
  for row in 0..frame.rows {
    (left, middle, right) = if frame.rows == 1 {
      ("[", filler, "]")
    } else if row == 0 {
      ("┌", "─", "┐")
    } else if row == frame.rows - 1 {
      ("└", "─", "┘")
    } else {
      ("│", filler, "│")
    }

    line = if frame.columns == 1 { "┊" } else { "{left}{middle.repeat(frame.columns - 2)}{right}" }
    frame.put(0, row, line, style)
  }
}

fn draw_label(edit frame: Frame, block: Block, style: Style) {
  node = block.node.value
  if frame.columns < 5 and frame.rows > frame.columns {
    // A tall sliver is labeled from top to bottom.
    for row, char in labels.title(node, frame.rows).char_list() {
      frame.put((frame.columns - 1) / 2, row, "{char}", style)
    }

    return
  }

  // In the narrowest blocks, the title covers the corners.
  margin = if frame.columns < 5 { 0 } else { 1 }
  room = frame.columns - 2 * margin
  var title = labels.title(node, room)
  if frame.rows == 1 or not block.contents.is_empty() {
    for figure in labels.figures(node) {
      if tui.display_width("{title} {figure}") > room { break }
      title.add(" {figure}")
    }
  } else {
    draw_figures(edit frame, labels.figures(node), Style { ..style, bold: false })
  }

  frame.put(margin, 0, title, style)
}

// Centers the figures below the title. One that doesn't fit is left out, since half a number
// misleads.
fn draw_figures(edit frame: Frame, figures: [Text], style: Style) {
  fitting = figures.filter_map(figure => {
    forms: List<Text> = [figure, figure.replace(" ", "")]
    forms.first_where(form => tui.display_width(form) <= frame.columns - 2)
  })

  first_row = max((frame.rows - fitting.size) / 2, 1)
  for index, figure in fitting {
    frame.put((frame.columns - tui.display_width(figure)) / 2, first_row + index, figure, style)
  }
}
