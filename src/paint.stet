// Draws blocks as labeled boxes.
import unicode
import extra/tui { Frame, Style }
import ./labels
import ./palette
import ./tiles { Block }

// The pieces of a border. `flat` and `upright` are for a block that's one cell thick.
table Line | top: [Str; 3]   | side: Str | bottom: [Str; 3] | flat: [Str; 3]  | upright: Str {
  single   | ["┌", "─", "┐"] | "│"       | ["└", "─", "┘"]  | ["[", " ", "]"] | "┊"
  double   | ["╔", "═", "╗"] | "║"       | ["╚", "═", "╝"]  | ["«", "═", "»"] | "║"
}

pub fn paint_map(edit screen: Frame, blocks: [Block], selected: Size?) {
  claim every block in blocks { paint_block(block: block) called }

  for family, block in blocks {
    paint_block(edit screen, block, family, 0, selected == family)
  }
}

fn paint_block(edit screen: Frame, block: Block, family: Size, level: Size, is_selected: Bool) {
  // No block is left out, however deep it is.
  claim paint_box(block: block) called
  claim every inner in block.contents { paint_block(block: inner) called }

  paint_box(edit screen, block, family, level, is_selected)
  for inner in block.contents { paint_block(edit screen, inner, family, level + 1, false) }
}

// Each block is drawn on a frame of its own, so that no name can spill into its neighbor.
fn paint_box(edit screen: Frame, block: Block, family: Size, level: Size, is_selected: Bool) {
  // That frame goes exactly on the block's rectangle. No frame can be over 2^48 cells across.
  claim Frame.put_frame.calls.size == 1
  claim before Frame.put_frame(_, x, y, frame) {
    x == block.rect.x
      and y == block.rect.y
      and frame.columns == min(block.rect.width, 1 << 48)
      and frame.rows == min(block.rect.height, 1 << 48)
  }

  node = block.node.value
  background = palette.background(node, family, level)
  faint = Style { color: palette.border, background }
  bright = Style { color: palette.ink, background }

  var frame = Frame.new((block.rect.width, block.rect.height))
  filler = (if node.kind is :unreadable(_) { "░" } else { " " }).repeat(frame.columns)
  for row in 0..frame.rows { frame.put(0, row, filler, faint) }
  if is_selected {
    draw_border(edit frame, :double, Style { ..bright, bold: true })
  } else {
    draw_border(edit frame, :single, faint)
  }

  draw_label(edit frame, block, Style { ..bright, bold: level == 0, reverse: is_selected })
  screen.put_frame(block.rect.x, block.rect.y, frame)
}

fn draw_border(edit frame: Frame, line: Line, style: Style) {
  if frame.columns == 1 {
    for row in 0..frame.rows { frame.put(0, row, line.upright, style) }
  } else if frame.rows == 1 {
    draw_edge(edit frame, 0, line.flat, style)
  } else {
    for row in 1..frame.rows - 1 {
      for column in [0, frame.columns - 1] { frame.put(column, row, line.side, style) }
    }

    draw_edge(edit frame, 0, line.top, style)
    draw_edge(edit frame, frame.rows - 1, line.bottom, style)
  }
}

fn draw_edge(edit frame: Frame, row: Int, pieces: [Str; 3], style: Style) {
  [left, middle, right] = pieces
  frame.put(0, row, "{left}{middle.repeat(frame.columns - 2)}{right}", style)
}

fn draw_label(edit frame: Frame, block: Block, style: Style) {
  node = block.node.value
  if frame.columns < 5 and frame.rows > frame.columns {
    return draw_downward(edit frame, labels.title(node, frame.rows), style)
  }

  // In the narrowest blocks, the title covers the corners.
  margin = if frame.columns < 5 { 0 } else { 1 }
  room = frame.columns - 2 * margin
  title = labels.title(node, room)
  figures = labels.figures(node)
  plain = Style { ..style, bold: false, reverse: false }
  one_line = figures.join(" ")
  if frame.rows > 1 and block.contents.is_empty() {
    draw_figures(edit frame, figures, plain)
  } else if tui.display_width("{title} {one_line}") <= room {
    return frame.put(margin, 0, "{title} {one_line}", style)
  } else if frame.rows > 1 {
    // The inside is taken, so they go on the bottom edge.
    text = fit(one_line, room) else fit(figures[0], room) else ""
    frame.put(frame.columns - margin - tui.display_width(text), frame.rows - 1, text, plain)
  }

  frame.put(margin, 0, title, style)
}

// Labels a tall sliver from top to bottom, as far as its letters fit across it.
fn draw_downward(edit frame: Frame, title: Str, style: Style) {
  column = (frame.columns - 1) / 2
  for row, letter in unicode.graphemes(title).filter(letter => tui.display_width(letter) > 0) {
    if column + tui.display_width(letter) > frame.columns {
      return frame.put(column, row, "…", style)
    }

    frame.put(column, row, letter, style)
  }
}

// Centers the figures below the title.
fn draw_figures(edit frame: Frame, figures: [Text], style: Style) {
  fitting = figures.filter_map(figure => fit(figure, frame.columns - 2))
  first_row = max((frame.rows - fitting.size) / 2, 1)
  for index, figure in fitting {
    frame.put((frame.columns - tui.display_width(figure)) / 2, first_row + index, figure, style)
  }
}

// Returns none if even the short form is too wide, since half a number would mislead.
fn fit(figures: Str, columns: Int) -> Text? {
  forms: List<Text> = [figures, labels.shorten(figures)]
  forms.first_where(form => tui.display_width(form) <= columns)
}
