// The screen that lists the changes, in place of the map.
import unicode
import extra/term_ui as ui
import extra/tui { Style }
import ./app { App }
import ./changes { Changes, Group, Line }
import ./labels
import ./report

const unknown_text = "unknown  A scan didn't see everything, so some changes may be missing"

pub fn show(edit app: App, changes: Changes) {
  count = changes.lines.size + if changes.has_unknown { 1 } else { 0 }
  if count == 0 {
    ui.label("No changes: no folder grew or shrank, and nothing moved")
    ui.spacer()
  } else {
    ui.label(totals(changes), style: Style { bold: true })
    app.choose_line(ui.list("changes", count, app.chosen_line, at => {
      if changes.lines.get(at) is some(line) { row(line, changes) } else { ui.label(unknown_text) }
    }))

    if ui.is_pressed(:enter) { app.show_chosen_line() }
  }

  ui.label("↑↓ choose  enter show on the map  esc or c back  q quit", style: Style { dim: true })
  if ui.is_pressed(:escape) or ui.is_pressed(:char('c')) { app.close_list() }
}

fn totals(changes: Changes) -> Text {
  Group.all
    .filter(group => changes.total(group) > 0)
    .map(group => "{group.name} {labels.size_text(changes.total(group))}")
    .join("   ")
}

fn row(line: Line, changes: Changes) {
  amount = labels.size_text(line.bytes).pad_start(8)
  share = share_text(line.bytes, changes.total(line.group)).pad_start(4)
  figures = "{line.group.name.pad_end(7)}  {amount}  {share}  "
  mark = if line.place is :folder(_, some(marked)) { "  {marked.name}" } else { "" }
  ui.with_size(height: :fixed(1), (columns, _) => {
    path = keep_end(report.path_of(line.place), columns - figures.size - mark.size)
    ui.label("{figures}{path}{mark}")
  })
}

fn share_text(bytes: Int, total: Int) -> Text {
  percent = bytes.mul_div(100, total, :half_even) else panic("it's at most 100")
  if percent == 0 { "<1%" } else { "{percent}%" }
}

// If the path is too wide, an ellipsis takes the place of its start.
fn keep_end(path: Str, columns: Int) -> Text {
  if tui.display_width(path) <= columns { return path }
  var start = path.size, width = 1
  for grapheme in reverse unicode.graphemes(path).list() {
    width += tui.display_width(grapheme)
    if width > columns { break }
    start -= grapheme.size
  }

  "…{path[start..]}"
}
