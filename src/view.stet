// What the screen shows, and what each key does.
import extra/term_ui as ui
import extra/tui { Style }
import ./app { App }
import ./comparison { Comparison }
import ./labels
import ./list_view
import ./paint
import ./report
import ./tree { Node }

pub fn show(edit app: App) {
  header(if app.is_list_open { app.trail[..1] } else { app.trail[..] })
  if app.comparison is some(comparison) { warning_lines(comparison.warnings) }
  if app.is_list_open and app.comparison is some(comparison) {
    changes = copy comparison.changes
    list_view.show(edit app, changes.value)
  } else {
    show_map(edit app)
  }

  if ui.is_pressed(:char('q')) { ui.quit() }
}

fn show_map(edit app: App) {
  ui.with_size((columns, rows) => {
    app.resize(columns, rows)
    ui.canvas((edit frame) => paint.paint_map(edit frame, app.blocks.value, app.selected()))
  })

  selection_line(app)
  if app.comparison is some(comparison) { change_line(app, comparison) }
  key_help(app)
  handle_keys(edit app)
}

fn handle_keys(edit app: App) {
  if ui.is_pressed(:left) { app.move(:left) }
  if ui.is_pressed(:right) { app.move(:right) }
  if ui.is_pressed(:up) { app.move(:up) }
  if ui.is_pressed(:down) { app.move(:down) }
  if ui.is_pressed(:enter) { app.zoom_in() }
  if ui.is_pressed(:escape) or ui.is_pressed(:backspace) { app.zoom_out() }
  if ui.is_pressed(:char('t')) { app.zoom_to_top() }
  if ui.is_pressed(:char('g')) { app.jump_to_growth() }
  if ui.is_pressed(:char('c')) { app.open_list() }
}

fn header(trail: [Frozen<Node>]) {
  ui.row(gap: 2, style: Style { bold: true }, () => {
    ui.with_size(height: :fixed(1), (columns, _) => ui.label(labels.path_of(trail, columns)))
    ui.label(labels.figures(trail[trail.size - 1].value).join("  "))
  })
}

// A long path wraps, but no warning can push another, or the map, off the screen.
fn warning_lines(warnings: [Text]) {
  for warning in warnings {
    ui.column(height: :at_most(3), style: Style { color: :yellow }, () => {
      ui.text(report.escape(warning))
    })
  }
}

fn selection_line(app: App) {
  node = app.selected_node() else return ui.label("")
  ui.row(gap: 2, () => {
    name = tui.truncate(labels.name_of(node.value), app.area.width / 3)
    ui.label(name, style: Style { bold: true })
    ui.label(labels.details(node.value), width: :fill)
  })
}

fn change_line(app: App, comparison: Comparison) {
  if app.has_just_jumped {
    text = labels.jump_text(app.trail, comparison.moved_in)
    return ui.label(text, style: Style { color: :yellow, bold: true })
  }

  node = app.selected_node() else return ui.label("")
  ui.label(labels.change_text(node.value, comparison.since))
}

fn key_help(app: App) {
  compare = if app.comparison is none { "" } else { "g growth  c changes  " }
  ui.label("←↑↓→ move  enter zoom in  esc zoom out  t top  {compare}q quit", style: Style {
    dim: true,
  })
}
