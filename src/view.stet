// What the screen shows, and what each key does.
import extra/term_ui as ui
import extra/tui { Style }
import ./app { App }
import ./labels
import ./paint

pub fn show(edit app: App) {
  header(app)
  ui.with_size((columns, rows) => {
    app.resize(columns, rows)
    ui.canvas((edit frame) => paint.paint_map(edit frame, app.blocks.value))
  })

  ui.label(labels.details(app.top.value))
  if ui.is_pressed(:char('q')) { ui.quit() }
  ui.label("q quit", style: Style { dim: true })
}

fn header(app: App) {
  ui.row(gap: 2, style: Style { bold: true }, () => {
    ui.label(labels.name_of(app.top.value), width: :fill)
    ui.label(labels.figures(app.top.value).join("  "))
  })
}
