// What the screen shows, and what each key does.
import extra/term_ui as ui
import extra/tui { Color, Run, Style }
import ./app { App, Image }
import ./changes { Change, Difference }

// This runs again after every key, so change the state only inside a handler.
pub fn show(edit app: App) {
  ui.label("Old: {summary(app.before)}")
  ui.label("New: {summary(app.after)}")
  ui.panel(app.changes.size.with_noun("changed path", "changed paths"), height: :fill, () => {
    change_list(edit app)
  })

  if ui.is_pressed(:escape, help: "quit") { ui.quit() }
  ui.key_help()
}

fn summary(image: Image) -> Text {
  "{image.name} ({image.layers.size.with_noun("layer", "layers")})"
}

fn change_list(edit app: App) {
  if app.changes.is_empty() { return ui.text("The two images have the same files.") }
  app.selected =
    ui.list("changes", app.row_count(), app.selected, row => { change_row(app.change_at(row)) })
}

fn change_row(change: Change) {
  (word, color) = kind(change.difference)
  runs: List<Run> = [
    Run { text: word.pad_end(9), style: Style { color } },
    Run { text: change.path },
  ]
  ui.styled_text(runs, wraps: false)
}

table kind(difference: Difference) -> (Str, Color) {
  :added(_)      => ("added", :green)
  :removed(_)    => ("removed", :red)
  :altered(_, _) => ("altered", :yellow)
}
