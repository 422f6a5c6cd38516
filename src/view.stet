// What the screen shows, and what each key does.
import codec
import extra/fuzzy
import extra/term_ui as ui
import extra/tui { Color, Style }
import ./app { App, Image, Page }
import ./changes { Change, Difference }
import ./drawn_path { DrawnPath }
import ./layers { Version }

// A layer is often named by its whole RUN command. This leaves room for both versions in 24 rows.
const max_name_rows = 4

// What a row has beside its path. The scrollbar's column is kept even when it isn't drawn.
const kind_columns = 9
const scrollbar_columns = 1

// This runs again after every key, so change the state only inside a handler.
pub fn show(edit app: App) {
  if app.is_interrupted { ui.quit() }
  ui.label("Old: {summary(app.before)}")
  ui.label("New: {summary(app.after)}")
  ui.panel(count_title(app), height: :fill, () => {
    search_box(edit app)
    ui.separator()
    change_list(edit app)
  })

  if ui.is_pressed(:escape) {
    if app.query.is_empty() { ui.quit() } else { app.search("") }
  }

  if app.row_count() > 0 and ui.is_pressed(:char('r'), mods: :ctrl) {
    ask_for_pager(edit app, :listed_changes)
  }

  if app.opened is none { notice(app) }
  ui.label(list_help(app), style: ui.theme().muted)
  if app.opened is some(change) { details(edit app, change) }
}

// ui.key_help would leave out the keys that the search box and the list handle.
fn list_help(app: App) -> Text {
  if app.opened is not none { return "" }
  escape_action = if app.query.is_empty() { "quit" } else { "clear" }
  "up/down move  enter open  ctrl+r changes  escape {escape_action}"
}

fn notice(app: App) {
  if not app.notice.is_empty() { ui.text(app.notice, style: ui.theme().error) }
}

fn summary(image: Image) -> Text {
  "{image.name} ({image.layers.size.with_noun("layer", "layers")})"
}

fn count_title(app: App) -> Text {
  total = app.changes.size.with_noun("changed path", "changed paths")
  if app.query.is_empty() { total } else { "{app.row_count().with_commas()} of {total}" }
}

fn search_box(edit app: App) {
  var typed = copy app.query
  is_submitted = ui.text_input("search", edit typed, placeholder: "Type to search")
  if typed != app.query { app.search(typed) }
  if is_submitted { app.open_selected() }
}

fn change_list(edit app: App) {
  // The list is given every row.
  claim before ui.list(_, count) { count == (old app).row_count() }

  if app.changes.is_empty() { return ui.text("The two images have the same files.") }
  if app.row_count() == 0 { return ui.text("No changed path matches.") }
  query = fuzzy.query(app.query)
  ui.with_size((columns, lines) => {
    path_columns = max(columns - kind_columns - scrollbar_columns, 0)

    // The list's own paging takes the rows ahead to be as tall as those in view, and so skips some.
    if ui.is_pressed(:page_down) { turn_page(edit app, 1, path_columns, lines) }
    if ui.is_pressed(:page_up) { turn_page(edit app, -1, path_columns, lines) }
    app.selected = ui.list("changes", app.row_count(), app.selected, takes_focus: false, row => {
      change_row(app.change_at(row), query, path_columns)
    })
  })
}

// Moves the cursor by at least one row, and by as many as take less than `lines`. The list keeps
// the cursor in view, so each row that it passes is then on screen.
fn turn_page(edit app: App, step: Int, path_columns: Size, lines: Size) {
  var passed = 0
  while 0 <= app.selected + step < app.row_count() {
    height = DrawnPath(app.change_at(app.selected + step).path, path_columns).height()
    if passed > 0 and passed + height >= lines { return }
    passed += height
    app.selected += step
  }
}

fn change_row(change: Change, query: fuzzy.Query, path_columns: Size) {
  (word, color) = kind(change.difference)
  offsets = query.match_offsets(change.path)
  ui.row(() => {
    ui.label(word, style: Style { color }, width: :fixed(kind_columns))
    ui.styled_text(DrawnPath(change.path, path_columns).highlighted(offsets), width: :fill)
  })
}

fn details(edit app: App, change: Change) {
  ui.dialog("details", kind(change.difference).0, width: :fixed(78), gap: 1, () => {
    // Only this part scrolls, so that the notice and the keys are always in view.
    ui.scroll("versions", height: :fit, () => ui.column(gap: 1, () => {
      ui.with_size(height: :fit, (columns, _) => {
        ui.text(DrawnPath(change.path, columns).text(), style: Style { bold: true })
      })

      version_details("Old:", app.before, change.before())
      version_details("New:", app.after, change.after())
    }))

    notice(app)
    has_two_versions = change.difference is :altered(_, _)
    if has_two_versions and ui.is_pressed(:enter, help: "read both versions") {
      ask_for_pager(edit app, :both_versions)
    }

    if ui.is_pressed(:char('r'), mods: :ctrl, help: "changes") {
      ask_for_pager(edit app, :opened_changes)
    }

    if ui.is_pressed(:escape, help: "back") { app.close() }
    ui.key_help()
  })
}

fn ask_for_pager(edit app: App, page: Page) {
  app.requested = page
  ui.hand_over()
}

fn version_details(side: Str, image: Image, version: Version?) {
  ui.row(gap: 1, () => {
    ui.label(side, width: :fixed(4))
    ui.column(width: :fill, () => {
      present = version else return ui.text("not present")
      ui.column(height: :at_most(max_name_rows), () => ui.text(image.supplier(present)))
      ui.text(present.content.size.with_noun("byte", "bytes"))
      ui.text(codec.hex(present.content.checksum), style: ui.theme().muted)
    })
  })
}

table kind(difference: Difference) -> (Str, Color) {
  :added(_)      => ("added", :green)
  :removed(_)    => ("removed", :red)
  :altered(_, _) => ("altered", :yellow)
}
