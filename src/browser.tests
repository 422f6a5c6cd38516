// Runs the view in a Session, which needs no terminal.
import extra/term_ui as ui
import extra/tui
import /test/images { closed, file_line }
import ./app { App, Image }
import ./legible
import ./manifest
import ./samples { new_lines, old_lines }
import ./view

pub const down = "\x1b[B"
pub const up = "\x1b[A"
pub const page_down = "\x1b[6~"
pub const page_up = "\x1b[5~"
pub const escape = "\x1b"
pub const ctrl_r = "\x12"

pub data Browser { app: App, session: ui.Session = ui.Session.new((100, 24)) }

pub fn browser(before: Str = old_lines(), after: Str = new_lines()) -> Browser {
  browser_of_manifests(closed(before), closed(after))
}

pub fn browser_of_manifests(before: Str, after: Str) -> Browser {
  old_image = Image { name: "v1", layers: manifest.parse(before) }
  new_image = Image { name: "v2", layers: manifest.parse(after) }
  Browser { app: App.new(old_image, new_image) }
}

// Returns a browser in which these paths have been added.
pub fn browser_adding(paths: [Str]) -> Browser {
  browser("", "layer all\n" + paths.map(path => file_line(path, "")).join("\n"))
}

pub fn Browser.press(edit self, keys: Str) -> tui.Frame {
  @session.send_keys(keys)
  @session.render((edit provider) => with ui.View = edit provider { view.show(edit @app) })
}

// A row can't be taller than this, since any two of its lines are more than would fit on one.
pub fn most_lines(path: Str, width: Int) -> Int {
  2 + 2 * legible.path(path, wraps: true).size / (width - 12)
}
