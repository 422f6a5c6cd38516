// A Session runs the view with no terminal.
import ./manifest
import ./samples { layer, new_manifest, old_manifest }

const down = "\x1b[B"
const escape = "\x1b"

type Browser { app: App, session: ui.Session = ui.Session.new((100, 24)) }

fn browser(before: Str = old_manifest(), after: Str = new_manifest()) -> Browser {
  old_image = Image { name: "v1", layers: manifest.parse(before) }
  new_image = Image { name: "v2", layers: manifest.parse(after) }
  Browser { app: App.new(old_image, new_image) }
}

fn Browser.press(edit self, keys: Str) -> tui.Frame {
  @session.send_keys(keys)
  @session.render((edit provider) => with ui.View = edit provider { show(edit @app) })
}

// Returns the rows of the list, each with single spaces.
fn rows(frame: tui.Frame) -> List<Text> {
  frame.text()
    .lines()
    .map(line => line.replace("│", "").words().list().join(" "))
    .filter(line => line.cut(' ').0 is "added" | "removed" | "altered")
}

test "the screen lists each change, and names both images" {
  var shown = browser()
  frame = shown.press("")
  expect rows(frame) == ["altered /etc/motd", "added /opt/tool", "removed /var/cache/index"]
  expect frame.text().contains("Old: v1 (1 layer)") and frame.text().contains("New: v2 (2 layers)")
  expect frame.text().contains("3 changed paths")
}

test "the arrows move the cursor, and Esc quits" {
  var shown = browser()
  expect ui.highlighted_text(shown.press(down)).contains("/opt/tool")
  _ = shown.press(escape)
  expect shown.session.has_quit()
}

test "it says so if nothing changed" {
  var shown = browser(after: old_manifest())
  expect shown.press("").text().contains("The two images have the same files.")
}
