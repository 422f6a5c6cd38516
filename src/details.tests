// The details of an open path.
import /test/images { file_line }
import ./browser { Browser, browser, ctrl_r, down, escape, page_down }
import ./screen { details_text }

// The two versions

test "opening a path shows which layer of each image supplies it" {
  var shown = browser()
  screen = shown.press("motd\r").text()
  expect screen.contains("Old: layer 1 of 1: base") and screen.contains("6 bytes")
  expect screen.contains("New: layer 2 of 2: update") and screen.contains("8 bytes")
  expect screen.contains("66a045b452102c59d840ec097d59d9467e13a3f34f6494e539ffd32c1bb35f18")
}

test "the details name the layer that supplies a path, even if it isn't the top one" {
  var shown = browser("", "layer low\nlayer middle\n{file_line("/a", "")}\nlayer high")
  expect shown.press("\r").text().contains("New: layer 2 of 3: middle")
}

test "an added or a removed path is present on one side only" {
  var shown = browser()
  added = shown.press("{down}\r").text()
  expect added.contains("Old: not present") and added.contains("New: layer 2 of 2: update")
  _ = shown.press(escape)
  removed = shown.press("{down}\r").text()
  expect removed.contains("Old: layer 1 of 1: base") and removed.contains("New: not present")
}

// Keys

test "Esc goes back to the search as it was" {
  var shown = browser()
  before = shown.press("o{down}").text()
  _ = shown.press("\rxyz{escape}")
  expect shown.press("").text() == before and shown.app.selected == 1
}

test "the pager is offered only for a path that has two versions" {
  (typed, is_offered) = each(("motd", true), ("tool", false), ("index", false))
  var shown = browser()
  expect shown.press("{typed}\r").text().contains("read both versions") == is_offered
  expect not shown.session.take_hand_over()
  _ = shown.press("\r")
  expect shown.session.take_hand_over() == is_offered
}

test "the details offer the changes of an altered, an added or a removed path" {
  var shown = browser()
  shown.session.resize((80, 24))
  expect details_text(shown.press("{each("motd", "tool", "index")}\r")).contains("ctrl+r changes")
  _ = shown.press(ctrl_r)
  expect shown.session.take_hand_over() and shown.app.requested is :opened_changes
}

// Notices

test "a notice stays with the path that it's about" {
  var shown = browser()
  _ = shown.press("\r")
  shown.app.notice = "It isn't text"
  expect shown.press("").text().contains("It isn't text")
  _ = shown.press(escape)
  expect not shown.press("{down}\r").text().contains("It isn't text")
}

test "the details' notice isn't repeated under the list" {
  var shown = browser()
  _ = shown.press("\r")
  shown.app.notice = "It isn't text"
  expect shown.press("").text().count("It isn't text") == 1
}

// Long names and short screens

test "a long layer name doesn't hide the new version, or why the pager didn't start" {
  name = "RUN set -eux;" + " apt-get install -y --no-install-recommends gcc;".repeat(40)
  var shown =
    browser("layer {name}\n{file_line("/a", "1")}", "layer {name}\n{file_line("/a", "2")}")
  _ = shown.press("\r")
  shown.app.notice = "It isn't text"
  screen = shown.press("").text()
  expect screen.contains("New: layer 1 of 1: RUN set -eux;") and screen.contains("It isn't text")
}

// Opens an altered file, which has a path and two layer names of about these lengths.
fn long_details(path_length: u8, old_length: u8, new_length: u8) -> Browser {
  path = "/" + "p".repeat(path_length % 140 + 1)
  var shown = browser(
    "layer old{" word".repeat(old_length)}\n{file_line(path, "1")}",
    "layer new{" word".repeat(new_length)}\n{file_line(path, "22")}",
  )
  _ = shown.press("\r")
  shown
}

test "both versions fit on a screen of 80 by 24, whatever their layers are called" (
  lengths: (u8, u8, u8),
) {
  var shown = long_details(lengths.0, lengths.1, lengths.2)
  shown.session.resize((80, 24))
  screen = shown.press("").text()
  expect screen.contains("Old: layer 1 of 1: old") and screen.contains("1 byte")
  expect screen.contains("New: layer 1 of 1: new") and screen.contains("2 bytes")
  expect screen.contains("read both versions")
}

test "a notice is seen at once, on a short screen and after scrolling" (
  lengths: (u8, u8, u8),
  lines: u8,
  has_scrolled: Bool,
) {
  var shown = long_details(lengths.0, lengths.1, lengths.2)
  shown.session.resize((80, 8 + lines % 20))
  _ = shown.press("")
  if has_scrolled { _ = shown.press(page_down) }
  shown.app.notice = "It isn't text"
  expect shown.press("").text().contains("It isn't text")
}

test "on a short screen, the arrows scroll the details to the new version" {
  var shown = long_details(0, 0, 0)
  shown.session.resize((80, 9))
  expect not shown.press("").text().contains("2 bytes")
  expect shown.press(down.repeat(9)).text().contains("2 bytes")
}
