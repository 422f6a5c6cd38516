// The list, its search and its keys. See also details.tests, paging.tests and drawn_path.tests.
import /test/images { closed, file_line }
import ./browser { browser, browser_adding, browser_of_manifests, ctrl_r, down, escape }
import ./samples { Place, Step, build, new_lines, old_lines, unpack, without_mistakes, write }
import ./screen { details_text, rows }

// What the list has

test "the screen lists each change, and names both images" {
  var shown = browser()
  frame = shown.press("")
  expect rows(frame) == ["altered /etc/motd", "added /opt/tool", "removed /var/cache/index"]
  expect frame.text().contains("Old: v1 (1 layer)") and frame.text().contains("New: v2 (2 layers)")
  expect frame.text().contains("3 changed paths")
}

test "it says so if nothing changed" {
  var shown = browser(after: old_lines())
  expect shown.press("").text().contains("The two images have the same files.")
}

test "a file that only the last layer adds is listed" {
  base = "layer base\n{file_line("/a", "")}"
  var shown = browser(base, "{base}\nlayer extra\n{file_line("/usr/bin/extra", "")}")
  expect rows(shown.press("")) == ["added /usr/bin/extra"]
}

test "an end line alone is an image with no layers" {
  var shown =
    browser_of_manifests("end", "layer x\r\n{file_line("/a", "")}\r\nend\r\n\r\n# done\r\n")
  frame = shown.press("")
  expect frame.text().contains("Old: v1 (0 layers)") and rows(frame) == ["added /a"]
}

test "a CRLF manifest can have a name that ends in a carriage return" {
  lines = "layer L\n{file_line("/bin/ls", "b")}\nlayer M\n{file_line("/bin/ls\r", "a")}\n"
  var shown = browser_of_manifests(
    closed("layer L\n{file_line("/bin/ls", "a")}"),
    lines.replace("\n", "\r\n") + each("end\r\n", "end"),
  )
  expect rows(shown.press("")) == ["altered /bin/ls", "added /bin/ls<U+000D>"]
}

// Returns what the details should say of one image's version, with single spaces.
fn expected_details(side: Str, version: Version?, layer_count: Size) -> Text {
  present = version else return "{side} not present"
  size = if present.content.size == 1 { "1 byte" } else { "2 bytes" }
  checksum = "0{present.content.checksum[0]}".repeat(32)
  "{side} layer {present.layer + 1} of {layer_count}: sample {size} {checksum}"
}

test "the screen agrees with unpacking both manifests" (
  base: List<Step>,
  old_steps: List<Step>,
  new_steps: List<Step>,
) {
  old_image = without_mistakes(base + old_steps)
  new_image = without_mistakes(base + new_steps)
  (old_layers, new_layers) = (build(old_image), build(new_image))
  (old_files, new_files) = (unpack(old_layers), unpack(new_layers))
  var shown = browser(write(old_image), write(new_image)), expected = List<Text>()
  listed = rows(shown.press(""))
  for path in Place.all.map(place => place.path).sorted() {
    (was, now) = (old_files.get(path), new_files.get(path))
    if was?.content == now?.content { continue }
    word = if was is none { "added" } else if now is none { "removed" } else { "altered" }
    expected.push("{word} {path.replace(" ", "<U+0020>")}")

    screen = details_text(shown.press("\r"))
    expect shown.app.opened?.path == path
    expect screen.contains(expected_details("Old:", was, old_layers.size))
    expect screen.contains(expected_details("New:", now, new_layers.size))
    _ = shown.press(escape)
    _ = shown.press(down)
  }

  expect listed == expected
}

// Searching

test "typing narrows the list, best match first, and moves the cursor there" {
  var shown = browser_adding(["/bin/remote-shutdown", "/etc/hosts", "/etc/motd"])
  frame = shown.press("{down}{down}motd")
  expect rows(frame) == ["added /etc/motd", "added /bin/remote-shutdown"]
  expect frame.text().contains("2 of 3 changed paths")
  expect ui.highlighted_text(frame).contains("/etc/motd")
  expect ui.highlighted_text(shown.press(down)).contains("/bin/remote-shutdown")
}

test "a capital makes the search heed case" {
  var shown = browser_adding(["/Makefile", "/MAKEFILE", "/makefile"])
  expect rows(shown.press("make")).size == 3
  _ = shown.press(escape)
  expect rows(shown.press("Make")) == ["added /Makefile"]
}

test "a search's words may come in any order, and it ignores accents" {
  var shown = browser_adding(["/etc/café", "/etc/hosts", "/opt/cafe"])
  expect rows(shown.press("cafe etc")) == ["added /etc/café"]
}

test "Backspace widens the search, and Esc clears it before it quits" {
  var shown = browser()
  expect shown.press("toolq").text().contains("No changed path matches.")
  expect rows(shown.press("\x7f")) == ["added /opt/tool"]
  expect rows(shown.press(escape)).size == 3 and not shown.session.has_quit()
}

// Keys and notices

test "the arrows move the cursor, and Esc quits" {
  var shown = browser()
  expect ui.highlighted_text(shown.press(down)).contains("/opt/tool")
  _ = shown.press(escape)
  expect shown.session.has_quit()
}

test "Enter opens nothing when nothing matches" {
  var shown = browser()
  _ = shown.press("zzz\r")
  expect shown.app.opened is none
}

test "the list offers its changes, and asking leaves the search and the cursor alone" {
  var shown = browser()
  before = shown.press("o{down}").text()
  expect before.contains("ctrl+r changes")
  expect shown.press(ctrl_r).text() == before and shown.app.selected == 1
  expect shown.session.take_hand_over() and shown.app.requested is :listed_changes
}

test "Ctrl-R does nothing if there are no rows" {
  (after, typed): (Text, Str) = each((old_lines(), ""), (new_lines(), "qqq"))
  var shown = browser(after: after)
  before = shown.press(typed).text()
  expect shown.press(ctrl_r).text() == before and not shown.session.take_hand_over()
}

test "the list's notice stays until the search changes or a path is opened" {
  var shown = browser()
  shown.app.notice = "The pager failed"
  expect shown.press(down).text().contains("The pager failed")
  expect not shown.press(each("o", "\r")).text().contains("The pager failed")
}

test "no keys, on any size of screen, lose the cursor" (choices: List<u8>, columns: u8, lines: u8) {
  var shown = browser()
  shown.session.resize((columns % 100 + 1, lines % 30 + 1))
  _ = shown.press("")
  for choice in choices.first_items(30) {
    events = shown.session.active_events()
    shown.session.send_event(events[choice % events.size])
    _ = shown.press("")
    expect shown.app.selected < max(shown.app.row_count(), 1)
  }
}
