// A Session runs the view with no terminal.
import random
import /test/images { closed, file_line }
import ./manifest
import ./reader { read_codes, to_the_eye }
import ./samples { Place, Step, build, new_lines, old_lines, unpack, without_mistakes, write }

const down = "\x1b[B"
const up = "\x1b[A"
const page_down = "\x1b[6~"
const page_up = "\x1b[5~"
const escape = "\x1b"
const ctrl_r = "\x12"

type Browser { app: App, session: ui.Session = ui.Session.new((100, 24)) }

fn browser(before: Str = old_lines(), after: Str = new_lines()) -> Browser {
  browser_of_manifests(closed(before), closed(after))
}

fn browser_of_manifests(before: Str, after: Str) -> Browser {
  old_image = Image { name: "v1", layers: manifest.parse(before) }
  new_image = Image { name: "v2", layers: manifest.parse(after) }
  Browser { app: App.new(old_image, new_image) }
}

fn Browser.press(edit self, keys: Str) -> tui.Frame {
  @session.send_keys(keys)
  @session.render((edit provider) => with ui.View = edit provider { show(edit @app) })
}

// Returns the rows of the list, each with single spaces and without the scrollbar.
fn rows(frame: tui.Frame) -> List<Text> {
  frame.text()
    .lines()
    .map(line => line.replace("│", "").replace("┃", "").words().list().join(" "))
    .filter(line => line.cut(' ').0 is "added" | "removed" | "altered")
}

test "the screen lists each change, and names both images" {
  var shown = browser()
  frame = shown.press("")
  expect rows(frame) == ["altered /etc/motd", "added /opt/tool", "removed /var/cache/index"]
  expect frame.text().contains("Old: v1 (1 layer)") and frame.text().contains("New: v2 (2 layers)")
  expect frame.text().contains("3 changed paths")
}

test "the arrows move the cursor, and Esc quits" {
  var shown = browser()
  expect ui.highlighted_text(shown.press(down)).contains("/opt/tool")
  _ = shown.press(escape)
  expect shown.session.has_quit()
}

test "it says so if nothing changed" {
  var shown = browser(after: old_lines())
  expect shown.press("").text().contains("The two images have the same files.")
}

test "a file that only the last layer adds is listed" {
  base = "layer base\n{file_line("/a", "")}"
  var shown = browser(base, "{base}\nlayer extra\n{file_line("/usr/bin/extra", "")}")
  expect rows(shown.press("")) == ["added /usr/bin/extra"]
}

test "an end line alone is an image with no layers" {
  var shown =
    browser_of_manifests("end", "layer x\r\n{file_line("/a", "")}\r\nend\r\n\r\n# done\r\n")
  frame = shown.press("")
  expect frame.text().contains("Old: v1 (0 layers)") and rows(frame) == ["added /a"]
}

test "a CRLF manifest can have a name that ends in a carriage return" {
  lines = "layer L\n{file_line("/bin/ls", "b")}\nlayer M\n{file_line("/bin/ls\r", "a")}\n"
  var shown = browser_of_manifests(
    closed("layer L\n{file_line("/bin/ls", "a")}"),
    lines.replace("\n", "\r\n") + each("end\r\n", "end"),
  )
  expect rows(shown.press("")) == ["altered /bin/ls", "added /bin/ls<U+000D>"]
}

// Returns a browser in which these paths have been added.
fn browser_adding(paths: [Str]) -> Browser {
  browser("", "layer all\n" + paths.map(path => file_line(path, "")).join("\n"))
}

test "typing narrows the list, best match first, and moves the cursor there" {
  var shown = browser_adding(["/bin/remote-shutdown", "/etc/hosts", "/etc/motd"])
  frame = shown.press("{down}{down}motd")
  expect rows(frame) == ["added /etc/motd", "added /bin/remote-shutdown"]
  expect frame.text().contains("2 of 3 changed paths")
  expect ui.highlighted_text(frame).contains("/etc/motd")
  expect ui.highlighted_text(shown.press(down)).contains("/bin/remote-shutdown")
}

test "a capital makes the search heed case" {
  var shown = browser_adding(["/Makefile", "/MAKEFILE", "/makefile"])
  expect rows(shown.press("make")).size == 3
  _ = shown.press(escape)
  expect rows(shown.press("Make")) == ["added /Makefile"]
}

test "a search's words may come in any order, and it ignores accents" {
  var shown = browser_adding(["/etc/café", "/etc/hosts", "/opt/cafe"])
  expect rows(shown.press("cafe etc")) == ["added /etc/café"]
}

// Returns the row that the cursor is on, with single spaces.
fn cursor_row(frame: tui.Frame) -> Text { ui.highlighted_text(frame).words().list().join(" ") }

test "Page Down and Page Up move the cursor by a screen, and stop at the ends" {
  var shown = browser_adding(List.filled_by(40, n => "/{n.zero_pad(2)}").map(path => path[..]))
  expect rows(shown.press("")).size == 17
  expect cursor_row(shown.press(page_down)) == "added /16"
  expect cursor_row(shown.press(page_down + page_down)) == "added /39"
  expect cursor_row(shown.press(page_up)) == "added /23"
  expect cursor_row(shown.press(up)) == "added /22"
  expect cursor_row(shown.press(page_up + page_up)) == "added /00"
}

test "Backspace widens the search, and Esc clears it before it quits" {
  var shown = browser()
  expect shown.press("toolq").text().contains("No changed path matches.")
  expect rows(shown.press("\x7f")) == ["added /opt/tool"]
  expect rows(shown.press(escape)).size == 3 and not shown.session.has_quit()
}

fn marked(path: Str, typed: Str) -> Text {
  runs = highlighted(path, fuzzy.query(typed).match_offsets(path), 80)
  runs.map(run => if run.style == matched_style { "[{run.text}]" } else { run.text }).join("")
}

test "the letters that matched stand out" {
  expect marked("/etc/motd", "mtd") == "/etc/[m]o[t][d]"
  expect marked("/café/日本", "fe 本") == "/ca[f][é]/日[本]"
  expect marked("/etc/motd", "mo motd") == "/etc/[m][o][t][d]"
  expect marked("/cafe\u{301}s", "e") == "/caf[e\u{301}]s"
}

test "highlighting never changes a path" (path: Text, typed: Text) {
  query = fuzzy.query(each(typed, path, path.last_bytes(4)))
  (columns, wraps) = each((10 * path.size, false), (0, true))
  runs = highlighted(path, query.match_offsets(path), columns)
  expect runs.map(run => run.text).join("") == legible.path(path, wraps: wraps)
}

test "a path can't send commands to the terminal, or turn its text around" {
  var shown = browser_adding(["/a\x1b[2Jb\u{9b}c\u{202e}d"])
  expect rows(shown.press(each("", "abc"))) == ["added /a<U+001B>[2Jb<U+009B>c<U+202E>d"]
}

test "opening a path shows which layer of each image supplies it" {
  var shown = browser()
  screen = shown.press("motd\r").text()
  expect screen.contains("Old: layer 1 of 1: base") and screen.contains("6 bytes")
  expect screen.contains("New: layer 2 of 2: update") and screen.contains("8 bytes")
  expect screen.contains("66a045b452102c59d840ec097d59d9467e13a3f34f6494e539ffd32c1bb35f18")
}

test "the details name the layer that supplies a path, even if it isn't the top one" {
  var shown = browser("", "layer low\nlayer middle\n{file_line("/a", "")}\nlayer high")
  expect shown.press("\r").text().contains("New: layer 2 of 3: middle")
}

test "the list and the details show all of a long path, direction marks too" {
  long = "/" + "x".repeat(100)
  var shown = browser_adding(["{long}/a\u{202e}b"])
  expect shown.press("").text().contains("/a<U+202E>b")
  expect details_text(shown.press("\r")).replace(" ", "").contains("{long}/a<U+202E>b")
}

test "an added or a removed path is present on one side only" {
  var shown = browser()
  added = shown.press("{down}\r").text()
  expect added.contains("Old: not present") and added.contains("New: layer 2 of 2: update")
  _ = shown.press(escape)
  removed = shown.press("{down}\r").text()
  expect removed.contains("Old: layer 1 of 1: base") and removed.contains("New: not present")
}

test "Esc goes back to the search as it was" {
  var shown = browser()
  before = shown.press("o{down}").text()
  _ = shown.press("\rxyz{escape}")
  expect shown.press("").text() == before and shown.app.selected == 1
}

test "Enter opens nothing when nothing matches" {
  var shown = browser()
  _ = shown.press("zzz\r")
  expect shown.app.opened is none
}

test "no keys, on any size of screen, lose the cursor" (choices: List<u8>, columns: u8, lines: u8) {
  var shown = browser()
  shown.session.resize((columns % 100 + 1, lines % 30 + 1))
  _ = shown.press("")
  for choice in choices.first_items(30) {
    events = shown.session.active_events()
    shown.session.send_event(events[choice % events.size])
    _ = shown.press("")
    expect shown.app.selected < max(shown.app.row_count(), 1)
  }
}

test "the pager is offered only for a path that has two versions" {
  (typed, is_offered) = each(("motd", true), ("tool", false), ("index", false))
  var shown = browser()
  expect shown.press("{typed}\r").text().contains("read both versions") == is_offered
  expect not shown.session.take_hand_over()
  _ = shown.press("\r")
  expect shown.session.take_hand_over() == is_offered
}

test "a notice stays with the path that it's about" {
  var shown = browser()
  _ = shown.press("\r")
  shown.app.notice = "It isn't text"
  expect shown.press("").text().contains("It isn't text")
  _ = shown.press(escape)
  expect not shown.press("{down}\r").text().contains("It isn't text")
}

test "the details can't send commands to the terminal either" {
  var shown = browser("", "layer x\x1b[2Jy\n{file_line("/a\x1b[2Jb", "")}")
  screen = shown.press("\r").text()
  expect screen.contains("New: layer 1 of 1: x?[2Jy") and not screen.contains("\x1b")
}

test "paging through a long list shows every changed path" {
  paths = List.filled_by(1100, n => "/{n.zero_pad(4)}")
  var shown = browser_adding(paths.map(path => path[..])), seen = Set<Text>()
  shown.session.resize((30, 107))
  for _ in 0..13 {
    seen.extend(rows(shown.press(if seen.is_empty() { "" } else { page_down })))
  }

  expect seen.keys() == paths.map(path => "added {path}")
}

// Returns the lines of the list, without its border and its scrollbar.
fn list_lines(frame: tui.Frame) -> List<Text> {
  frame.text()
    .lines()[5..frame.rows - 2]
    .map(line => line.replace("│", "").replace("┃", "").trim_end())
}

// Returns as many lines as can be seen of each added path's row that starts on the screen.
fn rows_in_view(frame: tui.Frame) -> List<List<Text>> {
  var found = List<List<Text>>()
  for line in list_lines(frame) {
    if line.starts_with("added") { found.push([]) }
    if edit found.last() is some(row) and not line.is_empty() {
      row.push(line.trim_prefix("added").trim_start())
    }
  }

  found
}

fn paths_in_view(frame: tui.Frame) -> List<Text> { rows_in_view(frame).map(row => row.join("")) }

const long_directory = "/srv/app/node_modules/@babel/plugin-transform-runtime/node_modules/semver"

// Expects six presses of the key to reach the far end of a screen of 80 by 24, by way of every row.
fn expect_paging_shows(paths: [Text], key: Str) {
  var shown = browser_adding(paths.map(path => path[..]))
  shown.session.resize((80, 24))
  start = if key == page_up { down.repeat(paths.size) } else { Text() }
  var seen = Set.of(paths_in_view(shown.press(start)))
  for _ in 0..6 { seen.extend(paths_in_view(shown.press(key))) }
  expect shown.app.selected == if key == page_up { 0 } else { paths.size - 1 }
  expect paths.filter(path => not seen.has(path)) == []
}

test "Page Down skips nothing where short rows give way to long ones" {
  short = List.filled_by(20, n => "/etc/f{(n + 1).zero_pad(2)}")
  long = List.filled_by(20, n => "{long_directory}/f{n + 21}.js")
  expect_paging_shows(short + long, page_down)
}

test "Page Up skips nothing where short rows give way to long ones" {
  long = List.filled_by(20, n => "{long_directory}/f{(n + 1).zero_pad(2)}.js")
  short = List.filled_by(20, n => "/var/f{n + 21}")
  expect_paging_shows(long + short, page_up)
}

// Parts of a path that take up room, or let it wrap, in different ways.
const fillers: List<Text> = ["xxxxxxxx", "/deeper", " a word", "日本語の", "\u{200b}"]

// A row can't be taller than this, since any two of its lines are more than would fit on one.
fn most_lines(path: Str, width: Int) -> Int {
  2 + 2 * legible.path(path, wraps: true).size / (width - 12)
}

// It draws from a seed, since generated lists are mostly too short to need a second page.
test "paging from either end shows every row, a screenful at a time" (seed: Int) {
  var rng = random.new(seed), paths: List<Text> = ["/00e"]
  for _ in 0..4 {
    // Neighbors are often equally tall, as the files of one directory are.
    tail = fillers[rng.below(fillers.size)].repeat(rng.below(2) * rng.below(20))
    for _ in 0..rng.below(15) { paths.push("/{paths.size.zero_pad(2)}{tail}") }
  }

  // A screen that's tall enough for the whole list says what each row has.
  (width, height) = (20 + rng.below(100), 1 + rng.below(20))
  var shown = browser_adding(paths.map(path => path[..]))
  shown.session.resize((width, 8 + paths.sum(path => most_lines(path, width))))
  whole = rows_in_view(shown.press(if rng.below(3) == 0 { "e" } else { "" }))
  expect whole.size == shown.app.row_count()

  shown.session.resize((width, height + 7))
  for (key, end) in [(page_down, whole.size - 1), (page_up, 0)] {
    var seen = Set.of(rows_in_view(shown.press("")))
    while shown.app.selected != end {
      from = shown.app.selected
      seen.extend(rows_in_view(shown.press(key)))
      to = shown.app.selected
      expect (to - from).sign() == (end - from).sign()

      // One row more would have made it a whole screenful.
      if to != end {
        passed = if to > from { whole[from + 1..=to + 1] } else { whole[to - 1..from] }
        expect passed.sum(row => row.size) >= height
      }
    }

    expect whole.filter(row => not seen.has(copy row.first_items(height))) == []
  }
}

// Returns the dialog's lines, without the rows that show beside it.
fn inside_dialog(frame: tui.Frame) -> List<Text> {
  var inside = List<Text>()
  for line in frame.text().lines() {
    if line.split_text("│").list() is [_, _, middle, _, _] { inside.push(middle) }
  }

  inside
}

// Returns what's inside the dialog, with single spaces.
fn details_text(frame: tui.Frame) -> Text {
  inside_dialog(frame).join(" ").words().list().join(" ")
}

// Returns what the details should say of one image's version, with single spaces.
fn expected_details(side: Str, version: Version?, layer_count: Size) -> Text {
  present = version else return "{side} not present"
  size = if present.content.size == 1 { "1 byte" } else { "2 bytes" }
  checksum = "0{present.content.checksum[0]}".repeat(32)
  "{side} layer {present.layer + 1} of {layer_count}: sample {size} {checksum}"
}

test "the screen agrees with unpacking both manifests" (
  base: List<Step>,
  old_steps: List<Step>,
  new_steps: List<Step>,
) {
  old_image = without_mistakes(base + old_steps)
  new_image = without_mistakes(base + new_steps)
  (old_layers, new_layers) = (build(old_image), build(new_image))
  (old_files, new_files) = (unpack(old_layers), unpack(new_layers))
  var shown = browser(write(old_image), write(new_image)), expected = List<Text>()
  listed = rows(shown.press(""))
  for path in Place.all.map(place => place.path).sorted() {
    (was, now) = (old_files.get(path), new_files.get(path))
    if was?.content == now?.content { continue }
    word = if was is none { "added" } else if now is none { "removed" } else { "altered" }
    expected.push("{word} {path.replace(" ", "<U+0020>")}")

    screen = details_text(shown.press("\r"))
    expect shown.app.opened?.path == path
    expect screen.contains(expected_details("Old:", was, old_layers.size))
    expect screen.contains(expected_details("New:", now, new_layers.size))
    _ = shown.press(escape)
    _ = shown.press(down)
  }

  expect listed == expected
}

test "whatever a layer or a file is called, no control character is drawn" (text: Text) {
  name = "x" + text.replace("/", "").replace("\n", "")

  // Only CRLF lets the name end in a carriage return.
  var shown = browser_of_manifests("end", "layer {name}\r\n{file_line("/{name}", "")}\r\nend")
  for keys in ["", "x", "\r"] {
    expect shown.press(keys).text().chars.all(char => char == '\n' or not char.is_unsafe_to_print())
  }
}

// On the screen, a space at the end leaves no mark either.
fn on_screen(drawn: Str) -> Text { to_the_eye(drawn).trim_end() }

fn read_path(drawn: Str) -> Text { read_codes(on_screen(drawn)) }

test "a path with a blank or unseen character doesn't pass for the path without it" {
  disguised = each("/bin/ls ", "/bin/ls\u{a0}", "/bin/l\u{200b}s", "/bin/ls\u{feff}")
  var plain = browser_adding(["/bin/ls"]), shown = browser_adding([disguised])
  expect on_screen(rows(shown.press(""))[0]) != on_screen(rows(plain.press(""))[0])
  expect on_screen(details_text(shown.press("\r"))) != on_screen(details_text(plain.press("\r")))
}

// Pieces of a name that are hard to see or to tell apart, or that look like a character's code.
table Piece        | text: Str {
  letter           | "é"
  wide_letter      | "本"
  directory        | "d/e"
  space            | " "
  no_break_space   | "\u{a0}"
  hangul_filler    | "\u{3164}"
  braille_blank    | "\u{2800}"
  soft_hyphen      | "\u{ad}"
  zero_width_space | "\u{200b}"
  variation        | "\u{fe0f}"
  byte_order_mark  | "\u{feff}"
  tag              | "\u{e0041}"
  tab              | "\t"
  escape           | "\x1b"
  direction_mark   | "\u{202e}"
  replacement      | "�"
  bracket          | "<"
  code             | "<U+0020>"
}

test "a person can read a path exactly, from its row or its details" (pieces: List<Piece>) {
  path = "/a" + pieces.first_items(4).map(piece => piece.text).join("")
  var shown = browser_adding([path])
  expect read_path(ui.highlighted_text(shown.press("")).trim_prefix("added    ")) == path

  top = inside_dialog(shown.press("\r"))[0]
  expect read_path(top.trim_prefix(" ")) == path
}

// Returns the lines of the path in the details, which alone is bold.
fn path_in_details(frame: tui.Frame) -> List<Text> {
  frame.runs()
    .map(
      runs => runs.filter(run => run.style == Style { bold: true }).map(run => run.text).join("")
    )
    .map(line => Text(line.trim()))
    .filter(line => not line.is_empty())
}

test "paths that differ only in their spaces look different, wherever they wrap" {
  paths = ["", " ", "   "].map(gap => "/{"x".repeat(67)}{gap}{"b".repeat(10)}")
  var shown = browser_adding(paths.map(path => path[..]) + ["/my file"])
  shown.session.resize((each(40..=120), 24))
  listed = rows_in_view(shown.press(""))
  expect listed[0] == ["/my file"] and Set.of(listed).size == 4

  var opened = List<List<Text>>()
  for _ in listed {
    opened.push(path_in_details(shown.press("\r")))
    _ = shown.press(escape)
    _ = shown.press(down)
  }

  expect opened[0] == ["/my file"] and Set.of(opened).size == 4
}

// The reader can't see a space at either end of these lines.
fn expect_path_is_read(path: Str, lines: [Text]) {
  expect read_codes(lines.map(line => on_screen(line)).join("")) == path
  if lines.size == 1 or not path.has(' ') { expect lines.join("") == legible.path(path) }
}

test "a person can read a path exactly, on any width of screen" (seed: Int) {
  var rng = random.new(seed), path = "/a"
  for _ in 0..rng.below(8) {
    path.add("x".repeat(rng.below(20)) + " ".repeat(rng.below(4)))
    path.add(Piece.all[rng.below(Piece.all.size)].text)
  }

  // From 14 columns up, the list has room for a wide letter.
  var shown = browser_adding([path])
  for _ in 0..8 {
    width = 14 + rng.below(110)
    shown.session.resize((width, 12 + most_lines(path, width)))
    expect_path_is_read(path, rows_in_view(shown.press(""))[0])
    expect_path_is_read(path, path_in_details(shown.press("\r")))
    _ = shown.press(escape)
  }
}

test "a path that just fits on one line keeps its spaces, and one letter more doesn't lose them" {
  (keys, room) = each(("", 68), ("\r", 73))
  extra = each(0, 1)
  path = "/a  {"x".repeat(room + extra - 6)} b"
  var shown = browser_adding([path])
  shown.session.resize((80, each(12, 24)))  // The details scroll on the shorter screen.
  frame = shown.press(keys)
  lines = if keys.is_empty() { rows_in_view(frame)[0] } else { path_in_details(frame) }
  expect_path_is_read(path, lines)
  expect lines.size == 1 + extra
}

test "files in one deep directory can be told apart in the list" {
  directory = "/usr/local/lib/python3.11/site-packages/botocore/data/accessanalyzer/2019-11-01"
  var shown = browser_adding(["{directory}/paginators-1.json", "{directory}/service-2.json"])
  shown.session.resize((80, 24))
  screen = shown.press(each("", "json")).text()
  expect screen.contains("paginators-1.json") and screen.contains("service-2.json")
}

test "a row has all of its path, on any width of screen" (lengths: List<u8>, columns: u8) {
  path = "/a" + lengths.first_items(6).map(length => "/" + "x".repeat(length % 30 + 1)).join("")
  var shown = browser_adding([path])
  shown.session.resize((30 + columns % 100, 40))
  row = ui.highlighted_text(shown.press(each("", "a")))
  expect row.words().list().join("") == "added{path}"
}

test "the cursor passes through rows that wrap, even one that's taller than the screen" {
  paths =
    List.filled_by(12, n => "/{n.zero_pad(2)}" + "/part".repeat(if n == 5 { 800 } else { 50 }))
  var shown = browser_adding(paths.map(path => path[..]))
  for n in 0..12 {
    expect cursor_row(shown.press(if n == 0 { "" } else { down }))
      .starts_with("added /{n.zero_pad(2)}")
  }

  for n in reverse 0..11 {
    expect cursor_row(shown.press(up)).starts_with("added /{n.zero_pad(2)}")
  }
}

test "a long layer name doesn't hide the new version, or why the pager didn't start" {
  name = "RUN set -eux;" + " apt-get install -y --no-install-recommends gcc;".repeat(40)
  var shown =
    browser("layer {name}\n{file_line("/a", "1")}", "layer {name}\n{file_line("/a", "2")}")
  _ = shown.press("\r")
  shown.app.notice = "It isn't text"
  screen = shown.press("").text()
  expect screen.contains("New: layer 1 of 1: RUN set -eux;") and screen.contains("It isn't text")
}

// Opens an altered file, which has a path and two layer names of about these lengths.
fn long_details(path_length: u8, old_length: u8, new_length: u8) -> Browser {
  path = "/" + "p".repeat(path_length % 140 + 1)
  var shown = browser(
    "layer old{" word".repeat(old_length)}\n{file_line(path, "1")}",
    "layer new{" word".repeat(new_length)}\n{file_line(path, "22")}",
  )
  _ = shown.press("\r")
  shown
}

test "both versions fit on a screen of 80 by 24, whatever their layers are called" (
  lengths: (u8, u8, u8),
) {
  var shown = long_details(lengths.0, lengths.1, lengths.2)
  shown.session.resize((80, 24))
  screen = shown.press("").text()
  expect screen.contains("Old: layer 1 of 1: old") and screen.contains("1 byte")
  expect screen.contains("New: layer 1 of 1: new") and screen.contains("2 bytes")
  expect screen.contains("read both versions")
}

test "a notice is seen at once, on a short screen and after scrolling" (
  lengths: (u8, u8, u8),
  lines: u8,
  has_scrolled: Bool,
) {
  var shown = long_details(lengths.0, lengths.1, lengths.2)
  shown.session.resize((80, 8 + lines % 20))
  _ = shown.press("")
  if has_scrolled { _ = shown.press(page_down) }
  shown.app.notice = "It isn't text"
  expect shown.press("").text().contains("It isn't text")
}

test "on a short screen, the arrows scroll the details to the new version" {
  var shown = long_details(0, 0, 0)
  shown.session.resize((80, 9))
  expect not shown.press("").text().contains("2 bytes")
  expect shown.press(down.repeat(9)).text().contains("2 bytes")
}

test "the details offer the changes of an altered, an added or a removed path" {
  var shown = browser()
  shown.session.resize((80, 24))
  expect details_text(shown.press("{each("motd", "tool", "index")}\r")).contains("ctrl+r changes")
  _ = shown.press(ctrl_r)
  expect shown.session.take_hand_over() and shown.app.requested is :opened_changes
}

test "the list offers its changes, and asking leaves the search and the cursor alone" {
  var shown = browser()
  before = shown.press("o{down}").text()
  expect before.contains("ctrl+r changes")
  expect shown.press(ctrl_r).text() == before and shown.app.selected == 1
  expect shown.session.take_hand_over() and shown.app.requested is :listed_changes
}

test "Ctrl-R does nothing if there are no rows" {
  (after, typed): (Text, Str) = each((old_lines(), ""), (new_lines(), "qqq"))
  var shown = browser(after: after)
  before = shown.press(typed).text()
  expect shown.press(ctrl_r).text() == before and not shown.session.take_hand_over()
}

test "the list's notice stays until the search changes or a path is opened" {
  var shown = browser()
  shown.app.notice = "The pager failed"
  expect shown.press(down).text().contains("The pager failed")
  expect not shown.press(each("o", "\r")).text().contains("The pager failed")
}

test "the details' notice isn't repeated under the list" {
  var shown = browser()
  _ = shown.press("\r")
  shown.app.notice = "It isn't text"
  expect shown.press("").text().count("It isn't text") == 1
}
