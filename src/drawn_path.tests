// How a path is drawn, in the list and in the details.
import random
import extra/fuzzy
import extra/term_ui as ui
import /test/images { file_line }
import ./browser { browser, browser_adding, browser_of_manifests, down, escape, most_lines }
import ./reader { read_codes, to_the_eye }
import ./screen { details_text, inside_dialog, path_in_details, path_in_list, rows }

// Highlights

fn marked(path: Str, typed: Str) -> Text {
  runs = DrawnPath(path, 80).highlighted(fuzzy.query(typed).match_offsets(path))
  runs.map(run => if run.style == matched_style { "[{run.text}]" } else { run.text }).join("")
}

test "the letters that matched stand out" {
  expect marked("/etc/motd", "mtd") == "/etc/[m]o[t][d]"
  expect marked("/café/日本", "fe 本") == "/ca[f][é]/日[本]"
  expect marked("/etc/motd", "mo motd") == "/etc/[m][o][t][d]"
  expect marked("/cafe\u{301}s", "e") == "/caf[e\u{301}]s"
}

test "highlighting never changes a path" (path: Text, typed: Text) {
  query = fuzzy.query(each(typed, path, path.last_bytes(4)))
  (columns, wraps) = each((10 * path.size, false), (0, true))
  runs = DrawnPath(path, columns).highlighted(query.match_offsets(path))
  expect runs.map(run => run.text).join("") == legible.path(path, wraps: wraps)
}

// Control characters

test "a path can't send commands to the terminal, or turn its text around" {
  var shown = browser_adding(["/a\x1b[2Jb\u{9b}c\u{202e}d"])
  expect rows(shown.press(each("", "abc"))) == ["added /a<U+001B>[2Jb<U+009B>c<U+202E>d"]
}

test "the details can't send commands to the terminal either" {
  var shown = browser("", "layer x\x1b[2Jy\n{file_line("/a\x1b[2Jb", "")}")
  screen = shown.press("\r").text()
  expect screen.contains("New: layer 1 of 1: x?[2Jy") and not screen.contains("\x1b")
}

test "whatever a layer or a file is called, no control character is drawn" (text: Text) {
  name = "x" + text.replace("/", "").replace("\n", "")

  // Only CRLF lets the name end in a carriage return.
  var shown = browser_of_manifests("end", "layer {name}\r\n{file_line("/{name}", "")}\r\nend")
  for keys in ["", "x", "\r"] {
    expect shown.press(keys).text().chars.all(char => char == '\n' or not char.is_unsafe_to_print())
  }
}

// Characters that are hard to see

// On the screen, a space at the end leaves no mark either.
fn on_screen(drawn: Str) -> Text { to_the_eye(drawn).trim_end() }

fn read_path(drawn: Str) -> Text { read_codes(on_screen(drawn)) }

test "a path with a blank or unseen character doesn't pass for the path without it" {
  disguised = each("/bin/ls ", "/bin/ls\u{a0}", "/bin/l\u{200b}s", "/bin/ls\u{feff}")
  var plain = browser_adding(["/bin/ls"]), shown = browser_adding([disguised])
  expect on_screen(rows(shown.press(""))[0]) != on_screen(rows(plain.press(""))[0])
  expect on_screen(details_text(shown.press("\r"))) != on_screen(details_text(plain.press("\r")))
}

// Pieces of a name that are hard to see or to tell apart, or that look like a character's code.
table Piece        | text: Str {
  letter           | "é"
  wide_letter      | "本"
  directory        | "d/e"
  space            | " "
  no_break_space   | "\u{a0}"
  hangul_filler    | "\u{3164}"
  braille_blank    | "\u{2800}"
  soft_hyphen      | "\u{ad}"
  zero_width_space | "\u{200b}"
  variation        | "\u{fe0f}"
  byte_order_mark  | "\u{feff}"
  tag              | "\u{e0041}"
  tab              | "\t"
  escape           | "\x1b"
  direction_mark   | "\u{202e}"
  replacement      | "�"
  bracket          | "<"
  code             | "<U+0020>"
}

test "a person can read a path exactly, from its row or its details" (pieces: List<Piece>) {
  path = "/a" + pieces.first_items(4).map(piece => piece.text).join("")
  var shown = browser_adding([path])
  expect read_path(ui.highlighted_text(shown.press("")).trim_prefix("added    ")) == path

  top = inside_dialog(shown.press("\r"))[0]
  expect read_path(top.trim_prefix(" ")) == path
}

// Paths that wrap

test "the list and the details show all of a long path, direction marks too" {
  long = "/" + "x".repeat(100)
  var shown = browser_adding(["{long}/a\u{202e}b"])
  expect shown.press("").text().contains("/a<U+202E>b")
  expect details_text(shown.press("\r")).replace(" ", "").contains("{long}/a<U+202E>b")
}

test "files in one deep directory can be told apart in the list" {
  directory = "/usr/local/lib/python3.11/site-packages/botocore/data/accessanalyzer/2019-11-01"
  var shown = browser_adding(["{directory}/paginators-1.json", "{directory}/service-2.json"])
  shown.session.resize((80, 24))
  screen = shown.press(each("", "json")).text()
  expect screen.contains("paginators-1.json") and screen.contains("service-2.json")
}

test "a row has all of its path, on any width of screen" (lengths: List<u8>, columns: u8) {
  path = "/a" + lengths.first_items(6).map(length => "/" + "x".repeat(length % 30 + 1)).join("")
  var shown = browser_adding([path])
  shown.session.resize((30 + columns % 100, 40))
  row = ui.highlighted_text(shown.press(each("", "a")))
  expect row.words().list().join("") == "added{path}"
}

test "paths that differ only in their spaces look different, wherever they wrap" {
  paths = ["", " ", "   "].map(gap => "/{"x".repeat(67)}{gap}{"b".repeat(10)}")
  var shown = browser_adding(paths.map(path => path[..]) + ["/my file"])
  shown.session.resize((each(40..=120), 24))
  listed = rows(shown.press(""))
  expect listed[0] == "added /my file" and Set.of(listed).size == 4

  var opened = List<List<Text>>()
  for _ in listed {
    opened.push(path_in_details(shown.press("\r")))
    _ = shown.press(escape)
    _ = shown.press(down)
  }

  expect opened[0] == ["/my file"] and Set.of(opened).size == 4
}

// The reader can't see a space at either end of these lines.
fn expect_path_is_read(path: Str, lines: [Text]) {
  expect read_codes(lines.map(line => on_screen(line)).join("")) == path
  if lines.size == 1 or not path.has(' ') { expect lines.join("") == legible.path(path) }
}

test "a path that just fits on one line keeps its spaces, and one letter more doesn't lose them" {
  (keys, room) = each(("", 68), ("\r", 73))
  extra = each(0, 1)
  path = "/a  {"x".repeat(room + extra - 6)} b"
  var shown = browser_adding([path])
  shown.session.resize((80, each(12, 24)))  // The details scroll on the shorter screen.
  frame = shown.press(keys)
  lines = if keys.is_empty() { path_in_list(frame) } else { path_in_details(frame) }
  expect_path_is_read(path, lines)
  expect lines.size == 1 + extra
}

test "the list and the details each wrap a path by their own width" {
  (width, in_details) = each((80, "/a x"), (60, "/a<U+0020>x"))
  var shown = browser_adding(["/a {"x".repeat(67)}"])
  shown.session.resize((width, 24))
  expect path_in_list(shown.press("")).join("").starts_with("/a<U+0020>x")
  expect path_in_details(shown.press("\r")).join("").starts_with(in_details)
}

test "a person can read a path exactly, on any width of screen" (seed: Int) {
  var rng = random.new(seed), path = "/a"
  for _ in 0..rng.below(8) {
    path.add("x".repeat(rng.below(20)) + " ".repeat(rng.below(4)))
    path.add(Piece.all[rng.below(Piece.all.size)].text)
  }

  // From 14 columns up, the list has room for a wide letter.
  var shown = browser_adding([path])
  for _ in 0..8 {
    width = 14 + rng.below(110)
    shown.session.resize((width, 12 + most_lines(path, width)))
    expect_path_is_read(path, path_in_list(shown.press("")))
    expect_path_is_read(path, path_in_details(shown.press("\r")))
    _ = shown.press(escape)
  }
}
