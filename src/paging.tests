// Moving through a list that doesn't fit on the screen.
import random
import ./browser { browser_adding, down, most_lines, page_down, page_up, up }
import ./screen { cursor_row, rows }

test "Page Down and Page Up move the cursor by a screen, and stop at the ends" {
  var shown = browser_adding(List.filled_by(40, n => "/{n.zero_pad(2)}").map(path => path[..]))
  expect rows(shown.press("")).size == 17
  expect cursor_row(shown.press(page_down)) == "added /16"
  expect cursor_row(shown.press(page_down + page_down)) == "added /39"
  expect cursor_row(shown.press(page_up)) == "added /23"
  expect cursor_row(shown.press(up)) == "added /22"
  expect cursor_row(shown.press(page_up + page_up)) == "added /00"
}

test "paging through a long list shows every changed path" {
  paths = List.filled_by(1100, n => "/{n.zero_pad(4)}")
  var shown = browser_adding(paths.map(path => path[..])), seen = Set<Text>()
  shown.session.resize((30, 107))
  for _ in 0..13 {
    seen.extend(rows(shown.press(if seen.is_empty() { "" } else { page_down })))
  }

  expect seen.keys() == paths.map(path => "added {path}")
}

test "the cursor passes through rows that wrap, even one that's taller than the screen" {
  paths =
    List.filled_by(12, n => "/{n.zero_pad(2)}" + "/part".repeat(if n == 5 { 800 } else { 50 }))
  var shown = browser_adding(paths.map(path => path[..]))
  for n in 0..12 {
    expect cursor_row(shown.press(if n == 0 { "" } else { down }))
      .starts_with("added /{n.zero_pad(2)}")
  }

  for n in reverse 0..11 {
    expect cursor_row(shown.press(up)).starts_with("added /{n.zero_pad(2)}")
  }
}

const long_directory = "/srv/app/node_modules/@babel/plugin-transform-runtime/node_modules/semver"

// Expects six presses of the key to reach the far end of a screen of 80 by 24, by way of every row.
fn expect_paging_shows(paths: [Text], key: Str) {
  var shown = browser_adding(paths.map(path => path[..]))
  shown.session.resize((80, 24))
  start = if key == page_up { down.repeat(paths.size) } else { Text() }
  var seen = rows(shown.press(start))
  for _ in 0..6 { seen.append(rows(shown.press(key))) }
  expect shown.app.selected == if key == page_up { 0 } else { paths.size - 1 }

  unwrapped = seen.map(row => row.replace("\n", ""))
  expect paths.filter(path => not unwrapped.has("added {path}")) == []
}

test "Page Down skips nothing where short rows give way to long ones" {
  short = List.filled_by(20, n => "/etc/f{(n + 1).zero_pad(2)}")
  long = List.filled_by(20, n => "{long_directory}/f{n + 21}.js")
  expect_paging_shows(short + long, page_down)
}

test "Page Up skips nothing where short rows give way to long ones" {
  long = List.filled_by(20, n => "{long_directory}/f{(n + 1).zero_pad(2)}.js")
  short = List.filled_by(20, n => "/var/f{n + 21}")
  expect_paging_shows(long + short, page_up)
}

// Parts of a path that take up room, or let it wrap, in different ways.
const fillers: List<Text> = ["xxxxxxxx", "/deeper", " a word", "日本語の", "\u{200b}"]

// It draws from a seed, since generated lists are mostly too short to need a second page.
test "paging from either end shows every row, a screenful at a time" (seed: Int) {
  var rng = random.new(seed), paths: List<Text> = ["/00e"]
  for _ in 0..4 {
    // Neighbors are often equally tall, as the files of one directory are.
    tail = fillers[rng.below(fillers.size)].repeat(rng.below(2) * rng.below(20))
    for _ in 0..rng.below(15) { paths.push("/{paths.size.zero_pad(2)}{tail}") }
  }

  // A screen that's tall enough for the whole list says what each row has.
  (width, height) = (20 + rng.below(100), 1 + rng.below(20))
  var shown = browser_adding(paths.map(path => path[..]))
  shown.session.resize((width, 8 + paths.sum(path => most_lines(path, width))))
  whole = rows(shown.press(if rng.below(3) == 0 { "e" } else { "" }))
  expect whole.size == shown.app.row_count()

  shown.session.resize((width, height + 7))
  for (key, end) in [(page_down, whole.size - 1), (page_up, 0)] {
    var seen = Set.of(rows(shown.press("")))
    while shown.app.selected != end {
      from = shown.app.selected
      seen.extend(rows(shown.press(key)))
      to = shown.app.selected
      expect (to - from).sign() == (end - from).sign()

      // One row more would have made it a whole screenful.
      if to != end {
        passed = if to > from { whole[from + 1..=to + 1] } else { whole[to - 1..from] }
        expect passed.sum(row => row.lines().size) >= height
      }
    }

    expect whole.filter(row => not seen.has(row.lines().first_items(height).join("\n"))) == []
  }
}
