import random
import ./layers { Version }
import ./reader { read_codes, to_the_eye }
import ./samples { content }

// Returns a text that has each of these letters on a line of its own.
fn lines_of(letters: Str) -> Text { letters.char_list().map(letter => "{letter}\n").join("") }

fn numbers(first: Int, last: Int) -> Text {
  List.filled_by(last - first + 1, at => "{first + at}\n").join("")
}

test "a changed line is shown with three unchanged ones on each side" {
  expect rows(lines_of("abcdefghijkl"), lines_of("abcdeFghijkl")) == """
    (2 unchanged lines)
          3      3  c
          4      4  d
          5      5  e
    -     6         f
    +            6  F
          7      7  g
          8      8  h
          9      9  i
    (3 unchanged lines)

    """
}

test "even one line is left out, if it's too far from both changes" {
  expect rows(lines_of("abcdefghi"), lines_of("bcdefgh")) == """
    -     1         a
          2      1  b
          3      2  c
          4      3  d
    (1 unchanged line)
          6      5  f
          7      6  g
          8      7  h
    -     9         i

    """
}

test "six lines between two changes are all shown, once each" {
  expect rows(lines_of("abcdefgh"), lines_of("bcdefg")) == """
    -     1         a
          2      1  b
          3      2  c
          4      3  d
          5      4  e
          6      5  f
          7      6  g
    -     8         h

    """
}

test "lines that differ only in what's hard to see are marked, and look different" {
  expect rows("a\r\nadmin\nz\n", "a\nad\u{200b}min\nz") == """
    -     1         a␍
    -     2         admin
    -     3         z
    +            1  a
    +            2  ad<U+200B>min
    +            3  z
    (no newline at the end)

    """
}

expect rows("", "") == "(empty)\n"
expect rows("", "a\n\n") == "+            1  a\n+            2  \n"
expect rows("a", "") == "-     1         a\n(no newline at the end)\n"
expect rows("a \n", "a\n") == "-     1         a \n+            1  a\n"

test "an unchanged last line with no newline is noted if it's shown, and counted if it isn't" {
  expect rows("a\nz", "z") == "-     1         a\n      2      1  z\n(no newline at the end)\n"
  expect rows("a\nb\nc\nd\ny\nz", "b\nc\nd\ny\nz").ends_with("  d\n(2 unchanged lines)\n")
}

test "a number of seven digits widens its row" {
  same = "\n".repeat(999_999)
  expect rows(same + "a\nz\n", same + "b\nz\n").ends_with("""
     999999 999999\x20\x20
    -1000000         a
    +       1000000  b
     1000001 1000001  z

    """)
}

test "one changed line is found among 200,000" {
  before = numbers(1, 200_000)
  expect rows(before, before.replace("\n100000\n", "\nx\n")) == """
    (99996 unchanged lines)
      99997  99997  99997
      99998  99998  99998
      99999  99999  99999
    -100000         100000
    +       100000  x
     100001 100001  100001
     100002 100002  100002
     100003 100003  100003
    (99997 unchanged lines)

    """
}

test "two long texts with nothing in common have all their old lines first" {
  marks = rows(numbers(1, 200_000), numbers(200_001, 400_000)).lines().map(row => row[..1])
  expect marks.join("") == "-".repeat(200_000) + "+".repeat(200_000)
}

const to_crlf = "(line endings changed from LF to CRLF)\n"
const to_lf = "(line endings changed from CRLF to LF)\n"

test "a converted file's rows start with a note, even if no line is in both texts" {
  expect rows("a\n", "b\r\n") == "{to_crlf}-     1         a\n+            1  b␍\n"
  expect rows("a\r\n", "b\n") == "{to_lf}-     1         a␍\n+            1  b\n"
}

test "there's no note if both texts have CRLF, or one is empty" {
  expect rows("a\r\nb\r\n", "a\r\nB\r\n") == """
          1      1  a␍
    -     2         b␍
    +            2  B␍

    """
  expect rows("", "a\r\nB\r\n") == "+            1  a␍\n+            2  B␍\n"
  expect rows("a\r\n", "") == "-     1         a␍\n"
}

test "endings are compared exactly if only half of them changed" {
  expect rows("a\nb\n", "a\nb\r\n") == "      1      1  a\n-     2         b\n+            2  b␍\n"
}

fn with_crlf(text: Str) -> Text { text.replace("\n", "\r\n") }

test "an edit among converted lines is the only change that's marked" {
  expect rows(lines_of("abcdefghijkl"), with_crlf(lines_of("abcdeFghijkl"))) == """
    (line endings changed from LF to CRLF)
    (2 unchanged lines)
          3      3  c␍
          4      4  d␍
          5      5  e␍
    -     6         f
    +            6  F␍
          7      7  g␍
          8      8  h␍
          9      9  i␍
    (3 unchanged lines)

    """
}

test "a space at the end of a converted line is a change, and a - row keeps the old ending" {
  expect rows("a\r\nb\r\nc\r\n", "x\na\nb \nc\n") == """
    (line endings changed from CRLF to LF)
    +            1  x
          1      2  a
    -     2         b␍
    +            3  b\x20
          3      4  c

    """
}

test "a last line with no newline has no ending to convert" {
  expect rows("a\nb\nz", "a\r\nb\r\nz") == "{to_crlf}(3 unchanged lines)\n"
  expect rows("a\nb\nz", "a\r\nb\r\nz\r\n") == """
    (line endings changed from LF to CRLF)
          1      1  a␍
          2      2  b␍
    -     3         z
    (no newline at the end)
    +            3  z␍

    """
}

test "a line that kept the old ending is shown, or it would pass for converted" {
  expect rows(lines_of("abcde"), "a\r\nb\r\nc\nd\r\ne\r\n")
    == "{to_crlf}(2 unchanged lines)\n      3      3  c\n(2 unchanged lines)\n"
  expect rows("a\r\nb\r\nc\r\n", "a\r\nb\nc\n")
    == "{to_lf}      1      1  a␍\n(2 unchanged lines)\n"
}

test "the lines that are left out are counted on each side of those that kept the old ending" {
  after = "A\r\nb\r\nc\r\nd\r\ne\nf\r\ng\r\nh\r\ni\r\nj\nk\nl"
  expect rows(lines_of("abcdefghijk") + "l", after) == """
    (line endings changed from LF to CRLF)
    -     1         a
    +            1  A␍
          2      2  b␍
          3      3  c␍
          4      4  d␍
          5      5  e
    (4 unchanged lines)
         10     10  j
         11     11  k
    (1 unchanged line)

    """
}

test "a line that already had the new ending is only counted" {
  expect rows("a\nb\r\nc\n", "a\r\nb\r\nc\r\n") == "{to_crlf}(3 unchanged lines)\n"
  expect rows("a\r\nb\nc\r\n", "a\nb\nc\n") == "{to_lf}(3 unchanged lines)\n"
}

test "a line whose ending went against the note is marked" {
  expect rows("a\nb\r\nc\n", "a\r\nb\nc\r\n") == """
    (line endings changed from LF to CRLF)
          1      1  a␍
    -     2         b␍
    +            2  b
          3      3  c␍

    """
}

test "a line isn't paired against the note when another pairing marks fewer" {
  expect rows("a\r\na\nb\n", "a\nb\r\nc\r\n") == """
    (line endings changed from LF to CRLF)
    -     1         a␍
          2      1  a
          3      2  b␍
    +            3  c␍

    """
}

test "one changed line is found among 200,000 that were converted" {
  before = numbers(1, 200_000)
  expect rows(before, with_crlf(before.replace("\n100000\n", "\nx\n"))) == """
    (line endings changed from LF to CRLF)
    (99996 unchanged lines)
      99997  99997  99997␍
      99998  99998  99998␍
      99999  99999  99999␍
    -100000         100000
    +       100000  x␍
     100001 100001  100001␍
     100002 100002  100002␍
     100003 100003  100003␍
    (99997 unchanged lines)

    """
}

// What a person makes of a page, with the old text beside it. `marks` has one for each line of
// either text: `-`, `+`, a space if it's shown as unchanged, or a dot if it's left out. It has `=`
// for a line that's shown as unchanged though the note would have converted it.
type Reading { new_text: Text, marks: Text }

// Fails the test if a line number isn't true, or the page doesn't fit the old text.
fn read_back(old_text: Str, page: Str) -> Reading {
  old_lines = old_text.split_inclusive('\n').list()
  page_lines = to_the_eye(page).trim_suffix("\n").split('\n').list()
  note = note_on(page)
  var new_lines = List<Text>(), marks = "", old_count = 0
  for at, row in page_lines {
    if row is "(empty)" | "(no newline at the end)" { continue }
    if at == 0 and note is not none { continue }
    if row.strip_prefix("(") is some(run) {
      count = run.cut(' ').0.to_int() else panic("a run has no count")
      expect count > 0 and run == "{count} unchanged line{if count > 1 { "s" } else { "" }})"
      for line in old_lines[old_count..old_count + count] { new_lines.push(as_noted(line, note)) }
      old_count += count
      marks.add(".".repeat(count))
      continue
    }

    ending = if page_lines.get(at + 1) == "(no newline at the end)" { "" } else { "\n" }
    line = read_codes(row[16..].replace("␍", "\r")) + ending
    (mark, old_number, new_number) = (row[..1], row[1..7].trim(), row[8..14].trim())
    if mark != "+" {
      was = old_lines[old_count]
      expect line == was or (mark == " " and line == as_noted(was, note))
      old_count += 1
    }

    if mark != "-" { new_lines.push(line) }
    expect old_number == if mark == "+" { Text() } else { "{old_count}" }
    expect new_number == if mark == "-" { Text() } else { "{new_lines.size}" }
    marks.add(if mark == " " and line != as_noted(line, note) { "=" } else { mark })
  }

  expect old_count == old_lines.size
  Reading { new_text: new_lines.join(""), marks }
}

fn is_mostly(text: Str, ending: Str) -> Bool {
  found = text.split_inclusive('\n').map(line => split_ending(line).1).filter(end => end != "")
  2 * found.count(end => end == ending) > found.size
}

// Returns a line without its ending, and that ending, which is empty if it has no newline.
fn split_ending(line: Str) -> (Str, Str) {
  size = if line.ends_with("\r\n") { 2 } else if line.ends_with("\n") { 1 } else { 0 }
  (line[..line.size - size], line[line.size - size..])
}

// The note that these texts have to get, if any.
fn note_for(before: Str, after: Str) -> Str? {
  if is_mostly(before, "\n") and is_mostly(after, "\r\n") { return to_crlf }
  if is_mostly(before, "\r\n") and is_mostly(after, "\n") { return to_lf }
  none
}

fn note_on(page: Str) -> Str? { [to_crlf, to_lf].first_where(note => page.starts_with(note)) }

// Returns what the note says has become of this line.
fn as_noted(line: Str, note: Str?) -> Text {
  (body, ending) = split_ending(line)
  if note is none or ending == "" { return line }
  body + if note == to_crlf { "\r\n" } else { "\n" }
}

// Checks all that's asked of two texts' rows but their length, and returns how many are marked.
fn count_marked_and_check(before: Str, after: Str) -> Int {
  page = rows(before, after)
  Reading { new_text, marks } = read_back(before, page)
  expect new_text == after
  expect note_on(page) == note_for(before, after)
  expect not marks.contains("+-")
  for at, mark in marks.bytes {
    nearby = marks[max(at - 3, 0)..min(at + 4, marks.size)]
    expect mark == '=' or (mark != '.') == (nearby.has('-') or nearby.has('+'))
  }

  marks.count("-") + marks.count("+")
}

// The fewest lines that have to be marked, by the textbook's table of longest common subsequences.
fn fewest_marks(before: Str, after: Str) -> Int {
  (olds, news) = (before.split_inclusive('\n').list(), after.split_inclusive('\n').list())
  note = note_for(before, after)
  var above = List.filled(news.size + 1, 0)
  for old_line in olds {
    noted = as_noted(old_line, note)
    var current: List<Int> = [0]
    for at, new_line in news {
      is_unchanged = new_line == old_line
        or (new_line == noted and split_ending(noted).0 == split_ending(old_line).0)
      current.push(if is_unchanged { above[at] + 1 } else { max(above[at + 1], current[at]) })
    }

    above = current
  }

  olds.size + news.size - 2 * above[news.size]
}

// Pieces of text that a careless comparison or layout would show alike, or mistake for its own.
table Piece        | text: Str {
  line             | "a\n"
  four_lines       | "a\nb\nc\nd\n"
  letter           | "é"
  space            | " "
  tab              | "\t"
  newline          | "\n"
  carriage_return  | "\r"
  return_symbol    | "␍"
  escape           | "\x1b"
  no_break_space   | "\u{a0}"
  zero_width_space | "\u{200b}"
  code             | "<U+200B>"
  row              | "+            1  a"
  count            | "(2 unchanged lines)"
  note             | "(no newline at the end)"
}

type Edit = keep(Piece) | keep_lines | remove(Piece) | add(Piece)

test "the new text can be worked out from the old one and the fewest marks" (edits: List<Edit>) {
  var before = "", after = ""
  for step in edits {
    (old_part, new_part): (Str, Str) = match step {
      :keep(piece) => (piece.text, piece.text)
      :keep_lines => ("a\nb\na\n", "a\nb\na\n")
      :remove(piece) => (piece.text, "")
      :add(piece) => ("", piece.text)
    }

    before.add(old_part)
    after.add(new_part)
  }

  expect count_marked_and_check(before, after) == fewest_marks(before, after)
}

// Returns `count` lines, which are drawn from so many kinds.
fn random_lines(edit rng: random.Rng, count: Size, kinds: Int) -> List<Text> {
  List.filled_by(count, _ => "{rng.below(kinds)}\n")
}

// Returns the lines with `count` of them moved, which takes at most twice as many marks.
fn with_moves(edit rng: random.Rng, take lines: List<Text>, count: Size) -> List<Text> {
  for _ in 0..count {
    line = lines.remove(rng.below(lines.size))
    lines.insert(rng.below(lines.size + 1), line)
  }

  lines
}

test "the fewest lines are marked when it takes up to 200, whether or not lines repeat" {
  var rng = random.new(each(1, 2, 3))
  lines = random_lines(edit rng, 800, each(2, 10, 400, 1_000_000))
  (before, after) = (lines.join(""), with_moves(edit rng, lines, 100).join(""))
  expect count_marked_and_check(before, after) == fewest_marks(before, after)
}

test "200 marks are enough in a long text too" {
  var rng = random.new(1)
  lines = random_lines(edit rng, 200_000, each(2, 1_000_000))
  expect count_marked_and_check(lines.join(""), with_moves(edit rng, lines, 100).join("")) <= 200
}

test "texts that need thousands of marks can be read back too" {
  var rng = random.new(1)
  kinds = each(2, 50, 5000)
  before = random_lines(edit rng, 5000, kinds).join("")
  _ = count_marked_and_check(before, random_lines(edit rng, 5000, kinds).join(""))
}

// Changes about so many in a hundred of the lines' newlines to CRLF, and joins them.
fn with_some_crlf(edit rng: random.Rng, lines: [Text], percent: Int) -> Text {
  lines.map(line => if rng.below(100) < percent { with_crlf(line) } else { line }).join("")
}

// How many in a hundred of the old text's newlines are CRLF, and of the new text's.
fn each_conversion() -> (Int, Int) { each((0, 100), (100, 0), (5, 95), (35, 65), (65, 35)) }

test "short texts with mixed endings are read back from the fewest marks" (seed: u64) {
  var rng = random.new(seed)
  (old_percent, new_percent) = each_conversion()
  bodies = ["", "", "a", "a", "b", "a ", "a\r"]
  lines = List.filled_by(rng.below(20), _ => "{bodies[rng.below(bodies.size)]}\n") + ["a\n"]
  before = with_some_crlf(edit rng, lines, old_percent) + bodies[rng.below(bodies.size)]
  moved = with_moves(edit rng, lines, rng.below(3))
  after = with_some_crlf(edit rng, moved, new_percent) + bodies[rng.below(bodies.size)]
  expect count_marked_and_check(before, after) == fewest_marks(before, after)
}

test "the fewest lines of a converted file are marked, when it takes up to 200" {
  var rng = random.new(each(1, 2))
  (old_percent, new_percent) = each_conversion()
  lines = random_lines(edit rng, 300, each(1, 2, 10, 1_000_000))
  before = with_some_crlf(edit rng, lines, old_percent)
  after = with_some_crlf(edit rng, with_moves(edit rng, lines, 40), new_percent)
  fewest = fewest_marks(before, after)
  expect fewest <= 200 and count_marked_and_check(before, after) == fewest
}

test "200 marks are enough in a long converted text too" {
  // Pairing each new `a` with the first of the old two would take 600.
  before = "a\r\na\n{numbers(1, 1000)}".repeat(200)
  expect count_marked_and_check(before, "a\n{with_crlf(numbers(1, 1000))}".repeat(200)) == 200
}

test "converted texts that need thousands of marks can be read back too" {
  var rng = random.new(1)
  (old_percent, new_percent) = each_conversion()
  kinds = each(2, 5000)
  before = with_some_crlf(edit rng, random_lines(edit rng, 3000, kinds), old_percent)
  after = with_some_crlf(edit rng, random_lines(edit rng, 3000, kinds), new_percent)
  _ = count_marked_and_check(before, after)
}

test "a heading has the path as the list does, and numbers layers from 1" {
  (was, now) =
    (Version { layer: 0, content: content(1) }, Version { layer: 4, content: content(2) })
  path = "/<\x1b\r\u{200b} "
  written = "/<U+003C><U+001B><U+000D><U+200B><U+0020>"
  expect heading(Change { path, difference: :added(now) })
    == "=== added {written}, from new layer 5 ===\n"
  expect heading(Change { path, difference: :removed(was) })
    == "=== removed {written}, from old layer 1 ===\n"
  expect heading(Change { path, difference: :altered(was, now) })
    == "=== altered {written}, from old layer 1 and new layer 5 ===\n"
}

expect total(0, 1) == "=== 1 path: 0 shown, 1 not shown ===\n"
expect total(49_000, 1000) == "=== 50000 paths: 49000 shown, 1000 not shown ===\n"
