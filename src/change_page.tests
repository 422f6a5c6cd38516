// Returns a text that has each of these letters on a line of its own.
fn lines_of(letters: Str) -> Text { letters.char_list().map(letter => "{letter}\n").join("") }

fn numbers(first: Int, last: Int) -> Text {
  List.filled_by(last - first + 1, at => "{first + at}\n").join("")
}

test "a changed line is shown with three unchanged ones on each side" {
  expect rows(lines_of("abcdefghijkl"), lines_of("abcdeFghijkl")) == """
    (2 unchanged lines)
          3      3  c
          4      4  d
          5      5  e
    -     6         f
    +            6  F
          7      7  g
          8      8  h
          9      9  i
    (3 unchanged lines)

    """
}

test "even one line is left out, if it's too far from both changes" {
  expect rows(lines_of("abcdefghi"), lines_of("bcdefgh")) == """
    -     1         a
          2      1  b
          3      2  c
          4      3  d
    (1 unchanged line)
          6      5  f
          7      6  g
          8      7  h
    -     9         i

    """
}

test "six lines between two changes are all shown, once each" {
  expect rows(lines_of("abcdefgh"), lines_of("bcdefg")) == """
    -     1         a
          2      1  b
          3      2  c
          4      3  d
          5      4  e
          6      5  f
          7      6  g
    -     8         h

    """
}

test "lines that differ only in what's hard to see are marked, and look different" {
  expect rows("a\r\nadmin\nz\n", "a\nad\u{200b}min\nz") == """
    -     1         a␍
    -     2         admin
    -     3         z
    +            1  a
    +            2  ad<U+200B>min
    +            3  z
    (no newline at the end)

    """
}

expect rows("", "") == "(empty)\n"
expect rows("", "a\n\n") == "+            1  a\n+            2  \n"
expect rows("a", "") == "-     1         a\n(no newline at the end)\n"
expect rows("a \n", "a\n") == "-     1         a \n+            1  a\n"

test "an unchanged last line with no newline is noted if it's shown, and counted if it isn't" {
  expect rows("a\nz", "z") == "-     1         a\n      2      1  z\n(no newline at the end)\n"
  expect rows("a\nb\nc\nd\ny\nz", "b\nc\nd\ny\nz").ends_with("  d\n(2 unchanged lines)\n")
}

test "a number of seven digits widens its row" {
  same = "\n".repeat(999_999)
  expect rows(same + "a\nz\n", same + "b\nz\n").ends_with("""
     999999 999999\x20\x20
    -1000000         a
    +       1000000  b
     1000001 1000001  z

    """)
}

test "one changed line is found among 200,000" {
  before = numbers(1, 200_000)
  expect rows(before, before.replace("\n100000\n", "\nx\n")) == """
    (99996 unchanged lines)
      99997  99997  99997
      99998  99998  99998
      99999  99999  99999
    -100000         100000
    +       100000  x
     100001 100001  100001
     100002 100002  100002
     100003 100003  100003
    (99997 unchanged lines)

    """
}

test "two long texts with nothing in common have all their old lines first" {
  marks = rows(numbers(1, 200_000), numbers(200_001, 400_000)).lines().map(row => row[..1])
  expect marks.join("") == "-".repeat(200_000) + "+".repeat(200_000)
}
