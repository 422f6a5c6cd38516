expect conversion("a\n", "b\r\n") == Conversion { from: :lf, to: :crlf }
expect conversion("a\r\n", "b\n") == Conversion { from: :crlf, to: :lf }
expect conversion("a\n", "b\n") is none
expect conversion("a\r\n", "b\r\n") is none

test "a text is of the kind that more than half of its newlines are" {
  expect kind("\n\r\n\n") == :lf and kind("\r\n\n\r\n") == :crlf
  expect kind("a\r\nlast") == :crlf
}

test "only a carriage return just before a newline counts" {
  expect kind("\ra\r \n\r") == :lf and kind("\r\r\r\n\n\n") == :lf and kind("\r\r\n") == :crlf
}

test "a text with no newlines, or with as many of each kind, is never part of a conversion" {
  (neither, other) = (each("", "a", "a\rb\r", "a\nb\r\n"), each("a\n", "a\r\n"))
  expect conversion(neither, other) is none and conversion(other, neither) is none
}

test "a line is unchanged if its ending was converted or kept, but not if it went the other way" {
  (from, to): (Ending, Ending) = each((:lf, :crlf), (:crlf, :lf))
  found = Conversion { from, to }
  (was, now): (Str, Str) = if from is :lf { ("a\n", "a\r\n") } else { ("a\r\n", "a\n") }
  expect found.leaves_unchanged(was, now) and not found.leaves_unchanged(now, was)
  expect found.leaves_unchanged(was, was) and found.leaves_unchanged(now, now)
}

test "any other difference at the end of a line is a change" {
  (one, other) = each(
    ("a\n", "a \r\n"),
    ("a\t\n", "a\r\n"),
    ("a\n", "a\r\r\n"),
    ("a\r\n", "a\r\r\n"),
    ("a", "a\r\n"),
    ("a", "a\n"),
    ("a", "a\r"),
    ("a\r", "a\r\n"),
  )
  found = each(Conversion { from: :lf, to: :crlf }, Conversion { from: :crlf, to: :lf })
  expect not found.leaves_unchanged(one, other) and not found.leaves_unchanged(other, one)
}
