expect conversion("a\n", "b\r\n") == Conversion { from: :lf, to: :crlf }
expect conversion("a\r\n", "b\n") == Conversion { from: :crlf, to: :lf }
expect conversion("a\n", "b\n") is none
expect conversion("a\r\n", "b\r\n") is none

test "a text is of the kind that more than half of its newlines are" {
  expect kind("\n\r\n\n") == :lf and kind("\r\n\n\r\n") == :crlf
  expect kind("a\r\nlast") == :crlf
}

test "only a carriage return just before a newline counts" {
  expect kind("\ra\r \n\r") == :lf and kind("\r\r\r\n\n\n") == :lf and kind("\r\r\n") == :crlf
}

test "a text with no newlines, or with as many of each kind, is never part of a conversion" {
  (neither, other) = (each("", "a", "a\rb\r", "a\nb\r\n"), each("a\n", "a\r\n"))
  expect conversion(neither, other) is none and conversion(other, neither) is none
}
