// Tells how a line ends, and whether a file's line endings have been converted.
import ./converted_meaning as meaning

// CRLF is a newline with a carriage return just before it, and LF is any other.
pub table Ending | label: Str {
  lf             | "LF"
  crlf           | "CRLF"
}

pub data Conversion { from: Ending, to: Ending } where from != to

// A file has been converted if its old text is of one kind and its new text of the other.
pub fn conversion(before: Str, after: Str) -> Conversion? {
  claim (result?.to is :crlf) == meaning.is_lf_to_crlf(before, after)
  claim (result?.to is :lf) == meaning.is_crlf_to_lf(before, after)

  from = try kind(before)
  to = try kind(after)
  if from == to { none } else { Conversion { from, to } }
}

// Returns the ending that more than half of the text's newlines are, if there is one.
fn kind(text: Str) -> Ending? {
  claim (result is :crlf) == meaning.is_crlf(text) and (result is :lf) == meaning.is_lf(text)

  // Every file comes through here, and `text.count` is slow where there are many matches.
  var crlf_count = 0
  for at in 1..text.size {
    invariant crlf_count == meaning.crlf_count(text.bytes[..min(at, text.size)])

    crlf_count += if text[at - 1] == '\r' and text[at] == '\n' { 1 } else { 0 }
  }

  lf_count = text.bytes.count(byte => byte == '\n') - crlf_count
  if crlf_count > lf_count { :crlf } else if lf_count > crlf_count { :lf } else { none }
}

// Whether the two lines are the same, or differ only by this conversion.
pub fn Conversion.leaves_unchanged(self, old_line: Str, new_line: Str) -> Bool {
  // Such a line is just what the note implies, unless it kept the old ending.
  claim if result {
    new_line.bytes == meaning.as_noted(old_line, @to is :crlf)
      or (new_line == old_line and ending_of(new_line) == @from)
  }

  if ending_of(old_line) == @from and ending_of(new_line) == @to {
    return without_ending(old_line) == without_ending(new_line)
  }

  old_line == new_line
}

// A last line with no newline has none.
pub fn ending_of(line: [u8]) -> Ending? {
  if line.ends_with("\r\n") { :crlf } else if line.ends_with("\n") { :lf } else { none }
}

pub fn without_ending(line: [u8]) -> [u8] {
  line.strip_suffix("\r\n") else line.strip_suffix("\n") else line
}
