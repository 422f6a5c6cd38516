// The steps of the proof of `manifest.parse`. Its claims speak of a text's lines, but it reads
// bytes, and doesn't know that they're text until the last line. These link the two.
import ./layers { Layer }
import ./manifest_meaning {
  adding_a_line, adds, all_end_in, describes, has_one_ending, is_closed, says_nothing,
  skipping_a_line,
}

// The source's lines, with their endings.
pub spec fn written_lines(source: [u8]) -> [[u8]] {
  (if source.starts_with("\u{feff}") { source[3..] } else { source }).split_inclusive('\n')
}

pub spec fn content(written: [u8]) -> [u8] {
  if not written.ends_with("\n") { return written }
  written[..written.size - if written.ends_with("\r\n") { 2 } else { 1 }]
}

// Whether a line is UTF-8, and has this ending or none.
pub spec fn is_sound(written: [u8], is_crlf: Bool) -> Bool {
  is_utf8(content(written)) and if written.ends_with("\n") { is_crlf == written.ends_with("\r\n") }
}

// Whether this line takes the layers, and whether they have ended, from one state to the next.
pub spec fn leads_to(
  line: Str,
  before: [Layer],
  had_ended: Bool,
  after: [Layer],
  has_ended: Bool,
) -> Bool {
  if says_nothing(line) { return identical(after, before) and has_ended == had_ended }
  if line == "end" { return identical(after, before) and has_ended }
  not had_ended and not has_ended and adds(line, before, after)
}

// Whether the first `count` lines are sound, and lead to this state.
pub spec fn has_read(source: [u8], count: Int, layers: [Layer], has_ended: Bool) -> Bool {
  written = written_lines(source)
  0 <= count <= written.size
    and (every at in 0..count { is_sound(written[at], written[0].ends_with("\r\n")) })
    and if source.utf8() is some(text) and count <= text.lines().size {
      describes(text.lines(), count, layers) and if has_ended { is_closed(text.lines()[..count]) }
    }
}

pub proof fn reading_a_line(
  source: [u8],
  index: Int,
  before: [Layer],
  had_ended: Bool,
  after: [Layer],
  has_ended: Bool,
) {
  require has_read(source, index, before, had_ended), index < written_lines(source).size
  require is_sound(written_lines(source)[index], written_lines(source)[0].ends_with("\r\n"))
  require content(written_lines(source)[index]).utf8() is some(line)
    and leads_to(line, before, had_ended, after, has_ended)
  claim has_read(source, index + 1, after, has_ended)

  if source.utf8() is some(text) {
    lines_of_text(text)
    lines = text.lines()
    prove leads_to(lines[index], before, had_ended, after, has_ended)
    if says_nothing(lines[index]) {
      skipping_a_line(lines, index, before)
    } else if lines[index] != "end" {
      adding_a_line(lines, index, before, after)
    }

    prove describes(lines, index + 1, after)
  }
}

pub proof fn reading_all(source: [u8], layers: [Layer]) {
  require has_read(source, written_lines(source).size, layers, true)
  claim source.utf8() is some(text)
    and describes(text.lines(), text.lines().size, layers)
    and is_closed(text.lines())
  claim has_one_ending(source)

  body = if source.starts_with("\u{feff}") { source[3..] } else { source }
  is_crlf = written_lines(source).size > 0 and written_lines(source)[0].ends_with("\r\n")
  sound_lines(body, is_crlf)
  if source.starts_with("\u{feff}") { utf8_join("\u{feff}".bytes, body) }
  if source.utf8() is some(text) { lines_of_text(text) }
}

proof fn lines_of_text(text: Str) {
  claim text.lines().size == written_lines(text).size
  claim every at, line in text.lines() { line.bytes == content(written_lines(text)[at]) }

  if text.starts_with("\u{feff}") {
    lines_of_bytes(text.bytes[3..])
  } else {
    lines_of_bytes(text.bytes)
  }
}

proof fn lines_of_bytes(bytes: [u8]) {
  decreases bytes.size
  claim bytes.line_list().size == bytes.split_inclusive('\n').size
  claim every at, line in bytes.line_list() { line == content(bytes.split_inclusive('\n')[at]) }

  if bytes.size > 0 {
    size = min(bytes.find_or_end('\n') + 1, bytes.size)
    lines_of_bytes(bytes[size..])
  }
}

proof fn sound_lines(bytes: [u8], is_crlf: Bool) {
  require every written in bytes.split_inclusive('\n') { is_sound(written, is_crlf) }
  decreases bytes.size
  claim is_utf8(bytes) and all_end_in(bytes, is_crlf)

  if bytes.size > 0 {
    size = min(bytes.find_or_end('\n') + 1, bytes.size)
    (first, rest) = (bytes[..size], bytes[size..])
    prove bytes.split_inclusive('\n')[0] == first
    prove bytes.split_inclusive('\n')[1..] == rest.split_inclusive('\n')
    sound_lines(rest, is_crlf)
  }
}
