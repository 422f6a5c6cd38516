// What a manifest's lines mean, as README.md describes them. Only claims use this. It shares
// nothing with the parser, so that a slip in one can't change both.
import codec
import ./layers { Content, Layer }

// One thing that a line can say about its layer.
pub type Entry = name(Text) | file(Text, Content) | deletion(Text) | opaque(Text)

const blanks = ascii_set(" \t")

pub spec fn first_field(text: [u8]) -> [u8] { text[..text.find_in_or_end(blanks)] }

// All that follows the first field and the blanks after it, to the very end.
pub spec fn other_fields(text: [u8]) -> [u8] {
  text[text.skip(text.find_in_or_end(blanks), blanks)..]
}

pub spec fn first_word(line: [u8]) -> [u8] { first_field(line.trim_start()) }

// Whether these fields are this file's SIZE CHECKSUM PATH.
pub spec fn spells_file(fields: [u8], path: Str, content: Content) -> Bool {
  first_field(fields).parse_digits(10) == content.size
    and codec.hex_decoded(first_field(other_fields(fields))) is some(digest)
    and digest == content.checksum
    and other_fields(other_fields(fields)) == path.bytes
}

pub spec fn states(line: [u8], entry: Entry) -> Bool {
  word = first_word(line)
  rest = other_fields(line.trim_start())
  match entry {
    :name(name) => word == "layer" and name.bytes == rest.trim_end()
    :file(path, content) => word == "file" and spells_file(rest, path, content)
    :deletion(path) => word == "delete" and path.bytes == rest
    :opaque(path) => word == "opaque" and if rest == "/" { path == "" } else { path.bytes == rest }
  }
}

pub spec fn holds(layer: Layer, entry: Entry) -> Bool {
  match entry {
    :name(name) => layer.name == name
    :file(path, content) => layer.files.get(path) == content
    :deletion(path) => layer.deletions.has(path)
    :opaque(path) => layer.opaque_directories.has(path)
  }
}

// The number of layers that the first `count` lines start.
pub spec fn layers_started(lines: [Str], count: Int) -> Int {
  require 0 <= count <= lines.size

  lines[..count].count(line => first_word(line) == "layer")
}

// Whether there's a layer for each layer line among the first `count`, and each layer holds all
// that its lines state and nothing else.
pub spec fn describes(lines: [Str], count: Int, layers: [Layer]) -> Bool {
  require 0 <= count <= lines.size

  layers.size == layers_started(lines, count) and every position, layer in layers {
    every entry: Entry {
      holds(layer, entry) == any index in 0..count {
        layers_started(lines, index + 1) == position + 1 and states(lines[index], entry)
      }
    }
  }
}

// Whether there's an end line, and it's the last that says anything.
pub spec fn is_closed(lines: [Str]) -> Bool {
  any end, line in lines {
    line == "end" and every later in end + 1..lines.size { says_nothing(lines[later]) }
  }
}

// Whether a carriage return comes just before every newline, or before none.
pub spec fn has_one_ending(source: [u8]) -> Bool {
  any is_crlf: Bool { all_end_in(source, is_crlf) }
}

pub spec fn all_end_in(source: [u8], is_crlf: Bool) -> Bool {
  every at, byte in source {
    if byte == '\n' { is_crlf == (at > 0 and source[at - 1] == '\r') }
  }
}

pub spec fn says_nothing(line: Str) -> Bool {
  line.is_blank() or line.trim_start().starts_with("#")
}

// Whether the top layer has gained what the line states, and no layer has changed in any other way.
pub spec fn adds(line: [u8], before: [Layer], after: [Layer]) -> Bool {
  after.size > 0
    and after.size == before.size + Int(first_word(line) == "layer")
    and every position, layer in after {
      every entry: Entry {
        was_held = position < before.size and holds(before[position], entry)
        holds(layer, entry) == (was_held or (position == after.size - 1 and states(line, entry)))
      }
    }
}

pub proof fn adding_a_line(lines: [Str], index: Int, before: [Layer], after: [Layer]) {
  require 0 <= index < lines.size
  require describes(lines, index, before), adds(lines[index], before, after)
  claim describes(lines, index + 1, after)

  prove layers_started(lines, index + 1) == after.size
}

pub proof fn skipping_a_line(lines: [Str], index: Int, layers: [Layer]) {
  require 0 <= index < lines.size, describes(lines, index, layers)
  require lines[index].is_blank() or lines[index].trim_start().starts_with("#")
  claim describes(lines, index + 1, layers)

  line = lines[index]
  if first_word(line).first() is some(letter) and 'a' <= letter <= 'z' {
    a_letter_is_not_blank(line, line.size - line.trim_start().size)
  }
}

proof fn a_letter_is_not_blank(line: Str, at: Int) {
  require 0 <= at < line.size, 'a' <= line[at] <= 'z'
  claim not line.is_blank()

  utf8_chars_cut(line, at)
}
