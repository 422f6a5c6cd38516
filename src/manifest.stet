// Reads the text of a manifest. README.md describes the format.
import codec
import ./layers { Checksum, Content, Layer, ancestors, flatten, markers_hide_lower_layers }
import ./manifest_meaning as meaning

pub table Problem    | message: LogLine {
  not_utf8           | "the line isn't UTF-8"
  odd_ending         | "expected this line to end as line 1 does"
  unknown_word       | "expected just the word end, or a line that starts with layer, file, delete or opaque"
  no_name            | "expected layer NAME"
  no_layer           | "expected a layer line before this one"
  incomplete_file    | "expected file SIZE CHECKSUM PATH"
  bad_size           | "expected a size in bytes, from 0 to 2^63 - 1"
  bad_checksum       | "expected a SHA-256 checksum of 64 hex digits"
  bad_path           | "expected a path such as /etc/hosts, with no empty, . or .. part"
  repeated_file      | "this layer already has that file"
  file_and_directory | "this layer has the same path as both a file and a directory"
  no_end             | "expected an end line, so the manifest may be cut short"
  after_end          | "expected nothing after the end line"
}

pub data InvalidLine { number: Int, problem: Problem }

// Returns the layers, lowest first.
pub fn parse(source: [u8]) -> List<Layer> {
  // Each layer has all that its lines say, exactly as they say it, and nothing else.
  claim if succeeds {
    source.utf8() is some(text) and meaning.describes(text.lines(), text.lines().size, result)
  }

  // It has an end line, and nothing but blank lines and comments after that.
  claim if succeeds {
    source.utf8() is some(text) and meaning.is_closed(text.lines())
  }

  // Its lines all end alike, so the end of a name can't be taken for part of a line's ending.
  claim if succeeds { meaning.has_one_ending(source) }

  odd_ending = first_odd_ending(source)
  if odd_ending is none and source.utf8() is some(text) { return parse_lines(text.lines()) }
  not_utf8 = source.split('\n').list().find_where(line => line.utf8() is none)
  index = [odd_ending, not_utf8].filter_map(found => found).min()
    else panic("text is UTF-8 if each of its lines is")

  // A mistake on an earlier line comes first, and so does this line's being after the end.
  _ = parse_lines(source.utf8_lossy().lines()[..=index]) catch invalid {
    if invalid.number <= index or invalid.problem is :after_end { fail invalid }
  }

  problem: Problem = if index == odd_ending { :odd_ending } else { :not_utf8 }
  fail InvalidLine { number: index + 1, problem }
}

// Returns the index of the first line that ends in LF where line 1 has CRLF, or the reverse.
fn first_odd_ending(source: [u8]) -> Size? {
  claim (result is none) == meaning.has_one_ending(source)

  is_crlf = source.cut('\n').0.ends_with("\r")
  for at, byte in source {
    if byte == '\n' and source[..at].ends_with("\r") != is_crlf {
      return source[..at].count(earlier => earlier == '\n')
    }
  }

  none
}

fn parse_lines(lines: [Str]) -> List<Layer> {
  claim if succeeds {
    meaning.describes(lines, lines.size, result) and meaning.is_closed(lines)
  }

  var stack = List<Layer>(), directories = Set<Str>(), has_ended = false
  for index, line in lines {
    // The claim above holds of the lines that have been read so far.
    invariant meaning.describes(lines, index, stack)

    if line.is_blank() or line.trim_start().starts_with("#") {
      proof meaning.skipping_a_line(lines, index, stack)
      continue
    }

    if has_ended { fail InvalidLine { number: index + 1, problem: :after_end } }
    if line == "end" {
      has_ended = true
      continue
    }

    spec before = stack
    add_line(edit stack, edit directories, line) catch problem {
      fail InvalidLine { number: index + 1, problem }
    }

    proof meaning.adding_a_line(lines, index, before, stack)
  }

  if not has_ended {
    fail InvalidLine { number: lines.size + 1, problem: :no_end }
  }

  stack
}

// Rule 1, from the manifest's own text: a file under a marker's line is present only if that line's
// layer or a higher one supplies it. The line is spelled out here, and not read by `meaning`.
pub proof fn marker_lines_hide_lower_layers(source: Str, index: Size, marker: Text, path: Text) {
  require index < source.lines().size, marker.starts_with("/"), marker != "/"
  claim if parse(source) returns layers and flatten(layers) returns files {
    line = source.lines()[index].bytes
    is_under = path.bytes.starts_with(marker.bytes + ['/'])
    is_deleted = line == "delete ".bytes + marker.bytes and (path == marker or is_under)
    is_covered = line == "opaque ".bytes + marker.bytes and is_under
    if (is_deleted or is_covered) and files.get(path) is some(version) {
      version.layer + 1 >= meaning.layers_started(source.lines(), index + 1)
    }
  }

  spelled = source.lines()[index]
  prove if spelled.bytes == "delete ".bytes + marker.bytes {
    meaning.states(spelled, :deletion(marker))
  }

  prove if spelled.bytes == "opaque ".bytes + marker.bytes {
    meaning.states(spelled, :opaque(marker))
  }

  position = meaning.layers_started(source.lines(), index + 1) - 1
  if parse(source) returns layers and position >= 0 {
    markers_hide_lower_layers(layers, position, marker, path)
  }
}

// `directories` has those that the top layer's lines have implied so far.
fn add_line(edit stack: List<Layer>, edit directories: Set<Str>, line: Str) {
  from line
  claim if succeeds { meaning.adds(line, old stack, stack) }

  (word, rest) = next_field(line.trim_start())
  if word == "layer" {
    if rest.is_blank() { fail Problem.no_name }
    stack.push(Layer { name: rest.trim_end() })
    directories = Set()
    return
  }

  edit layer = stack.last() else fail Problem.no_layer
  match word {
    "file" => {
      (path, content) = parse_file(rest)
      if layer.files.has(path) { fail Problem.repeated_file }
      if directories.has(path) { fail Problem.file_and_directory }
      add_directories(layer, edit directories, ancestors(path))
      layer.files[path] = content
    }
    "delete" => layer.deletions.add(parse_path(rest))
    "opaque" => {
      path = if rest == "/" { "" } else { parse_path(rest) }
      add_directories(layer, edit directories, ancestors(path) + [path])
      layer.opaque_directories.add(path)
    }
    else => fail Problem.unknown_word
  }
}

fn add_directories(layer: Layer, edit directories: Set<Str>, paths: [Str]) {
  from paths

  for path in paths {
    if directories.put(path) and layer.files.has(path) { fail Problem.file_and_directory }
  }
}

fn parse_file(fields: Str) -> (Str, Content) {
  claim if succeeds { meaning.spells_file(fields, result.0, result.1) }

  (digits, after_size) = next_field(fields)
  (hex, path) = next_field(after_size)
  if path.is_empty() { fail Problem.incomplete_file }
  size = digits.parse_digits(10) else fail Problem.bad_size
  checksum = parse_checksum(hex) else fail Problem.bad_checksum
  (parse_path(path), Content { size, checksum })
}

fn parse_checksum(hex: Str) -> Checksum? {
  claim if result is some(checksum) { codec.hex_decoded(hex) is some(bytes) and bytes == checksum }

  digest = try codec.from_hex(hex)
  if digest.size != 32 { return none }
  var checksum: Checksum = [0; 32]
  for at, byte in digest { checksum[at] = byte }
  checksum
}

// A path has only one spelling, so that a marker can't miss its file by spelling it another way.
fn parse_path(path: Str) -> Str {
  names = path.strip_prefix("/") else fail Problem.bad_path
  if names.split('/').any(name => name is "" | "." | "..") { fail Problem.bad_path }
  path
}

// Returns the text up to the first blank, and what follows that run of blanks.
fn next_field(text: Str) -> (Str, Str) {
  claim result.0.bytes == meaning.first_field(text) and result.1.bytes == meaning.other_fields(text)

  blanks = ascii_set(" \t")
  end = text.find_in(blanks) else text.size
  (text[..end], text[text.skip(end, blanks)..])
}
