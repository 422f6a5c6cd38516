// Reads the text of a manifest. README.md describes the format.
import codec
import ./endings { Ending, ending_of, without_ending }
import ./layers { Checksum, Content, Layer, ancestors, flatten, markers_hide_lower_layers }
import ./manifest_meaning as meaning
import ./manifest_proof as steps

pub table Problem    | message: LogLine {
  not_utf8           | "the line isn't UTF-8"
  odd_ending         | "expected this line to end as line 1 does"
  unknown_word       | "expected just the word end, or a line that starts with layer, file, delete or opaque"
  no_name            | "expected layer NAME"
  no_layer           | "expected a layer line before this one"
  incomplete_file    | "expected file SIZE CHECKSUM PATH"
  bad_size           | "expected a size in bytes, from 0 to 2^63 - 1"
  bad_checksum       | "expected a SHA-256 checksum of 64 hex digits"
  bad_path           | "expected a path such as /etc/hosts, with no empty, . or .. part"
  repeated_file      | "this layer already has that file"
  file_and_directory | "this layer has the same path as both a file and a directory"
  no_end             | "expected an end line, so the manifest may be cut short"
  after_end          | "expected nothing after the end line"
}

pub data InvalidLine { number: Int, problem: Problem }

const byte_order_mark = "\u{feff}"

// Returns the layers, lowest first, or fails at the first line that has a mistake.
pub fn parse(source: [u8]) -> List<Layer> {
  // Each layer has all that its lines say, exactly as they say it, and nothing else.
  claim if succeeds {
    source.utf8() is some(text) and meaning.describes(text.lines(), text.lines().size, result)
  }

  // It has an end line, and nothing but blank lines and comments after that.
  claim if succeeds {
    source.utf8() is some(text) and meaning.is_closed(text.lines())
  }

  // Its lines all end alike, so the end of a name can't be taken for part of a line's ending.
  claim if succeeds { meaning.has_one_ending(source) }

  lines = (source.strip_prefix(byte_order_mark) else source).split_inclusive('\n')
  var draft = Draft {}
  for index, written in lines {
    // The claims above hold of the lines that have been read so far.
    invariant steps.has_read(source, index, draft.stack, draft.has_ended)

    spec before = draft
    draft.read_line(written, ending_of(lines[0])) catch problem {
      fail InvalidLine { number: index + 1, problem }
    }

    proof steps.reading_a_line(
      source, index, before.stack, before.has_ended, draft.stack, draft.has_ended,
    )
  }

  if not draft.has_ended {
    fail InvalidLine { number: lines.size + 1, problem: :no_end }
  }

  proof steps.reading_all(source, draft.stack)
  draft.stack
}

// What a manifest's lines have said so far.
type Draft {
  stack: List<Layer> = [],
  // The directories that the top layer's lines imply.
  directories: Set<Str> = Set(),
  has_ended: Bool = false,
}

// Takes a line with its ending. If it has several mistakes, the order here decides which is named.
fn Draft.read_line(edit self, written: [u8], first_ending: Ending?) {
  from written
  claim if succeeds { steps.is_sound(written, first_ending is :crlf) }
  claim if succeeds {
    steps.content(written).utf8() is some(line)
      and steps.leads_to(line, old @stack, old @has_ended, @stack, @has_ended)
  }

  bytes = without_ending(written)
  text = bytes.utf8()
  is_ignored = bytes.trim_start().starts_with("#") or text?.is_blank() == true
  if @has_ended and not is_ignored { fail Problem.after_end }
  if ending_of(written) is some(ending) and ending != first_ending { fail Problem.odd_ending }
  line = text else fail Problem.not_utf8

  if line == "end" {
    @has_ended = true
  } else if not is_ignored {
    add_line(edit @stack, edit @directories, line)
  }
}

// Rule 1, from the manifest's own text: a file under a marker's line is present only if that line's
// layer or a higher one supplies it. The line is spelled out here, and not read by `meaning`.
pub proof fn marker_lines_hide_lower_layers(source: Str, index: Size, marker: Text, path: Text) {
  require index < source.lines().size, marker.starts_with("/"), marker != "/"
  claim if parse(source) returns layers and flatten(layers) returns files {
    line = source.lines()[index].bytes
    is_under = path.bytes.starts_with(marker.bytes + ['/'])
    is_deleted = line == "delete ".bytes + marker.bytes and (path == marker or is_under)
    is_covered = line == "opaque ".bytes + marker.bytes and is_under
    if (is_deleted or is_covered) and files.get(path) is some(version) {
      version.layer + 1 >= meaning.layers_started(source.lines(), index + 1)
    }
  }

  spelled = source.lines()[index]
  prove if spelled.bytes == "delete ".bytes + marker.bytes {
    meaning.states(spelled, :deletion(marker))
  }

  prove if spelled.bytes == "opaque ".bytes + marker.bytes {
    meaning.states(spelled, :opaque(marker))
  }

  position = meaning.layers_started(source.lines(), index + 1) - 1
  if parse(source) returns layers and position >= 0 {
    markers_hide_lower_layers(layers, position, marker, path)
  }
}

fn add_line(edit stack: List<Layer>, edit directories: Set<Str>, line: Str) {
  from line
  claim if succeeds { meaning.adds(line, old stack, stack) }

  (word, rest) = next_field(line.trim_start())
  if word == "layer" {
    if rest.is_blank() { fail Problem.no_name }
    stack.push(Layer { name: rest.trim_end() })
    directories = Set()
    return
  }

  edit layer = stack.last() else fail Problem.no_layer
  match word {
    "file" => {
      (path, content) = parse_file(rest)
      if layer.files.has(path) { fail Problem.repeated_file }
      if directories.has(path) { fail Problem.file_and_directory }
      add_directories(layer, edit directories, ancestors(path))
      layer.files[path] = content
    }
    "delete" => layer.deletions.add(parse_path(rest))
    "opaque" => {
      path = if rest == "/" { "" } else { parse_path(rest) }
      add_directories(layer, edit directories, ancestors(path) + [path])
      layer.opaque_directories.add(path)
    }
    else => fail Problem.unknown_word
  }
}

fn add_directories(layer: Layer, edit directories: Set<Str>, paths: [Str]) {
  from paths

  for path in paths {
    if directories.put(path) and layer.files.has(path) { fail Problem.file_and_directory }
  }
}

fn parse_file(fields: Str) -> (Str, Content) {
  claim if succeeds { meaning.spells_file(fields, result.0, result.1) }

  (digits, after_size) = next_field(fields)
  (hex, path) = next_field(after_size)
  if path.is_empty() { fail Problem.incomplete_file }
  size = digits.parse_digits(10) else fail Problem.bad_size
  checksum = parse_checksum(hex) else fail Problem.bad_checksum
  (parse_path(path), Content { size, checksum })
}

fn parse_checksum(hex: Str) -> Checksum? {
  claim if result is some(checksum) { codec.hex_decoded(hex) is some(bytes) and bytes == checksum }

  digest = try codec.from_hex(hex)
  if digest.size != 32 { return none }
  var checksum: Checksum = [0; 32]
  for at, byte in digest { checksum[at] = byte }
  checksum
}

// A path has only one spelling, so that a marker can't miss its file by spelling it another way.
fn parse_path(path: Str) -> Str {
  names = path.strip_prefix("/") else fail Problem.bad_path
  if names.split('/').any(name => name is "" | "." | "..") { fail Problem.bad_path }
  path
}

// Returns the text up to the first blank, and what follows that run of blanks.
fn next_field(text: Str) -> (Str, Str) {
  claim result.0.bytes == meaning.first_field(text) and result.1.bytes == meaning.other_fields(text)

  blanks = ascii_set(" \t")
  end = text.find_in(blanks) else text.size
  (text[..end], text[text.skip(end, blanks)..])
}
