import /test/images { closed }
import ./samples { Step, build, content, without_mistakes, write }

const sum = "ab".repeat(32)

fn problem_in(lines: Str) -> Problem? {
  _ = parse(closed("layer base\n{lines}")) catch invalid { return invalid.problem }
  none
}

test "layers, files and markers are read in order" {
  source = """
    # A comment.
    layer FROM scratch
    file 12 {sum} /etc/my notes #1

    layer tidy
      delete /tmp
      opaque /
      opaque /var/cache
      file   0\t{sum.upper_ascii()}  /tmp
    end
    """
  expected: List<Layer> = [
    Layer { name: "FROM scratch", files: Map.of_pairs([("/etc/my notes #1", content(12, 0xab))]) },
    Layer {
      name: "tidy",
      files: Map.of_pairs([("/tmp", content(0, 0xab))]),
      deletions: Set.of(["/tmp"]),
      opaque_directories: Set.of(["", "/var/cache"]),
    },
  ]
  expect parse(source) == expected
  expect parse("\u{feff}" + source.replace("\n", "\r\n")) == expected
}

expect parse("end").is_empty()

test "every marker of a layer counts" {
  layers = parse("layer a\ndelete /a\nopaque /b\ndelete /c\nopaque /d\nlayer b\ndelete /e\nend")
  expect layers.map(layer => layer.deletions.keys()) == [["/a", "/c"], ["/e"]]
  expect layers.map(layer => layer.opaque_directories.keys()) == [["/b", "/d"], []]
}

// Expects each kind of line to take /NAME as its path, exactly as it's written.
fn expect_path_is_kept(name: Str) {
  path = "/{name}"
  ending = each("\n", "\r\n")
  lines: List<Text> = [
    "layer a",
    "file 1 {sum} {path}",
    "layer b",
    "delete {path}",
    "opaque {path}",
    "end",
  ]
  layers = parse(lines.join(ending) + ending)
  expect layers[0].files.keys() == [path]
  expect layers[1].deletions.keys() == [path] and layers[1].opaque_directories.keys() == [path]
}

test "spaces at the end of a line are part of its path" {
  expect_path_is_kept(each("a ", "a  ", "a\t", " ", "a\u{a0}"))
}

test "a name may have dots, or look like a comment or another line" {
  expect_path_is_kept(each(".profile", "...", "..a", "a/.b/c..", "#a", "a #b", "a delete /b"))
}

test "any name is read as it's written" (text: Text) {
  // A name has no slash or line break, and the bracket keeps it from being empty, . or ..
  expect_path_is_kept("[" + text.replace("/", "").replace("\n", "").replace("\r", ""))
}

type Returns = Size where it <= 2

test "a name keeps its carriage returns, or else the manifest is refused" (
  first: Returns,
  others: List<Returns>,
) {
  var source = "{each("", "\u{feff}")}layer a{"\r".repeat(first)}\n", names = List<Text>()
  for at, count in others {
    source.add("delete /{at}{"\r".repeat(count)}\n")
    names.push("/{at}{"\r".repeat(max(count - 1, 0))}")
  }

  odd = others.find_where(count => (count > 0) != (first > 0))
  layers = parse(source + "end") catch invalid {
    expect invalid.number - 2 == odd
    expect "{invalid.problem.message}" == "expected this line to end as line 1 does"
    return
  }

  expect odd is none and layers[0].deletions.keys() == names
}

test "a manifest with no mistake is read as the layers that it describes" (steps: List<Step>) {
  valid = without_mistakes(steps)
  expect parse(closed(write(valid))) == build(valid)
}

test "a manifest is refused at the first line that contradicts its layer" (steps: List<Step>) {
  for index in 0..steps.size {
    if without_mistakes(steps[..=index]).size <= index {
      _ = parse(closed(write(steps))) catch invalid {
        expect invalid.number == index + 2
        expect invalid.problem is :repeated_file | :file_and_directory
        return
      }

      panic("line {index + 2} was accepted")
    }
  }
}

test "a manifest that's cut off anywhere before the last letter of end is refused" (
  steps: List<Step>,
) {
  // The first lines have that word too, and a letter that a cut can fall inside.
  lines =
    "# the end\nlayer end\ndelete /é/end\n{write(without_mistakes(steps.first_items(6)))}\nend"
  source = each("", "\u{feff}") + lines.replace("\n", each("\n", "\r\n"))
  for size in 0..source.size { expect parse(source.bytes[..size]) fails InvalidLine { .. } }
  expect parse(source) succeeds
}

test "a missing end line is reported one past the last line" {
  (source, number) = each(("", 1), ("\n", 2), ("layer x", 2), ("layer x\r\n\r\n# end\r\n", 4))
  expect parse(source) fails InvalidLine { number, problem: :no_end }
}

const old_example: [u8] = embed "../example/old.manifest"
const new_example: [u8] = embed "../example/new.manifest"

test "the examples open, but not one that stops in the middle of a path" {
  expect parse(old_example).size == 2 and parse(new_example).size == 3
  cut = concat([new_example.cut_bytes("delete /etc").0, "delete /etc"])
  expect parse(cut) fails InvalidLine { number: 9, problem: :no_end }
}

test "a missing end line doesn't hide an earlier mistake" {
  expect parse("layer x\nfile 1 ab /a") fails InvalidLine { number: 2, problem: :bad_checksum }
}

test "the end line is exactly end" {
  line = each("end now", "end ", " end", "End", "ends", "en")
  expect parse("layer x\n{line}\n") fails InvalidLine { number: 2, problem: :unknown_word }
}

const readme: [u8] = embed "../README.md"

test "the advice for an unknown line names each kind of line that README.md does" {
  (_, some(rest)) = readme.cut_bytes("| Line | Meaning |\n|-|-|\n") else panic("there's no table")
  rows = rest.cut_bytes("\n\n").0.utf8_lossy()
  words = rows.lines().map(row => row.trim_prefix("| `").cut('`').0.cut(' ').0)
  advice = "{Problem.unknown_word.message}".replace(",", "")
  expect words.size >= 5 and words.filter(word => not advice.words().has(word)) == []
}

test "only blank lines and comments may follow the end line" {
  start = "layer x\nend\n\n \t\n  # layer y\n"
  expect parse(start) == [Layer { name: "x" }]
  expect parse(start + each("end", "layer y\nend", "delete /a", "remove")) fails InvalidLine {
    number: 6,
    problem: :after_end,
  }

  expect parse(concat([start, [0xff]])) fails InvalidLine { number: 6, problem: :after_end }
  expect parse(concat([start, "#", [0xff]])) fails InvalidLine { number: 6, problem: :not_utf8 }
}

test "a mistake is reported with its line" {
  expect parse("\ndelete /a") fails InvalidLine { number: 2, problem: :no_layer }
  expect parse(concat(["layer a\n\n", [0xff]])) fails InvalidLine { number: 3, problem: :not_utf8 }
}

test "a line that isn't UTF-8 doesn't hide an earlier mistake" {
  source = concat(["layer a\nremove /a\n\n", [0xff]])
  expect parse(source) fails InvalidLine { number: 2, problem: :unknown_word }
}

test "every line has to end as the first does, even a comment, a blank line or the end line" {
  (usual, odd) = each(("\r\n", "\n"), ("\n", "\r\n"))
  lines: List<Text> = ["layer L", "file 1 {sum} /bin/ls", "# note", "", "end", "", "# done"]
  number = each(2..8)
  source = lines[..number].join(usual) + odd + (lines[number..] + [Text()]).join(usual)
  expect parse(source) fails InvalidLine { number, problem: :odd_ending }
}

test "a last line with no newline may follow either ending" {
  ending = each("\n", "\r\n")
  expect parse("layer L{ending}{each("end", "end{ending}# done", "end{ending}\r")}") succeeds
}

test "a line's ending is blamed for the mistake that it may have caused" {
  line = each("delete /\r", "file 1 {sum} /a\r")
  expect problem_in("file 1 {sum} /a\n{line}") == :odd_ending
}

// Lines that are right, lines that are wrong, and lines that are wrong after certain others.
table Line     | text: Str {
  blank        | ""
  layer        | "layer a"
  file         | "file 1 {sum} /a"
  directory    | "opaque /a"
  end          | "end"
  no_name      | "layer"
  unknown_word | "remove /a"
  incomplete   | "file 1"
  bad_size     | "file x {sum} /b"
  bad_checksum | "file 1 x /b"
  bad_path     | "delete a"
  not_utf8     | "delete /caf"
  crlf         | "# a note\r"
}

fn mistake_in(lines: [Line]) -> InvalidLine? {
  var source = List<u8>()
  for line in lines {
    source.extend(line.text)
    if line is :not_utf8 { source.push(0xe9) }
    source.push('\n')
  }

  _ = parse(source) catch invalid { return invalid }
  none
}

test "the mistake that's reported is the first, whatever follows it" (lines: List<Line>) {
  for count in 1..=lines.size {
    if mistake_in(lines[..count]) is some(first) and first.problem is not :no_end {
      expect first.number == count and mistake_in(lines) == first
      return
    }
  }

  cut_short = InvalidLine { number: lines.size + 1, problem: :no_end }
  expect mistake_in(lines) == if lines.has(:end) { none } else { cut_short }
}

test "any bytes are read or refused, without a panic" (bytes: List<u8>) {
  source = concat([each("", "\u{feff}", "\u{feff}\n", "layer a\r\n\n"), bytes])
  _ = parse(source) catch invalid {
    expect 1 <= invalid.number <= source.split('\n').count() + Int(invalid.problem is :no_end)
    return
  }
}

test "a line needs its word and all of its fields" {
  expect problem_in("remove /a") == :unknown_word
  expect problem_in("layer  ") == :no_name
  expect problem_in("file 1 {sum}") == :incomplete_file
}

test "sizes and checksums are checked" {
  expect problem_in("file 9223372036854775807 {sum} /a") is none
  expect problem_in("file {each("-1", "+1", "1k", "9223372036854775808")} {sum} /a") == :bad_size
  expect problem_in("file 1 {each("ab", "{sum}ab", "zz".repeat(32))} /a") == :bad_checksum
}

test "a path has only one spelling" {
  path = each("a", "/a/", "//a", "/a//b", "/./a", "/a/..")
  expect problem_in("{each("delete", "opaque", "file 1 {sum}")} {path}") == :bad_path
}

test "the root can't be a file or be deleted, and a marker needs a path" {
  expect problem_in(each("delete /", "file 1 {sum} /", "delete", "opaque ")) == :bad_path
}

test "a layer can't contradict itself, though it can replace a lower one's paths" {
  file = "file 1 {sum} /a"
  expect problem_in("{file}\n{file}") == :repeated_file

  directory = each("file 1 {sum} /a/b/c", "opaque /a", "opaque /a/b")
  expect problem_in("{file}\n{directory}") == :file_and_directory
  expect problem_in("{directory}\n{file}") == :file_and_directory
  expect problem_in("{directory}\nlayer next\n{file}") is none
}

test "any line is read or refused, without a panic" (rest: Text) {
  _ = problem_in(each("", "layer ", "delete /", "opaque /", "file 1 ", "file 1 {sum} /") + rest)
}
