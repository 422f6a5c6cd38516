import ./samples { content }

const sum = "ab".repeat(32)

fn problem_in(lines: Str) -> Problem? {
  _ = parse("layer base\n{lines}") catch invalid { return invalid.problem }
  none
}

test "layers, files and markers are read in order" {
  source = """
    # A comment.
    layer FROM scratch
    file 12 {sum} /etc/my notes #1

    layer tidy
      delete /tmp
      opaque /
      opaque /var/cache
      file   0\t{sum.upper_ascii()}  /tmp
    """
  expected: List<Layer> = [
    Layer { name: "FROM scratch", files: Map.of_pairs([("/etc/my notes #1", content(12, 0xab))]) },
    Layer {
      name: "tidy",
      files: Map.of_pairs([("/tmp", content(0, 0xab))]),
      deletions: Set.of(["/tmp"]),
      opaque_directories: Set.of(["", "/var/cache"]),
    },
  ]
  expect parse(source) == expected
  expect parse("\u{feff}" + source.replace("\n", "\r\n")) == expected
}

expect parse("").is_empty()

test "a mistake is reported with its line" {
  expect parse("\ndelete /a") fails InvalidLine { number: 2, problem: :no_layer }
  expect parse(concat(["layer a\n\n", [0xff]])) fails InvalidLine { number: 3, problem: :not_utf8 }
}

test "a line needs its word and all of its fields" {
  expect problem_in("remove /a") == :unknown_word
  expect problem_in("layer  ") == :no_name
  expect problem_in("file 1 {sum}") == :incomplete_file
}

test "sizes and checksums are checked" {
  expect problem_in("file 9223372036854775807 {sum} /a") is none
  expect problem_in("file {each("-1", "+1", "1k", "9223372036854775808")} {sum} /a") == :bad_size
  expect problem_in("file 1 {each("ab", "{sum}ab", "zz".repeat(32))} /a") == :bad_checksum
}

test "a path has only one spelling" {
  path = each("a", "/a/", "//a", "/a//b", "/./a", "/a/..")
  expect problem_in("{each("delete", "opaque", "file 1 {sum}")} {path}") == :bad_path
}

test "the root can't be a file or be deleted, and a marker needs a path" {
  expect problem_in(each("delete /", "file 1 {sum} /", "delete", "opaque ")) == :bad_path
}

test "a layer can't contradict itself, though it can replace a lower one's paths" {
  file = "file 1 {sum} /a"
  expect problem_in("{file}\n{file}") == :repeated_file

  directory = each("file 1 {sum} /a/b/c", "opaque /a", "opaque /a/b")
  expect problem_in("{file}\n{directory}") == :file_and_directory
  expect problem_in("{directory}\n{file}") == :file_and_directory
  expect problem_in("{directory}\nlayer next\n{file}") is none
}

test "any line is read or refused, without a panic" (rest: Text) {
  _ = problem_in(each("", "layer ", "delete /", "opaque /", "file 1 ", "file 1 {sum} /") + rest)
}
