// Starting the program and ending it.
import /test/images { closed, file_line, save_image }
import ./browser { Browser }
import ./samples { each_control, save_motd_blobs }

with main

// The command line

test "it needs two manifests" {
  Env.arguments = ["v1"]
  expect main() == 2 and Stdout.out.is_empty()
}

test "--blobs names the folder that the texts are read from" {
  Env.vars["PAGER"] = ""
  Env.arguments = ["v1", "v2", "--blobs", "contents"]
  save_motd_blobs()
  io.rename("blobs", "contents")
  browse_with(["motd\r\r", "\n"])
  expect Stdout.out.contains("1  Hello") and Stdout.out.contains("1  Welcome")
}

// Manifests that are refused

test "a missing manifest is reported" {
  run_as_written()
  io.remove("v1")
  expect main() == 1 and Log.lines.any(line => line.contains("no such file"))
}

test "a mistake in a manifest is reported before the screen opens" {
  run_as_written()
  io.save("v2", "layer base\ndelete tmp\n")
  expect main() == 1 and Stdout.out.is_empty()
  expect Log.lines.any(line => line.contains("v2") and line.contains("line 2: expected a path"))
}

test "a mistake in a manifest is reported without its control characters" {
  run_as_written()
  command = "{each_control()}§"
  io.save("v2", "layer base\n{each("", "file ", "file 1 ", "delete ")}x{command} /a /b\n")
  expect main() == 1 and Log.lines.any(line => line.contains("line 2: expected"))
  expect not Log.lines.any(line => line.contains(command))
}

test "a manifest that has lost its last layer is refused before the screen opens" {
  run_as_written()
  io.save("v2", "layer base\n{file_line("/a", "")}\n")
  Stdin.after(1s, "\x1b")
  expect main() == 1 and Stdout.out.is_empty()
  message = `layerdiff: "v2", line 3: expected an end line, so the manifest may be cut short`
  expect Log.lines == [message]
}

test "an empty manifest is refused at line 1, as the old or the new" {
  run_as_written()
  (name, path): (Str, Path) = each(("v1", "v1"), ("v2", "v2"))
  io.save(path, "")
  expect main() == 1 and Stdout.out.is_empty()
  message = "layerdiff: \"{name}\", line 1: expected an end line, so the manifest may be cut short"
  expect Log.lines == [message]
}

test "a line after the end line is reported" {
  run_as_written()
  io.save("v2", "layer x\nend\nlayer y\nend\n")
  expect main() == 1 and Stdout.out.is_empty()
  expect Log.lines == [`layerdiff: "v2", line 3: expected nothing after the end line`]
}

test "the advice for a mistyped end line has the word end" {
  run_as_written()
  io.save("v2", "layer L\n{each("END", "end ", "remove /a")}\n")
  expect main() == 1 and Stdout.out.is_empty()
  advice = "expected just the word end, or a line that starts with layer, file, delete or opaque"
  expect Log.lines == ["layerdiff: \"v2\", line 2: {advice}"]
}

test "a name that ends in a carriage return can't hide a change" {
  run_as_written()
  line = each(file_line("/bin/ls", "a"), "delete /bin/ls", "# note")
  io.save("v1", closed("layer L\n{file_line("/bin/ls", "a")}"))
  io.save("v2", closed("layer L\n{file_line("/bin/ls", "b")}\nlayer M\n{line}\r"))
  Stdin.after(1s, "\x1b")
  expect main() == 1 and Stdout.out.is_empty()
  expect Log.lines == [`layerdiff: "v2", line 4: expected this line to end as line 1 does`]
}

test "a line is blamed for being after the end, then for its ending, and then for its bytes" {
  run_as_written()
  (rest, message): (List<u8>, Str) = each(
    (concat(["delete /", [0xff], "\r\nend\n"]), "line 2: expected this line to end as line 1 does"),
    (concat(["delete /", [0xff], "\n# note\r\nend\n"]), "line 2: the line isn't UTF-8"),
    (concat(["end\nlayer M\r\n"]), "line 3: expected nothing after the end line"),
    (concat(["end\n# note\r\n"]), "line 3: expected this line to end as line 1 does"),
  )
  io.save("v2", concat(["layer L\n", rest]))
  expect main() == 1 and Log.lines == ["layerdiff: \"v2\", {message}"]
}

// The terminal and the exit code

test "it says so if there's no terminal" {
  Terminal.attached = false
  expect main() == 1 and Log.lines.any(line => line.contains("can't use the terminal"))
}

test "Esc quits, and the terminal is put back" {
  // If the Esc were lost, the program would rightly keep running.
  run_as_written()
  Stdin.after(1s, "\x1b")
  expect main() == 0 and Terminal.mode is :normal
  expect Stdout.out.contains("/etc/motd")
}

test "Ctrl-C isn't a success" {
  run_as_written()
  Stdin.after(1s, "\x03")
  expect main() == 130
}

test "the terminal is put back after SIGTERM" {
  run_as_written()  // If the signal were lost, the program would rightly keep running.
  Signals.after(1s, :term)
  _ = main()
  expect Terminal.mode is :normal and Signals.exit_signal == :term
}

// The examples in README.md

const example_blobs = embed "../example/blobs/"
const old_example: [u8] = embed "../example/old.manifest"
const new_example: [u8] = embed "../example/new.manifest"
const readme: [u8] = embed "../README.md"

test "README.md has the example's list" {
  before = Image { name: "example/old.manifest", layers: manifest.parse(old_example) }
  after = Image { name: "example/new.manifest", layers: manifest.parse(new_example) }
  var shown = Browser { app: App.new(before, after), session: ui.Session.new((80, 13)) }
  expect readme.contains("```\n{shown.press("").text().trim_end()}\n```\n")
}

test "README.md has the example's page, and the example has every blob for it" {
  io.make_folders("blobs")
  for (name, bytes) in example_blobs { io.save("blobs/{name}", bytes) }
  io.save("v1", old_example)
  io.save("v2", new_example)
  browse_with([ctrl_r, "\n"])
  expect readme.contains("```\n{Exec.stdin_of(0)}```\n")
  expect Exec.stdin_of(0).ends_with("=== 6 paths: 5 shown, 1 not shown ===\n")
}

test "README.md has a true page for a converted file" {
  save_image("v1", "first", ["/f"], "a\nb\nc\nd\ne\nf\ng\nh\ni\n")
  save_image("v2", "second", ["/f"], "a\r\nB\r\nc\r\nd\r\ne\r\nf\r\ng\r\nh\ni\r\n")
  browse_with([ctrl_r, "\n"])
  entry = Exec.stdin_of(0).trim_suffix("\n=== 1 path: 1 shown, 0 not shown ===\n")
  expect readme.contains("```\n{entry}```\n")
}
