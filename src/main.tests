// These tests run the real main on a fake terminal. Time is simulated, so waiting takes no time.
import codec
import exec { FakeExec, FakeStreams, Script, Scripts }
import random
import sha256
import sim
import sockets { FakeSignals }
import system { FakeDisk, FakeEnv, FakeLog, FakeStdin, FakeStdout }
import tasks
import unix { FakeProcess, FakeTerminal }
import /test/images { closed, file_line, save_blob, save_image, stored_file }
import ./samples { new_lines, old_lines }

fn disk_with_images() -> FakeDisk {
  var disk = FakeDisk.new()
  disk.files["v1"] = closed(old_lines()).into_bytes()
  disk.files["v2"] = closed(new_lines()).into_bytes()
  disk
}

with Env = FakeEnv { vars: Map(), arguments: ["v1", "v2"] },
  Exec, Scripts = FakeExec.new(),
  Fs, Disk, FileInfo, FileControl = disk_with_images(),
  Net = FakeStreams.new(),
  Log = FakeLog.new(),
  Process = FakeProcess.new(),
  Signals = FakeSignals.new(),
  Stdin = FakeStdin { input: [], stays_open: true },
  Stdout, Console = FakeStdout.new(),
  Terminal = FakeTerminal.new()

const ctrl_r = "\x12"

// Each of `keys` arrives a second after the one before, and the first a second from now.
fn type_keys(keys: [Str]) {
  for index, key in keys { Stdin.after(1s * (index + 1), key) }
}

// Runs the program, types each of `keys`, and then presses Ctrl-C.
fn browse_with(keys: [Str], pager_script: Script = Script { steps: [:read_to_end] }) {
  run_as_written()
  Exec.register("sh", pager_script)
  type_keys(keys + ["\x03"])
  expect main() == 130 and Terminal.mode is :normal
}

test "Esc quits, and the terminal is put back" {
  // If the Esc were lost, the program would rightly keep running.
  run_as_written()
  Stdin.after(1s, "\x1b")
  expect main() == 0 and Terminal.mode is :normal
  expect Stdout.out.contains("/etc/motd")
}

test "Ctrl-C isn't a success" {
  run_as_written()
  Stdin.after(1s, "\x03")
  expect main() == 130
}

test "the terminal is put back after SIGTERM" {
  run_as_written()  // If the signal were lost, the program would rightly keep running.
  Signals.after(1s, :term)
  _ = main()
  expect Terminal.mode is :normal and Signals.exit_signal == :term
}

test "it says so if there's no terminal" {
  Terminal.attached = false
  expect main() == 1 and Log.lines.any(line => line.contains("can't use the terminal"))
}

test "a mistake in a manifest is reported before the screen opens" {
  run_as_written()
  io.save("v2", "layer base\ndelete tmp\n")
  expect main() == 1 and Stdout.out.is_empty()
  expect Log.lines.any(line => line.contains("v2") and line.contains("line 2: expected a path"))
}

test "a manifest that has lost its last layer is refused before the screen opens" {
  run_as_written()
  io.save("v2", "layer base\n{file_line("/a", "")}\n")
  Stdin.after(1s, "\x1b")
  expect main() == 1 and Stdout.out.is_empty()
  message = `layerdiff: "v2", line 3: expected an end line, so the manifest may be cut short`
  expect Log.lines == [message]
}

test "an empty manifest is refused at line 1, as the old or the new" {
  run_as_written()
  (name, path): (Str, Path) = each(("v1", "v1"), ("v2", "v2"))
  io.save(path, "")
  expect main() == 1 and Stdout.out.is_empty()
  message = "layerdiff: \"{name}\", line 1: expected an end line, so the manifest may be cut short"
  expect Log.lines == [message]
}

test "a line after the end line is reported" {
  run_as_written()
  io.save("v2", "layer x\nend\nlayer y\nend\n")
  expect main() == 1 and Stdout.out.is_empty()
  expect Log.lines == [`layerdiff: "v2", line 3: expected nothing after the end line`]
}

test "a name that ends in a carriage return can't hide a change" {
  run_as_written()
  line = each(file_line("/bin/ls", "a"), "delete /bin/ls", "# note")
  io.save("v1", closed("layer L\n{file_line("/bin/ls", "a")}"))
  io.save("v2", closed("layer L\n{file_line("/bin/ls", "b")}\nlayer M\n{line}\r"))
  Stdin.after(1s, "\x1b")
  expect main() == 1 and Stdout.out.is_empty()
  expect Log.lines == [`layerdiff: "v2", line 4: expected this line to end as line 1 does`]
}

test "the advice for a mistyped end line has the word end" {
  run_as_written()
  io.save("v2", "layer L\n{each("END", "end ", "remove /a")}\n")
  expect main() == 1 and Stdout.out.is_empty()
  advice = "expected just the word end, or a line that starts with layer, file, delete or opaque"
  expect Log.lines == ["layerdiff: \"v2\", line 2: {advice}"]
}

test "a missing manifest is reported" {
  run_as_written()
  io.remove("v1")
  expect main() == 1 and Log.lines.any(line => line.contains("no such file"))
}

// Stores the two versions of /etc/motd, the new one as `stored`.
fn store_blobs(stored: Str = "Welcome\n") {
  save_blob("Hello\n")
  save_blob("Welcome\n", stored: stored.bytes)
}

test "with no pager, both versions are printed, and stay until Enter" {
  Env.vars["PAGER"] = ""
  store_blobs()
  browse_with(["motd\r\r", "\n"])
  expect Stdout.out.contains("""
    === old /etc/motd, from layer 1 of 1: base ===
         1  Hello

    === new /etc/motd, from layer 2 of 2: update ===
         1  Welcome

    Press Enter to go back.
    """)
}

test "the Enter that leaves the texts doesn't show them again" {
  Env.vars["PAGER"] = ""
  store_blobs()
  browse_with(["motd\r\r", "\r\n"])
  expect Stdout.out.utf8_lossy().count("=== old /etc/motd") == 1
}

test "no pager starts if a blob has been tampered with" {
  store_blobs("Goodbye\n")
  browse_with(["motd\r\r"])
  expect Stdout.out.contains("Can't show the new version: its blob doesn't match the manifest")
  expect Exec.calls.is_empty() and not Stdout.out.contains("Goodbye")
}

test "a text whose blob has been filled with zeros isn't passed over as binary" {
  save_image("v1", "first", ["/f"], "a=1\n")
  save_image("v2", "second", ["/f"], "a=2\n")
  save_blob("a=2\n", stored: "\0\0\0\0".bytes)
  browse_with(["f\r\r"])
  expect not Stdout.out.contains("it isn't text") and Exec.calls.is_empty()
  expect Stdout.out.contains("Can't show the new version: its blob doesn't match the manifest")
}

test "--blobs names the folder that the texts are read from" {
  Env.vars["PAGER"] = ""
  Env.arguments = ["v1", "v2", "--blobs", "contents"]
  store_blobs()
  io.rename("blobs", "contents")
  browse_with(["motd\r\r", "\n"])
  expect Stdout.out.contains("1  Hello") and Stdout.out.contains("1  Welcome")
}

test "no pager starts if either version isn't text" {
  (side, manifest_path): (Str, Path) = each(("old", "v1"), ("new", "v2"))
  store_blobs()
  save_image(manifest_path, "base", ["/etc/motd"], "ELF\0")
  browse_with(["motd\r\r"])
  expect Stdout.out.contains("Can't show the {side} version: it isn't text")
  expect Exec.calls.is_empty()
}

test "it needs two manifests" {
  Env.arguments = ["v1"]
  expect main() == 2 and Stdout.out.is_empty()
}

test "the pager's input is all of the old text and then all of the new" {
  save_image("v1", "first", ["/etc/motd"], " Hello \r\n")
  save_image("v2", "second", ["/etc/motd"], "Welcome \n".repeat(9999))
  browse_with(["motd\r\r", "\n"])

  var expected = "=== old /etc/motd, from layer 1 of 1: first ===\n     1   Hello ␍\n\n"
  expected.add("=== new /etc/motd, from layer 1 of 1: second ===\n")
  for number in 1..=9999 { expected.add("{number}".pad_start(6) + "  Welcome \n") }
  expect Exec.calls.size == 1 and Exec.stdin_of(0) == expected
}

test "the pager's headings show a path's unseen characters" {
  Env.vars["PAGER"] = ""
  save_image("v1", "first", ["/motd\u{200b}"], "Hello")
  save_image("v2", "second", ["/motd\u{200b}"], "Welcome")
  browse_with(["motd\r\r", "\n"])
  expect Stdout.out.contains("=== {each("old", "new")} /motd<U+200B>, from layer 1")
}

test "two texts that differ only in what's hard to see look different in the pager" {
  save_image("v1", "RUN a<b\x07", ["/m\u{200b}"], "a\x01\nb\r\nadmin\n")
  save_image("v2", "second", ["/m\u{200b}"], "a\x1b\nb␍\nad\u{200b}min\n")
  browse_with(["m\r\r", "\n"])
  expect Exec.stdin_of(0) == """
    === old /m<U+200B>, from layer 1 of 1: RUN a<b<U+0007> ===
         1  a<U+0001>
         2  b␍
         3  admin

    === new /m<U+200B>, from layer 1 of 1: second ===
         1  a<U+001B>
         2  b<U+240D>
         3  ad<U+200B>min

    """
}

test "a pager that fails is reported, and the program carries on" {
  store_blobs()
  browse_with(["motd\r\r"], Script { code: 3, steps: [:read_to_end] })
  expect Stdout.out.contains("The pager failed")
}

// A control character of each kind. The program itself sends escapes, so the tests put a mark after
// each of these, and look for the two together.
fn each_control() -> Str {
  each("\x1b", "\x1b]0;", "\x07", "\x08", "\r", "\x7f", "\u{90}", "\u{9b}", "\u{202e}", "\u{2028}")
}

test "no name or text in an image reaches the terminal as a command" {
  command = "{each_control()}§"
  Env.vars["PAGER"] = ""
  save_image("v1", "old{command}", ["/motd{command}"], "Hello{command}")
  save_image("v2", "new{command}", ["/motd{command}"], "Welcome{command}")
  browse_with(["motd\r\r", "\n"])
  has_shown_details = Stdout.out.contains(codec.hex(sha256.sha256("Welcome{command}")))
  expect has_shown_details and Stdout.out.contains("1  Welcome")
  expect not Stdout.out.contains(command)
}

test "a mistake in a manifest is reported without its control characters" {
  run_as_written()
  command = "{each_control()}§"
  io.save("v2", "layer base\n{each("", "file ", "file 1 ", "delete ")}x{command} /a /b\n")
  expect main() == 1 and Log.lines.any(line => line.contains("line 2: expected"))
  expect not Log.lines.any(line => line.contains(command))
}

test "Ctrl-R shows the lines that changed, and Enter still shows them all" {
  save_image("v1", "first", ["/f"], "a\nb\nc\nd\ne\nf\ng\nh\ni\nj\nk\nl\n")
  save_image("v2", "second", ["/f"], "a\nb\nc\nd\ne\nF\ng\nh\ni\nj\nk\nl\n")
  browse_with([ctrl_r, "\n", "\r", ctrl_r, "\n", "\r", "\n"])
  expect Exec.stdin_of(1) == Exec.stdin_of(0)
  expect Exec.stdin_of(0) == """
    === altered /f, from old layer 1 and new layer 1 ===
    (2 unchanged lines)
          3      3  c
          4      4  d
          5      5  e
    -     6         f
    +            6  F
          7      7  g
          8      8  h
          9      9  i
    (3 unchanged lines)

    === 1 path: 1 shown, 0 not shown ===

    """
  expect Exec.stdin_of(2).lines().count(line => line.starts_with("    ")) == 24
}

test "a file in which only the endings changed is altered and shown, and Enter has every line" {
  text = "a\nb\nc\nd\ne\nf\ng\nh\ni\nj\nk\nl\n"
  save_image("v1", "first", ["/f"], text)
  save_image("v2", "second", ["/f"], text.replace("\n", "\r\n"))
  browse_with([ctrl_r, "\n", "\r", ctrl_r, "\n", "\r", "\n"])
  expect Exec.stdin_of(1) == Exec.stdin_of(0)
  expect Exec.stdin_of(0) == """
    === altered /f, from old layer 1 and new layer 1 ===
    (line endings changed from LF to CRLF)
    (12 unchanged lines)

    === 1 path: 1 shown, 0 not shown ===

    """

  var numbered = ""
  for at, line in text.lines() { numbered.add("{at + 1}".pad_start(6) + "  {line}\n") }
  expect Exec.stdin_of(2) == """
    === old /f, from layer 1 of 1: first ===
    {numbered}
    === new /f, from layer 1 of 1: second ===
    {numbered.replace("\n", "␍\n")}
    """
}

test "an added file with CRLF gets no note" {
  io.save("v1", "layer first\nend\n")
  save_image("v2", "second", ["/f"], "a\r\nB\r\n")
  browse_with([each("", "\r"), ctrl_r, "\n"])
  expect Exec.stdin_of(0) == """
    === added /f, from new layer 1 ===
    +            1  a␍
    +            2  B␍

    === 1 path: 1 shown, 0 not shown ===

    """
}

// The new image alters a binary, adds /etc/job and an empty /lock, and removes /etc/motd.
fn save_rebuild() {
  base = """
    layer base
    {stored_file("/bin/x", "ELF\0one")}
    {stored_file("/etc/hosts", "localhost\n")}
    {stored_file("/etc/motd", "hi\n")}
    """
  io.save("v1", closed(base))
  io.save("v2", closed("""
    {base}
    layer update
    delete /etc/motd
    {stored_file("/bin/x", "ELF\0two")}
    {stored_file("/etc/job", "run\n")}
    {stored_file("/lock", "")}
    """))
}

const job_entry = "=== added /etc/job, from new layer 2 ===\n+            1  run\n\n"
const motd_entry = "=== removed /etc/motd, from old layer 1 ===\n-     1         hi\n\n"
const lock_entry = "=== added /lock, from new layer 2 ===\n(empty)\n\n"

fn tamper_with_job() { save_blob("run\n", stored: "fun\n".bytes) }

test "an added or a removed file can be read from its details" {
  (row, entry): (Int, Str) = each((1, job_entry), (2, motd_entry), (3, lock_entry))
  save_rebuild()
  browse_with(["\x1b[B".repeat(row) + "\r", ctrl_r, "\n"])
  expect Exec.calls.size == 1
  expect Exec.stdin_of(0) == entry + "=== 1 path: 1 shown, 0 not shown ===\n"
}

test "Ctrl-R in the details starts no pager for a file that can't be read" {
  (search, notice) = each(
    ("bin", "Can't show the old version: it isn't text"),
    ("job", "Can't show the new version: its blob doesn't match the manifest"),
  )
  save_rebuild()
  tamper_with_job()
  browse_with(["{search}\r", ctrl_r])
  expect Stdout.out.contains(notice) and Exec.calls.is_empty()
}

const binary_entry = """
  === altered /bin/x, from old layer 1 and new layer 2 ===
  (Can't show the old version: it isn't text)


  """

test "Ctrl-R in the list shows every path, and goes on past one that can't be read" {
  save_rebuild()
  browse_with([ctrl_r, "\n"])
  expect Exec.calls.size == 1 and Stdout.out.contains("Press Enter to go back.")
  expect Exec.stdin_of(0)
    == "{binary_entry}{job_entry}{motd_entry}{lock_entry}=== 4 paths: 3 shown, 1 not shown ===\n"
}

test "the page has what the search leaves, and the search and the cursor are kept" {
  save_rebuild()
  browse_with(["etc\x1b[B{ctrl_r}", "\n", ctrl_r, "\n", "\r", ctrl_r, "\n"])
  expect Exec.stdin_of(0) == "{job_entry}{motd_entry}=== 2 paths: 2 shown, 0 not shown ===\n"
  expect Exec.stdin_of(1) == Exec.stdin_of(0)
  expect Exec.stdin_of(2) == "{motd_entry}=== 1 path: 1 shown, 0 not shown ===\n"
}

test "a search that leaves nothing starts no pager" {
  save_rebuild()
  browse_with(["qqq", ctrl_r])
  expect Exec.calls.is_empty() and not Stdout.out.contains("Press Enter")
}

test "a blob that has been tampered with is left off the page" {
  save_rebuild()
  tamper_with_job()
  browse_with([ctrl_r, "\n"])
  expect Exec.stdin_of(0) == """
    {binary_entry}=== added /etc/job, from new layer 2 ===
    (Can't show the new version: its blob doesn't match the manifest)

    {motd_entry}{lock_entry}=== 4 paths: 2 shown, 2 not shown ===

    """
}

test "the page is in the order of the rows, and has those that are off the screen" {
  others = List.filled_by(60, n => "/bin/remote-shutdown{n.zero_pad(2)}")
  io.save("v1", "end")
  save_image("v2", "all", others + ["/etc/motd", "/lock"], "")
  browse_with(["motd", ctrl_r, "\n"])

  best_first: List<Text> = ["/etc/motd"]
  entries = (best_first + others).map(path => "=== added {path}, from new layer 1 ===\n(empty)\n\n")
  expect Exec.stdin_of(0) == entries.join("") + "=== 61 paths: 61 shown, 0 not shown ===\n"
}

test "a missing blob's notice takes one line, whatever its folder is called" {
  Env.arguments = ["v1", "v2", "--blobs", "two\nlines\x1b"]
  browse_with(["motd", ctrl_r, "\n"])
  [_, notice, "", "=== 1 path: 0 shown, 1 not shown ==="] = Exec.stdin_of(0).lines() else {
    panic("the page is {Exec.stdin_of(0)}")
  }

  expect notice.starts_with("(Can't show the old version: ") and not notice.contains("\x1b")
  expect notice.ends_with("no such file or folder)")
}

test "nothing on the page of changes reaches the terminal as a command" {
  command = "{each_control()}§"
  Env.vars["PAGER"] = ""
  save_image("v1", "old{command}", ["/motd{command}"], "Hello{command}")
  save_image("v2", "new{command}", ["/motd{command}"], "Welcome{command}")
  browse_with([each("", "\r"), ctrl_r, "\n"])
  expect Stdout.out.contains("+            1  Welcome") and not Stdout.out.contains(command)
}

test "a pager that fails at Ctrl-R is reported, in the list or the details" {
  save_rebuild()
  browse_with(["job", each("", "\r"), ctrl_r], Script { code: 3, steps: [:read_to_end] })
  expect Stdout.out.contains("The pager failed")
}

test "Ctrl-C at the wait after the list's page quits" {
  run_as_written()
  Env.vars["PAGER"] = ""
  Stdin.after(1s, ctrl_r)
  Signals.after(2s, :int)
  expect main() == 130 and Terminal.mode is :normal
}

test "quitting the pager early stops the work, and isn't a failure" {
  text = "a line\n".repeat(1000)
  paths = List.filled_by(500, n => "/{n}")
  io.save("v1", "end")
  save_image("v2", "all", paths, text)
  browse_with([ctrl_r, "\n"], Script { steps: [:read_until("\n")] })
  expect Stdout.out.contains("Press Enter to go back.") and not Stdout.out.contains("failed")
  expect Exec.stdin_of(0).starts_with("=== added /0, from new layer 1 ===\n")
  expect 0 < Disk.open.calls.size < 50
}

const example_blobs = embed "../example/blobs/"
const old_example: [u8] = embed "../example/old.manifest"
const new_example: [u8] = embed "../example/new.manifest"
const readme: [u8] = embed "../README.md"

test "README.md has the example's page, and the example has every blob for it" {
  io.make_folders("blobs")
  for (name, bytes) in example_blobs { io.save("blobs/{name}", bytes) }
  io.save("v1", old_example)
  io.save("v2", new_example)
  browse_with([ctrl_r, "\n"])
  expect readme.contains("```\n{Exec.stdin_of(0)}```\n")
  expect Exec.stdin_of(0).ends_with("=== 6 paths: 5 shown, 1 not shown ===\n")
}

test "README.md has a true page for a converted file" {
  save_image("v1", "first", ["/f"], "a\nb\nc\nd\ne\nf\ng\nh\ni\n")
  save_image("v2", "second", ["/f"], "a\r\nB\r\nc\r\nd\r\ne\r\nf\r\ng\r\nh\ni\r\n")
  browse_with([ctrl_r, "\n"])
  entry = Exec.stdin_of(0).trim_suffix("\n=== 1 path: 1 shown, 0 not shown ===\n")
  expect readme.contains("```\n{entry}```\n")
}

// Makes the fake terminal take time over what it's sent, so that Ctrl-C can come in the middle.
type SlowStdout {}

const time_per_byte = 2us

SlowStdout is Stdout {
  fn write(self, data: [u8]) { Stdout.write(data) }

  fn flush(self) -> Stdout.flush { Stdout.flush() }

  fn write_unbuffered(self, data: [u8], _more_ms: Int) -> Stdout.write_unbuffered {
    Stdout.write(data)
    _ = tasks.sleep(time_per_byte * data.size)
    :done
  }
}

// Opens a path or doesn't, presses the key for a page after two seconds, goes back and quits.
// Returns the page, from its first heading to the prompt's own line.
fn printed_page(open: Str, key: Str) -> Text {
  type_keys([open, key, "\n", "\x1b".repeat(open.size), "\x1b"])
  with Stdout = SlowStdout {} { expect main() == 0 }

  out = replace(edit Stdout.out, [])
  start = out.find_bytes("=== ") else panic("there's no page")
  end = out.find_bytes("\nPress Enter to go back.") else panic("there's no prompt")
  out[start..end].utf8() else panic("a letter was cut in two")
}

test "with no pager, Ctrl-C stops any page at once, wherever it has got to" (seed: Int) {
  run_as_written()
  sim.set_max_delay(0ms)  // Ctrl-C is aimed at a byte of the page by its time.
  Env.vars["PAGER"] = ""
  var rng = random.new(seed)
  (open, key) = each(("", ctrl_r), ("\r", ctrl_r), ("\r", "\r"))

  // The text has many short lines, or a few that are too long to wait for.
  length = each(1 + rng.below(80), 10_000 + rng.below(10_000))
  text = "{["x", "é", "本"][rng.below(3)].repeat(length)}\n".repeat(1 + 20_000 / (length + 17))
  save_image("v1", "first", ["/a"], "old\n")
  io.save("v2", closed("layer second\n{stored_file("/a", text)}\n{stored_file("/b", "x")}"))
  whole = printed_page(open, key)

  seen = 1000 + rng.below(whole.size - 2000)
  Signals.after(2s + time_per_byte * seen, :int)
  stopped = printed_page(open, key)
  expect whole.starts_with(stopped) and stopped.size <= seen + 8192
  if length <= 80 { expect stopped.ends_with("\n") }
}

test "with no pager, Ctrl-C stops the details' page while its blobs are being read" {
  run_as_written()
  Env.vars["PAGER"] = ""
  store_blobs()
  type_keys(["motd\r", each(ctrl_r, "\r"), "\n", "\x1b", "\x1b", "\x1b"])
  Stdin.after(2s + 1ms * each(6..10), "\x03")  // Each call of the fake disk takes 2 ms.
  expect main() == 0 and Stdout.out.contains("\nPress Enter to go back.")
  expect not Stdout.out.contains("===") and not Stdout.out.contains("stopped")
}
