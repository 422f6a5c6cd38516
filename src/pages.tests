// What each of the three pages has, from the key that asks for it to the pager's input.
import codec
import io
import sha256
import /test/images { save_blob, save_image }
import ./main { browse_with, ctrl_r }
import ./samples { each_control, save_motd_blobs, save_rebuild }

with main

const job_entry = "=== added /etc/job, from new layer 2 ===\n+            1  run\n\n"
const motd_entry = "=== removed /etc/motd, from old layer 1 ===\n-     1         hi\n\n"
const lock_entry = "=== added /lock, from new layer 2 ===\n(empty)\n\n"

const binary_entry = """
  === altered /bin/x, from old layer 1 and new layer 2 ===
  (Can't show the old version: it isn't text)


  """

fn tamper_with_job() { save_blob("run\n", stored: "fun\n".bytes) }

// Both versions, at Enter

test "the pager's input is all of the old text and then all of the new" {
  save_image("v1", "first", ["/etc/motd"], " Hello \r\n")
  save_image("v2", "second", ["/etc/motd"], "Welcome \n".repeat(9999))
  browse_with(["motd\r\r", "\n"])

  var expected = "=== old /etc/motd, from layer 1 of 1: first ===\n     1   Hello ␍\n\n"
  expected.add("=== new /etc/motd, from layer 1 of 1: second ===\n")
  for number in 1..=9999 { expected.add("{number}".pad_start(6) + "  Welcome \n") }
  expect Exec.calls.size == 1 and Exec.stdin_of(0) == expected
}

test "the pager's headings show a path's unseen characters" {
  Env.vars["PAGER"] = ""
  save_image("v1", "first", ["/motd\u{200b}"], "Hello")
  save_image("v2", "second", ["/motd\u{200b}"], "Welcome")
  browse_with(["motd\r\r", "\n"])
  expect Stdout.out.contains("=== {each("old", "new")} /motd<U+200B>, from layer 1")
}

test "two texts that differ only in what's hard to see look different in the pager" {
  save_image("v1", "RUN a<b\x07", ["/m\u{200b}"], "a\x01\nb\r\nadmin\n")
  save_image("v2", "second", ["/m\u{200b}"], "a\x1b\nb␍\nad\u{200b}min\n")
  browse_with(["m\r\r", "\n"])
  expect Exec.stdin_of(0) == """
    === old /m<U+200B>, from layer 1 of 1: RUN a<b<U+0007> ===
         1  a<U+0001>
         2  b␍
         3  admin

    === new /m<U+200B>, from layer 1 of 1: second ===
         1  a<U+001B>
         2  b<U+240D>
         3  ad<U+200B>min

    """
}

// One path's changes

test "Ctrl-R shows the lines that changed, and Enter still shows them all" {
  save_image("v1", "first", ["/f"], "a\nb\nc\nd\ne\nf\ng\nh\ni\nj\nk\nl\n")
  save_image("v2", "second", ["/f"], "a\nb\nc\nd\ne\nF\ng\nh\ni\nj\nk\nl\n")
  browse_with([ctrl_r, "\n", "\r", ctrl_r, "\n", "\r", "\n"])
  expect Exec.stdin_of(1) == Exec.stdin_of(0)
  expect Exec.stdin_of(0) == """
    === altered /f, from old layer 1 and new layer 1 ===
    (2 unchanged lines)
          3      3  c
          4      4  d
          5      5  e
    -     6         f
    +            6  F
          7      7  g
          8      8  h
          9      9  i
    (3 unchanged lines)

    === 1 path: 1 shown, 0 not shown ===

    """
  expect Exec.stdin_of(2).lines().count(line => line.starts_with("    ")) == 24
}

test "a file in which only the endings changed is altered and shown, and Enter has every line" {
  text = "a\nb\nc\nd\ne\nf\ng\nh\ni\nj\nk\nl\n"
  save_image("v1", "first", ["/f"], text)
  save_image("v2", "second", ["/f"], text.replace("\n", "\r\n"))
  browse_with([ctrl_r, "\n", "\r", ctrl_r, "\n", "\r", "\n"])
  expect Exec.stdin_of(1) == Exec.stdin_of(0)
  expect Exec.stdin_of(0) == """
    === altered /f, from old layer 1 and new layer 1 ===
    (line endings changed from LF to CRLF)
    (12 unchanged lines)

    === 1 path: 1 shown, 0 not shown ===

    """

  var numbered = ""
  for at, line in text.lines() { numbered.add("{at + 1}".pad_start(6) + "  {line}\n") }
  expect Exec.stdin_of(2) == """
    === old /f, from layer 1 of 1: first ===
    {numbered}
    === new /f, from layer 1 of 1: second ===
    {numbered.replace("\n", "␍\n")}
    """
}

test "an added file with CRLF gets no note" {
  io.save("v1", "layer first\nend\n")
  save_image("v2", "second", ["/f"], "a\r\nB\r\n")
  browse_with([each("", "\r"), ctrl_r, "\n"])
  expect Exec.stdin_of(0) == """
    === added /f, from new layer 1 ===
    +            1  a␍
    +            2  B␍

    === 1 path: 1 shown, 0 not shown ===

    """
}

test "an added or a removed file can be read from its details" {
  (row, entry): (Int, Str) = each((1, job_entry), (2, motd_entry), (3, lock_entry))
  save_rebuild()
  browse_with(["\x1b[B".repeat(row) + "\r", ctrl_r, "\n"])
  expect Exec.calls.size == 1
  expect Exec.stdin_of(0) == entry + "=== 1 path: 1 shown, 0 not shown ===\n"
}

test "a heading keeps the spaces of a path that wraps on the screen" {
  Terminal.columns = each(80, 60)
  path = "/a {"x".repeat(67)}"
  io.save("v1", "end")
  save_image("v2", "second", [path], "")
  browse_with([each("", "\r"), ctrl_r, "\n"])
  expect Exec.stdin_of(0).starts_with("=== added {path}, from new layer 1 ===\n")
}

// The list's changes

test "Ctrl-R in the list shows every path, and goes on past one that can't be read" {
  save_rebuild()
  browse_with([ctrl_r, "\n"])
  expect Exec.calls.size == 1 and Stdout.out.contains("Press Enter to go back.")
  expect Exec.stdin_of(0)
    == "{binary_entry}{job_entry}{motd_entry}{lock_entry}=== 4 paths: 3 shown, 1 not shown ===\n"
}

test "the page has what the search leaves, and the search and the cursor are kept" {
  save_rebuild()
  browse_with(["etc\x1b[B{ctrl_r}", "\n", ctrl_r, "\n", "\r", ctrl_r, "\n"])
  expect Exec.stdin_of(0) == "{job_entry}{motd_entry}=== 2 paths: 2 shown, 0 not shown ===\n"
  expect Exec.stdin_of(1) == Exec.stdin_of(0)
  expect Exec.stdin_of(2) == "{motd_entry}=== 1 path: 1 shown, 0 not shown ===\n"
}

test "the page is in the order of the rows, and has those that are off the screen" {
  others = List.filled_by(60, n => "/bin/remote-shutdown{n.zero_pad(2)}")
  io.save("v1", "end")
  save_image("v2", "all", others + ["/etc/motd", "/lock"], "")
  browse_with(["motd", ctrl_r, "\n"])

  best_first: List<Text> = ["/etc/motd"]
  entries = (best_first + others).map(path => "=== added {path}, from new layer 1 ===\n(empty)\n\n")
  expect Exec.stdin_of(0) == entries.join("") + "=== 61 paths: 61 shown, 0 not shown ===\n"
}

test "a search that leaves nothing starts no pager" {
  save_rebuild()
  browse_with(["qqq", ctrl_r])
  expect Exec.calls.is_empty() and not Stdout.out.contains("Press Enter")
}

// Files that can't be shown

test "no pager starts if a blob has been tampered with" {
  save_motd_blobs("Goodbye\n")
  browse_with(["motd\r\r"])
  expect Stdout.out.contains("Can't show the new version: its blob doesn't match the manifest")
  expect Exec.calls.is_empty() and not Stdout.out.contains("Goodbye")
}

test "a text whose blob has been filled with zeros isn't passed over as binary" {
  save_image("v1", "first", ["/f"], "a=1\n")
  save_image("v2", "second", ["/f"], "a=2\n")
  save_blob("a=2\n", stored: "\0\0\0\0".bytes)
  browse_with(["f\r\r"])
  expect not Stdout.out.contains("it isn't text") and Exec.calls.is_empty()
  expect Stdout.out.contains("Can't show the new version: its blob doesn't match the manifest")
}

test "no pager starts if either version isn't text" {
  (side, manifest_path): (Str, Path) = each(("old", "v1"), ("new", "v2"))
  save_motd_blobs()
  save_image(manifest_path, "base", ["/etc/motd"], "ELF\0")
  browse_with(["motd\r\r"])
  expect Stdout.out.contains("Can't show the {side} version: it isn't text")
  expect Exec.calls.is_empty()
}

test "Ctrl-R in the details starts no pager for a file that can't be read" {
  (search, notice) = each(
    ("bin", "Can't show the old version: it isn't text"),
    ("job", "Can't show the new version: its blob doesn't match the manifest"),
  )
  save_rebuild()
  tamper_with_job()
  browse_with(["{search}\r", ctrl_r])
  expect Stdout.out.contains(notice) and Exec.calls.is_empty()
}

test "a blob that has been tampered with is left off the page" {
  save_rebuild()
  tamper_with_job()
  browse_with([ctrl_r, "\n"])
  expect Exec.stdin_of(0) == """
    {binary_entry}=== added /etc/job, from new layer 2 ===
    (Can't show the new version: its blob doesn't match the manifest)

    {motd_entry}{lock_entry}=== 4 paths: 2 shown, 2 not shown ===

    """
}

test "a missing blob's notice takes one line, whatever its folder is called" {
  Env.arguments = ["v1", "v2", "--blobs", "two\nlines\x1b"]
  browse_with(["motd", ctrl_r, "\n"])
  [_, notice, "", "=== 1 path: 0 shown, 1 not shown ==="] = Exec.stdin_of(0).lines() else {
    panic("the page is {Exec.stdin_of(0)}")
  }

  expect notice.starts_with("(Can't show the old version: ") and not notice.contains("\x1b")
  expect notice.ends_with("no such file or folder)")
}

// Control characters

test "no name or text in an image reaches the terminal as a command" {
  command = "{each_control()}§"
  Env.vars["PAGER"] = ""
  save_image("v1", "old{command}", ["/motd{command}"], "Hello{command}")
  save_image("v2", "new{command}", ["/motd{command}"], "Welcome{command}")
  browse_with(["motd\r\r", "\n"])
  has_shown_details = Stdout.out.contains(codec.hex(sha256.sha256("Welcome{command}")))
  expect has_shown_details and Stdout.out.contains("1  Welcome")
  expect not Stdout.out.contains(command)
}

test "nothing on the page of changes reaches the terminal as a command" {
  command = "{each_control()}§"
  Env.vars["PAGER"] = ""
  save_image("v1", "old{command}", ["/motd{command}"], "Hello{command}")
  save_image("v2", "new{command}", ["/motd{command}"], "Welcome{command}")
  browse_with([each("", "\r"), ctrl_r, "\n"])
  expect Stdout.out.contains("+            1  Welcome") and not Stdout.out.contains(command)
}
