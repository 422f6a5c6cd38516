// Printing a page when there's no pager, and stopping it with Ctrl-C.
import exec { Script }
import io
import random
import sim
import tasks
import /test/images { blob_path, closed, save_image, stored_file }
import ./main { browse_with, ctrl_r, run, type_keys }
import ./samples { save_motd_blobs }

with main

test "with no pager, both versions are printed, and stay until Enter" {
  Env.vars["PAGER"] = ""
  save_motd_blobs()
  browse_with(["motd\r\r", "\n"])
  expect Stdout.out.contains("""
    === old /etc/motd, from layer 1 of 1: base ===
         1  Hello

    === new /etc/motd, from layer 2 of 2: update ===
         1  Welcome

    Press Enter to go back.
    """)
}

test "no pager starts if TERM is dumb, whatever PAGER names" {
  Env.vars["TERM"] = "dumb"
  Env.vars["PAGER"] = "exit 3"
  save_image("v1", "first", ["/f"], "a\n")
  save_image("v2", "second", ["/f"], "b\n")
  browse_with([ctrl_r, "\n"], Script { code: 3, steps: [:read_to_end] })
  page = """
    === altered /f, from old layer 1 and new layer 1 ===
    -     1         a
    +            1  b

    === 1 path: 1 shown, 0 not shown ===

    Press Enter to go back.
    """
  (_, some(afterward)) = Stdout.out.cut_bytes(page) else panic("the page wasn't printed")
  expect afterward.contains("escape quit") and not afterward.contains("failed")
  expect Exec.calls.is_empty()
}

test "with no pager, the details give a notice for a missing blob, and print nothing" {
  Env.vars["TERM"] = "xterm"
  Env.vars["PAGER"] = ""
  save_image("v1", "first", ["/f"], "a\n")
  save_image("v2", "second", ["/f"], "b\n")
  io.remove(blob_path("b\n"))
  browse_with(["\r", each("\r", ctrl_r)])
  (_, some(reason)) = Stdout.out.cut_bytes("Can't show the new version:") else panic("no notice")
  expect reason.contains("no such file or folder")
  expect not Stdout.out.contains("===") and not Stdout.out.contains("Press Enter")
}

// Makes the fake terminal take time over what it's sent, so that Ctrl-C can come in the middle.
type SlowStdout {}

const time_per_byte = 2us

SlowStdout is Stdout {
  fn write(self, data: [u8]) { Stdout.write(data) }

  fn flush(self) -> Stdout.flush { Stdout.flush() }

  fn write_unbuffered(self, data: [u8], _more_ms: Int) -> Stdout.write_unbuffered {
    Stdout.write(data)
    _ = tasks.sleep(time_per_byte * data.size)
    :done
  }
}

// Opens a path or doesn't, presses the key for a page after two seconds, goes back and quits.
// Returns the page, from its first heading to the prompt's own line.
fn printed_page(open: Str, key: Str) -> Text {
  Stdout.out.clear()
  type_keys([open, key, "\n", "\x1b".repeat(open.size), "\x1b"])
  with Stdout = SlowStdout {} { expect run() == 0 }

  out = Stdout.out
  start = out.find_bytes("=== ") else panic("there's no page")
  end = out.find_bytes("\nPress Enter to go back.") else panic("there's no prompt")
  out[start..end].utf8() else panic("a letter was cut in two")
}

test "with no pager, each page is printed just as a pager would be given it" {
  (open, key) = each(("", ctrl_r), ("\r", ctrl_r), ("\r", "\r"))
  numbers = List.filled_by(2000, n => "{n + 1}\n").join("")
  save_image("v1", "first", ["/f"], "a\n")
  save_image("v2", "second", ["/f"], "{"é".repeat(5000)}\n{numbers}")
  browse_with([open, key, "\n"])
  Env.vars["PAGER"] = ""
  expect printed_page(open, key) == Exec.stdin_of(0)
}

test "with no pager, Ctrl-C stops any page at once, wherever it has got to" (seed: Int) {
  run_as_written()
  sim.set_max_delay(0ms)  // Ctrl-C is aimed at a byte of the page by its time.
  Env.vars["PAGER"] = ""
  var rng = random.new(seed)
  (open, key) = each(("", ctrl_r), ("\r", ctrl_r), ("\r", "\r"))

  // The text has many short lines, or a few that are too long to wait for.
  length = each(1 + rng.below(80), 10_000 + rng.below(10_000))
  text = "{["x", "é", "本"][rng.below(3)].repeat(length)}\n".repeat(1 + 20_000 / (length + 17))
  save_image("v1", "first", ["/a"], "old\n")
  io.save("v2", closed("layer second\n{stored_file("/a", text)}\n{stored_file("/b", "x")}"))
  whole = printed_page(open, key)

  seen = 1000 + rng.below(whole.size - 2000)
  Signals.after(2s + time_per_byte * seen, :int)
  stopped = printed_page(open, key)
  expect whole.starts_with(stopped) and stopped.size <= seen + 8192
  if length <= 80 { expect stopped.ends_with("\n") }
}

test "with no pager, Ctrl-C stops the details' page while its blobs are being read" {
  run_as_written()
  Env.vars["PAGER"] = ""
  save_motd_blobs()
  type_keys(["motd\r", each(ctrl_r, "\r"), "\n", "\x1b", "\x1b", "\x1b"])
  Stdin.after(2s + 1ms * each(6..10), "\x03")  // Each call of the fake disk takes 2 ms.
  expect run() == 0 and Stdout.out.contains("\nPress Enter to go back.")
  expect not Stdout.out.contains("===") and not Stdout.out.contains("stopped")
}
