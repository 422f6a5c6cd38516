// Running the pager, and coming back from it.
import exec { Script }
import io
import /test/images { save_image }
import ./main { browse_with, ctrl_r, run }
import ./samples { save_motd_blobs, save_rebuild }

with main

test "a pager that fails is reported, and the program carries on" {
  save_motd_blobs()
  browse_with(["motd\r\r"], Script { code: 3, steps: [:read_to_end] })
  expect Stdout.out.contains("The pager failed")
}

test "a pager that fails at Ctrl-R is reported, in the list or the details" {
  save_rebuild()
  browse_with(["job", each("", "\r"), ctrl_r], Script { code: 3, steps: [:read_to_end] })
  expect Stdout.out.contains("The pager failed")
}

test "quitting the pager early stops the work, and isn't a failure" {
  text = "a line\n".repeat(1000)
  paths = List.filled_by(500, n => "/{n}")
  io.save("v1", "end")
  save_image("v2", "all", paths, text)
  browse_with([ctrl_r, "\n"], Script { steps: [:read_until("\n")] })
  expect Stdout.out.contains("Press Enter to go back.") and not Stdout.out.contains("failed")
  expect Exec.stdin_of(0).starts_with("=== added /0, from new layer 1 ===\n")
  expect 0 < Disk.open.calls.size < 50
}

test "the Enter that leaves the texts doesn't show them again" {
  Env.vars["PAGER"] = ""
  save_motd_blobs()
  browse_with(["motd\r\r", "\r\n"])
  expect Stdout.out.utf8_lossy().count("=== old /etc/motd") == 1
}

test "Ctrl-C at the wait after the list's page quits" {
  run_as_written()
  Env.vars["PAGER"] = ""
  Stdin.after(1s, ctrl_r)
  Signals.after(2s, :int)
  expect run() == 130 and Terminal.mode is :normal
}
