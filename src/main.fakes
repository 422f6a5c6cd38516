// A fake machine, for tests that run the real main and say `with main`. It has the sample images as
// v1 and v2, and no blobs. Time is simulated, so waiting takes no time.
import exec { FakeExec, FakeStreams, Script, Scripts }
import sockets { FakeSignals }
import system { FakeDisk, FakeEnv, FakeLog, FakeStdin, FakeStdout }
import unix { FakeProcess, FakeTerminal }
import /test/images { closed }
import ./samples { new_lines, old_lines }

fn disk_with_images() -> FakeDisk {
  var disk = FakeDisk.new()
  disk.files["v1"] = closed(old_lines()).into_bytes()
  disk.files["v2"] = closed(new_lines()).into_bytes()
  disk
}

with Env = FakeEnv { vars: Map(), arguments: ["v1", "v2"] },
  Exec, Scripts = FakeExec.new(),
  Fs, Disk, FileInfo, FileControl = disk_with_images(),
  Net = FakeStreams.new(),
  Log = FakeLog.new(),
  Process = FakeProcess.new(),
  Signals = FakeSignals.new(),
  Stdin = FakeStdin { input: [], stays_open: true },
  Stdout, Console = FakeStdout.new(),
  Terminal = FakeTerminal.new()

pub const ctrl_r = "\x12"

// Each of `keys` arrives a second after the one before, and the first a second from now.
pub fn type_keys(keys: [Str]) {
  for index, key in keys { Stdin.after(1s * (index + 1), key) }
}

// Runs the program, and returns its exit code.
pub fn run() -> u8 { main() }

// Runs the program, types each of `keys`, and then presses Ctrl-C.
pub fn browse_with(keys: [Str], pager_script: Script = Script { steps: [:read_to_end] }) {
  run_as_written()
  Exec.register("sh", pager_script)
  type_keys(keys + ["\x03"])
  expect main() == 130 and Terminal.mode is :normal
}
