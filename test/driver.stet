// Types into the built program, PROGRAM, on a terminal of its own, and watches what it draws.
import exec
import settings
import tasks
import extra/tui

pub type Running {
  child: exec.Child,
  // A terminal emulator, which the program's output is played on.
  screen: tui.Pane,
  // How long the terminal takes over each 1,000 bytes, and how many bytes it has taken in all.
  pub delay: Duration = 0s,
  pub readonly bytes_drawn: Int = 0,
}

// Starts the program on the manifests v1 and v2, in the working folder.
pub fn start(pager: Setting) -> Running {
  program = settings.program("PROGRAM") else panic("PROGRAM isn't set")
  start_command("{program} v1 v2", pager)
}

// Starts a command that runs the program in some other way.
pub fn start_command(command: Command, pager: Setting) -> Running {
  options = exec.Start {
    input: :terminal,
    output: :terminal,
    rows: 24,
    columns: 80,
    settings: [
      exec.EnvVar { name: "PAGER", value: pager },
      exec.EnvVar { name: "TERM", value: "xterm" },
    ],
    input_permit: exec.any_input(),
  }

  :started(child) = exec.start(command, options) else panic("it didn't start")
  Running { child, screen: tui.Pane.new(80, 24, 0) }
}

pub fn Running.screen_text(self) -> Text { @screen.frame(0).text() }

pub fn Running.shows(self, text: Str) -> Bool { @screen_text().contains(text) }

// Types the keys, and waits until the screen shows `expected`.
pub fn Running.press(edit self, keys: Str, expected: Str) {
  terminal = Exec.stream(@child, :input) else panic("it has no terminal")
  terminal.add(keys.bytes)
  while not @shows(expected) { @draw_more(expected) }
}

// Draws the program's next output. `awaited` is for the message if there's none.
pub fn Running.draw_more(edit self, awaited: Str) {
  terminal = Exec.stream(@child, :input) else panic("it has no terminal")
  output = (tasks.limit_waits(30s, () => terminal.next()) catch _ { none })
    else panic("it didn't show {awaited}, but {@screen_text()}")
  _ = @screen.push(output)
  @bytes_drawn += output.size
  _ = tasks.sleep(@delay * output.size / 1000)
}

// Presses Esc, which has to end the program cleanly.
pub fn Running.quit(take self) { @end_with("\x1b", 0) }

// Presses a key that has to end the program with this exit code.
pub fn Running.end_with(take self, key: Str, code: Int) {
  terminal = Exec.stream(@child, :input) else panic("it has no terminal")
  terminal.add(key.bytes)

  // Read to the end, since it can't end while the terminal's buffer is full.
  while tasks.limit_waits(30s, () => terminal.next()) is not none {}
  :exited(actual) = exec.wait_for_end(@child) else panic("it didn't end cleanly")
  if actual != code { panic("it exited with {actual}") }
}
