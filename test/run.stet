// Takes the built program through a review, with a real child process as its pager.
import exec
import io
import ./driver { Running }
import ./images { blob_path, closed, file_line, save_image }

fn open_motd(pager: Setting) -> Running {
  var running = driver.start(pager)
  running.press("", "altered  /etc/motd")
  running.press("\r", "Old: layer 1 of 1: base")
  running
}

fn leave(take running: Running) {
  running.press("\x1b", "escape quit")
  running.quit()
}

// Wherever the program waits for a key, Ctrl-C ends it.
fn interrupt_at_each_step() {
  steps: List<(Str, Str)> = [
    ("", "escape quit"),
    ("motd", "escape clear"),
    ("\r", "read both versions"),
    ("\r", "Press Enter to go back."),
    ("\r", "read both versions"),
  ]

  for last in 0..steps.size {
    var running = driver.start("cat")
    for (keys, expected) in steps[..=last] { running.press(keys, expected) }
    running.end_with("\x03", 130)
  }
}

fn refuse_a_large_binary() {
  zeros = "\0".repeat(200_000_000)
  io.open_to_write(blob_path(zeros)).resize(zeros.size)  // This takes up no room on the disk.
  io.save("v2", closed("layer base\n{file_line("/etc/motd", zeros)}"))

  var running = open_motd("exit 3")
  running.press("\r", "Can't show the new version: it isn't text")
  leave(running)
}

const old_example: [u8] = embed "../example/old.manifest"
const new_example: [u8] = embed "../example/new.manifest"

// Returns the screen from the list's title down, since the lines above that name the files.
fn example_list(take running: Running) -> Text {
  running.press("", "escape quit")
  (_, some(list)) = running.screen_text().cut_text("6 changed paths") else panic("it has no title")
  running.quit()
  list
}

fn read_manifests_from_pipes() {
  io.save("v1", old_example)
  io.save("v2", new_example)
  command = exec.any_shell("bash", `exec "$PROGRAM" <(cat v1) <(cat v2)`)
  piped = example_list(driver.start_command(command, "cat"))
  if piped != example_list(driver.start("cat")) { panic("from pipes, the list is {piped}") }
}

fn main() {
  save_image("v1", "base", ["/etc/motd"], "Hello\n")
  save_image("v2", "base", ["/etc/motd"], "Welcome\n")

  var paged = open_motd("tr a-z A-Z")
  paged.press("\r", "Press Enter to go back.")
  paged.press("", "1  HELLO")
  paged.press("", "1  WELCOME")
  paged.press("\r", "read both versions")
  leave(paged)

  var failed = open_motd("exit 3")
  failed.press("\r", "The pager failed")
  leave(failed)

  var listed = driver.start("exit 3")
  listed.press("", "ctrl+r changes")
  listed.press("\x12", "The pager failed")
  listed.quit()

  interrupt_at_each_step()
  refuse_a_large_binary()
  read_manifests_from_pipes()
}
