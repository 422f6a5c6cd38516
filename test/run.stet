// Takes the built program through a review, with a real child process as its pager.
import codec
import io
import sha256
import ./driver { Running }

fn save_image(manifest: Path, motd: Str) {
  checksum = codec.hex(sha256.sha256(motd))
  io.make_folders("blobs")
  io.save("blobs/{checksum}", motd)
  io.save(manifest, "layer base\nfile {motd.size} {checksum} /etc/motd\nend\n")
}

fn open_motd(pager: Setting) -> Running {
  var running = driver.start(pager)
  running.press("", "altered  /etc/motd")
  running.press("\r", "Old: layer 1 of 1: base")
  running
}

fn leave(take running: Running) {
  running.press("\x1b", "escape quit")
  running.quit()
}

// Wherever the program waits for a key, Ctrl-C ends it.
fn interrupt_at_each_step() {
  steps: List<(Str, Str)> = [
    ("", "escape quit"),
    ("motd", "escape clear"),
    ("\r", "read both versions"),
    ("\r", "Press Enter to go back."),
    ("\r", "read both versions"),
  ]

  for last in 0..steps.size {
    var running = driver.start("cat")
    for (keys, expected) in steps[..=last] { running.press(keys, expected) }
    running.end_with("\x03", 130)
  }
}

fn refuse_a_large_binary() {
  size = 200_000_000
  checksum = codec.hex(sha256.sha256("\0".repeat(size)))
  io.open_to_write("blobs/{checksum}").resize(size)  // These zeros take up no room on the disk.
  io.save("v2", "layer base\nfile {size} {checksum} /etc/motd\nend\n")

  var running = open_motd("exit 3")
  running.press("\r", "Can't show the new version: it isn't text")
  leave(running)
}

fn main() {
  save_image("v1", "Hello\n")
  save_image("v2", "Welcome\n")

  var paged = open_motd("tr a-z A-Z")
  paged.press("\r", "Press Enter to go back.")
  paged.press("", "1  HELLO")
  paged.press("", "1  WELCOME")
  paged.press("\r", "read both versions")
  leave(paged)

  var failed = open_motd("exit 3")
  failed.press("\r", "The pager failed")
  leave(failed)

  var listed = driver.start("exit 3")
  listed.press("", "ctrl+r changes")
  listed.press("\x12", "The pager failed")
  listed.quit()

  interrupt_at_each_step()
  refuse_a_large_binary()
}
