// Browses two images of 500,000 files in 125 layers, which is about as many layers as Docker
// allows.
import io
import ./driver

const layer_count = 125
const files_per_layer = 4000

// Every file is `size` bytes long, so two sizes give images in which everything has changed.
fn manifest(size: Int) -> Text {
  checksum = "0".repeat(64)
  var text = ""
  for layer in 0..layer_count {
    text.add("layer step {layer}\n")
    for file in 0..files_per_layer {
      text.add(
        "file {size} {checksum} /usr/lib/app/package{layer}/src/part{file / 20}/f{file}.js\n"
      )
    }
  }

  text
}

fn main() {
  io.save("v1", manifest(1) + "end\n", durable: false)
  io.save("v2", manifest(2) + "layer tidy\nopaque /usr/lib/app/package99\nend\n", durable: false)

  var running = driver.start("cat")
  running.press("", "500,000 changed paths")

  // Every path has this letter, so none may be left out.
  running.press("g", "500,000 of 500,000 changed paths")
  running.press("e99/src/part199/f3999", "removed  /usr/lib/app/package99/src/part199/f3999.js")
  running.press("\r", "Old: layer 100 of 125: step 99")
  running.press("\x1b", "escape clear")
  running.press("\x1b", "escape quit")
  running.quit()
}
