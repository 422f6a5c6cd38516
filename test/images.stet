// Writes manifests and blobs, for the scripts here and for the tests in src/.
import codec
import io
import sha256

fn checksum(bytes: [u8]) -> Text { codec.hex(sha256.sha256(bytes)) }

// Returns the manifest that has these lines, and then its end line.
pub fn closed(lines: Str) -> Text { "{lines}\nend\n" }

// Returns the manifest's line for a file that holds this text.
pub fn file_line(path: Str, text: Str) -> Text { "file {text.size} {checksum(text)} {path}" }

// Where the program looks for a file that holds these bytes.
pub fn blob_path(bytes: [u8]) -> Path { "blobs/{checksum(bytes)}" }

// Saves a file's blob. A damaged one has the `stored` bytes in place of the file's.
pub fn save_blob(bytes: [u8], stored: [u8]? = none) {
  io.make_folders("blobs")
  io.save(blob_path(bytes), stored else bytes, durable: false)
}

// Saves the file's blob, and returns its line in a manifest.
pub fn stored_file(path: Str, text: Str) -> Text {
  save_blob(text)
  file_line(path, text)
}

// Saves an image of one layer, in which each of these paths holds this text, along with its blob.
pub fn save_image(manifest: Path, layer_name: Str, paths: [Text], text: Str) {
  line_start = stored_file("", text)
  lines = paths.map(path => line_start + path)
  io.save(manifest, closed("layer {layer_name}\n{lines.join("\n")}"), durable: false)
}
