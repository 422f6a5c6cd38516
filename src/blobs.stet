// Reads files' contents from a folder in which each is named by its checksum.
import codec
import io
import sha256
import ./layers { Content }

pub type Unavailable = not_text | mismatch | unreadable(io.Error)

pub Unavailable is Shown {
  fn text(self) -> LogLine {
    match self {
      :not_text => "it isn't text"
      :mismatch => "its blob doesn't match the manifest"
      :unreadable(e) => "{e}"
    }
  }
}

// Returns the file that has this size and checksum, if it's UTF-8 with no NUL byte.
pub fn read_text(folder: Path, content: Content) -> Text {
  claim if succeeds {
    result.size == content.size and sha256.sha256(result) == content.checksum
  }

  bytes = read_unless_binary(folder, content) catch io.Error(e) { fail Unavailable.unreadable(e) }
  if bytes.size != content.size or sha256.sha256(bytes) != content.checksum {
    fail Unavailable.mismatch
  }

  bytes.into_text() else fail Unavailable.not_text
}

// Stops at the first NUL, so that a huge program or archive is never held in memory.
fn read_unless_binary(folder: Path, content: Content) -> List<u8> {
  blob = io.Folder.open_to_read(folder).open(codec.hex(content.checksum))
  if blob.size() != content.size { fail Unavailable.mismatch }
  var bytes = List<u8>()
  blob.read_with(chunk => {
    if chunk.has(0) { fail Unavailable.not_text }
    bytes.extend(chunk)
  })

  bytes
}
