// Reads files' contents from a folder in which each is named by its checksum.
import codec
import io
import sha256
import ./layers { Content }

const max_char_size = 4

pub type Unavailable = not_text | mismatch | unreadable(io.Error)

pub Unavailable is Shown {
  fn text(self) -> LogLine {
    match self {
      :not_text => "it isn't text"
      :mismatch => "its blob doesn't match the manifest"
      :unreadable(e) => "{e}"
    }
  }
}

// Returns the file that has this size and checksum, if it's UTF-8 with no NUL byte.
pub fn read_text(folder: Path, content: Content) -> Text {
  claim if succeeds {
    result.size == content.size and sha256.sha256(result) == content.checksum
  }

  bytes = read_unless_binary(folder, content) catch io.Error(e) { fail Unavailable.unreadable(e) }
  if bytes.size != content.size or sha256.sha256(bytes) != content.checksum {
    fail Unavailable.mismatch
  }

  bytes.into_text() else fail Unavailable.not_text
}

// Looks before it keeps anything, so that a huge program or archive is never held in memory.
fn read_unless_binary(folder: Path, content: Content) -> List<u8> {
  blob = io.Folder.open_to_read(folder).open(codec.hex(content.checksum))
  if blob.size() != content.size { fail Unavailable.mismatch }

  // It's read twice, and both reads have to be of the same bytes.
  bytes = blob.fail_if_changed(() => {
    if is_text(blob) { return some(blob.read_all(content.size)) }

    // A text whose blob is damaged can look binary.
    var hash = sha256.Sha256.new()
    blob.read_with(chunk => hash.add(chunk))
    if hash.digest() != content.checksum { fail Unavailable.mismatch }
    none
  })

  bytes else fail Unavailable.not_text
}

// Stops as soon as it knows that the file isn't, which is usually in its first chunk.
fn is_text(file: io.File) -> Bool {
  var input = file.reader()
  while input.fill(max_char_size) > 0 {
    whole_chars = input.buffered().trim_partial_char()
    if whole_chars.is_empty() or whole_chars.has(0) or whole_chars.utf8() is none { return false }
    input.skip(whole_chars.size)
  }

  true
}
