import file_details
import system { FakeDisk }
import /test/images { blob_path, save_blob }

with Fs, Disk, FileInfo, FileControl = FakeDisk.new()

// Describes `described`, and saves `stored` under its checksum.
fn store(described: [u8], stored: [u8]) -> Content {
  save_blob(described, stored)
  Content { size: described.size, checksum: sha256.sha256(described) }
}

test "a text is found by its checksum" {
  text = each("", "naïve\r\n\ttext")
  expect read_text("blobs", store(text, text)) == text
}

test "a file with a NUL, or that isn't UTF-8, isn't text" {
  bytes = concat(["ab", [each(u8(0), u8(0xff))]])
  expect read_text("blobs", store(bytes, bytes)) fails :not_text
}

test "a blob that isn't what the manifest describes is refused" {
  expect read_text("blobs", store("safe", each("evil", "saf", "safer"))) fails :mismatch
  expect read_text("blobs", Content { ..store("safe", "safe"), size: 5 }) fails :mismatch
}

test "a missing blob or folder is reported" {
  content = Content { size: 1, checksum: [0; 32] }
  expect read_text("blobs", content) fails :unreadable(io.Error { reason: :missing, .. })
  io.make_folders("blobs")
  expect read_text("blobs", content) fails :unreadable(io.Error { reason: :missing, .. })
}

test "a blob that's a link is refused, even if it leads to the right text" {
  content = store("safe", "safe")
  blob = blob_path("safe")
  (moved_to, target): (Path, Path) = each(("blobs/other", "other"), ("other", "/here/other"))
  io.rename(blob, moved_to)
  file_details.make_symlink(target, blob)
  expect io.read_text(blob.any_links()) == "safe"
  expect read_text("blobs", content) fails :unreadable(io.Error { reason: :link, .. })
}

test "a text that takes many reads comes back whole, and a NUL at its end is noticed" {
  text = "naïve\n".repeat(40_000)
  expect read_text("blobs", store(text, text)) == text
  binary = concat([text, [0]])
  expect read_text("blobs", store(binary, binary)) fails :not_text
}

// Bytes that keep a file text, and bytes that make it binary.
table Piece     | bytes: [u8] {
  letter        | "a"
  wide_letter   | "本"
  nul           | [0]
  latin_1       | [0xe9]
  half_a_letter | [0xe6, 0x9c]
}

fn bytes_of(pieces: [Piece]) -> List<u8> { pieces.map(piece => copy piece.bytes).join([]) }

test "only a blob that matches is said to be text or not" (
  pieces: List<Piece>,
  damage: List<Piece>,
  at: Size,
) {
  described = bytes_of(pieces)
  var stored = copy described
  for index, byte in bytes_of(damage) {
    if stored.size > 0 { stored[(at + index) % stored.size] = byte }
  }

  content = store(described, stored)
  if stored != described {
    expect read_text("blobs", content) fails :mismatch
  } else if pieces.all(piece => piece is :letter | :wide_letter) {
    expect read_text("blobs", content).bytes == described
  } else {
    expect read_text("blobs", content) fails :not_text
  }
}

test "a letter may lie across two reads, but not be cut off by the end of the file" {
  text = "a".repeat(each(0..4)) + "😀".repeat(70_000)
  expect read_text("blobs", store(text, text)) == text
  cut = text.bytes[..text.size - 1]
  expect read_text("blobs", store(cut, cut)) fails :not_text
}

test "a binary that takes many reads has to match to its last byte" {
  binary = List.filled(280_000, u8(0))
  expect read_text("blobs", store(binary, binary)) fails :not_text
  expect read_text("blobs", store(binary, concat([binary[1..], [1]]))) fails :mismatch
}
