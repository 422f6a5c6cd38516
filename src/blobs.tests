import system { FakeDisk }

with Fs, Disk, FileInfo, FileControl = FakeDisk.new()

// Describes `described`, and saves `stored` under its checksum.
fn store(described: [u8], stored: [u8]) -> Content {
  checksum = sha256.sha256(described)
  io.make_folders("blobs")
  io.save("blobs/{codec.hex(checksum)}", stored)
  Content { size: described.size, checksum }
}

test "a text is found by its checksum" {
  text = each("", "naïve\r\n\ttext")
  expect read_text("blobs", store(text, text)) == text
}

test "a file with a NUL, or that isn't UTF-8, isn't text" {
  bytes = concat(["ab", [each(u8(0), u8(0xff))]])
  expect read_text("blobs", store(bytes, bytes)) fails :not_text
}

test "a blob that isn't what the manifest describes is refused" {
  expect read_text("blobs", store("safe", each("evil", "saf", "safer"))) fails :mismatch
  expect read_text("blobs", Content { ..store("safe", "safe"), size: 5 }) fails :mismatch
}

test "a missing blob or folder is reported" {
  content = Content { size: 1, checksum: [0; 32] }
  expect read_text("blobs", content) fails :unreadable(io.Error { reason: :missing, .. })
  io.make_folders("blobs")
  expect read_text("blobs", content) fails :unreadable(io.Error { reason: :missing, .. })
}
