// Builds layers and manifests for tests.
import io
import /test/images { closed, file_line, save_blob, stored_file }
import ./layers { Content, Files, Layer, Version }

// Returns a content whose size and checksum are chosen separately.
pub fn content(size: Int, fill: u8 = 0) -> Content { Content { size, checksum: [fill; 32] } }

pub fn layer(files: [Text] = [], deletions: [Text] = [], opaque: [Text] = []) -> Layer {
  Layer {
    name: "sample",
    files: Map.of(files, path => (path, content(1))),
    deletions: Set.of(deletions),
    opaque_directories: Set.of(opaque),
  }
}

// There are few paths, so that generated layers often meet. /a is a prefix of /ab, but not above
// it, and a space at the end makes another path.
pub table Place | path: Str {
  a             | "/a"
  a_a           | "/a/a"
  a_a_a         | "/a/a/a"
  a_b           | "/a/b"
  ab            | "/ab"
  ab_a          | "/ab/a"
  b             | "/b"
  b_and_space   | "/b "
}

// One step in generating an image.
pub type Step =
  | file(Place, is_large: Bool, is_filled: Bool)
  | delete(Place)
  | opaque(Place?)
  | next_layer

pub fn build(steps: [Step]) -> List<Layer> {
  var lower = List<Layer>(), top = layer()
  for step in steps {
    match step {
      :file(place, is_large, is_filled) => {
        top.files[place.path] = content(if is_large { 2 } else { 1 }, if is_filled { 1 } else { 0 })
      }
      :delete(place) => top.deletions.add(place.path)
      :opaque(place) => top.opaque_directories.add(place?.path else "")
      :next_layer => lower.push(replace(edit top, layer()))
    }
  }

  lower + [top]
}

// Unpacks the layers from the bottom up, as a container runtime does.
pub fn unpack(layers: [Layer]) -> Files {
  var disk = Files()
  for position, next in layers {
    for gone in next.deletions {
      disk.retain((path, _) => not "{path}/".starts_with("{gone}/"))
    }

    for made in next.opaque_directories.keys() + next.files.keys() {
      disk.retain((path, _) => not "{path}/".starts_with("{made}/"))
      disk.retain((path, _) => not made.starts_with("{path}/"))
    }

    for path, content in next.files { disk[path] = Version { layer: position, content } }
  }

  disk
}

// Returns the lines that describe `build(steps)`: a first one, and then one for each step.
pub fn write(steps: [Step]) -> Text {
  lines: List<Text> = steps.map(step => match step {
    :file(place, is_large, is_filled) => {
      checksum = (if is_filled { "01" } else { "00" }).repeat(32)
      "file {if is_large { 2 } else { 1 }} {checksum} {place.path}"
    }
    :delete(place) => "delete {place.path}"
    :opaque(place) => "opaque {place?.path else "/"}"
    :next_layer => "layer sample"
  })

  "layer sample\n" + lines.join("\n")
}

// Whether a layer can't have both of these steps, in either order.
pub fn contradict(first: Step, second: Step) -> Bool {
  is_in_the_way(first, second) or is_in_the_way(second, first)
}

fn is_in_the_way(step: Step, other: Step) -> Bool {
  :file(file, _, _) = step else return false
  :file(place, _, _) | :opaque(some(place)) = other else return false
  "{place.path}/".starts_with("{file.path}/")
}

// Leaves out each step that contradicts an earlier one in its layer.
pub fn without_mistakes(steps: [Step]) -> List<Step> {
  var kept = List<Step>(), layer_start = 0
  for step in steps {
    if step is :next_layer { layer_start = kept.size }
    if not kept[layer_start..].any(earlier => contradict(earlier, step)) { kept.push(step) }
  }

  kept
}

pub fn old_lines() -> Text {
  """
    layer base
    {file_line("/etc/motd", "Hello\n")}
    {file_line("/etc/hosts", "localhost\n")}
    {file_line("/var/cache/index", "stale\n")}
    """
}

// Against the old one, this alters /etc/motd, adds /opt/tool and removes /var/cache/index.
pub fn new_lines() -> Text {
  """
    {old_lines()}
    layer update
    opaque /var/cache
    {file_line("/etc/motd", "Welcome\n")}
    {file_line("/etc/hosts", "localhost\n")}
    {file_line("/opt/tool", "run\n")}
    """
}

// Saves the two versions of /etc/motd, the new one as `stored`.
pub fn save_motd_blobs(stored: Str = "Welcome\n") {
  save_blob("Hello\n")
  save_blob("Welcome\n", stored: stored.bytes)
}

// The new image alters a binary, adds /etc/job and an empty /lock, and removes /etc/motd.
pub fn save_rebuild() {
  base = """
    layer base
    {stored_file("/bin/x", "ELF\0one")}
    {stored_file("/etc/hosts", "localhost\n")}
    {stored_file("/etc/motd", "hi\n")}
    """
  io.save("v1", closed(base))
  io.save("v2", closed("""
    {base}
    layer update
    delete /etc/motd
    {stored_file("/bin/x", "ELF\0two")}
    {stored_file("/etc/job", "run\n")}
    {stored_file("/lock", "")}
    """))
}

// A control character of each kind. The program itself sends escapes, so the tests put a mark after
// each of these, and look for the two together.
pub fn each_control() -> Str {
  each("\x1b", "\x1b]0;", "\x07", "\x08", "\r", "\x7f", "\u{90}", "\u{9b}", "\u{202e}", "\u{2028}")
}
