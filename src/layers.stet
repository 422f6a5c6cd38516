// An image's layers, and the files that are left when they're stacked.
//
// A path is written as /usr/bin/env, with no slash at its end. So the root is the empty path.

// A SHA-256 digest.
pub type Checksum = [u8; 32]

pub data Content { size: Int, checksum: Checksum }

pub data Layer {
  name: Text,
  files: Map<Text, Content> = Map(),
  // Each of these removes a path from the lower layers, along with everything beneath it.
  deletions: Set<Text> = Set(),
  // Each of these directories shows nothing from the lower layers.
  opaque_directories: Set<Text> = Set(),
}

// A file of the flattened image. `layer` is the position of the layer that supplies it.
pub data Version { layer: Size, content: Content }

pub type Files = Map<Text, Version>

// Returns the files that are present when the layers, which come lowest first, are stacked.
pub fn flatten(layers: [Layer]) -> Files {
  var files = Files(), mask = Mask {}
  for position, layer in reverse layers {
    for path, content in layer.files {
      if not mask.hides(path) { files[path] = Version { layer: position, content } }
    }

    mask.add(layer)
  }

  files
}

// What a group of layers hides in the layers below it. It borrows its paths, since copies of a
// deep path's ancestors would take memory by the square of its length.
type Mask {
  // Nothing shows at these paths or beneath them.
  trees: Set<Str> = Set(),
  // These paths are directories, so no file shows at them, though one beneath them may.
  directories: Set<Str> = Set(),
}

fn Mask.hides(self, path: Str) -> Bool {
  @trees.has(path) or @directories.has(path) or ancestors(path).any(above => @trees.has(above))
}

fn Mask.add(edit self, layer: Layer) {
  from layer

  for path in layer.deletions { @trees.put(path) }
  for path in layer.opaque_directories { @occupy(path) }
  for path, _ in layer.files { @occupy(path) }
}

fn Mask.occupy(edit self, path: Str) {
  from path

  @trees.put(path)
  for above in ancestors(path) { @directories.put(above) }
}

// Returns the directories that a path is beneath, starting with the root.
pub fn ancestors(path: Str) -> List<Str> {
  var found = List<Str>()
  for at in 0..path.size {
    if path[at] == '/' { found.push(path[..at]) }
  }

  found
}
