// An image's layers, and the files that are left when they're stacked.
//
// A path is written as /usr/bin/env, with no slash at its end. So the root is the empty path.

// A SHA-256 digest.
pub type Checksum = [u8; 32]

pub data Content { size: Int, checksum: Checksum }

pub data Layer {
  name: Text,
  files: Map<Text, Content> = Map(),
  // Each of these removes a path from the lower layers, along with everything beneath it.
  deletions: Set<Text> = Set(),
  // Each of these directories shows nothing from the lower layers.
  opaque_directories: Set<Text> = Set(),
}

// A file of the flattened image. `layer` is the position of the layer that supplies it.
pub data Version { layer: Size, content: Content }

pub type Files = Map<Text, Version>

pub spec fn is_beneath(path: Str, directory: Str) -> Bool {
  directory.size < path.size
    and path.bytes[directory.size] == '/'
    and path.bytes[..directory.size] == directory.bytes
}

pub spec fn is_within(path: Str, tree: Str) -> Bool { path == tree or is_beneath(path, tree) }

// A file at `path` can't stay if something new is put at that path, above it or beneath it.
pub spec fn is_displaced(path: Str, newer: Str) -> Bool {
  is_within(path, newer) or is_beneath(newer, path)
}

// Whether this layer hides a lower layer's file.
pub spec fn hides(layer: Layer, path: Str) -> Bool {
  (any deleted in layer.deletions { is_within(path, deleted) })
    or (any directory in layer.opaque_directories { is_displaced(path, directory) })
    or (any file, _ in layer.files { is_displaced(path, file) })
}

// Whether the layer at `position` has this file, and no higher layer hides it.
pub spec fn supplies(layers: [Layer], position: Int, path: Str) -> Bool {
  0 <= position < layers.size
    and layers[position].files.has(path)
    and every higher in position + 1..layers.size { not hides(layers[higher], path) }
}

// Returns the files that are present when the layers, which come lowest first, are stacked.
pub fn flatten(layers: [Layer]) -> Files {
  // Each file of the result comes from the layer that it's credited to.
  claim every path, version in result {
    supplies(layers, version.layer, path) and layers[version.layer].files[path] == version.content
  }

  // No file is lost.
  claim every position in 0..layers.size {
    every path, content in layers[position].files {
      if supplies(layers, position, path) {
        result.get(path) == Version { layer: position, content }
      }
    }
  }

  var files = Files(), mask = Mask {}
  for position, layer in reverse layers {
    invariant every path: Text {
      mask.covers(path) == any higher in position..layers.size { hides(layers[higher], path) }
    }

    invariant every done in position..layers.size {
      every path, content in layers[done].files {
        if supplies(layers, done, path) { files.get(path) == Version { layer: done, content } }
      }
    }

    spec above = files
    for path, content in layer.files {
      invariant every other: Text {
        files.get(other)
          == if layer.files.has(other) and not _rest.has(other) and not mask.covers(other) {
            Version { layer: position, content: layer.files[other] }
          } else {
            above.get(other)
          }
      }

      if not mask.hides(path) { files[path] = Version { layer: position, content } }
    }

    mask.add(layer)
  }

  files
}

// A path under a higher layer's marker is never present. This shares no definition with `flatten`.
pub proof fn markers_hide_lower_layers(layers: [Layer], position: Size, marker: Text, path: Text) {
  require position < layers.size
  claim if flatten(layers).get(path) is some(version) and version.layer < position {
    is_under = path.bytes.starts_with(marker.bytes + ['/'])
    not (layers[position].deletions.has(marker) and (path == marker or is_under))
      and not (layers[position].opaque_directories.has(marker) and is_under)
  }
}

// A single layer flattens to exactly its own files, whatever markers it has.
pub proof fn one_layer_is_its_own_files(layer: Layer, path: Text) {
  claim flatten([layer]).get(path)?.content == layer.files.get(path)
}

// What a group of layers hides in the layers below it. It borrows its paths, since copies of a
// deep path's ancestors would take memory by the square of its length.
type Mask {
  // Nothing shows at these paths or beneath them.
  trees: Set<Str> = Set(),
  // These paths are directories, so no file shows at them, though one beneath them may.
  directories: Set<Str> = Set(),
}

spec fn Mask.covers(self, path: Str) -> Bool {
  @directories.has(path) or any tree in @trees { is_within(path, tree) }
}

fn Mask.hides(self, path: Str) -> Bool {
  claim result == @covers(path)

  @trees.has(path) or @directories.has(path) or ancestors(path).any(above => @trees.has(above))
}

fn Mask.add(edit self, layer: Layer) {
  from layer
  claim every path: Text {
    @covers(path) == ((old self).covers(path) or hides(layer, path))
  }

  for deleted in layer.deletions {
    invariant every path: Text {
      @covers(path)
        == ((old self).covers(path)
          or any done in layer.deletions { not _rest.has(done) and is_within(path, done) })
    }

    @trees.put(deleted)
  }

  spec with_deletions = self
  for directory in layer.opaque_directories {
    invariant every path: Text {
      @covers(path)
        == (with_deletions.covers(path) or any done in layer.opaque_directories {
          not _rest.has(done) and is_displaced(path, done)
        })
    }

    @occupy(directory)
  }

  spec with_markers = self
  for file, _ in layer.files {
    invariant every path: Text {
      @covers(path)
        == (with_markers.covers(path)
          or any done, _ in layer.files { not _rest.has(done) and is_displaced(path, done) })
    }

    @occupy(file)
  }
}

fn Mask.occupy(edit self, path: Str) {
  from path
  claim every other: Text {
    @covers(other) == ((old self).covers(other) or is_displaced(other, path))
  }

  @trees.put(path)
  for above in ancestors(path) { @directories.put(above) }
}

// Returns the directories that a path is beneath, starting with the root.
pub fn ancestors(path: Str) -> List<Str> {
  claim every directory: Text { result.has(directory) == is_beneath(path, directory) }

  var found = List<Str>()
  for at in 0..path.size {
    if path[at] == '/' { found.push(path[..at]) }
  }

  found
}
