// Compares the files of two flattened images.
import ./layers { Files, Version }

pub type Difference = added(Version) | removed(Version) | altered(before: Version, after: Version)

pub data Change { path: Text, difference: Difference }

// The old image's version, if it has one.
pub fn Change.before(self) -> Version? {
  match @difference {
    :removed(version) | :altered(version, _) => version
    :added(_) => none
  }
}

// The new image's version, if it has one.
pub fn Change.after(self) -> Version? {
  match @difference {
    :added(version) | :altered(_, version) => version
    :removed(_) => none
  }
}

// Whether only one image has this path, or both do with different sizes or checksums.
pub spec fn differs(before: Files, after: Files, path: Str) -> Bool {
  before.get(path)?.content != after.get(path)?.content
}

// Returns the paths that differ, in order. A file that has only moved to another layer isn't one.
pub fn between(before: Files, after: Files) -> List<Change> {
  // Each change is of the right kind, and has the two images' versions of its path.
  claim every change in result {
    match change.difference {
      :added(now) => not before.has(change.path) and after.get(change.path) == now
      :removed(was) => before.get(change.path) == was and not after.has(change.path)
      :altered(was, now) => before.get(change.path) == was and after.get(change.path) == now
    }
  }

  // A path whose size and checksum match is never listed.
  claim every change in result { differs(before, after, change.path) }

  // Each changed path is listed once.
  claim every path: Text {
    if differs(before, after, path) { result.count(change => change.path == path) == 1 }
  }

  // The paths are in byte order.
  claim every at in 1..result.size { result[at - 1].path <= result[at].path }

  var found = List<Change>()
  for path, was in before {
    invariant every other: Text {
      is_done = before.has(other) and not _rest.has(other)
      found.count(change => change.path == other)
        == if is_done and differs(before, after, other) { 1 } else { 0 }
    }

    match after.get(path) {
      none => found.push(Change { path, difference: :removed(was) })
      some(now) => if was.content != now.content {
        found.push(Change { path, difference: :altered(was, now) })
      }
    }
  }

  for path, now in after {
    invariant every other: Text {
      is_done = before.has(other) or not _rest.has(other)
      found.count(change => change.path == other)
        == if is_done and differs(before, after, other) { 1 } else { 0 }
    }

    if not before.has(path) { found.push(Change { path, difference: :added(now) }) }
  }

  found.sort_by(change => change.path[..])
  found
}
