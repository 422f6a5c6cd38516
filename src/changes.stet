// Compares the files of two flattened images.
import ./layers { Files, Version }

pub type Difference = added(Version) | removed(Version) | altered(before: Version, after: Version)

pub data Change { path: Text, difference: Difference }

// The old image's version, if it has one.
pub fn Change.before(self) -> Version? {
  match @difference {
    :removed(version) | :altered(version, _) => version
    :added(_) => none
  }
}

// The new image's version, if it has one.
pub fn Change.after(self) -> Version? {
  match @difference {
    :added(version) | :altered(_, version) => version
    :removed(_) => none
  }
}

// Returns the paths that differ, in order. A file that has only moved to another layer isn't one.
pub fn between(before: Files, after: Files) -> List<Change> {
  var found = List<Change>()
  for path, was in before {
    match after.get(path) {
      none => found.push(Change { path, difference: :removed(was) })
      some(now) => if was.content != now.content {
        found.push(Change { path, difference: :altered(was, now) })
      }
    }
  }

  for path, now in after {
    if not before.has(path) { found.push(Change { path, difference: :added(now) }) }
  }

  found.sort_by(change => change.path[..])
  found
}
