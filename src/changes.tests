import ./samples { Place, Step, build, content }

fn version(size: Int, fill: u8 = 0, layer: Size = 0) -> Version {
  Version { layer, content: content(size, fill) }
}

test "paths are added, removed or altered, and come in order" {
  before: Files = Map.of_pairs([("/d", version(1)), ("/c", version(1)), ("/b", version(1))])
  after: Files = Map.of_pairs([("/d", version(2)), ("/c", version(1, fill: 9)), ("/a", version(1))])
  expect between(before, after) == [
    Change { path: "/a", difference: :added(version(1)) },
    Change { path: "/b", difference: :removed(version(1)) },
    Change { path: "/c", difference: :altered(version(1), version(1, fill: 9)) },
    Change { path: "/d", difference: :altered(version(1), version(2)) },
  ]
}

test "a file that only moved to another layer isn't listed" {
  before: Files = Map.of_pairs([("/a", version(1))])
  after: Files = Map.of_pairs([("/a", version(1, layer: 3))])
  expect between(before, after).is_empty()
}

test "a path is listed once if it differs, and never otherwise" (
  first: List<Step>,
  more: List<Step>,
) {
  before = layers.flatten(build(first))
  after = layers.flatten(build(first + more))
  differing = Place.all
    .map(place => Text(place.path))
    .filter(path => before.get(path)?.content != after.get(path)?.content)
  expect between(before, after).map(change => change.path) == differing.sorted()
}
