import ./samples { Step, build, layer, unpack }

// Returns each present path with the position of its layer, as in "/a@0".
fn present(layers: [Layer]) -> Text {
  flatten(layers).map((path, version) => "{path}@{version.layer}").sorted().join(" ")
}

test "the highest layer that has a path supplies it" {
  expect present([layer(["/a", "/b"]), layer(["/a"]), layer()]) == "/a@1 /b@0"
  expect present([]) == ""
}

test "a deletion removes a path and all beneath it, but not a longer name" {
  base = layer(["/a/x", "/a/y/z", "/ab", "/b"])
  expect present([base, layer(deletions: ["/a", "/b", "/missing"])]) == "/ab@0"
}

test "a deleted path can come back in the same layer or a higher one" {
  base = layer(["/a/x", "/a/y"])
  expect present([base, layer(["/a/x"], deletions: ["/a"])]) == "/a/x@1"
  expect present([base, layer(deletions: ["/a"]), layer(["/a/y"])]) == "/a/y@2"
}

test "an opaque directory hides every lower layer, and keeps its own files" {
  lower = [layer(["/a/x", "/ab"]), layer(["/a/y/z"])]
  expect present(lower + [layer(["/a/own"], opaque: ["/a"])]) == "/a/own@2 /ab@0"
  expect present(lower + [layer(["/own"], opaque: [""])]) == "/own@2"
}

test "a file and a directory replace each other" {
  expect present([layer(["/a/x"]), layer(["/a"])]) == "/a@1"
  expect present([layer(["/a"]), layer(["/a/x"])]) == "/a/x@1"
  expect present([layer(["/a"]), layer(opaque: ["/a"])]) == ""
  expect present([layer(["/a"]), layer(["/a/x"]), layer(deletions: ["/a/x"])]) == ""
}

test "flattening agrees with unpacking" (steps: List<Step>) {
  expect flatten(build(steps)) == unpack(build(steps))
}
