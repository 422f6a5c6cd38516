import ./samples { layer }

type Letter = a | b | c

fn has_in_order(path: Str, letters: Str) -> Bool {
  var found = 0
  for byte in path.bytes {
    if letters.get(found) == byte { found += 1 }
  }

  found == letters.size
}

test "a search lists each changed path that has the letters, once" (letters: List<Letter>) {
  // There are enough paths for the search to use its code for long lists.
  paths = List.filled_by(300, n => {
    "/" + n.to_radix(3).replace("0", "a").replace("1", "b").replace("2", "c")
  })

  var app = App.new(Image { name: "v1", layers: [] }, Image { name: "v2", layers: [layer(paths)] })
  query = letters.first_items(5).map(letter => letter.name).join("")
  app.search(query)

  listed = List.filled_by(app.row_count(), row => app.change_at(row).path)
  expect listed.sorted() == paths.filter(path => has_in_order(path, query)).sorted()
}

test "a long list isn't cut short, with or without a search" {
  paths = List.filled_by(5000, n => "/file{n.zero_pad(4)}")
  var app = App.new(Image { name: "v1", layers: [] }, Image { name: "v2", layers: [layer(paths)] })
  expect app.row_count() == 5000
  for query in ["file", " ", ""] {
    app.search(query)
    expect List.filled_by(app.row_count(), row => app.change_at(row).path) == paths
  }
}
