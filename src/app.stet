// The browser's state. This module knows nothing about the screen.
import extra/fuzzy
import ./changes { Change }
import ./layers { Layer, Version, flatten }

pub data Image { name: Text, layers: List<Layer> }

// Names the layer that supplies one of this image's files. The lowest is layer 1.
pub fn Image.supplier(self, version: Version) -> Text {
  "layer {version.layer + 1} of {@layers.size}: {@layers[version.layer].name}"
}

// The state is copied for each key, so its large parts are Frozen.
pub type App {
  pub readonly before: Frozen<Image>,
  pub readonly after: Frozen<Image>,
  pub readonly changes: Frozen<List<Change>>,
  // The changes' paths, in the form that the search takes.
  paths: Frozen<List<Text>>,
  pub readonly query: Text = "",
  // For each row, the position of its change.
  rows: Frozen<List<Size>>,
  // The row that the cursor is on, or 0 if there are no rows.
  pub selected: Size = 0,
  // The change whose details are showing.
  pub readonly opened: Change? = none,
  // Why the open change couldn't be shown in the pager, or empty.
  pub notice: Text = "",
}

pub fn App.new(take before: Image, take after: Image) -> App {
  found = changes.between(flatten(before.layers), flatten(after.layers))
  paths = found.map(change => change.path)
  App {
    before: Frozen.of(before),
    after: Frozen.of(after),
    changes: Frozen.of(found),
    rows: Frozen.of(best_matches(paths, "")),
    paths: Frozen.of(paths),
  }
}

pub fn App.row_count(self) -> Size { @rows.size }

pub fn App.change_at(self, row: Size) -> read Change { @changes[@rows[row]] }

// Narrows the rows to the paths that match, and puts the cursor on the best of them.
pub fn App.search(edit self, query: Str) {
  @query = query
  @rows = Frozen.of(best_matches(@paths, query))
  @selected = 0
}

pub fn App.open_selected(edit self) {
  if @row_count() > 0 { @opened = @change_at(@selected) }
}

pub fn App.close(edit self) {
  @opened = none
  @notice.clear()
}

fn best_matches(paths: [Text], query: Str) -> List<Size> {
  fuzzy.query(query).best_match_indexes(paths, paths.size)
}
