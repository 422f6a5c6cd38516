// The browser's state. This module knows nothing about the screen.
import extra/fuzzy
import ./changes { Change }
import ./layers { Layer, Version, flatten }

pub data Image { name: Text, layers: List<Layer> }

// Names the layer that supplies one of this image's files. The lowest is layer 1.
pub fn Image.supplier(self, version: Version) -> Text {
  "layer {version.layer + 1} of {@layers.size}: {@layers[version.layer].name}"
}

// What the pager can show.
pub type Page = both_versions | opened_changes | listed_changes

// The state is copied for each key, so its large parts are Frozen.
pub type App {
  pub readonly before: Frozen<Image>,
  pub readonly after: Frozen<Image>,
  pub readonly changes: Frozen<List<Change>>,
  // The changes' paths, in the form that the search takes.
  paths: Frozen<List<Text>>,
  pub readonly query: Text = "",
  // For each row, the position of its change.
  rows: Frozen<List<Size>>,
  // The row that the cursor is on, or 0 if there are no rows.
  pub selected: Size = 0,
  // The change whose details are showing.
  pub readonly opened: Change? = none,
  // What the pager was last asked for.
  pub requested: Page = :both_versions,
  // Why the open change, or else the list's changes, couldn't be shown in the pager, or empty.
  pub notice: Text = "",
  // Whether Ctrl-C was pressed at the wait after the pager, where the view doesn't get the keys.
  pub is_interrupted: Bool = false,
}
  // The changes are those between these two images, and the rows are never out of date.
  claim @changes.value == changes.between(flatten(@before.layers), flatten(@after.layers))
  claim @paths.size == @changes.size and every at, path in @paths { path == @changes[at].path }
  claim @rows.value == best_matches(@paths, @query)
  claim if @query.is_empty() { is_every_position(@rows, @changes.size) }
  // The details are about one of those changes.
  claim if @opened is some(change) { @changes.has(change) }

spec fn is_every_position(rows: [Size], count: Int) -> Bool {
  rows.size == count and every row, at in rows { at == row }
}

pub fn App.new(take before: Image, take after: Image) -> App {
  claim identical(result.before.value, before) and identical(result.after.value, after)
  claim result.query.is_empty()

  found = changes.between(flatten(before.layers), flatten(after.layers))
  paths = found.map(change => change.path)
  App {
    before: Frozen.of(before),
    after: Frozen.of(after),
    changes: Frozen.of(found),
    rows: Frozen.of(best_matches(paths, "")),
    paths: Frozen.of(paths),
  }
}

pub fn App.row_count(self) -> Size { @rows.size }

pub fn App.change_at(self, row: Size) -> read Change { @changes[@rows[row]] }

// With no search, each changed path has just one row, which has the two images' versions of it, and
// no other path has any.
pub proof fn rows_are_the_changed_paths(app: App, path: Text) {
  require app.query.is_empty()
  require flatten(app.before.layers) returns _, flatten(app.after.layers) returns _

  spec before = flatten(app.before.layers)
  spec after = flatten(app.after.layers)
  claim every row in 0..app.row_count() {
    change = app.change_at(row)
    change.before() == before.get(change.path)
      and change.after() == after.get(change.path)
      and changes.differs(before, after, change.path)
  }

  claim if changes.differs(before, after, path) {
    any row in 0..app.row_count() { app.change_at(row).path == path }
  }

  claim every row in 0..app.row_count() {
    every above in 0..row { app.change_at(above).path != app.change_at(row).path }
  }

  // The rows are in byte order.
  claim every row in 1..app.row_count() { app.change_at(row - 1).path < app.change_at(row).path }
}

// Narrows the rows to the paths that match, and puts the cursor on the best of them.
pub fn App.search(edit self, query: Str) {
  claim @query == query

  @query = query
  @rows = Frozen.of(best_matches(@paths, query))
  @selected = 0
  @notice.clear()
}

pub fn App.open_selected(edit self) {
  claim if @row_count() > 0 { @opened == @change_at(@selected) }

  if @row_count() > 0 { @opened = @change_at(@selected) }
  @notice.clear()
}

pub fn App.close(edit self) {
  @opened = none
  @notice.clear()
}

fn best_matches(paths: [Text], query: Str) -> List<Size> {
  claim if query.is_empty() { is_every_position(result, paths.size) }

  // The search is given every path, and may return them all.
  claim before fuzzy.Query.best_match_indexes(_, names, max_results) {
    names == paths and max_results >= paths.size
  }

  // The search would return the same, but it has no claim that says so.
  if query.is_empty() { return List.filled_by(paths.size, at => at) }
  fuzzy.query(query).best_match_indexes(paths, paths.size)
}
