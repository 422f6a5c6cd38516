// The browser's state. This module knows nothing about the screen.
import ./changes { Change }
import ./layers { Layer, flatten }

pub data Image { name: Text, layers: List<Layer> }

// The state is copied for each key, so its large parts are Frozen.
pub type App {
  pub readonly before: Frozen<Image>,
  pub readonly after: Frozen<Image>,
  pub readonly changes: Frozen<List<Change>>,
  // The row that the cursor is on, or 0 if there are no rows.
  pub selected: Size = 0,
}

pub fn App.new(take before: Image, take after: Image) -> App {
  found = changes.between(flatten(before.layers), flatten(after.layers))
  App { before: Frozen.of(before), after: Frozen.of(after), changes: Frozen.of(found) }
}

pub fn App.row_count(self) -> Size { @changes.size }

pub fn App.change_at(self, row: Size) -> read Change { @changes[row] }
