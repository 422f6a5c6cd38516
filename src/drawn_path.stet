// How a path is drawn on the screen, in the list and the details alike.
import unicode
import extra/tui { Run, Style }
import ./legible

const matched_style = Style { color: :cyan, bold: true, underline: true }

// A long path wraps, since files in one deep directory differ only at the end. That changes how its
// spaces are written.
pub type DrawnPath { path: Str, columns: Size, wraps: Bool }

pub fn DrawnPath.new(path: Str, columns: Size) -> DrawnPath {
  DrawnPath { path, columns, wraps: tui.display_width(legible.path(path)) > columns }
}

pub fn DrawnPath.text(self) -> Text { legible.path(@path, wraps: @wraps) }

// How many lines it takes.
pub fn DrawnPath.height(self) -> Size { tui.wrap([Run { text: @text() }], @columns).size }

// Splits the text into runs, so that the letters at these byte offsets of the path stand out, with
// their accents.
pub fn DrawnPath.highlighted(self, offsets: [Size]) -> List<Run> {
  var runs = List<Run>(), start = 0
  for letter in unicode.graphemes(@path) {
    end = start + letter.size
    style = if offsets.any(offset => start <= offset < end) { matched_style } else { Style {} }
    runs.push(Run { text: legible.part_of_path(@path, start, end, @wraps), style })
    start = end
  }

  runs
}
