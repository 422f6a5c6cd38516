// Reads the list and the details back from the screen.
import extra/term_ui as ui
import extra/tui { Style }

// Returns each row of the list that starts on the screen, as in "added /etc/motd". A path that
// wraps has as many of its lines as can be seen, with newlines between them.
pub fn rows(frame: tui.Frame) -> List<Text> {
  var found = List<Text>()
  for framed in frame.text().lines()[5..frame.rows - 2] {
    line = framed.replace("│", "").replace("┃", "")
    (word, rest) = line.cut(' ')
    path_line = (rest else "").trim()
    if word is "added" | "removed" | "altered" {
      found.push("{word} {path_line}")
    } else if edit found.last() is some(row) and not path_line.is_empty() {
      row.add("\n{path_line}")
    }
  }

  found
}

// Returns the row that the cursor is on, with single spaces.
pub fn cursor_row(frame: tui.Frame) -> Text { ui.highlighted_text(frame).words().list().join(" ") }

// Returns the lines of the path in the list's first row.
pub fn path_in_list(frame: tui.Frame) -> List<Text> {
  (_, some(path)) = rows(frame)[0].cut(' ') else panic("the row has no path")
  path.split('\n').map(line => Text(line))
}

// Returns the lines of the path in the details, which alone is bold.
pub fn path_in_details(frame: tui.Frame) -> List<Text> {
  frame.runs()
    .map(
      runs => runs.filter(run => run.style == Style { bold: true }).map(run => run.text).join("")
    )
    .map(line => Text(line.trim()))
    .filter(line => not line.is_empty())
}

// Returns the dialog's lines, without the rows that show beside it.
pub fn inside_dialog(frame: tui.Frame) -> List<Text> {
  var inside = List<Text>()
  for line in frame.text().lines() {
    if line.split_text("│").list() is [_, _, middle, _, _] { inside.push(middle) }
  }

  inside
}

// Returns what's inside the dialog, with single spaces.
pub fn details_text(frame: tui.Frame) -> Text {
  inside_dialog(frame).join(" ").words().list().join(" ")
}
