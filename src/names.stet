// Shows a name where there's only one row for it.
import unicode
import extra/term_ui as ui
import extra/tui

// Unlike `ui.label`, this keeps the end of a name, which says which half of a split it is.
pub fn label(name: Str) {
  ui.with_size(height: :fixed(1), (columns, _) => ui.label(shortened(name, columns)))
}

// A name that doesn't fit loses its middle.
fn shortened(name: Str, columns: Size) -> Text {
  // A tab's width would depend on what's cut from in front of it.
  line = name.replace("\t", " ")
  if tui.display_width(line) <= columns { return line }
  var end_at = line.size, end_width = 0
  while end_at > 0 {
    previous = unicode.grapheme_start(line, end_at - 1)
    width = end_width + tui.display_width(line[previous..end_at])
    if width > columns / 2 { break }
    (end_at, end_width) = (previous, width)
  }

  tui.truncate(line, columns - end_width) + line[end_at..]
}

test shortened {
  "Reno-Fernley (2)", 16 => "Reno-Fernley (2)"
  "Reno-Fernley (2)", 15 => "Reno-Fe…ley (2)"
  "Reno-Fernley (2)", 8  => "Ren… (2)"
  "Reno", 2              => "…o"
  "Reno", 1              => "…"
  "Reno", 0              => ""
  "国道一号線", 7        => "国道…線"
  "a\tbcdefg\th", 7      => "a b…g h"
}

test "a name is never wider than its room" (name: Text, columns: u8) {
  expect tui.display_width(shortened(name, columns)) <= columns
}
