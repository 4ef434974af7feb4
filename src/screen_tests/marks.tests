// Steps through the permits that are flagged or over a limit, and checks where that leads.
import /src/app { Mark }
import /src/details
import /src/network { Network }
import ./clerks { Clerk, clerk_with }

// Presses each key, and returns the number of each permit that's then selected.
pub fn tour(edit clerk: Clerk, keys: Str) -> List<Text> {
  keys.char_list().map(key => {
    _ = clerk.press("{key}")
    Text(clerk.selection().cut(' ').0)
  })
}

// Returns where each permit that has the mark is in the file. One is over a limit if its details
// begin with the warning.
pub fn marked_positions(roads: Network, mark: Mark) -> List<Int> {
  List.filled_by(roads.permits.size(), at => Int(at)).filter(at => match mark {
    :flagged => roads.permits.values[at].is_flagged()
    :over_limit =>
      details.of(roads, :permit(roads.permits.id_at(at)))[0].text.starts_with("Over the limit")
  })
}

// Where the clerk is when a tour begins.
pub table Start | keys: Str {
  another_tab   | ""
  second_row    | "3\x1b[B"
  after_find    | "3/P-3\r"
  no_match      | "3/zzz\r"
}

// The key goes to each permit that has the mark, and then back to the first. If there are none, it
// does nothing.
pub fn expect_once_round(roads: Network, start: Start, key: Str, mark: Mark) {
  wanted = marked_positions(roads, mark)
  reason = if mark is :flagged { "Flagged: " } else { "Over the limit" }
  var clerk = clerk_with(roads), visited = List<Int>()
  _ = clerk.press(start.keys)
  for _ in wanted {
    expect clerk.press(key).contains(reason)
    visited.push(clerk.selected_permit())
  }

  expect visited.sorted() == wanted
  selected = clerk.app.selected()
  _ = clerk.press(key)
  expect if wanted.is_empty() {
    clerk.app.selected() == selected
  } else {
    clerk.selected_permit() == visited[0]
  }
}

// Checks the top line, and the selected row, against the permits' details.
pub fn expect_over_limit_shown(edit clerk: Clerk) {
  warned = marked_positions(clerk.app.store.roads, :over_limit)
  if warned.is_empty() {
    expect not clerk.top_line().contains("over limit")
  } else {
    expect clerk.top_line().contains(" {warned.size} over limit")
  }

  if clerk.app.selected() is some(:permit(_)) {
    expect clerk.selection().contains("OVER") == warned.has(clerk.selected_permit())
  }
}
