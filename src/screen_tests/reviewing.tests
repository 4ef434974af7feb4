// Stepping through the flagged permits, and clearing their flags.
import /src/drawn { drawn_network }
import /src/samples { flagged }
import ./clerks { Clerk, clerk_with, disk_with_sample, saved }
import ./keys { start_split }
import ./marks { Start, expect_once_round, marked_positions, tour }
import ./screens { details_on }

with Fs, Disk, FileInfo, FileControl = disk_with_sample()

test "n and p step through just the flagged permits, and wrap around" {
  var clerk = Clerk.new()
  expect clerk.press("{start_split}32\r").contains("3 permits to review")
  expect tour(edit clerk, "nnnnpp") == ["P-1001", "P-1002", "P-1004", "P-1001", "P-1004", "P-1002"]
  expect clerk.press("1p").contains("Flagged: I-80 Reno-Fernley was split at milepost 32")
  expect clerk.selection().starts_with("P-1004")
}

test "n or p goes once round every flagged permit of a drawn network" (
  seed: u64,
  start: Start,
  is_forward: Bool,
) {
  expect_once_round(drawn_network(seed), start, if is_forward { "n" } else { "p" }, :flagged)
}

test "c clears only the selected permit, however often it's pressed" {
  var clerk = Clerk.new()
  expect clerk.press("{start_split}32\rnnccc").contains("Cleared the flag on P-1002")
  expect flagged(saved()) == ["P-1001", "P-1004"]
  expect clerk.press("ncncn").contains("Nothing to review") and flagged(saved()).is_empty()
}

test "one c clears both of a permit's flags, and one u brings them back in their order" {
  flags: List<Text> = [
    "Flagged: I-80 Reno-Fernley was split at milepost 32",
    "Flagged: US-95 Fallon-Schurz was split at milepost 5",
  ]

  var clerk = Clerk.new()
  expect clerk.press("{start_split}32\r/schurz\rs5\r").contains("4 permits to review")
  expect details_on(clerk.press("p"))[..2] == flags and clerk.selection().starts_with("P-1004")
  screen = clerk.press("c")
  expect screen.contains("3 permits to review") and not screen.contains("Flagged:")
  expect details_on(clerk.press("u"))[..2] == flags
}

test "a review of a drawn network clears one flagged permit at a time, until none is left" (
  seed: u64,
) {
  roads = drawn_network(seed)
  var clerk = clerk_with(roads), left = marked_positions(roads, :flagged)
  while not left.is_empty() {
    _ = clerk.press("n")
    shown = clerk.selected_permit()
    _ = left.remove(left.find(shown) else panic("n went to a permit that isn't flagged"))
    _ = clerk.press("c")
    expect marked_positions(saved(), :flagged) == left and clerk.selected_permit() == shown
  }

  expect clerk.press("").contains("Nothing to review")
}
