// Marking, counting and going to the permits that are over a limit.
import random
import /src/drawn { drawn_network }
import /src/measures { Name }
import /src/network { Split }
import /src/samples { one_road, sample_json, segment_named }
import ./clerks { Clerk, change_at_random, clerk_with, disk_with_sample }
import ./keys { down, erase, escape, limit_weight, start_split }
import ./marks { Start, expect_once_round, expect_over_limit_shown, tour }
import ./screens { message_on, proposal_on, top_of_details }

with Fs, Disk, FileInfo, FileControl = disk_with_sample()

test "the top line counts the permits over a limit on every tab, and only their rows say so" {
  var clerk = Clerk.new()
  _ = clerk.press(each("1", "2", "3"))
  expect clerk.top_line().trim().ends_with(" 1 over limit  Nothing to review")
  expect clerk.press("3").count("OVER") == 1 and clerk.selection().ends_with("OVER")
}

test "the top line has room for both counts, with 20,000 permits" {
  var roads = one_road(bridges: ["Creek"], permits: List.filled(20_000, Name("P")), weight: 2)
  segment = segment_named(roads, "Road")
  _ = roads.split(segment, Split { milepost: 5, junction: "C", earlier_name: "W", later_name: "E" })
  var clerk = clerk_with(roads)
  expect clerk.top_line().trim()
    == "1 Segments   2 Bridges   3 Permits 20,000 over limit  20,000 permits to review"
}

test "in a drawn network, the marks and the count follow a change, its undo and a conflict" (
  seed: u64,
) {
  var clerk = clerk_with(drawn_network(seed)), rng = random.new(seed)
  _ = clerk.go_to(:bridges, u8(rng.below(256))) else return
  for step, keys in ["e\t\t\t{erase}1\r", "u", "dy", "u{escape}"] {
    if step == 3 { change_at_random(edit rng) }
    _ = clerk.press("2{keys}3\x1b[H")
    for _ in clerk.app.store.roads.permits.values {
      expect_over_limit_shown(edit clerk)
      _ = clerk.press(down)
    }
  }
}

test "o goes to a permit that's over a limit, which n, p and c ignore" {
  var clerk = Clerk.new()
  _ = clerk.press("np")
  expect clerk.app.tab is :segments
  expect tour(edit clerk, "oo") == ["P-1001", "P-1001"]
  _ = clerk.press("c")
  expect clerk.selection().ends_with("OVER") and Fs.files["roads.json"] == sample_json
}

test "o goes once round just the permits over a limit in a drawn network" (
  seed: u64,
  start: Start,
) {
  expect_once_round(drawn_network(seed), start, "o", :over_limit)
}

test "lowering a bridge says how many permits are over it, and lists those first" {
  var clerk = Clerk.new()
  expect clerk.press("2/vista\re\t\t\t\t{erase}15'0\"\r")
    .contains("Changed Vista Overpass. 1 permit is over its limit.")
  expect clerk.details()[1..] == [
    "3 permits",
    "  TOO TALL  P-1004 Modular home",
    "  P-1001 Transformer",
    "  P-1002 Turbine blade",
  ]

  expect clerk.top_line().contains(" 2 over limit  Nothing to review")
  expect tour(edit clerk, "ooo") == ["P-1001", "P-1004", "P-1001"]
  expect not clerk.press("u").contains("over its limit")
    and clerk.top_line().contains(" 1 over limit")
}

test "a new bridge stops one permit by its weight and another by its height" {
  var clerk = Clerk.new()
  screen = clerk.press("/schurz\r2aCanal{down}{down}5{down}100,000{down}15'6\"\r")
  expect message_on(screen) == "Added Canal. 2 permits are over its limit."
  expect clerk.details() == [
    "US-95 Fallon-Schurz, milepost 5",
    "2 permits",
    "  TOO HEAVY  P-1003 Excavator",
    "  TOO TALL  P-1004 Modular home",
  ]

  expect clerk.top_line().contains(" 3 over limit")
}

test "a bridge's message has the count as it now is, after an addition or an undo" {
  var clerk = Clerk.new()
  expect clerk.press("2aCanal\tschurz\t5\t9\t9'\r")
    .contains("Added Canal. 2 permits are over its limit.")
  expect not clerk.press("u").contains("over its limit")
  expect not clerk.press(limit_weight("truckee", 138_000)).contains("over its limit")
  expect clerk.press("u").contains("Undone: Changed Truckee River. 1 permit is over its limit.")
  expect not clerk.press("dy").contains("over its limit")
}

test "a permit can be both over a limit and flagged, and neither cure touches the other" {
  var clerk = Clerk.new()
  expect clerk.press("{start_split}32\r{limit_weight("truckee", 90_000)}")
    .contains("2 permits are over its limit")
  _ = clerk.press("oo")
  expect clerk.selection() == "P-1002 Turbine blade Lovelock Reno OVER FLAGGED"
  expect proposal_on(clerk.press("r")) == [
    "183.919 miles, was 93",
    "1. I-80 Fernley-Lovelock",
    "2. US-50A Fernley-Fallon",
    "3. US-50 Carson-Fallon",
    "4. I-580 Carson-Reno",
  ]

  expect top_of_details(clerk.press("y"), 1)
    == "Flagged: I-80 Reno-Fernley was split at milepost 32"
  expect clerk.top_line().contains(" 1 over limit  3 permits to review")
  _ = clerk.press("oc")
  expect clerk.selection() == "P-1001 Transformer Carson City Lovelock OVER"
}
