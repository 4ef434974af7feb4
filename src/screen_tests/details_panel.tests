// The lower panel, which has the selected record's details.
import random
import /src/drawn { draw_change, drawn_network }
import /src/network { Permit }
import /src/samples { one_road, sample, segment_named }
import ./clerks { Clerk, another_clerk_saves, clerk_with, disk_with_sample, write_roads }
import ./keys { down, erase, escape, find_truckee, start_split }
import ./screens { top_of_details }

with Fs, Disk, FileInfo, FileControl = disk_with_sample()

test "the lower panel follows the selection" {
  var clerk = Clerk.new()
  expect clerk.press("").contains("MP 18.6  Galena Creek")
  expect clerk.press(down).contains("MP 104.2  Humboldt River")
  expect clerk.press("2").contains("1 permit")
  expect clerk.press("3").contains("TOO HEAVY  MP 43.25  Truckee River")
}

test "a bridge's details and delete question say where it is, and a permit's question does too" {
  var clerk = Clerk.new()
  _ = clerk.press("{start_split}32\r{down}s40\r")
  expect top_of_details(clerk.press(find_truckee), 1) == "I-80 Reno-Fernley (2) (2), milepost 43.25"
  screen = clerk.press("d")
  expect screen.contains("Delete Truckee River?")
  expect screen.contains("On I-80 Reno-Fernley (2) (2), milepost 43.25")

  _ = clerk.press(escape)
  expect clerk.press("3/excav\rd").contains("From Carson City to Schurz")
}

test "a flagged permit's warning is in sight, though its bridge is far down the route" {
  var roads = sample()
  legs = List.filled(29, segment_named(roads, "US-50A Fernley-Fallon"))
    + [segment_named(roads, "US-95 Fallon-Schurz")]
  route = roads.route_along("Fernley", legs)
  _ = roads.add_permit(Permit {
    name: "Long",
    weight: 130_001,
    height: 1,
    from: "Fernley",
    to: "Schurz",
    route,
  })

  var clerk = clerk_with(roads)
  screen = clerk.press("/50a\rs5\rn")
  expect clerk.selection().starts_with("Long") and not screen.contains("TOO HEAVY")
  expect top_of_details(screen, 1) == "Over the limit of 1 bridge"
  expect clerk.press("c").contains("Cleared the flag on Long.")
}

test "a permit's details start at the top, even after another of the same name" {
  var clerk = clerk_with(one_road(permits: ["P", "P"], legs: 20))
  expect clerk.press("s5\rn").contains("Flagged: Road")
  expect not clerk.press("\t{down}{down}").contains("Flagged: Road")
  expect clerk.press("n").contains("Flagged: Road")
}

test "details that have changed start at the top, whoever changed them" (seed: u64, row: u8) {
  var roads = drawn_network(seed), rng = random.new(seed)
  var clerk = clerk_with(roads)
  clerk.session.resize((80, 12))
  _ = clerk.go_to(:permits, row) else return
  for step, keys in ["c", "u", "e\t{erase}7\r", "u", "c", "c"] {
    if step >= 4 {
      for more in 0..5 { draw_change(edit roads, edit rng, 100 + 5 * step + more) }
      write_roads(roads)
    }

    if clerk.session.focused_name() == "permits" { _ = clerk.press("\t") }
    _ = clerk.press(down.repeat(3))
    before = clerk.details()
    _ = clerk.press(keys)
    screen = clerk.press(escape)
    if clerk.details() != before and clerk.details().first() is some(top) {
      expect screen.contains(top.first_bytes(70))
    }
  }
}

test "a flag that another clerk has added is in sight, though the details had been scrolled" {
  var clerk = Clerk.new()
  _ = clerk.press("{start_split}32\rs20\r{down}s25\rn")
  another_clerk_saves("/lovel\rs50\r")
  expect not clerk.press("\t{down.repeat(20)}").contains("Flagged:")
  expect clerk.press("c{escape}").contains("Flagged: I-80 Fernley-Lovelock was split")
}
