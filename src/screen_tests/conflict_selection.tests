// What's shown and selected after another clerk has saved first.
import random
import /src/drawn { contents, contents_of, drawn_network }
import /src/listing { Record, Tab }
import /src/network { Bridge, Network, Segment }
import /src/samples { flagged }
import ./clerks {
  Clerk, another_clerk_saves, change_at_random, clerk_with, disk_with_sample, saved, write_roads,
}
import ./keys { down, escape, find_truckee, start_split }
import ./screens { conflict }

with Fs, Disk, FileInfo, FileControl = disk_with_sample()

test "after another clerk's change, this one sees it, and keeps their place" {
  var clerk = Clerk.new()
  _ = clerk.submit_after("/schurz\rs5", "{start_split}32\r")
  _ = clerk.press(escape)  // The form is kept, so it takes a second Esc to cancel that.
  expect clerk.press(escape).contains("Reno-Fernley (2)")
  expect clerk.selection().starts_with("US-95 Fallon-Schurz Fallon")
  expect clerk.press("s5\r").contains("2 permits flagged")
  expect saved().segments.by_id.size() == 8
}

test "c doesn't clear a flag that another clerk has added meanwhile" {
  var clerk = Clerk.new()
  _ = clerk.submit_after("{start_split}32\rp", "/schurz\rs5\r", submit: "ccc")
  expect clerk.press(escape).contains("Flagged: US-95 Fallon-Schurz was split at milepost 5")
  expect flagged(saved()).has("P-1004")
}

fn add_second_truckee_river() {
  var clerk = Clerk.new()
  expect clerk.press("2aTruckee River\tus-50a\t3\t90000\t15'\r").contains("Added Truckee River.")
}

test "a clerk is told that someone else has deleted the bridge that they were deleting" {
  add_second_truckee_river()
  var clerk = Clerk.new()
  screen = clerk.submit_after("{find_truckee}d", "{find_truckee}dy", submit: "y")
  expect screen.contains("Truckee River was changed or deleted.")
  expect saved().bridges.size() == 7
  _ = clerk.press(escape)
  expect clerk.press("d").contains("On US-50A Fernley-Fallon, milepost 3 ")
}

test "a clerk isn't told that their bridge is gone if someone else deleted another" {
  add_second_truckee_river()
  var clerk = Clerk.new()
  screen = clerk.submit_after("{find_truckee}d", "2/walker\rdy", submit: "y")
  expect not screen.contains("was changed or deleted")
}

test "a deletion that's tried again after a conflict takes the same bridge, and not its namesake" {
  another_clerk_saves("2aTruckee River\treno-fern\t15\t90000\t15'\r")
  var clerk = Clerk.new()
  _ = clerk.press("2/truckee{down}\r")
  expect clerk.selection().starts_with("Truckee River I-80 Reno-Fernley 15")
  _ = clerk.submit_after("d", "2/walker\rdy", submit: "y")
  _ = clerk.press(escape)
  _ = clerk.press("dy")
  left = saved().bridges.values.filter(bridge => bridge.name == "Truckee River")
  expect left.map(bridge => bridge.milepost.units) == [43_250]
}

fn Clerk.selected_contents(self) -> Text? { contents_of(@app.store.roads, try @app.selected()) }

// Another clerk adds a road, and deletes some of the bridges and permits, but not `kept`.
fn delete_others(take roads: Network, kept: Record, edit rng: random.Rng) {
  _ = roads.add_segment("Their road", Segment { from: "A", to: "B", start: 0, end: 1 })
  for id in roads.bridges.ids() {
    if kept != :bridge(id) and rng.below(3) == 0 { roads.remove_bridge(id) }
  }

  for id in roads.permits.ids() {
    if kept != :permit(id) and rng.below(3) == 0 { roads.remove_permit(id) }
  }

  write_roads(roads)
}

test "after a conflict the same record is selected, whichever others were deleted" (seed: u64) {
  var roads = drawn_network(seed), rng = random.new(seed)
  for id in roads.bridges.ids() {
    roads.update_bridge(id, Bridge { ..roads.bridges.at(id), name: "Creek" })
  }

  for tab in Tab.all {
    var clerk = clerk_with(roads)
    record = clerk.go_to(tab, u8(rng.below(256))) else continue
    wanted = clerk.selected_contents()
    delete_others(saved(), record, edit rng)
    expect clerk.press("e\r").contains(conflict)
    expect clerk.selected_contents() == wanted
  }
}

test "after a conflict, either the very same record is selected or the clerk is warned" (
  seed: u64,
) {
  var rng = random.new(seed)
  for tab in Tab.all {
    var clerk = clerk_with(drawn_network(seed))
    record = clerk.go_to(tab, u8(rng.below(256))) else continue
    name = record.name_in(clerk.app.store.roads)
    wanted = clerk.selected_contents() else panic("a record is selected")
    change_at_random(edit rng)
    screen = clerk.press("e\r")
    expect screen.contains(conflict)
    if contents(saved()).has(wanted) {
      expect clerk.selected_contents() == wanted and not screen.contains("changed or deleted")
    } else {
      expect screen.contains("{name} was changed or deleted.")
    }
  }
}
