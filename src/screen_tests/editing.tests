// Adding, editing and deleting a record.
import /src/drawn { contents, drawn_network }
import /src/listing { Tab }
import /src/samples { one_road }
import ./clerks { Clerk, clerk_with, disk_with_sample, saved, saved_route }
import ./keys { back_tab, erase, escape, find_truckee, start_split }

with Fs, Disk, FileInfo, FileControl = disk_with_sample()

test "a adds a segment, and e changes it" {
  var clerk = Clerk.new()
  expect clerk.press("aSR-439\r").contains("Type the junction where it starts.")
  expect clerk.press("\tPatrick\tSilver Springs\t0\t18.5\r").contains("Added SR-439.")
  expect clerk.selection() == "SR-439 Patrick Silver Springs 0 to 18.5"
  _ = clerk.press("e{erase}USA Pkwy\t{erase}Clark\r")
  expect clerk.selection() == "USA Pkwy Clark Silver Springs 0 to 18.5"
  expect saved().segments.by_id.size() == 7
}

test "a bridge is added to the segment that's found, if its milepost is on it" {
  var clerk = Clerk.new()
  expect clerk.press("2aCanal\tzzz\t50\t90000\t15'\r").contains("Choose a segment.")
  expect clerk.press("\t\t{erase}schurz\r").contains("The milepost has to be from 0 to 39.")
  _ = clerk.press("\t{erase}39\r")
  expect clerk.selection() == `Canal US-95 Fallon-Schurz 39 90,000 lb 15'0"`
}

test "a permit's route is built from the segments that lead on from each junction" {
  var clerk = Clerk.new()
  screen = clerk.press("3aP-1005 Crane\t90000\t14'\tSchurz\t\r")
  expect screen.contains("1. US-95 Fallon-Schurz") and screen.contains("> US-50 Carson-Fallon")
  expect not screen.contains("I-80")
  expect clerk.press("fernley\r\t\r").contains("Added P-1005 Crane.")
  expect clerk.selection() == "P-1005 Crane Schurz Fernley"
  expect saved().permits.values[4].route.map(leg => leg.is_reversed) == [true, true]
}

test "a permit's edited route has to end where it's going, and the permit stays flagged" {
  var clerk = Clerk.new()
  _ = clerk.press("{start_split}32\rn")
  expect clerk.press("e{"\x18".repeat(4)}\r").contains("A route needs at least one segment.")
  expect clerk.press("\t\t\t\tus-50\r50a\r\t\r")
    .contains("The route ends at Fernley, not at Lovelock.")
  _ = clerk.press("{back_tab}lovel\r\t\r")
  expect saved_route(0) == ["US-50 Carson-Fallon", "US-50A Fernley-Fallon", "I-80 Fernley-Lovelock"]
  expect clerk.selection() == "P-1001 Transformer Carson City Lovelock OVER FLAGGED"
}

test "a form says how to type a weight or a height" {
  var clerk = Clerk.new()
  expect clerk.press("3aP\t40 tons\t14\r").contains("Type the weight in pounds")
  expect clerk.press("{back_tab}{erase}80000\r").contains("Type the height in feet and inches")
}

test "e and Enter change nothing, even in names that a clerk couldn't type" {
  name = each("a\tb", "a\nb ", "\x1b[2J", "a\u{a0}")
  roads = one_road(name, from: name, permits: [name])
  var clerk = clerk_with(roads)
  expect clerk.press("{each("1", "3")}e\r").contains("Changed")
    and contents(saved()) == contents(roads)
}

// Keys that leave an input saying what it said before.
table Slip | keys: Str {
  erased   | "x\x7f"
  retyped  | "1\x7fRo\x7f\x7f"
  space    | " "
}

test "a slip that's taken back, in any field or in a search, changes nothing" (
  seed: u64,
  tab: Tab,
  row: u8,
  field: u8,
  slip: Slip,
) {
  roads = drawn_network(seed)
  var clerk = clerk_with(roads)
  record = clerk.go_to(tab, row) else return
  tabs = field % 6
  expect clerk.press("e{"\t".repeat(tabs)}{slip.keys}{back_tab.repeat(tabs)}\r").contains("Changed")
  expect contents(saved()) == contents(roads)
  _ = clerk.press("/{slip.keys}\r")
  expect clerk.app.selected() == record
}

test "a segment can be deleted only once nothing is on it" {
  var clerk = Clerk.new()
  expect clerk.press("/lovel\rdy").contains("That would strand Humboldt River, at milepost 104.2.")
  _ = clerk.press(escape)
  expect clerk.press("/50a\rdy").contains("That would break the route of P-1004 Modular home.")
  _ = clerk.press(escape)
  expect clerk.press("3/modular\rdy").contains("Deleted P-1004 Modular home.")
  expect clerk.selection().starts_with("P-1003")
  expect clerk.press("1dy").contains("Deleted US-50A Fernley-Fallon.")
  expect saved().segments.by_id.size() == 5 and saved().permits.size() == 3
}

test "only y deletes, and u brings the record back" {
  var clerk = Clerk.new()
  _ = clerk.press("2dd\rn{escape}")
  expect saved().bridges.size() == 7
  expect clerk.press("dy").contains("Deleted Galena Creek.") and saved().bridges.size() == 6
  _ = clerk.press("u")
  expect clerk.selection().starts_with("Galena Creek") and saved().bridges.size() == 7
}

test "after a deletion, the most alike of the same name is selected, and not just the next row" {
  var clerk = Clerk.new()
  for milepost in ["15", "43.25"] {
    _ = clerk.press("2aTruckee River\treno-fern\t{milepost}\t90000\t15'\r")
  }

  expect clerk.press("{find_truckee}dy").contains("Deleted Truckee River.")
  expect clerk.selection() == `Truckee River I-80 Reno-Fernley 43.25 90,000 lb 15'0"`
}
