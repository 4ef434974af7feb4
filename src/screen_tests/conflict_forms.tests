// Which forms stay open after a conflict, and what they then hold. The junctions that are typed in
// one are in conflict_junctions.tests.
import io
import random
import /src/drawn { contents, contents_of, drawn_network, junctions_of }
import /src/listing { Record, Tab }
import /src/measures { Name }
import /src/network { Segment, Split }
import /src/samples { flagged, route_names, segment_named }
import ./clerks {
  Clerk, another_clerk_saves, change_at_random, clerk_with, cranes, disk_with_sample, save_on_top,
  saved, saved_route,
}
import ./keys {
  down, erase, escape, find_route, find_truckee, limit_weight, start_split, type_crane,
}
import ./screens { conflict, form_on, message_on, missing, no_route_to_lovelock, without }

with Fs, Disk, FileInfo, FileControl = disk_with_sample()

test "a form outlasts someone's change to another road, and then applies to their version" {
  var clerk = Clerk.new()
  typed = form_on(clerk.press(type_crane))
  expect typed.any(line => line.contains("2. US-50A Fernley-Fallon"))

  // An Enter that was typed ahead doesn't submit it again.
  expect clerk.submit_after("", "s10\r", submit: "\r\r\r").contains(without) and cranes().is_empty()
  expect form_on(clerk.press(escape)) == typed and cranes().is_empty()
  expect clerk.press("\r").contains("Added P-1005 Crane.")

  expect saved().segments.find("I-580 Carson-Reno (2)") is not none
  expect flagged(saved()) == ["P-1001"]
  [crane] = cranes() else panic("there isn't just one")
  expect crane.from == "Reno"
    and crane.to == "Fallon"
    and (crane.weight, crane.height) == (90_000, 170)
  expect route_names(saved(), crane.route) == ["I-80 Reno-Fernley", "US-50A Fernley-Fallon"]
}

test "a form closes if a segment on its route was split" {
  var clerk = Clerk.new()
  _ = clerk.submit_after(type_crane, "{start_split}32\r")
  expect form_on(clerk.press(escape)).is_empty() and cranes().is_empty()
}

test "a form stays open if the segment that's only offered as its route's next was split" {
  var clerk = Clerk.new()
  expect clerk.press(type_crane).contains("> US-50 Carson-Fallon")
  _ = clerk.submit_after("", "/carson-fallon\rs5\r")
  expect clerk.press(escape).contains("> US-50 Carson-Fallon (2)")
  expect clerk.press("\r").contains("Added P-1005 Crane.")
}

test "a form closes if someone else has edited its record" {
  var clerk = Clerk.new()
  screen = clerk.submit_after("2/vista\re{erase}Sparks Overpass", limit_weight("vista", 150_000))
  expect screen.contains("Vista Overpass was changed or deleted.")
  expect form_on(clerk.press(escape)).is_empty()
  vista = saved().bridges.values[0]
  expect vista.name == "Vista Overpass" and vista.max_weight == 150_000
}

test "a delete question closes after a conflict, whatever was changed" {
  var clerk = Clerk.new()
  save_on_top("Their road")
  expect clerk.press("2dy").contains(conflict)
  expect form_on(clerk.press(escape)).is_empty() and saved().bridges.size() == 7
}

test "a proposal closes after a conflict, since a bridge may have changed" {
  another_clerk_saves(limit_weight("lahontan", 138_000))
  var clerk = Clerk.new()
  expect clerk.press("or").contains("148.9 miles")
  _ = clerk.submit_after("", limit_weight("lahontan", 100_000), submit: "y")
  expect form_on(clerk.press(escape)).is_empty() and clerk.top_line().contains(" 2 over limit")
  expect saved_route(0) == ["I-580 Carson-Reno", "I-80 Reno-Fernley", "I-80 Fernley-Lovelock"]
  expect clerk.press("r").contains(no_route_to_lovelock)
}

test "a kept form has its search, the segment that was chosen, and the one to go back to" {
  var clerk = Clerk.new()
  _ = clerk.press("2/vista\re\tus-50{down}")
  for name in ["A road", "US-50"] {
    save_on_top(Name(name))
    screen = clerk.press("\r{escape}")
    expect screen.contains("us-50") and screen.contains("> US-50A Fernley-Fallon")
  }

  expect clerk.press(erase).contains("> I-80 Reno-Fernley")
}

test "a search that's erased after a conflict doesn't leave a bridge on a road that nobody chose" {
  var clerk = Clerk.new()
  _ = clerk.press("{find_truckee}e")
  _ = clerk.point_at("I-580 Carson-Reno", :press(:left))
  _ = clerk.submit_after("\tcarson-fallon", "e{erase}Washoe Freeway\r")
  expect clerk.press(escape).contains("> US-50 Carson-Fallon")
  expect clerk.press(erase).contains("> I-80 Reno-Fernley")
}

test "a kept form no longer shows why an earlier try was refused" {
  var clerk = Clerk.new()
  io.rename("roads.json", "aside.json")
  expect clerk.press("s5\r").contains(missing)
  io.rename("aside.json", "roads.json")
  save_on_top("Their road")
  screen = clerk.press("\r{escape}")
  expect screen.contains("Split I-580 Carson-Reno") and not screen.contains(missing)
}

type Typing = editing(Tab) | new_segment | new_bridge | new_permit | split

// Fills in a form that would be accepted. A bridge, a route or a split is on the selected segment.
fn Clerk.fill_in(edit self, typing: Typing) {
  some(:segment(id)) = @app.listings[Int(Tab.segments)].current() else panic("there's no segment")
  Segment { from, start, .. } = @app.store.roads.segments.at(id)
  mile = start.units / 1000
  _ = @press(match typing {
    :editing(:segments) => "e\t\t\t\t0"
    :editing(_) => "e!"
    :new_segment => "aSpur\tReno\tMine\t0\t40"
    :new_bridge => "2aCanal\t\t{mile}\t9\t9'"
    :new_permit => "3aP\t9\t9'\t{from}\t\r\r\t"
    :split => "s{mile}.5\tExit\tWest\tEast"
  })
}

// Returns all that's held by the record which the form edits or splits, and by each chosen segment.
fn Clerk.form_records(self) -> List<Text> {
  dialog = @app.dialog else panic("no form is open")
  records: List<Record?> = match dialog.form {
    :split(form) => [Record.segment(form.segment)]
    :rename(_) => []
    :segment(form) => [form.id.map(id => Record.segment(id))]
    :bridge(form) => [form.id.map(id => Record.bridge(id)), form.segments.current()]
    :permit(form) => {
      form.route.map(id => some(Record.segment(id))) + [form.id.map(id => Record.permit(id))]
    }
    :removal(record) => [record]
    :reroute(proposal) => [Record.permit(proposal.permit)]
  }

  records.filter_map(record => contents_of(@app.store.roads, try record))
}

// Returns `all` without one copy of each of `some_of_them`.
fn minus(take all: List<Text>, some_of_them: [Text]) -> List<Text> {
  for item in some_of_them {
    if all.find(item) is some(position) { _ = all.remove(position) }
  }

  all
}

test "a form is kept just when its records are the same, and then changes only what was typed" (
  seed: u64,
  typing: Typing,
  row: u8,
) {
  var clerk = clerk_with(drawn_network(seed)), rng = random.new(seed)
  _ = clerk.go_to(if typing is :editing(tab) { tab } else { :segments }, row) else return
  clerk.fill_in(typing)
  needed = clerk.form_records()
  split_name = clerk.app.selected().map(record => record.name_in(clerk.app.store.roads))

  // This is what the form would have done, if nobody else had saved.
  ours = saved()
  var alone = saved()
  _ = (clerk.app.dialog else panic("no form is open")).form.apply(edit alone)

  change_at_random(edit rng)
  var theirs = saved()
  expect clerk.press("\r").contains(conflict) and contents(saved()) == contents(theirs)
  _ = clerk.press(escape)
  has_lost_or_gained_reno = junctions_of(ours).has("Reno") != junctions_of(theirs).has("Reno")
  expect (clerk.app.dialog is not none)
    == (needed.all(record => contents(theirs).has(record))
      and not (typing is :new_segment and has_lost_or_gained_reno))
  if clerk.app.dialog is none { return }

  expect clerk.form_records() == needed
  _ = clerk.press("\r")
  if typing is :split {
    id = segment_named(theirs, Name(split_name else panic("a segment was selected")))
    milepost = theirs.segments.at(id).start + 0.5
    _ = theirs.split(id, Split {
      milepost,
      junction: "Exit",
      earlier_name: "West",
      later_name: "East",
    })

    expect contents(saved()) == contents(theirs)
  } else {
    expect minus(contents(saved()), contents(theirs)) == minus(contents(alone), contents(ours))
    expect minus(contents(theirs), contents(saved())) == minus(contents(ours), contents(alone))
  }
}

const route_crane = "3aP-1005 Crane\t100,000 lb\t14'0\"\tCarson City\t\tSchurz{find_route}"
const route_is_over = "The route in your form is over the limit of"

test "a kept route that no longer fits is said to be over, and can still be saved" {
  var clerk = Clerk.new()
  typed = form_on(clerk.press(route_crane))
  screen = clerk.submit_after("", limit_weight("lahontan", 90_000))
  expect screen.contains("{route_is_over} 1 bridge.")
  expect form_on(clerk.press(escape)) == typed
  _ = clerk.press("\r")
  expect saved_route(4) == ["US-50 Carson-Fallon", "US-95 Fallon-Schurz"]
  expect clerk.selection() == "P-1005 Crane Carson City Schurz OVER"
}

test "a kept route is said to be over even if it was before, and its permit can still be saved" {
  var clerk = Clerk.new()
  _ = clerk.press("3e{erase}P-1001 Generator")
  save_on_top("Spur")
  expect clerk.press("\r").contains("{route_is_over} 1 bridge.")
  _ = clerk.press(escape)
  expect message_on(clerk.press("\r")) == "Changed P-1001 Generator."
  expect clerk.selection().ends_with("OVER")
}

test "a kept route's warning counts a bridge that the load is too tall for" {
  var clerk = Clerk.new()
  their_keys = "{limit_weight("lahontan", 90_000)}/walker\re\t\t\t\t{erase}13'11\"\r"
  expect clerk.submit_after(route_crane, their_keys).contains("{route_is_over} 2 bridges.")
}

test "nothing is said of a kept route that's exactly at a limit" {
  var clerk = Clerk.new()
  expect not clerk.submit_after(route_crane, limit_weight("lahontan", 100_000))
    .contains("The route")
}

test "in a drawn network, a conflict warns of just what the kept permit's details will" (
  seed: u64,
) {
  var rng = random.new(seed)
  roads = drawn_network(seed)
  for row in 0..min(roads.permits.size(), 5) {
    var clerk = clerk_with(roads)
    _ = clerk.go_to(:permits, u8(row))

    // It's the load in the form that counts, and not the one in the file.
    _ = clerk.press("e\t{erase}{1 + rng.below(3)}")
    change_at_random(edit rng)
    screen = clerk.press("\r")
    expect screen.contains(conflict)
    if clerk.app.dialog is none {
      expect not screen.contains("The route")
      continue
    }

    _ = clerk.press(escape)
    expect clerk.press("\r").contains("Changed")
    match clerk.details()[0].strip_prefix("Over the limit of") {
      some(count) => expect screen.contains("{route_is_over}{count}.")
      none => expect not screen.contains("The route")
    }
  }
}
