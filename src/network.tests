import random
import ./drawn { contents, drawn_network }
import ./measures { Miles }
import ./network_file
import ./samples { flagged, one_road, route_names, sample, segment_named }

const i80 = "I-80 Reno-Fernley"

fn split_at(milepost: Milepost) -> Split {
  Split { milepost, junction: "USA Parkway", earlier_name: "West", later_name: "East" }
}

fn sample_split_at(milepost: Milepost) -> Network {
  var roads = sample()
  _ = roads.split(segment_named(roads, i80), split_at(milepost))
  roads
}

// Returns the segments of the bridges that began on I-80, at mileposts 20.5, 32 and 43.25.
fn halves_of_bridges(milepost: Milepost) -> Text {
  roads = sample_split_at(milepost)
  roads.bridges.values[..3].map(bridge => Str(roads.segments.name_of(bridge.segment))).join(" ")
}

test halves_of_bridges {
  13.001 => "East East East"
  31.999 => "West East East"
  32     => "West East East"
  32.001 => "West West East"
  45.999 => "West West West"
}

test "a split puts both halves in each route, in the order of travel" {
  roads = sample_split_at(32)
  expect roads.permits.values.map(permit => route_names(roads, permit.route).join(", ")) == [
    "I-580 Carson-Reno, West, East, I-80 Fernley-Lovelock",
    "I-80 Fernley-Lovelock, East, West",
    "US-50 Carson-Fallon, US-95 Fallon-Schurz",
    "West, East, US-50A Fernley-Fallon, US-95 Fallon-Schurz",
  ]
  expect flagged(roads) == ["P-1001", "P-1002", "P-1004"]
  expect roads.segments.find(i80) is none
}

test "a route that goes out and back is split twice, and flagged once" {
  var roads = sample()
  id = segment_named(roads, i80)
  route = roads.route_along("Reno", [id, id])
  trip =
    roads.add_permit(Permit { name: "Trip", weight: 1, height: 1, from: "Reno", to: "Reno", route })
  _ = roads.split(id, split_at(32))
  expect route_names(roads, roads.permits.at(trip).route) == ["West", "East", "East", "West"]
  expect roads.permits.at(trip).flags == [Flag { segment: i80, milepost: 32 }]
}

test "a second split leaves the first one's flags" {
  var roads = sample_split_at(32)
  _ = roads.split(segment_named(roads, "US-95 Fallon-Schurz"), Split {
    milepost: 5,
    junction: "Pasture Road",
    earlier_name: "North",
    later_name: "South",
  })

  expect roads.permits.values.map(permit => permit.flags.size) == [1, 1, 1, 2]
}

test "a split needs a milepost inside the segment, and free names" {
  var roads = sample()
  id = segment_named(roads, i80)
  fine = split_at(32)
  expect roads.split(id, split_at(each(0, 13, 46, 47))) fails Refusal.not_inside(_)
  expect roads.split(id, Split { ..fine, junction: "Reno" }) fails Refusal.own_end(_)
  expect roads.split(id, Split { ..fine, later_name: "West" }) fails Refusal.same_names
  expect roads.split(id, Split {
    ..fine,
    later_name: "I-580 Carson-Reno",
  }) fails Refusal.name_taken(_)
}

test "either half may keep the segment's name" {
  var roads = sample()
  id = segment_named(roads, i80)
  if each(true, false) {
    _ = roads.split(id, Split { ..split_at(32), earlier_name: i80 })
    expect segment_named(roads, i80) == id
  } else {
    later = roads.split(id, Split { ..split_at(32), later_name: i80 })
    expect segment_named(roads, i80) == later and segment_named(roads, "West") == id
  }
}

// What the driver meets: the bridges in order, and the distance. No split should change either.
fn journey(roads: Network, permit: Permit) -> (List<Text>, Miles) {
  var bridges = List<Text>(), distance: Miles = 0
  for leg in permit.route {
    var met = roads.bridges.values.filter(bridge => bridge.segment == leg.segment)
    met.sort_by(bridge => if leg.is_reversed { -bridge.milepost } else { bridge.milepost })
    for bridge in met { bridges.push(bridge.name) }
    distance += roads.segments.at(leg.segment).end - roads.segments.at(leg.segment).start
  }

  (bridges, distance)
}

test "however often the road is split, each load meets the same bridges in the same order" (
  steps: List<(u8, u8)>,
) {
  var roads = sample()
  journeys = roads.permits.values.map(permit => journey(roads, permit))
  for step, (choice, quarter_miles) in steps {
    id = roads.segments.by_id.id_at(Int(choice) % roads.segments.by_id.size())
    milepost = roads.segments.at(id).start + Miles.units(250) * (Int(quarter_miles) + 1)
    if milepost >= roads.segments.at(id).end { continue }
    _ = roads.split(id, Split {
      milepost,
      junction: "Exit {step}",
      earlier_name: "{step}a",
      later_name: "{step}b",
    })

    expect roads.permits.values.map(permit => journey(roads, permit)) == journeys
  }
}

test "a segment can't be changed out from under a bridge or a route" {
  var roads = sample()
  id = segment_named(roads, i80)
  was = roads.segments.at(id)
  expect roads.update_segment(id, i80, Segment {
    ..was,
    start: 20.501,
  }) fails Refusal.strands_bridge(_)

  expect roads.update_segment(id, i80, Segment { ..was, end: 43.249 }) fails Refusal.strands_bridge(
    _
  )
  expect roads.update_segment(id, i80, Segment { ..was, from: "Sparks" }) fails Refusal.on_route(_)
  expect roads.update_segment(id, i80, Segment { ..was, to: "Sparks" }) fails Refusal.on_route(_)
  expect roads.update_segment(id, i80, Segment { ..was, end: 13 }) fails Refusal.no_length
  expect roads.update_segment(id, "I-580 Carson-Reno", was) fails Refusal.name_taken(_)

  roads.update_segment(id, "Canyon", Segment { ..was, start: 20.5, end: 43.25 })
  expect roads.segments.at(id).range_text() == "20.5 to 43.25"
  expect route_names(roads, roads.permits.values[1].route).has("Canyon")
    and flagged(roads).is_empty()
}

test "a copy of a flagged permit isn't flagged" {
  var roads = sample_split_at(32)
  original = copy roads.permits.values[0]
  id = roads.add_permit(original)
  expect original.is_flagged() and not roads.permits.at(id).is_flagged()
}

test "a loop can't be driven against its mileposts, which the file couldn't record" {
  var roads = one_road("Ring", "A", "A")
  ring = segment_named(roads, "Ring")
  route: List<Leg> = [Leg { segment: ring, is_reversed: true }]
  permit = Permit { name: "P", weight: 1, height: 1, from: "A", to: "A", route }
  expect roads.add_permit(permit) fails Refusal.against_loop("Ring")
}

test "a rename reaches each segment and permit that starts or ends at the junction" {
  var roads = sample()
  roads.rename_junction("Reno", "Sparks")
  expect roads.segments.by_id.values[..3].map(segment => "{segment.from} to {segment.to}")
    == ["Sparks to Fernley", "Fernley to Lovelock", "Carson City to Sparks"]
  expect roads.permits.values.map(permit => "{permit.from} to {permit.to}") == [
    "Carson City to Lovelock",
    "Lovelock to Sparks",
    "Carson City to Schurz",
    "Sparks to Schurz",
  ]
}

test "a join may make a loop, but not of a segment that's driven against its mileposts" {
  var roads = sample()
  (a, b) = each(("Reno", "Fernley"), ("Fernley", "Reno"))
  expect roads.rename_junction(a, b) fails Refusal.turns_leg(i80, "P-1002 Turbine blade")
  expect contents(roads) == contents(sample())

  roads.remove_permit(roads.permits.id_at(1))
  roads.rename_junction(a, b)
  expect roads.segments.at(segment_named(roads, i80))
    == Segment { from: b, to: b, start: 13, end: 46 }
}

// The slow model of a rename: it replaces the name in the file's text, and reads that.
fn renamed_in_file(roads: Network, old_name: Str, new_name: Str) -> Network {
  var text = network_file.encode(roads)
  for key in ["from", "to"] {
    text = text.replace("\"{key}\": \"{old_name}\"", "\"{key}\": \"{new_name}\"")
  }

  network_file.decode(text.bytes)
}

fn directions(roads: Network) -> List<List<Bool>> {
  roads.permits.values.map(permit => permit.route.map(leg => leg.is_reversed))
}

test "in a drawn network, a rename is the same as one in the file, unless that turns a leg round" (
  seed: u64,
) {
  var roads = drawn_network(seed), rng = random.new(seed)
  names = roads.segments.by_id.values.flat_map(segment => [segment.from, segment.to])
  old_name = names[rng.below(names.size)]
  new_name = if rng.below(4) == 0 { Name("Sparks") } else { names[rng.below(names.size)] }
  wanted = renamed_in_file(roads, old_name, new_name)
  if old_name == new_name {
    expect roads.rename_junction(old_name, new_name) fails Refusal.same_junction(_)
  } else if directions(wanted) != directions(roads) {
    expect roads.rename_junction(old_name, new_name) fails Refusal.turns_leg(_, _)
  } else {
    roads.rename_junction(old_name, new_name)
    expect contents(roads) == contents(wanted)
  }
}
