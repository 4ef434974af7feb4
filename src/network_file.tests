import random
import ./drawn { contents, draw_change, drawn_network }
import ./network { Split }
import ./samples { one_road, sample_json, segment_named }

// Returns what's wrong with the example once `before` has been replaced by `after`.
fn problem_with(before: Str, after: Str) -> Text {
  _ = decode(sample_json.replace(before, after)) catch e { return e.reason }
  "nothing"
}

test "segments are read with their junctions and exact mileposts" {
  roads = decode(sample_json)
  expect roads.segments.by_id.size() == 6
  expect roads.segments.at(segment_named(roads, "I-580 Carson-Reno"))
    == Segment { from: "Carson City", to: "Reno", start: 0, end: 35.019 }
}

test "a bad segment is refused by name" {
  expect problem_with(`"end":46`, `"end":13`)
    == "segment I-80 Reno-Fernley: A segment has to end at a higher milepost than it starts."
  expect problem_with(`"name":"US-95 Fallon-Schurz"`, `"name":"I-80 Reno-Fernley"`)
    == "segment I-80 Reno-Fernley: There's already a segment named I-80 Reno-Fernley."
}

test "a value that would be lost or rounded is refused" {
  expect problem_with(`"start":13`, `"start":13,"lanes":4`).contains("segments[0].lanes")
  expect problem_with("35.019", "35.0191").contains("segments[2].end")
  expect problem_with(`"start":13`, `"start":-1`) == "line 3: segments[0].start can't be negative"
}

test "a bridge may be at either end of its segment, but not beyond" {
  refused = "bridge Vista Overpass: The milepost has to be from 13 to 46."
  expect problem_with("20.5", each("13", "46")) == "nothing"
  expect problem_with("20.5", each("12.999", "46.001")) == refused
}

test "a bridge needs a segment that exists" {
  expect problem_with(`"segment":"US-95 Fallon-Schurz"`, `"segment":"US-6"`)
    == "bridge Walker River: There's no segment named US-6."
}

test "each leg's direction follows from where the load is" {
  directions =
    decode(sample_json).permits.values.map(permit => { permit.route.map(leg => leg.is_reversed) })
  expect directions == [[false, false, false], [true, true], [false, false], [false, false, false]]
}

test "a route that isn't a chain from its start to its end is refused" {
  route = `["US-50 Carson-Fallon","US-95 Fallon-Schurz"]`
  expect problem_with(route, "[]") == "permit P-1003 Excavator: A route needs at least one segment."
  expect problem_with(route, `["US-95 Fallon-Schurz"]`)
    .ends_with("The route is at Carson City, which US-95 Fallon-Schurz doesn't lead on from.")
  expect problem_with(route, `["I-580 Carson-Reno","US-95 Fallon-Schurz"]`)
    .ends_with("The route is at Reno, which US-95 Fallon-Schurz doesn't lead on from.")
  expect problem_with(route, `["US-50 Carson-Fallon"]`)
    .ends_with("The route ends at Fallon, not at Schurz.")
  expect problem_with(route, `["US-6"]`).ends_with("There's no segment named US-6.")
}

test "a network reads back the same after a split, whatever its names" (name: Name) {
  var roads = decode(sample_json)
  _ = roads.split(segment_named(roads, "I-80 Reno-Fernley"), Split {
    milepost: 32.001,
    junction: "at {name}",
    earlier_name: "1{name}",
    later_name: "2{name}",
  })

  loaded = decode(encode(roads).bytes)
  expect loaded.segments.by_id.values == roads.segments.by_id.values
  expect loaded.segments.find("2{name}") == roads.segments.find("2{name}")
  expect loaded.bridges.values == roads.bridges.values
  expect loaded.permits.values == roads.permits.values
}

test "a route around a ring road keeps its direction through a split and a save" {
  var roads = one_road("Ring", "A", "A", permits: ["P"], legs: 2)
  _ = roads.split(segment_named(roads, "Ring"), Split {
    milepost: 4,
    junction: "B",
    earlier_name: "North",
    later_name: "South",
  })

  expect decode(encode(roads).bytes).permits.values == roads.permits.values
}

test "a drawn network reads back the same, and so do later changes to what was read" (seed: u64) {
  var roads = drawn_network(seed), rng = random.new(seed)
  for step in 100..105 {
    loaded = decode(encode(roads).bytes)
    expect contents(loaded) == contents(roads)
    roads = loaded
    draw_change(edit roads, edit rng, step)
  }
}

test "the reader accepts what's written, whatever the names and numbers" (
  name: Name,
  from: Name,
  to: Name,
  start: Milepost,
  end: Milepost,
  weight: Pounds,
  height: Inches,
  flags: List<Flag>,
) {
  if start == end { return }
  var roads = Network.new()
  segment =
    roads.add_segment(name, Segment { from, to, start: min(start, end), end: max(start, end) })
  _ = roads.add_bridge(Bridge {
    name,
    segment,
    milepost: end,
    max_weight: weight,
    max_height: height,
  })

  route = roads.route_along(to, [segment])
  permit = roads.add_permit(Permit { name, weight, height, from: to, to: from, route })
  roads.restore_flags(permit, flags)
  expect contents(decode(encode(roads).bytes)) == contents(roads)
}
