import idmap { Id }
import random
import ./drawn { drawn_network }
import ./measures { Milepost, Miles, Name }
import ./network { Bridge, Permit }
import ./network_file
import ./samples { route_names, sample, segment_named }

fn from_carson_city(roads: Network, weight: Int, height: Int, to: Str) -> List<Text>? {
  route_names(roads, try best_route(roads, Load { weight, height }, "Carson City", to, []))
}

test "a load that's just at a limit passes, and one that's over it goes round" {
  roads = sample()
  direct: List<Text> = ["US-50 Carson-Fallon"]
  round: List<Text> = ["I-580 Carson-Reno", "I-80 Reno-Fernley", "US-50A Fernley-Fallon"]
  expect from_carson_city(roads, 110_000, 186, "Fallon") == direct
  expect from_carson_city(roads, 110_001, 186, "Fallon") == round
  expect from_carson_city(roads, 110_000, 187, "Fallon") == round
  expect from_carson_city(roads, 120_001, 186, "Fallon") is none
  expect from_carson_city(roads, 1, 1, "Elko") is none
}

test "a bridge at the end of a segment closes only that segment" {
  var roads = sample()
  segment = segment_named(roads, "US-95 Fallon-Schurz")
  _ = roads.add_bridge(Bridge { name: "Low", segment, milepost: 0, max_weight: 1, max_height: 1 })
  expect from_carson_city(roads, 2, 2, "Fallon") is not none
  expect from_carson_city(roads, 2, 2, "Schurz") is none
}

test "the longest segments that a file can hold add up exactly" {
  var roads = Network.new()
  end = Milepost(Miles.units(Int.max_value()))
  _ = roads.add_segment("First", Segment { from: "A", to: "B", start: 0, end })
  _ = roads.add_segment("Longer", Segment { from: "B", to: "C", start: 0, end })
  _ = roads.add_segment("Shorter", Segment { from: "C", to: "B", start: 0.001, end })
  route = best_route(roads, Load { weight: 1, height: 1 }, "A", "C", []) else panic("there's one")
  expect route_names(roads, route) == ["First", "Shorter"]
  expect measures.distance_text(route_length(roads, route)) == "18446744073709551.613"
}

// Returns the route's length and how much of it isn't on the permit's, so that less is better.
fn score(roads: Network, permit: Permit, route: [Id<Segment>]) -> (Int, Int) {
  var length = 0, unsurveyed = 0
  for id in route {
    miles = roads.segments.at(id).end - roads.segments.at(id).start
    length += miles.units
    if not permit.crosses(id) { unsurveyed += miles.units }
  }

  (length, unsurveyed)
}

fn is_stopped(roads: Network, permit: Permit, id: Id<Segment>) -> Bool {
  roads.bridges.values.any(bridge => {
    bridge.segment == id
      and (bridge.max_weight < permit.weight or bridge.max_height < permit.height)
  })
}

// The slow model. It tries every way on from the last junction that doesn't come to one twice.
fn best_score(roads: Network, permit: Permit, passed: [Text], route: [Id<Segment>]) -> (Int, Int)? {
  here = passed[passed.size - 1]
  if here == permit.to { return score(roads, permit, route) }
  roads.segments.by_id.ids()
    .filter_map(id => {
      Segment { from, to, .. } = roads.segments.at(id)
      next = if from == here { to } else if to == here { from } else { return none }
      if passed.has(next) or is_stopped(roads, permit, id) { return none }
      best_score(roads, permit, passed + [next], route + [id])
    })
    .min()
}

fn expect_best(roads: Network, permit: Permit) {
  if permit.from == permit.to { return }
  found = best_route(roads, Load.of(permit), permit.from, permit.to, permit.route)
  expect found.map(route => score(roads, permit, route.map(leg => leg.segment)))
    == best_score(roads, permit, [permit.from], [])

  route = found else return
  expect not route.any(leg => is_stopped(roads, permit, leg.segment))
  var checked = roads
  expect checked.add_permit(Permit { ..permit, route }) succeeds

  // Another editor that opens the file settles a tie alike.
  theirs = network_file.decode(network_file.encode(checked).bytes)
  saved = theirs.route_along(
    permit.from,
    route_names(roads, permit.route).map(name => segment_named(theirs, Name(name))),
  )
  again = best_route(theirs, Load.of(permit), permit.from, permit.to, saved)
  expect again.map(legs => route_names(theirs, legs)) == route_names(roads, route)
}

test "in a drawn network, no route is better than the one that's found" (seed: u64) {
  roads = drawn_network(seed)
  for permit in roads.permits.values { expect_best(roads, permit) }
}

test "in a town of short streets, where many routes tie, none is better than the one that's found" (
  seed: u64,
) {
  var roads = Network.new(), rng = random.new(seed)
  for street in 0..16 {
    segment = roads.add_segment("Street {street}", Segment {
      from: "{rng.below(8)}",
      to: "{rng.below(8)}",
      start: 0,
      end: Milepost(Miles.units(1 + rng.below(3))),
    })

    (max_weight, max_height) = (1 + rng.below(6), 1 + rng.below(6))
    _ = roads.add_bridge(Bridge { name: "Creek", segment, milepost: 0, max_weight, max_height })
  }

  // Only which segments the saved route has matters here, so they needn't connect.
  saved = roads.segments.by_id.ids().filter(_ => rng.below(2) == 0)
  permit = Permit {
    name: "P",
    weight: 2,
    height: 2,
    from: "0",
    to: "1",
    route: roads.route_along("0", saved),
  }

  for to in 1..8 { expect_best(roads, Permit { ..permit, to: "{to}" }) }
}
