// The networks that the tests of several modules start from.
import idmap { Id }
import ./measures { Name, Pounds }
import ./network { Bridge, Leg, Network, Permit, Segment }
import ./network_file

pub const sample_json: [u8] = embed "../examples/network.json"

pub fn sample() -> Network {
  network_file.decode(sample_json) catch e { panic("the example is invalid: {e.reason}") }
}

// One segment, from milepost 0 to 9. Each bridge is at milepost 7, and takes 1 lb and 1 inch. Each
// permit is 1 inch high, and drives the road `legs` times, turning round at its ends.
pub fn one_road(
  name: Name = "Road",
  from: Name = "A",
  to: Name = "B",
  bridges: [Name] = [],
  permits: [Name] = [],
  weight: Pounds = 1,
  legs: Size = 1,
) -> Network {
  var roads = Network.new()
  segment = roads.add_segment(name, Segment { from, to, start: 0, end: 9 })
  for bridge in bridges {
    _ = roads.add_bridge(Bridge {
      name: bridge,
      segment,
      milepost: 7,
      max_weight: 1,
      max_height: 1,
    })
  }

  route = roads.route_along(from, List.filled(legs, segment))
  end = if legs % 2 == 0 { from } else { to }
  for permit in permits {
    _ = roads.add_permit(Permit { name: permit, weight, height: 1, from, to: end, route })
  }

  roads
}

pub fn segment_named(roads: Network, name: Name) -> Id<Segment> {
  roads.segments.find(name) else panic("there's no segment {name}")
}

pub fn route_names(roads: Network, route: [Leg]) -> List<Text> {
  route.map(leg => roads.segments.name_of(leg.segment))
}

// Returns the numbers of the flagged permits, such as P-1001.
pub fn flagged(roads: Network) -> List<Text> {
  roads.permits.values.filter(permit => permit.is_flagged()).map(permit => permit.name.cut(' ').0)
}
