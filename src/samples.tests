// The example network, which the tests of several modules start from.
import idmap { Id }
import ./measures { Name }
import ./network { Network, Permit, Segment }
import ./network_file

pub const sample_json: [u8] = embed "../examples/network.json"

pub fn sample() -> Network {
  network_file.decode(sample_json) catch e { panic("the example is invalid: {e.reason}") }
}

pub fn segment_named(roads: Network, name: Name) -> Id<Segment> {
  roads.segments.find(name) else panic("there's no segment {name}")
}

pub fn route_names(roads: Network, permit: Permit) -> List<Text> {
  permit.route.map(leg => roads.segments.name_of(leg.segment))
}

// Returns the numbers of the flagged permits, such as P-1001.
pub fn flagged(roads: Network) -> List<Text> {
  roads.permits.values.filter(permit => permit.is_flagged()).map(permit => permit.name.cut(' ').0)
}
