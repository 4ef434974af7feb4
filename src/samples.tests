// The example network, which the tests of several modules start from.
import idmap { Id }
import ./network { Network, Segment }
import ./network_file

pub const sample_json: [u8] = embed "../examples/network.json"

pub fn sample() -> Network {
  network_file.decode(sample_json) catch e { panic("the example is invalid: {e.reason}") }
}

pub fn segment_named(roads: Network, name: Str) -> Id<Segment> {
  roads.segments.find(name) else panic("there's no segment {name}")
}
