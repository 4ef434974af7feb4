// The network as JSON. Records refer to segments by name, so that people can read and edit it.
part file_proofs

import idmap { Id }
import json { Json }
import ./measures { Inches, Milepost, Name, Pounds }
import ./network { Bridge, Flag, Leg, Network, Permit, Segment, Segments }

data Saved {
  segments: List<SavedSegment> = [],
  bridges: List<SavedBridge> = [],
  permits: List<SavedPermit> = [],
}

data SavedSegment { name: Name, from: Name, to: Name, start: Milepost, end: Milepost }

data SavedBridge {
  name: Name,
  segment: Name,
  milepost: Milepost,
  max_weight_lb: Pounds,
  max_height_in: Inches,
}

data SavedPermit {
  name: Name,
  weight_lb: Pounds,
  height_in: Inches,
  from: Name,
  to: Name,
  route: List<Name>,
  flags: List<Flag> = [],
}

Saved is Json { is_saved = true }

// What's wrong with a file, and where.
pub data Invalid { reason: Text }

pub Invalid is Shown {
  fn text(self) -> Text { @reason }
}

data UnknownSegment { name: Text }

UnknownSegment is Shown {
  fn text(self) -> Text { "There's no segment named {@name}." }
}

// No record that's saved is refused when it's read, and what's read is the same network.
// That the strict JSON reader accepts the indented text is only tested.
pub proof fn reads_back(roads: Network) {
  claim if to_saved(roads) returns saved { not from_saved(saved) fails _ }
  claim if decode(encode(roads).bytes) returns loaded { is_same_network(loaded, roads) }

  if decode(encode(roads).bytes) returns loaded {
    same_entries_same_network(to_saved(roads), loaded, roads)
  }
}

// Ids aren't saved, so this compares the records in order, and their links by name.
spec fn is_same_network(a: Network, b: Network) -> Bool {
  a.segments.by_id.values == b.segments.by_id.values
    and a.bridges.size() == b.bridges.size()
    and a.permits.size() == b.permits.size()
    and every i in 0..a.segments.by_id.size() {
      is_same_link(a, a.segments.by_id.id_at(i), b, b.segments.by_id.id_at(i))
    }
    and every i, bridge in a.bridges.values { is_same_bridge(a, bridge, b, b.bridges.values[i]) }
    and every i, permit in a.permits.values { is_same_permit(a, permit, b, b.permits.values[i]) }
}

spec fn is_same_link(a: Network, in_a: Id<Segment>, b: Network, in_b: Id<Segment>) -> Bool {
  a.segments.has(in_a)
    and b.segments.has(in_b)
    and a.segments.name_of(in_a) == b.segments.name_of(in_b)
}

spec fn is_same_bridge(a: Network, in_a: Bridge, b: Network, in_b: Bridge) -> Bool {
  in_a == Bridge { ..in_b, segment: in_a.segment }
    and is_same_link(a, in_a.segment, b, in_b.segment)
}

spec fn is_same_permit(a: Network, in_a: Permit, b: Network, in_b: Permit) -> Bool {
  in_a == Permit { ..in_b, route: in_a.route }
    and in_a.route.size == in_b.route.size
    and every i, leg in in_a.route {
      leg.is_reversed == in_b.route[i].is_reversed
        and is_same_link(a, leg.segment, b, in_b.route[i].segment)
    }
}

pub fn encode(roads: Network) -> Text { json.pretty(json.encode(to_saved(roads))) + "\n" }

fn to_saved(roads: Network) -> Saved {
  claim describes(result, roads)

  Saved {
    segments: roads.segments.by_id.ids().map(id => saved_segment(roads, id)),
    bridges: roads.bridges.values.map(bridge => saved_bridge(roads, bridge)),
    permits: roads.permits.values.map(permit => saved_permit(roads, permit)),
  }
}

fn saved_segment(roads: Network, id: Id<Segment>) -> SavedSegment {
  Segment { from, to, start, end } = roads.segments.at(id)
  SavedSegment { name: roads.segments.name_of(id), from, to, start, end }
}

fn saved_bridge(roads: Network, bridge: Bridge) -> SavedBridge {
  SavedBridge {
    name: bridge.name,
    segment: roads.segments.name_of(bridge.segment),
    milepost: bridge.milepost,
    max_weight_lb: bridge.max_weight,
    max_height_in: bridge.max_height,
  }
}

fn saved_permit(roads: Network, permit: Permit) -> SavedPermit {
  SavedPermit {
    name: permit.name,
    weight_lb: permit.weight,
    height_in: permit.height,
    from: permit.from,
    to: permit.to,
    route: permit.route.map(leg => copy roads.segments.name_of(leg.segment)),
    flags: permit.flags,
  }
}

pub fn decode(bytes: [u8]) -> Network {
  saved = json.decode_strict<Saved>(bytes) catch e { fail Invalid { reason: describe(e, bytes) } }
  from_saved(saved)
}

// Each record goes through the same checks as one that a clerk adds.
fn from_saved(saved: Saved) -> Network {
  claim if succeeds { describes(saved, result) }
  claim every original: Network {
    if describes(saved, original) { succeeds }
  }

  var roads = Network.new()
  for done, entry in saved.segments {
    invariant lists_segments(saved.segments[..done], roads.segments)
    invariant roads.bridges.size() == 0 and roads.permits.size() == 0

    load_segment(edit roads, entry) catch e { fail Invalid { reason: "segment {entry.name}: {e}" } }
  }

  proof entries_fit(saved, roads.segments)
  for done, entry in saved.bridges {
    invariant every original: Network {
      if describes(saved, original) { all_fit(saved, roads.segments) }
    }

    invariant lists_segments(saved.segments, roads.segments)
    invariant lists_bridges(saved.bridges[..done], roads) and roads.permits.size() == 0

    load_bridge(edit roads, entry) catch e { fail Invalid { reason: "bridge {entry.name}: {e}" } }
  }

  for done, entry in saved.permits {
    invariant every original: Network {
      if describes(saved, original) { all_fit(saved, roads.segments) }
    }

    invariant lists_segments(saved.segments, roads.segments)
    invariant lists_bridges(saved.bridges, roads) and lists_permits(saved.permits[..done], roads)

    load_permit(edit roads, entry) catch e { fail Invalid { reason: "permit {entry.name}: {e}" } }
  }

  roads
}

fn describe(problem: json.Error, bytes: [u8]) -> Text {
  reason = "{problem.path} {problem.reason}".trim()
  offset = problem.offset else return reason
  "line {bytes.first_items(offset).count(byte => byte == '\n') + 1}: {reason}"
}

fn load_segment(edit roads: Network, entry: SavedSegment) {
  segment = Segment { from: entry.from, to: entry.to, start: entry.start, end: entry.end }
  _ = roads.add_segment(entry.name, segment)
}

fn load_bridge(edit roads: Network, entry: SavedBridge) {
  claim if bridge_fits(entry, old roads.segments) { succeeds }
  claim identical(roads.segments, old roads.segments)
    and identical(roads.permits, old roads.permits)
  claim if succeeds {
    roads.bridges.values.last() is some(bridge)
      and roads.bridges.values == old roads.bridges.values + [bridge]
      and describes_bridge(entry, bridge, roads.segments)
  }

  _ = roads.add_bridge(Bridge {
    name: entry.name,
    segment: find_segment(roads, entry.segment),
    milepost: entry.milepost,
    max_weight: entry.max_weight_lb,
    max_height: entry.max_height_in,
  })
}

fn load_permit(edit roads: Network, entry: SavedPermit) {
  claim if permit_fits(entry, old roads.segments) { succeeds }
  claim identical(roads.segments, old roads.segments)
    and identical(roads.bridges, old roads.bridges)
  claim if succeeds {
    roads.permits.values.last() is some(permit)
      and roads.permits.values == old roads.permits.values + [permit]
      and describes_permit(entry, permit, roads.segments)
  }

  // allow(slow-guard): it looks at each leg once, as the route's own check does.
  id = roads.add_permit(Permit {
    name: entry.name,
    weight: entry.weight_lb,
    height: entry.height_in,
    from: entry.from,
    to: entry.to,
    route: roads.route_along(entry.from, entry.route.map(name => find_segment(roads, name))),
  })

  roads.restore_flags(id, entry.flags)
}

fn find_segment(roads: Network, name: Name) -> Id<Segment> {
  roads.segments.find(name) else fail UnknownSegment { name }
}
