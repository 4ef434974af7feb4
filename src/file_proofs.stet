// What it means for a file's entries to describe a network.
part of network_file

// There's one entry for each record, in order, with all its fields.
spec fn describes(saved: Saved, roads: Network) -> Bool {
  lists_segments(saved.segments, roads.segments)
    and lists_bridges(saved.bridges, roads)
    and lists_permits(saved.permits, roads)
}

spec fn lists_segments(entries: [SavedSegment], segments: Segments) -> Bool {
  entries.size == segments.by_id.size() and every i, entry in entries {
    segments.find(entry.name) == segments.by_id.id_at(i)
      and segments.by_id.values[i]
        == Segment { from: entry.from, to: entry.to, start: entry.start, end: entry.end }
  }
}

spec fn lists_bridges(entries: [SavedBridge], roads: Network) -> Bool {
  entries.size == roads.bridges.size() and every i, entry in entries {
    describes_bridge(entry, roads.bridges.values[i], roads.segments)
  }
}

spec fn lists_permits(entries: [SavedPermit], roads: Network) -> Bool {
  entries.size == roads.permits.size() and every i, entry in entries {
    describes_permit(entry, roads.permits.values[i], roads.segments)
  }
}

spec fn describes_bridge(entry: SavedBridge, bridge: Bridge, segments: Segments) -> Bool {
  entry.name == bridge.name
    and segments.find(entry.segment) == bridge.segment
    and entry.milepost == bridge.milepost
    and entry.max_weight_lb == bridge.max_weight
    and entry.max_height_in == bridge.max_height
}

spec fn describes_permit(entry: SavedPermit, permit: Permit, segments: Segments) -> Bool {
  entry.name == permit.name
    and entry.weight_lb == permit.weight
    and entry.height_in == permit.height
    and entry.from == permit.from
    and entry.to == permit.to
    and entry.flags == permit.flags
    and entry.route.size == permit.route.size
    and every i, name in entry.route { segments.find(name) == permit.route[i].segment }
}

spec fn looked_up(segments: Segments, name: Name) -> Segment? {
  segments.get(try segments.find(name))
}

spec fn agree_by_name(a: Segments, b: Segments) -> Bool {
  every name: Name { looked_up(a, name) == looked_up(b, name) }
}

spec fn bridge_fits(entry: SavedBridge, segments: Segments) -> Bool {
  looked_up(segments, entry.segment) is some(segment)
    and segment.start <= entry.milepost <= segment.end
}

spec fn permit_fits(entry: SavedPermit, segments: Segments) -> Bool {
  any permit: Permit {
    describes_permit(entry, permit, segments) and network.has_valid_route(permit, segments)
  }
}

spec fn all_fit(saved: Saved, segments: Segments) -> Bool {
  every entry in saved.bridges { bridge_fits(entry, segments) }
    and every entry in saved.permits { permit_fits(entry, segments) }
}

proof fn same_entries_agree(entries: [SavedSegment], a: Segments, b: Segments) {
  require lists_segments(entries, a), lists_segments(entries, b)
  claim agree_by_name(a, b)
}

// The same route, in another network's ids.
spec fn relinked(permit: Permit, entry: SavedPermit, segments: Segments) -> Permit {
  Permit {
    ..permit,
    route: range_list(0, permit.route.size).map(i => Leg {
      ..permit.route[i],
      segment: segments.find(entry.route.get(i) else permit.name) else permit.route[i].segment,
    }),
  }
}

proof fn route_carries_over(entry: SavedPermit, permit: Permit, a: Segments, b: Segments) {
  require agree_by_name(a, b),
    describes_permit(entry, permit, a),
    network.has_valid_route(permit, a)

  spec moved = relinked(permit, entry, b)
  claim describes_permit(entry, moved, b) and network.has_valid_route(moved, b)
  claim permit_fits(entry, b)

  prove every i in 0..permit.route.size {
    looked_up(a, entry.route[i]) == looked_up(b, entry.route[i])
  }

  prove every i, leg in permit.route { b.get(moved.route[i].segment) == a.get(leg.segment) }
}

proof fn entries_fit(saved: Saved, segments: Segments) {
  require lists_segments(saved.segments, segments)
  claim every original: Network {
    if describes(saved, original) { all_fit(saved, segments) }
  } by {
    same_entries_agree(saved.segments, original.segments, segments)
    prove every i, entry in saved.bridges { bridge_fits(entry, segments) } by {
      prove original.bridges.get(original.bridges.id_at(i)) == original.bridges.values[i]
    }

    prove every i, entry in saved.permits { permit_fits(entry, segments) } by {
      prove original.permits.get(original.permits.id_at(i)) == original.permits.values[i]
      route_carries_over(entry, original.permits.values[i], original.segments, segments)
    }
  }
}

proof fn same_entries_same_network(saved: Saved, a: Network, b: Network) {
  require describes(saved, a), describes(saved, b)
  claim is_same_network(a, b)

  same_entries_agree(saved.segments, a.segments, b.segments)
  prove every i, permit in a.permits.values {
    is_same_permit(a, permit, b, b.permits.values[i])
  } by {
    prove a.permits.get(a.permits.id_at(i)) == permit
    prove b.permits.get(b.permits.id_at(i)) == b.permits.values[i]
    same_entry_same_permit(saved.permits[i], a, permit, b, b.permits.values[i])
  }
}

proof fn same_entry_same_permit(
  entry: SavedPermit,
  a: Network,
  in_a: Permit,
  b: Network,
  in_b: Permit,
) {
  require agree_by_name(a.segments, b.segments)
  require describes_permit(entry, in_a, a.segments), network.has_valid_route(in_a, a.segments)
  require describes_permit(entry, in_b, b.segments), network.has_valid_route(in_b, b.segments)
  claim is_same_permit(a, in_a, b, in_b)

  prove every name in entry.route { looked_up(a.segments, name) == looked_up(b.segments, name) }
  prove every i, leg in in_a.route {
    a.segments.get(leg.segment) == b.segments.get(in_b.route[i].segment)
  }

  prove every i, leg in in_a.route { leg.is_reversed == in_b.route[i].is_reversed } by {
    same_direction(a.segments, in_a, b.segments, in_b, i)
  }
}

// Each leg sets out from where the last one ended, and only one direction does that.
proof fn same_direction(a: Segments, in_a: Permit, b: Segments, in_b: Permit, at: Int) {
  require network.has_valid_route(in_a, a), network.has_valid_route(in_b, b)
  require in_a.from == in_b.from, 0 <= at < in_a.route.size, in_a.route.size == in_b.route.size
  require every i, leg in in_a.route { a.get(leg.segment) == b.get(in_b.route[i].segment) }
  claim in_a.route[at].is_reversed == in_b.route[at].is_reversed

  if at > 0 { same_direction(a, in_a, b, in_b, at - 1) }
}
