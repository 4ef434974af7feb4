// What it means for a file's entries to describe a network.
part of network_file

// There's one entry for each record, in order, with all its fields.
spec fn describes(saved: Saved, roads: Network) -> Bool {
  lists_segments(saved.segments, roads.segments)
    and lists_bridges(saved.bridges, roads)
    and lists_permits(saved.permits, roads)
}

spec fn lists_segments(entries: [SavedSegment], segments: Segments) -> Bool {
  entries.size == segments.by_id.size() and every i, entry in entries {
    segments.find(entry.name) == segments.by_id.id_at(i)
      and segments.by_id.values[i]
        == Segment { from: entry.from, to: entry.to, start: entry.start, end: entry.end }
  }
}

spec fn lists_bridges(entries: [SavedBridge], roads: Network) -> Bool {
  entries.size == roads.bridges.size() and every i, entry in entries {
    describes_bridge(entry, roads.bridges.values[i], roads.segments)
  }
}

spec fn lists_permits(entries: [SavedPermit], roads: Network) -> Bool {
  entries.size == roads.permits.size() and every i, entry in entries {
    describes_permit(entry, roads.permits.values[i], roads.segments)
  }
}

spec fn describes_bridge(entry: SavedBridge, bridge: Bridge, segments: Segments) -> Bool {
  entry.name == bridge.name
    and segments.find(entry.segment) == bridge.segment
    and entry.milepost == bridge.milepost
    and entry.max_weight_lb == bridge.max_weight
    and entry.max_height_in == bridge.max_height
}

spec fn describes_permit(entry: SavedPermit, permit: Permit, segments: Segments) -> Bool {
  entry.name == permit.name
    and entry.weight_lb == permit.weight
    and entry.height_in == permit.height
    and entry.from == permit.from
    and entry.to == permit.to
    and entry.flags == permit.flags
    and entry.route.size == permit.route.size
    and every i, name in entry.route { segments.find(name) == permit.route[i].segment }
}
