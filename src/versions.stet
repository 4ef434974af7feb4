// Finds a record of `ours` in `theirs`, which is another clerk's version of the network. The file
// has no ids, so it's the same record only if every field that the file has is the same.
import idmap { Id }
import ./listing { Record }
import ./network { Bridge, Network, Permit, Segment }

pub fn is_unchanged(ours: Network, record: Record, theirs: Network) -> Bool {
  claim result == match record {
    :segment(id) => any other: Id<Segment> { is_same_segment(ours, id, theirs, other) }
    :bridge(id) => any other: Id<Bridge> { is_same_bridge(ours, id, theirs, other) }
    :permit(id) => any other: Id<Permit> { is_same_permit(ours, id, theirs, other) }
  }

  match record {
    :segment(id) => find_segment(ours, id, theirs) is not none
    :bridge(id) => find_bridge(ours, id, theirs) is not none
    :permit(id) => find_permit(ours, id, theirs) is not none
  }
}

pub fn find_segment(ours: Network, id: Id<Segment>, theirs: Network) -> Id<Segment>? {
  claim if result is some(same) { is_same_segment(ours, id, theirs, same) }
  claim every other: Id<Segment> {
    if is_same_segment(ours, id, theirs, other) { result is not none }
  }

  found = try theirs.segments.find(ours.segments.name_of(id))
  if theirs.segments.at(found) == ours.segments.at(id) { found } else { none }
}

pub fn find_bridge(ours: Network, id: Id<Bridge>, theirs: Network) -> Id<Bridge>? {
  claim if result is some(same) { is_same_bridge(ours, id, theirs, same) }
  claim every other: Id<Bridge> {
    if is_same_bridge(ours, id, theirs, other) { result is not none }
  }

  bridge = ours.bridges.at(id)
  wanted = Bridge { ..bridge, segment: try find_namesake(ours, bridge.segment, theirs) }
  theirs.bridges.id_at(try theirs.bridges.values.find(wanted))
}

pub fn find_permit(ours: Network, id: Id<Permit>, theirs: Network) -> Id<Permit>? {
  claim if result is some(same) { is_same_permit(ours, id, theirs, same) }
  claim every other: Id<Permit> {
    if is_same_permit(ours, id, theirs, other) { result is not none }
  }

  permit = ours.permits.at(id)
  route = permit.route.map(leg => find_namesake(ours, leg.segment, theirs))
  position = try theirs.permits.values.find_where(other => {
    other.name == permit.name
      and (other.weight, other.height) == (permit.weight, permit.height)
      and other.from == permit.from
      and other.to == permit.to
      and other.flags == permit.flags
      and other.route.map(leg => some(leg.segment)) == route
  })

  theirs.permits.id_at(position)
}

// A junction is only a name, so it's the same one if just the same segments meet there.
pub fn has_same_junction(ours: Network, name: Str, theirs: Network) -> Bool {
  claim result == is_same_junction(ours, name, theirs)

  has_segments_at(ours, name, theirs) and has_segments_at(theirs, name, ours)
}

fn has_segments_at(ours: Network, junction: Str, theirs: Network) -> Bool {
  claim result == keeps_segments_at(ours, junction, theirs)

  for id in ours.segments.by_id.ids() {
    if not ours.segments.at(id).meets(junction) { continue }
    if find_segment(ours, id, theirs) is none { return false }
  }

  true
}

// The file links a bridge or a route to a segment by its name alone.
fn find_namesake(ours: Network, id: Id<Segment>, theirs: Network) -> Id<Segment>? {
  theirs.segments.find(ours.segments.name_of(id))
}

spec fn has_same_name(a: Network, in_a: Id<Segment>, b: Network, in_b: Id<Segment>) -> Bool {
  a.segments.has(in_a)
    and b.segments.has(in_b)
    and a.segments.name_of(in_a) == b.segments.name_of(in_b)
}

pub spec fn is_same_segment(a: Network, in_a: Id<Segment>, b: Network, in_b: Id<Segment>) -> Bool {
  has_same_name(a, in_a, b, in_b) and a.segments.get(in_a) == b.segments.get(in_b)
}

pub spec fn is_same_bridge(a: Network, in_a: Id<Bridge>, b: Network, in_b: Id<Bridge>) -> Bool {
  a.bridges.get(in_a) is some(was)
    and b.bridges.get(in_b) is some(now)
    and now == Bridge { ..was, segment: now.segment }
    and has_same_name(a, was.segment, b, now.segment)
}

pub spec fn is_same_permit(a: Network, in_a: Id<Permit>, b: Network, in_b: Id<Permit>) -> Bool {
  a.permits.get(in_a) is some(was)
    and b.permits.get(in_b) is some(now)
    and now == Permit { ..was, route: now.route }
    and now.route.size == was.route.size
    and every i, leg in was.route { has_same_name(a, leg.segment, b, now.route[i].segment) }
}

// It also holds of a name that no junction has in either.
pub spec fn is_same_junction(a: Network, name: Str, b: Network) -> Bool {
  keeps_segments_at(a, name, b) and keeps_segments_at(b, name, a)
}

spec fn keeps_segments_at(a: Network, junction: Str, b: Network) -> Bool {
  every in_a: Id<Segment> {
    if a.segments.get(in_a) is some(segment)
        and (segment.from == junction or segment.to == junction) {
      any in_b: Id<Segment> { is_same_segment(a, in_a, b, in_b) }
    }
  }
}
