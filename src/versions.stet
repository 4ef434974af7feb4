// Finds a record of `ours` in `theirs`, which is another clerk's version of the network. The file
// has no ids, so it's the same record only if every field that the file has is the same.
import idmap { Id }
import ./listing { Record }
import ./network { Bridge, Network, Permit, Segment }

pub fn is_unchanged(ours: Network, record: Record, theirs: Network) -> Bool {
  match record {
    :segment(id) => find_segment(ours, id, theirs) is not none
    :bridge(id) => find_bridge(ours, id, theirs) is not none
    :permit(id) => find_permit(ours, id, theirs) is not none
  }
}

pub fn find_segment(ours: Network, id: Id<Segment>, theirs: Network) -> Id<Segment>? {
  found = try theirs.segments.find(ours.segments.name_of(id))
  if theirs.segments.at(found) == ours.segments.at(id) { found } else { none }
}

pub fn find_bridge(ours: Network, id: Id<Bridge>, theirs: Network) -> Id<Bridge>? {
  bridge = ours.bridges.at(id)
  wanted = Bridge { ..bridge, segment: try find_namesake(ours, bridge.segment, theirs) }
  theirs.bridges.id_at(try theirs.bridges.values.find(wanted))
}

pub fn find_permit(ours: Network, id: Id<Permit>, theirs: Network) -> Id<Permit>? {
  permit = ours.permits.at(id)
  route = permit.route.map(leg => find_namesake(ours, leg.segment, theirs))
  position = try theirs.permits.values.find_where(other => {
    other.name == permit.name
      and (other.weight, other.height) == (permit.weight, permit.height)
      and other.from == permit.from
      and other.to == permit.to
      and other.flags == permit.flags
      and other.route.map(leg => some(leg.segment)) == route
  })

  theirs.permits.id_at(position)
}

// The file links a bridge or a route to a segment by its name alone.
fn find_namesake(ours: Network, id: Id<Segment>, theirs: Network) -> Id<Segment>? {
  theirs.segments.find(ours.segments.name_of(id))
}
