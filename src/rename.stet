// Renaming a junction, which joins it to any other that has the new name.
part of network

pub fn Network.rename_junction(edit self, old_name: Name, new_name: Name) {
  claim succeeds == (old_name != new_name and not is_driven_back(old self, old_name, new_name))
  claim if fails { identical(self, old self) }
  claim never panics

  // Nothing starts or ends at the old name.
  claim if succeeds {
    (every id: Id<Segment> {
      if @segments.get(id) is some(segment) { segment.from != old_name and segment.to != old_name }
    })
      and every id: Id<Permit> {
        if @permits.get(id) is some(permit) { permit.from != old_name and permit.to != old_name }
      }
  }

  // Each end that had the old name has the new one, and nothing else changes.
  claim if succeeds {
    segments_follow(old @segments, @segments, old_name, new_name)
      and permits_follow(old @permits, @permits, old_name, new_name)
      and identical(@bridges, old @bridges)
  }

  if old_name == new_name { fail Refusal.same_junction(old_name) }
  @check_join(old_name, new_name)
  rename_in_segments(edit @segments, old_name, new_name)
  rename_in_permits(edit @permits, old_name, new_name)
}

// A permit drives a segment between the two junctions against its mileposts.
spec fn is_driven_back(roads: Network, a: Name, b: Name) -> Bool {
  any id: Id<Permit> {
    roads.permits.get(id) is some(permit) and any leg in permit.route {
      leg.is_reversed
        and roads.segments.get(leg.segment) is some(segment)
        and ((segment.from == a and segment.to == b) or (segment.from == b and segment.to == a))
    }
  }
}

spec fn renamed(junction: Name, old_name: Name, new_name: Name) -> Name {
  if junction == old_name { new_name } else { junction }
}

spec fn segments_follow(before: Segments, after: Segments, old_name: Name, new_name: Name) -> Bool {
  every id: Id<Segment> {
    match before.get(id) {
      some(was) => has_segment(after, id, before.name_of(id), Segment {
        ..was,
        from: renamed(was.from, old_name, new_name),
        to: renamed(was.to, old_name, new_name),
      })
      none => not after.has(id)
    }
  }
}

spec fn permits_follow(
  before: IdMap<Permit>,
  after: IdMap<Permit>,
  old_name: Name,
  new_name: Name,
) -> Bool {
  every id: Id<Permit> {
    match before.get(id) {
      some(was) => after.get(id) == Permit {
        ..was,
        from: renamed(was.from, old_name, new_name),
        to: renamed(was.to, old_name, new_name),
      }
      none => not after.has(id)
    }
  }
}

// A segment between the two becomes a loop, and the file can't say that a loop is driven against
// its mileposts.
fn Network.check_join(self, a: Name, b: Name) {
  claim fails == is_driven_back(self, a, b)

  for id in @permits.ids() {
    permit = @permits.at(id)
    if permit.route.first_where(leg => leg.is_reversed and @segments.at(leg.segment).links(a, b))
        is some(leg) {
      fail Refusal.turns_leg(@segments.name_of(leg.segment), permit.name)
    }
  }
}

fn Segment.links(self, a: Name, b: Name) -> Bool {
  (@from == a and @to == b) or (@from == b and @to == a)
}

fn rename_in_segments(edit segments: Segments, old_name: Name, new_name: Name) {
  claim segments_follow(old segments, segments, old_name, new_name)

  segments.each((_, edit segment) => {
    if segment.from == old_name { segment.from = new_name }
    if segment.to == old_name { segment.to = new_name }
  })
}

fn rename_in_permits(edit permits: IdMap<Permit>, old_name: Name, new_name: Name) {
  claim permits_follow(old permits, permits, old_name, new_name)

  permits.each((_, edit permit) => {
    if permit.from == old_name { permit.from = new_name }
    if permit.to == old_name { permit.to = new_name }
  })
}
