// Splitting a segment at a new interchange.
part of network

// Where to split a segment, and what to call the interchange and the two halves.
pub data Split { milepost: Milepost, junction: Name, earlier_name: Name, later_name: Name }

// The earlier half keeps `id`, and the later half gets the id that's returned.
pub fn Network.split(edit self, id: Id<Segment>, at: Split) -> Id<Segment> {
  require @segments.has(id)
  spec whole = (old @segments).at(id)
  spec flag = Flag { segment: (old @segments).name_of(id), milepost: at.milepost }

  claim succeeds == may_split(old @segments, id, at)
  claim if fails { identical(self, old self) }
  claim never panics

  // The halves cover the old range and meet at the interchange. No other segment changes.
  claim if succeeds {
    not (old @segments).has(result)
      and @segments.get(id) == Segment { ..whole, to: at.junction, end: at.milepost }
      and @segments.get(result) == Segment { ..whole, from: at.junction, start: at.milepost }
      and every other: Id<Segment> {
        other == id or other == result or @segments.get(other) == (old @segments).get(other)
      }
  }

  // The file links records by name, so each half has the one that it was given, and the other
  // segments keep theirs.
  claim if succeeds {
    @segments.name_of(id) == at.earlier_name
      and @segments.name_of(result) == at.later_name
      and every other: Id<Segment> {
        other == id or other == result or keeps_segment(old @segments, @segments, other)
      }
  }

  // A bridge at or past the split point goes to the later half. Nothing else about a bridge
  // changes.
  claim if succeeds {
    every bridge: Id<Bridge> {
      match (old @bridges).get(bridge) {
        some(was) if was.segment == id and was.milepost >= at.milepost => {
          @bridges.get(bridge) == Bridge { ..was, segment: result }
        }
        some(was) => @bridges.get(bridge) == was
        none => not @bridges.has(bridge)
      }
    }
  }

  // A permit that used the segment goes over both halves instead, and gains a flag. No other permit
  // changes.
  claim if succeeds {
    every permit: Id<Permit> {
      match (old @permits).get(permit) {
        some(was) => @permits.get(permit) is some(now) and follows_split(was, now, id, result, flag)
        none => not @permits.has(permit)
      }
    }
  }

  @check_split(id, at)
  new_flag = Flag { segment: @segments.name_of(id), milepost: at.milepost }
  later = divide(edit @segments, id, at)
  move_bridges(edit @bridges, id, later, at.milepost)
  split_and_flag_routes(edit @permits, id, later, new_flag)
  proof chains_survive(old @permits, old @segments, @segments, id, later)
  proof loops_stay_forward(old @permits, old @segments, @segments, id, later)
  later
}

spec fn may_split(segments: Segments, id: Id<Segment>, at: Split) -> Bool {
  segments.get(id) is some(whole)
    and whole.start < at.milepost < whole.end
    and at.junction != whole.from
    and at.junction != whole.to
    and at.earlier_name != at.later_name
    and (segments.find(at.earlier_name) else id) == id
    and (segments.find(at.later_name) else id) == id
}

spec fn follows_split(
  was: Permit,
  now: Permit,
  earlier: Id<Segment>,
  later: Id<Segment>,
  flag: Flag,
) -> Bool {
  if any leg in was.route { leg.segment == earlier } {
    now.route == over_both_halves(was.route, earlier, later)
      and now.flags == was.flags + [flag]
      and now == Permit { ..was, route: now.route, flags: now.flags }
  } else {
    now == was
  }
}

// The route with each leg on the split segment replaced by its halves, in the order of travel.
spec fn over_both_halves(route: [Leg], earlier: Id<Segment>, later: Id<Segment>) -> [Leg] {
  last = route.last() else return []
  before = over_both_halves(route[..route.size - 1], earlier, later)
  other_half = Leg { ..last, segment: later }
  if last.segment != earlier {
    before + [last]
  } else if last.is_reversed {
    before + [other_half, last]
  } else {
    before + [last, other_half]
  }
}

fn Network.check_split(self, id: Id<Segment>, at: Split) {
  require @segments.has(id)
  claim succeeds == may_split(@segments, id, at)

  whole = @segments.at(id)
  if not whole.start < at.milepost < whole.end { fail Refusal.not_inside(whole) }

  // A half with both ends at one junction would leave the file unable to say which way it's driven.
  if at.junction == whole.from or at.junction == whole.to { fail Refusal.own_end(at.junction) }
  if at.earlier_name == at.later_name { fail Refusal.same_names }
  @check_name(id, at.earlier_name)
  @check_name(id, at.later_name)
}

fn divide(edit segments: Segments, id: Id<Segment>, at: Split) -> Id<Segment> {
  proved require may_split(segments, id, at)
  claim segments.name_of(id) == at.earlier_name and segments.name_of(result) == at.later_name
  claim every other: Id<Segment> {
    other == id or other == result or keeps_segment(old segments, segments, other)
  }

  whole = segments.at(id)
  replace_segment(edit segments, id, at.earlier_name, Segment {
    ..whole,
    to: at.junction,
    end: at.milepost,
  })

  segments.add(at.later_name, Segment { ..whole, from: at.junction, start: at.milepost })
    else panic("check_split found the name free")
}

fn move_bridges(
  edit bridges: IdMap<Bridge>,
  earlier: Id<Segment>,
  later: Id<Segment>,
  split_point: Milepost,
) {
  bridges.each((_, edit bridge) => {
    if bridge.segment == earlier and bridge.milepost >= split_point { bridge.segment = later }
  })
}

fn split_and_flag_routes(
  edit permits: IdMap<Permit>,
  earlier: Id<Segment>,
  later: Id<Segment>,
  flag: Flag,
) {
  claim every id: Id<Permit> {
    match (old permits).get(id) {
      some(was) => permits.get(id) is some(now) and follows_split(was, now, earlier, later, flag)
      none => not permits.has(id)
    }
  }

  permits.each((_, edit permit) => split_and_flag_route(edit permit, earlier, later, flag))
}

fn split_and_flag_route(edit permit: Permit, earlier: Id<Segment>, later: Id<Segment>, flag: Flag) {
  claim follows_split(old permit, permit, earlier, later, flag)

  if not permit.crosses(earlier) { return }
  var route = List<Leg>()
  for index, leg in permit.route {
    invariant route == over_both_halves(permit.route[..index], earlier, later)

    if leg.segment == earlier and leg.is_reversed {
      route.push(Leg { segment: later, is_reversed: true })
    }

    route.push(leg)
    if leg.segment == earlier and not leg.is_reversed {
      route.push(Leg { segment: later, is_reversed: false })
    }
  }

  permit.route = route
  permit.flags.push(flag)
}

spec fn is_divided(
  before: Segments,
  after: Segments,
  earlier: Id<Segment>,
  later: Id<Segment>,
) -> Bool {
  before.get(earlier) is some(whole)
    and not before.has(later)
    and after.get(earlier) is some(first)
    and after.get(later) is some(second)
    and first.from == whole.from
    and first.to == second.from
    and second.to == whole.to
    and first.from != first.to
    and second.from != second.to
    and every other: Id<Segment> {
      other == earlier or other == later or after.get(other) == before.get(other)
    }
}

proof fn chains_survive(
  permits: IdMap<Permit>,
  before: Segments,
  after: Segments,
  earlier: Id<Segment>,
  later: Id<Segment>,
) {
  require is_divided(before, after, earlier, later)
  claim every id: Id<Permit> {
    if permits.get(id) is some(p) and is_chain(p.route, p.from, p.to, before) {
      is_chain(over_both_halves(p.route, earlier, later), p.from, p.to, after)
    }
  } by {
    if permits.get(id) is some(p) and is_chain(p.route, p.from, p.to, before) {
      chain_survives(p.route, p.from, p.to, before, after, earlier, later)
    }
  }
}

proof fn chain_survives(
  route: [Leg],
  from: Str,
  to: Str,
  before: Segments,
  after: Segments,
  earlier: Id<Segment>,
  later: Id<Segment>,
) {
  require is_divided(before, after, earlier, later), is_chain(route, from, to, before)
  claim is_chain(over_both_halves(route, earlier, later), from, to, after)

  if route.size > 1 {
    last_junction = entered_at(route[route.size - 1], before)
    chain_survives(route[..route.size - 1], from, last_junction, before, after, earlier, later)
  }
}

proof fn loops_stay_forward(
  permits: IdMap<Permit>,
  before: Segments,
  after: Segments,
  earlier: Id<Segment>,
  later: Id<Segment>,
) {
  require is_divided(before, after, earlier, later)
  claim every id: Id<Permit> {
    if permits.get(id) is some(p) and takes_loops_forward(p.route, before) {
      takes_loops_forward(over_both_halves(p.route, earlier, later), after)
    }
  }
}
