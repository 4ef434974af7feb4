// The road network, and the rules that every change to it keeps. Nothing here knows about the
// screen or the file.
part rename, split

import idmap { Id, IdMap, NamedIdMap }
import ./measures { Inches, Milepost, Name, Pounds, milepost_text }

// A stretch of two-way road, from the junction `from` at milepost `start` to the junction `to` at
// milepost `end`. Two segments meet where they name the same junction.
pub data Segment { from: Name, to: Name, start: Milepost, end: Milepost }

pub data Bridge {
  name: Name,
  segment: Id<Segment>,
  milepost: Milepost,
  max_weight: Pounds,
  max_height: Inches,
}

// One segment of a route. A reversed leg runs against the mileposts.
pub data Leg { segment: Id<Segment>, is_reversed: Bool }

// A split that nobody has reviewed yet. `segment` is the name that the segment had before it.
pub data Flag { segment: Name, milepost: Milepost }

// A load's route, from the junction `from` to the junction `to`.
pub data Permit {
  name: Name,
  weight: Pounds,
  height: Inches,
  from: Name,
  to: Name,
  route: List<Leg>,
  flags: List<Flag> = [],
}

// Why a change was refused.
pub type Refusal =
  | name_taken(Text)
  | no_length
  | off_segment(Segment)
  | no_route
  | gap(junction: Text, next: Text)
  | wrong_end(reached: Text, wanted: Text)
  | against_loop(Text)
  | not_inside(Segment)
  | own_end(Text)
  | same_names
  | strands_bridge(Bridge)
  | on_route(permit: Text)
  | same_junction(Text)
  | turns_leg(segment: Text, permit: Text)

pub Refusal is Shown {
  fn text(self) -> Text {
    match self {
      :name_taken(name) => "There's already a segment named {name}."
      :no_length => "A segment has to end at a higher milepost than it starts."
      :off_segment(segment) => "The milepost has to be from {segment.range_text()}."
      :no_route => "A route needs at least one segment."
      :gap(junction, next) => "The route is at {junction}, which {next} doesn't lead on from."
      :wrong_end(reached, wanted) => "The route ends at {reached}, not at {wanted}."
      :against_loop(name) => "{name} is a loop, so it's driven with its mileposts."
      :not_inside(segment) => "The split has to be inside {segment.range_text()}, not at an end."
      :own_end(junction) => "{junction} is already an end of this segment."
      :same_names => "The two halves need different names."
      :strands_bridge(bridge) =>
        "That would strand {bridge.name}, at milepost {milepost_text(bridge.milepost)}."
      :on_route(permit) => "That would break the route of {permit}. Change its route first."
      :same_junction(name) => "That junction is already named {name}."
      :turns_leg(segment, permit) => {
        "That would make a loop of {segment}, which {permit} drives against its mileposts. "
          + "Change its route first."
      }
    }
  }
}

pub fn Segment.range_text(self) -> Text { "{milepost_text(@start)} to {milepost_text(@end)}" }

pub fn Segment.holds(self, milepost: Milepost) -> Bool { @start <= milepost <= @end }

pub fn Segment.meets(self, junction: Str) -> Bool { @from == junction or @to == junction }

pub fn Segment.entry(self, is_reversed: Bool) -> read Name {
  if is_reversed { @to } else { @from }
}

pub fn Segment.exit(self, is_reversed: Bool) -> read Name {
  if is_reversed { @from } else { @to }
}

pub fn Permit.is_flagged(self) -> Bool { not @flags.is_empty() }

pub fn Permit.crosses(self, segment: Id<Segment>) -> Bool {
  @route.any(leg => leg.segment == segment)
}

pub type Segments = NamedIdMap<Name, Segment>

pub type Network {
  pub readonly segments: Segments = NamedIdMap.new(),
  pub readonly bridges: IdMap<Bridge> = IdMap.new(),
  pub readonly permits: IdMap<Permit> = IdMap.new(),
}
  claim every id: Id<Segment> {
    if @segments.get(id) is some(s) { s.start < s.end }
  }
  // A segment's name finds that segment, so no two have the same name.
  claim every id: Id<Segment> {
    if @segments.has(id) { @segments.find(@segments.name_of(id)) == id }
  }
  // Every bridge is on a segment that exists, at a milepost within its range.
  claim every id: Id<Bridge> {
    if @bridges.get(id) is some(bridge) { is_placed(bridge, @segments) }
  }
  // Every route is a connected chain of segments, from its permit's start to its end.
  claim every id: Id<Permit> {
    if @permits.get(id) is some(permit) {
      is_chain(permit.route, permit.from, permit.to, @segments)
    }
  }
  // The file leaves out each leg's direction, which on a loop couldn't be worked out again.
  claim every id: Id<Permit> {
    if @permits.get(id) is some(permit) { takes_loops_forward(permit.route, @segments) }
  }
  // A flag stays until it's cleared.
  claim every method except [clear_flags] {
    every id: Id<Permit> {
      if (old @permits).get(id) is some(was) and @permits.get(id) is some(now) {
        every flag in was.flags { now.flags.has(flag) }
      }
    }
  }
  // Only a split flags a permit, apart from reading back the flags that were saved.
  claim every method except [split, restore_flags] { adds_no_flag(old self, self) }

pub spec fn adds_no_flag(before: Network, after: Network) -> Bool {
  every id: Id<Permit> {
    if after.permits.get(id) is some(now) {
      every flag in now.flags { before.permits.get(id) is some(was) and was.flags.has(flag) }
    }
  }
}

spec fn is_placed(bridge: Bridge, segments: Segments) -> Bool {
  segments.get(bridge.segment) is some(segment) and segment.start <= bridge.milepost <= segment.end
}

pub spec fn is_chain(route: [Leg], from: Str, to: Str, segments: Segments) -> Bool {
  route.size > 0
    and every leg in route { segments.has(leg.segment) }
    and entered_at(route[0], segments) == from
    and every i in 1..route.size {
      left_at(route[i - 1], segments) == entered_at(route[i], segments)
    }
    and left_at(route[route.size - 1], segments) == to
}

pub spec fn takes_loops_forward(route: [Leg], segments: Segments) -> Bool {
  every leg in route {
    if leg.is_reversed { entered_at(leg, segments) != left_at(leg, segments) }
  }
}

pub spec fn has_valid_route(permit: Permit, segments: Segments) -> Bool {
  is_chain(permit.route, permit.from, permit.to, segments)
    and takes_loops_forward(permit.route, segments)
}

pub spec fn entered_at(leg: Leg, segments: Segments) -> Str {
  segment = segments.get(leg.segment) else return ""
  if leg.is_reversed { segment.to } else { segment.from }
}

pub spec fn left_at(leg: Leg, segments: Segments) -> Str {
  segment = segments.get(leg.segment) else return ""
  if leg.is_reversed { segment.from } else { segment.to }
}

spec fn has_segment(segments: Segments, id: Id<Segment>, name: Name, segment: Segment) -> Bool {
  segments.get(id) == segment and segments.name_of(id) == name
}

// The segment has the same name, ends and mileposts in both, or else is in neither.
spec fn keeps_segment(before: Segments, after: Segments, id: Id<Segment>) -> Bool {
  after.get(id) == before.get(id) and if before.has(id) { after.name_of(id) == before.name_of(id) }
}

// The two networks differ in that segment at most.
spec fn only_segment_differs(before: Network, after: Network, id: Id<Segment>) -> Bool {
  identical(after.bridges, before.bridges)
    and identical(after.permits, before.permits)
    and every other: Id<Segment> {
      other == id or keeps_segment(before.segments, after.segments, other)
    }
}

spec fn only_bridge_differs(before: Network, after: Network, id: Id<Bridge>) -> Bool {
  identical(after.segments, before.segments)
    and identical(after.permits, before.permits)
    and every other: Id<Bridge> {
      other == id or after.bridges.get(other) == before.bridges.get(other)
    }
}

pub spec fn only_permit_differs(before: Network, after: Network, id: Id<Permit>) -> Bool {
  identical(after.segments, before.segments)
    and identical(after.bridges, before.bridges)
    and every other: Id<Permit> {
      other == id or after.permits.get(other) == before.permits.get(other)
    }
}

spec fn has_a_bridge(segment: Id<Segment>, bridges: IdMap<Bridge>) -> Bool {
  any id: Id<Bridge> {
    bridges.get(id) is some(bridge) and bridge.segment == segment
  }
}

spec fn is_on_a_route(segment: Id<Segment>, permits: IdMap<Permit>) -> Bool {
  any id: Id<Permit> {
    permits.get(id) is some(permit) and any leg in permit.route { leg.segment == segment }
  }
}

pub fn Network.new() -> Network { Network {} }

pub fn Network.add_segment(edit self, name: Name, take segment: Segment) -> Id<Segment> {
  claim succeeds == (segment.start < segment.end and (old @segments).find(name) is none)
  claim if fails { identical(self, old self) }
  claim never panics
  claim if succeeds {
    not (old @segments).has(result)
      and has_segment(@segments, result, name, segment)
      and only_segment_differs(old self, self, result)
  }

  if segment.start >= segment.end { fail Refusal.no_length }
  @segments.add(name, segment) else fail Refusal.name_taken(name)
}

pub fn Network.update_segment(edit self, id: Id<Segment>, name: Name, take segment: Segment) {
  require @segments.has(id)
  claim succeeds == may_update(old self, id, name, segment)
  claim if fails { identical(self, old self) }
  claim never panics
  claim if succeeds {
    has_segment(@segments, id, name, segment) and only_segment_differs(old self, self, id)
  }

  if segment.start >= segment.end { fail Refusal.no_length }
  @check_name(id, name)
  for bridge_id in @bridges.ids() {
    bridge = @bridges.at(bridge_id)
    if bridge.segment == id and not segment.holds(bridge.milepost) {
      fail Refusal.strands_bridge(bridge)
    }
  }

  was = @segments.at(id)
  if segment.from != was.from or segment.to != was.to { @check_no_route_uses(id) }
  replace_segment(edit @segments, id, name, segment)
}

spec fn may_update(roads: Network, id: Id<Segment>, name: Name, segment: Segment) -> Bool {
  roads.segments.get(id) is some(was)
    and segment.start < segment.end
    and (roads.segments.find(name) else id) == id
    and every bridge_id: Id<Bridge> {
      if roads.bridges.get(bridge_id) is some(bridge) and bridge.segment == id {
        segment.start <= bridge.milepost <= segment.end
      }
    }
    and if is_on_a_route(id, roads.permits) { segment.from == was.from and segment.to == was.to }
}

pub fn Network.remove_segment(edit self, id: Id<Segment>) {
  claim fails == (has_a_bridge(id, old @bridges) or is_on_a_route(id, old @permits))
  claim if fails { identical(self, old self) }
  claim never panics
  claim if succeeds {
    not @segments.has(id) and only_segment_differs(old self, self, id)
  }

  for bridge_id in @bridges.ids() {
    if @bridges.at(bridge_id).segment == id { fail Refusal.strands_bridge(@bridges.at(bridge_id)) }
  }

  @check_no_route_uses(id)
  _ = @segments.remove(id)
}

fn replace_segment(edit segments: Segments, id: Id<Segment>, name: Name, take segment: Segment) {
  proved require segments.has(id)
  claim has_segment(segments, id, name, segment)
  claim every other: Id<Segment> { other == id or keeps_segment(old segments, segments, other) }

  if not segments.rename(id, name) { panic("check_name found the name free") }
  segments.at(id) = segment
}

fn Network.check_name(self, id: Id<Segment>, name: Name) {
  if @segments.find(name) is some(holder) and holder != id { fail Refusal.name_taken(name) }
}

fn Network.check_no_route_uses(self, segment: Id<Segment>) {
  claim fails == is_on_a_route(segment, @permits)

  for id in @permits.ids() {
    if @permits.at(id).crosses(segment) { fail Refusal.on_route(@permits.at(id).name) }
  }
}

pub fn Network.add_bridge(edit self, take bridge: Bridge) -> Id<Bridge> {
  require @segments.has(bridge.segment)
  claim succeeds == is_placed(bridge, old @segments)
  claim if fails { identical(self, old self) }
  claim never panics
  claim if succeeds {
    not (old @bridges).has(result)
      and @bridges.get(result) == bridge
      and only_bridge_differs(old self, self, result)
  }

  @check_bridge(bridge)
  @bridges.add(bridge)
}

pub fn Network.update_bridge(edit self, id: Id<Bridge>, take bridge: Bridge) {
  require @bridges.has(id), @segments.has(bridge.segment)
  claim succeeds == is_placed(bridge, old @segments)
  claim if fails { identical(self, old self) }
  claim never panics
  claim if succeeds {
    @bridges.get(id) == bridge and only_bridge_differs(old self, self, id)
  }

  @check_bridge(bridge)
  @bridges.at(id) = bridge
}

pub fn Network.remove_bridge(edit self, id: Id<Bridge>) {
  claim never panics
  claim not @bridges.has(id) and only_bridge_differs(old self, self, id)

  _ = @bridges.remove(id)
}

fn Network.check_bridge(self, bridge: Bridge) {
  require @segments.has(bridge.segment)
  claim succeeds == is_placed(bridge, @segments)

  segment = @segments.at(bridge.segment)
  if not segment.holds(bridge.milepost) { fail Refusal.off_segment(segment) }
}

// A new permit has no flags, since no split has touched it yet.
pub fn Network.add_permit(edit self, take permit: Permit) -> Id<Permit> {
  require every leg in permit.route { @segments.has(leg.segment) }
  claim succeeds == has_valid_route(permit, old @segments)
  claim if fails { identical(self, old self) }
  claim never panics
  claim if succeeds {
    not (old @permits).has(result)
      and @permits.get(result) == Permit { ..permit, flags: [] }
      and only_permit_differs(old self, self, result)
  }

  @check_route(permit)
  @permits.add(Permit { ..permit, flags: [] })
}

// The permit keeps the flags that it had, since changing it isn't the same as reviewing it.
pub fn Network.update_permit(edit self, id: Id<Permit>, take permit: Permit) {
  require @permits.has(id), every leg in permit.route { @segments.has(leg.segment) }
  claim succeeds == has_valid_route(permit, old @segments)
  claim if fails { identical(self, old self) }
  claim never panics
  claim if succeeds {
    @permits.get(id) == Permit { ..permit, flags: (old @permits).at(id).flags }
      and only_permit_differs(old self, self, id)
  }

  @check_route(permit)
  @permits.at(id) = Permit { ..permit, flags: @permits.at(id).flags }
}

pub fn Network.remove_permit(edit self, id: Id<Permit>) {
  claim never panics
  claim not @permits.has(id) and only_permit_differs(old self, self, id)

  _ = @permits.remove(id)
}

pub fn Network.check_route(self, permit: Permit) {
  require every leg in permit.route { @segments.has(leg.segment) }
  claim succeeds == has_valid_route(permit, @segments)

  if permit.route.is_empty() { fail Refusal.no_route }
  var junction: Str = permit.from
  for index, leg in permit.route {
    invariant if index == 0 {
      junction == permit.from
    } else {
      is_chain(permit.route[..index], permit.from, junction, @segments)
    }

    invariant takes_loops_forward(permit.route[..index], @segments)

    segment = @segments.at(leg.segment)
    if leg.is_reversed and segment.from == segment.to and segment.from == junction {
      fail Refusal.against_loop(@segments.name_of(leg.segment))
    }

    if segment.entry(leg.is_reversed) != junction {
      fail Refusal.gap(junction, @segments.name_of(leg.segment))
    }

    junction = segment.exit(leg.is_reversed)
  }

  if junction != permit.to { fail Refusal.wrong_end(junction, permit.to) }
}

// Works out which way a load that sets out at `from` travels each of these segments. If they don't
// join up, `add_permit` refuses the route.
pub fn Network.route_along(self, from: Str, segments: [Id<Segment>]) -> List<Leg> {
  claim runs_along(result, segments)

  // If a permit could take these segments at all, this is its route, direction for direction.
  claim every permit: Permit {
    if permit.from == from
        and runs_along(permit.route, segments)
        and has_valid_route(permit, @segments) {
      result == permit.route
    }
  }

  var route = List<Leg>(), junction = from
  for index, id in segments {
    invariant junction == if index == 0 { from } else { left_at(route[index - 1], @segments) }
    invariant every permit: Permit {
      if permit.from == from
          and runs_along(permit.route, segments)
          and has_valid_route(permit, @segments) {
        route == permit.route[..index]
      }
    }

    segment = @segments.at(id)
    is_reversed = segment.from != junction
    route.push(Leg { segment: id, is_reversed })
    junction = segment.exit(is_reversed)
  }

  route
}

// Returns the junction that the last leg leads to, or none if there are no legs.
pub fn Network.end_of(self, route: [Leg]) -> Name? {
  last = try route.last()
  @segments.at(last.segment).exit(last.is_reversed)
}

pub spec fn runs_along(route: [Leg], segments: [Id<Segment>]) -> Bool {
  route.size == segments.size and every index, leg in route { leg.segment == segments[index] }
}

// Marks a permit as reviewed.
pub fn Network.clear_flags(edit self, id: Id<Permit>) {
  require @permits.has(id)
  claim @permits.get(id) == Permit { ..(old @permits).at(id), flags: [] }
  claim only_permit_differs(old self, self, id)
  claim never panics

  @permits.at(id).flags.clear()
}

// Gives a permit the flags that it was saved with. Only the file's reader may call this.
pub fn Network.restore_flags(edit self, id: Id<Permit>, flags: [Flag]) {
  require @permits.has(id)
  spec was = (old @permits).at(id)
  claim @permits.get(id) is some(now)
    and now.flags == was.flags + flags
    and now == Permit { ..was, flags: now.flags }
  claim only_permit_differs(old self, self, id)

  @permits.at(id).flags.extend(flags)
}

pub fn Network.flagged_count(self) -> Int { @permits.values.count(permit => permit.is_flagged()) }

// A junction has no record of its own. It exists while a segment starts or ends there.
pub fn Network.has_junction(self, name: Str) -> Bool {
  @segments.by_id.values.any(segment => segment.meets(name))
}

pub fn Network.segments_at(self, junction: Str) -> List<Id<Segment>> {
  @segments.by_id.ids().filter(id => @segments.at(id).meets(junction))
}
