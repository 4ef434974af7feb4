// What a clerk types into a dialog, and the change that it asks for.
import idmap { Id }
import ./fields {
  BadField, existing_junction, junction_in, name_or, new_junction, read_height, read_milepost,
  read_name, read_weight, required,
}
import ./listing { Listing, Record }
import ./loads { Load }
import ./measures { Name, milepost_text, parse_milepost }
import ./network { Bridge, Leg, Network, Permit, Segment, Split }
import ./proposals { NoOffer, Proposal }
import ./routing { best_route, is_best, is_cut_off }
import ./versions { is_same_bridge, is_same_junction, is_same_permit, is_same_segment }

pub type Form =
  | split(SplitForm)
  | rename(RenameForm)
  | segment(SegmentForm)
  | bridge(BridgeForm)
  | permit(PermitForm)
  | removal(Record)
  | reroute(Proposal)

// What to tell the clerk after a change, and which record to select.
pub data Outcome { message: Text, selection: Record? = none }

pub fn Form.apply(self, edit roads: Network) -> Outcome {
  claim self is :split(_) or network.adds_no_flag(old roads, roads)

  match self {
    :split(form) => form.apply(edit roads)
    :rename(form) => form.apply(edit roads)
    :segment(form) => form.apply(edit roads)
    :bridge(form) => form.apply(edit roads)
    :permit(form) => form.apply(edit roads)
    :removal(record) => remove(edit roads, record)
    :reroute(proposal) => proposal.apply(edit roads)
  }
}

// Returns the form as it was typed, but about the same records in `theirs`, which is another
// clerk's version. Returns none if they changed one of those, if it has an unshared junction, and
// for a delete question. It also does for a proposal, since any bridge may have changed.
pub fn Form.carried_over(take self, ours: Network, theirs: Network) -> Form? {
  claim if result is some(kept) { is_same_form(ours, old self, theirs, kept) }

  if not @unshared_junctions(ours, theirs).is_empty() { return none }
  match take self {
    :split(form) => :split(try form.carried_over(ours, theirs))
    :rename(form) => :rename(try form.carried_over(ours, theirs))
    :segment(form) => :segment(try form.carried_over(ours, theirs))
    :bridge(form) => :bridge(try form.carried_over(ours, theirs))
    :permit(form) => :permit(try form.carried_over(ours, theirs))
    :removal(_) | :reroute(_) => none
  }
}

// Returns the names that were typed for a segment's ends or a split's interchange, and that are
// junctions in just one of the two versions. Roads connect wherever they name the same junction, so
// the form would now join other roads than the clerk meant.
pub fn Form.unshared_junctions(self, ours: Network, theirs: Network) -> List<Text> {
  typed: List<Text> = match self {
    :split(form) => [form.junction]
    :segment(form) => [form.from, form.to]
    :rename(_) | :bridge(_) | :permit(_) | :removal(_) | :reroute(_) => []
  }

  var names = typed.filter_map(text => unshared_junction(ours, text, theirs))
  names.dedup()
  names
}

fn unshared_junction(ours: Network, typed: Str, theirs: Network) -> Text? {
  name = junction_in(ours, typed)

  // Only one of them has a junction that's spelled with these very spaces.
  if name != junction_in(theirs, typed) { return typed }
  if ours.has_junction(name) == theirs.has_junction(name) { none } else { name }
}

// Both have the same text in each field, and each record that one is about is in the other's
// network too, with every field the same. A junction that was new is still new, and one that
// existed still does.
pub spec fn is_same_form(a: Network, in_a: Form, b: Network, in_b: Form) -> Bool {
  match (in_a, in_b) {
    (:split(was), :split(now)) => {
      now == SplitForm { ..was, segment: now.segment }
        and is_same_segment(a, was.segment, b, now.segment)
        and is_as_new(a, was.junction, b)
    }
    (:rename(was), :rename(now)) => {
      now == was
        and means_same_junction(a, was.junction, b)
        and means_same_junction(a, was.new_name, b)
    }
    (:segment(was), :segment(now)) => {
      now == SegmentForm { ..was, id: now.id }
        and is_as_new(a, was.from, b)
        and is_as_new(a, was.to, b)
        and if was.id is some(id) {
          now.id is some(same) and is_same_segment(a, id, b, same)
        } else {
          now.id is none
        }
    }
    (:bridge(was), :bridge(now)) => {
      identical(now, BridgeForm { ..was, id: now.id, segments: now.segments })
        and was.segments.current() is some(:segment(chosen))
        and now.segments.current() is some(:segment(kept))
        and is_same_segment(a, chosen, b, kept)
        and if was.id is some(id) {
          now.id is some(same) and is_same_bridge(a, id, b, same)
        } else {
          now.id is none
        }
    }
    (:permit(was), :permit(now)) => {
      identical(now, PermitForm { ..was, id: now.id, route: now.route, next: now.next })
        and now.route.size == was.route.size
        and every i, chosen in was.route { is_same_segment(a, chosen, b, now.route[i]) }
        and if was.id is some(id) {
          now.id is some(same) and is_same_permit(a, id, b, same)
        } else {
          now.id is none
        }
    }
    else => false
  }
}

spec fn means_same_junction(a: Network, typed: Str, b: Network) -> Bool {
  junction_in(a, typed) == junction_in(b, typed) and is_same_junction(a, junction_in(a, typed), b)
}

// What was typed is read as the same name in both, and that's a junction in both or in neither.
spec fn is_as_new(a: Network, typed: Str, b: Network) -> Bool {
  name = junction_in(a, typed)
  name == junction_in(b, typed) and is_junction(a, name) == is_junction(b, name)
}

spec fn is_junction(roads: Network, name: Str) -> Bool {
  any segment in roads.segments.by_id.values { segment.from == name or segment.to == name }
}

pub data SplitForm {
  segment: Id<Segment>,
  milepost: Text = "",
  junction: Text = "",
  earlier_name: Text = "",
  later_name: Text = "",
}

// The names to use for the fields that are left blank.
pub data SplitNames { junction: Text, earlier: Text, later: Text }

pub fn SplitForm.default_names(self, roads: Network) -> SplitNames {
  name = roads.segments.name_of(@segment)
  milepost = parse_milepost(@milepost).map(at => milepost_text(at)) else "…"
  SplitNames { junction: "{name} MP {milepost}", earlier: "{name} (1)", later: "{name} (2)" }
}

fn SplitForm.carried_over(take self, ours: Network, theirs: Network) -> SplitForm? {
  @segment = try versions.find_segment(ours, @segment, theirs)
  self
}

fn SplitForm.apply(self, edit roads: Network) -> Outcome {
  // Unless the clerk names the interchange, no road that was there before meets it.
  claim if succeeds and @junction.is_blank() {
    roads.segments.get(@segment) is some(earlier)
      and every other in (old roads).segments.by_id.values {
        other.from != earlier.to and other.to != earlier.to
      }
  }

  defaults = @default_names(roads)
  at = Split {
    milepost: read_milepost("milepost", @milepost),
    junction: if @junction.is_blank() {
      new_junction(roads, defaults.junction)
    } else {
      required("interchange", junction_in(roads, @junction))
    },
    earlier_name: name_or(@earlier_name, defaults.earlier),
    later_name: name_or(@later_name, defaults.later),
  }

  later = roads.split(@segment, at)
  moved =
    roads.bridges.values.count(bridge => bridge.segment == later).with_noun("bridge", "bridges")
  flagged =
    roads.permits.values.count(permit => permit.crosses(later)).with_noun("permit", "permits")
  Outcome {
    message: "Split at {milepost_text(at.milepost)}: {moved} on the later half, {flagged} flagged.",
    selection: :segment(@segment),
  }
}

pub data RenameForm { junction: Text, new_name: Text = "" }

// The new name counts too, since a rename would become a join if they had used it.
fn RenameForm.carried_over(take self, ours: Network, theirs: Network) -> RenameForm? {
  if reads_alike(ours, @junction, theirs) and reads_alike(ours, @new_name, theirs) {
    self
  } else {
    none
  }
}

fn reads_alike(ours: Network, typed: Str, theirs: Network) -> Bool {
  name = junction_in(ours, typed)
  name == junction_in(theirs, typed) and versions.has_same_junction(ours, name, theirs)
}

fn RenameForm.apply(self, edit roads: Network) -> Outcome {
  old_name = existing_junction(roads, "junction to rename", @junction)
  new_name = required("new name", junction_in(roads, @new_name))
  verb = if roads.has_junction(new_name) { "Joined" } else { "Renamed" }
  roads.rename_junction(old_name, new_name)
  Outcome { message: "{verb} {old_name} to {new_name}." }
}

// In this and the other forms for a record, `id` is none if it's a new one.
pub data SegmentForm {
  id: Id<Segment>? = none,
  name: Text = "",
  from: Text = "",
  to: Text = "",
  start: Text = "",
  end: Text = "",
}

pub fn SegmentForm.of(roads: Network, id: Id<Segment>) -> SegmentForm {
  Segment { from, to, start, end } = roads.segments.at(id)
  name = roads.segments.name_of(id)
  SegmentForm { id, name, from, to, start: milepost_text(start), end: milepost_text(end) }
}

fn SegmentForm.carried_over(take self, ours: Network, theirs: Network) -> SegmentForm? {
  if @id is some(id) { @id = try versions.find_segment(ours, id, theirs) }
  self
}

fn SegmentForm.apply(self, edit roads: Network) -> Outcome {
  name = read_name(@name, @id.map(id => Record.segment(id).name_in(roads)))
  segment = Segment {
    from: required("junction where it starts", junction_in(roads, @from)),
    to: required("junction where it ends", junction_in(roads, @to)),
    start: read_milepost("start milepost", @start),
    end: read_milepost("end milepost", @end),
  }

  id = @id else return added(name, :segment(roads.add_segment(name, segment)))
  roads.update_segment(id, name, segment)
  changed(name, :segment(id))
}

pub data BridgeForm {
  id: Id<Bridge>? = none,
  name: Text = "",
  // The bridge goes on the one that's selected.
  segments: Listing,
  milepost: Text = "",
  max_weight: Text = "",
  max_height: Text = "",
}

pub fn BridgeForm.of(roads: Network, id: Id<Bridge>, take segments: Listing) -> BridgeForm {
  bridge = roads.bridges.at(id)
  segments.show(:segment(bridge.segment))
  BridgeForm {
    id,
    name: bridge.name,
    segments,
    milepost: milepost_text(bridge.milepost),
    max_weight: measures.weight_text(bridge.max_weight),
    max_height: measures.height_text(bridge.max_height),
  }
}

fn BridgeForm.carried_over(take self, ours: Network, theirs: Network) -> BridgeForm? {
  if @id is some(id) { @id = try versions.find_bridge(ours, id, theirs) }
  some(:segment(chosen)) = @segments.current() else return none
  segment = try versions.find_segment(ours, chosen, theirs)
  var segments = Listing.new(theirs, :segments)
  segments.resume(@segments, fallback: @id.map(id => Record.segment(theirs.bridges.at(id).segment)))
  segments.selected = segments.rows.find(:segment(segment)) else panic("its name still matches")
  BridgeForm { ..self, segments }
}

fn BridgeForm.apply(self, edit roads: Network) -> Outcome {
  name = read_name(@name, @id.map(id => Record.bridge(id).name_in(roads)))
  some(:segment(segment)) = @segments.current() else fail BadField { advice: "Choose a segment." }
  bridge = Bridge {
    name,
    segment,
    milepost: read_milepost("milepost", @milepost),
    max_weight: read_weight(@max_weight),
    max_height: read_height(@max_height),
  }

  id = @id else return added(name, :bridge(roads.add_bridge(bridge)))
  was_on = roads.bridges.at(id).segment
  roads.update_bridge(id, bridge)
  if segment == was_on { return changed(name, :bridge(id)) }
  (from, to) = (roads.segments.name_of(was_on), roads.segments.name_of(segment))
  Outcome { message: "Moved {name} from {from} to {to}.", selection: :bridge(id) }
}

pub data PermitForm {
  id: Id<Permit>? = none,
  name: Text = "",
  weight: Text = "",
  height: Text = "",
  from: Text = "",
  // If it's blank, the permit ends where its route does.
  to: Text = "",
  route: List<Id<Segment>> = [],
  // The segments that the route could go on by.
  next: Listing,
}

pub fn PermitForm.blank(roads: Network) -> PermitForm { PermitForm { next: Listing.of(roads, []) } }

pub fn PermitForm.of(roads: Network, id: Id<Permit>) -> PermitForm {
  permit = roads.permits.at(id)
  PermitForm {
    id,
    name: permit.name,
    weight: measures.weight_text(permit.weight),
    height: measures.height_text(permit.height),
    from: permit.from,
    to: permit.to,
    route: permit.route.map(leg => leg.segment),
    next: listing_at(roads, permit.to),
  }
}

// Returns the junction that the route has got to so far.
pub fn PermitForm.reached(self, roads: Network) -> Text {
  from = junction_in(roads, @from)
  last = roads.route_along(from, @route).last() else return from
  roads.segments.at(last.segment).exit(last.is_reversed)
}

// Call this after a change to `from` or `route`.
pub fn PermitForm.list_next(edit self, roads: Network) {
  @next = listing_at(roads, @reached(roads))
}

pub fn PermitForm.add_leg(edit self, roads: Network) {
  some(:segment(segment)) = @next.current() else return
  @route.push(segment)
  @list_next(roads)
}

pub fn PermitForm.remove_leg(edit self, roads: Network) {
  _ = @route.pop()
  @list_next(roads)
}

// Adds the best route from where the legs have got to, to the junction in `to`.
pub fn PermitForm.complete_route(edit self, roads: Network) {
  spec was = old self
  spec goal = junction_in(roads, was.to)
  claim if fails { identical(self, was) }
  claim identical(self, PermitForm { ..was, route: @route, next: @next })
  claim if succeeds {
    was.typed_load() is some(typed) and any onward: List<Leg> {
      is_best(roads, typed, was.reached(roads), goal, was.saved_route(roads), onward)
        and @route == was.route + onward.map(leg => leg.segment)
    }
  }

  claim if fails NoOffer.none_fits(_, _) {
    was.typed_load() is some(typed) and is_cut_off(roads, typed, was.reached(roads), goal)
  }

  load = Load { weight: read_weight(@weight), height: read_height(@height) }
  from = existing_junction(roads, "junction where it starts", @from)
  to = existing_junction(roads, "junction where it ends", @to)

  // allow(slow-guard): it looks at one junction's name.
  reached = Name(@reached(roads))
  if not @route.is_empty() {
    route = roads.route_along(from, @route)

    // allow(slow-guard): it looks at each leg once, as the check itself does.
    roads.check_route(Permit {
      name: "So far",
      weight: load.weight,
      height: load.height,
      from,
      to: reached,
      route,
    })
  }

  if reached == to { fail NoOffer.already_there(to) }
  saved: [Leg] = if @id is some(id) { roads.permits.at(id).route } else { [] }
  onward = best_route(roads, load, reached, to, saved) else fail NoOffer.none_fits(reached, to)
  @route.append(onward.map(leg => leg.segment))
  @list_next(roads)
}

// Counts the bridges on the route that the typed load is over. Call it only on a form that was
// accepted.
pub fn PermitForm.count_bridges_over(self, roads: Network) -> Int {
  load = Load {
    weight: measures.parse_weight(@weight) else panic("the weight was accepted"),
    height: measures.parse_height(@height) else panic("the height was accepted"),
  }

  loads.count_bridges_over(roads, load, @route)
}

spec fn PermitForm.typed_load(self) -> Load? {
  Load { weight: try measures.parse_weight(@weight), height: try measures.parse_height(@height) }
}

spec fn PermitForm.saved_route(self, roads: Network) -> [Leg] {
  if @id is some(id) and roads.permits.get(id) is some(permit) { permit.route } else { [] }
}

fn listing_at(roads: Network, junction: Str) -> Listing {
  Listing.of(roads, roads.segments_at(junction).map(id => Record.segment(id)))
}

// Only the route's segments are chosen, and not the one that's offered as the next.
fn PermitForm.carried_over(take self, ours: Network, theirs: Network) -> PermitForm? {
  if @id is some(id) { @id = try versions.find_permit(ours, id, theirs) }
  for edit segment in @route { segment = try versions.find_segment(ours, segment, theirs) }
  var next = listing_at(theirs, @reached(theirs))
  next.resume(@next)
  PermitForm { ..self, next }
}

fn PermitForm.apply(self, edit roads: Network) -> Outcome {
  name = read_name(@name, @id.map(id => Record.permit(id).name_in(roads)))
  weight = read_weight(@weight)
  height = read_height(@height)
  from = required("junction where it starts", junction_in(roads, @from))
  to = Name.of(junction_in(roads, @to)) else Name(@reached(roads))
  permit = Permit { name, weight, height, from, to, route: roads.route_along(from, @route) }

  // allow(slow-guard): it looks at each leg once, as the route's own check does.
  id = @id else return added(name, :permit(roads.add_permit(permit)))

  // allow(slow-guard): as above.
  roads.update_permit(id, permit)
  changed(name, :permit(id))
}

fn remove(edit roads: Network, record: Record) -> Outcome {
  name = record.name_in(roads)
  match record {
    :segment(id) => roads.remove_segment(id)
    :bridge(id) => roads.remove_bridge(id)
    :permit(id) => roads.remove_permit(id)
  }

  // There's nothing to select now, but an undo goes back to it.
  Outcome { message: "Deleted {name}.", selection: record }
}

fn added(name: Str, record: Record) -> Outcome {
  Outcome { message: "Added {name}.", selection: record }
}

fn changed(name: Str, record: Record) -> Outcome {
  Outcome { message: "Changed {name}.", selection: record }
}
