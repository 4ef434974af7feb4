// What a clerk types into a dialog, and the change that it asks for.
import idmap { Id }
import ./fields {
  BadField, existing_junction, junction_in, name_or, new_junction, read_height, read_milepost,
  read_name, read_weight, required,
}
import ./listing { Listing, Record }
import ./loads { Load }
import ./measures { Name, milepost_text, parse_milepost }
import ./network { Bridge, Leg, Network, Permit, Segment, Split }
import ./proposals { NoOffer, Proposal }
import ./routing { best_route, is_best, is_cut_off }

pub type Form =
  | split(SplitForm)
  | rename(RenameForm)
  | segment(SegmentForm)
  | bridge(BridgeForm)
  | permit(PermitForm)
  | removal(Record)
  | reroute(Proposal)

// What to tell the clerk after a change, and which record to select.
pub data Outcome {
  message: Text,
  selection: Record? = none,
  // The load that was read from a permit's form, for a conflict to warn about.
  load: Load? = none,
}

pub fn Form.apply(self, edit roads: Network) -> Outcome {
  claim self is :split(_) or network.adds_no_flag(old roads, roads)

  match self {
    :split(form) => form.apply(edit roads)
    :rename(form) => form.apply(edit roads)
    :segment(form) => form.apply(edit roads)
    :bridge(form) => form.apply(edit roads)
    :permit(form) => form.apply(edit roads)
    :removal(record) => remove(edit roads, record)
    :reroute(proposal) => proposal.apply(edit roads)
  }
}

pub data SplitForm {
  segment: Id<Segment>,
  milepost: Text = "",
  junction: Text = "",
  earlier_name: Text = "",
  later_name: Text = "",
}

// The names to use for the fields that are left blank.
pub data SplitNames { junction: Text, earlier: Text, later: Text }

pub fn SplitForm.default_names(self, roads: Network) -> SplitNames {
  name = roads.segments.name_of(@segment)
  milepost = parse_milepost(@milepost).map(at => milepost_text(at)) else "…"
  SplitNames { junction: "{name} MP {milepost}", earlier: "{name} (1)", later: "{name} (2)" }
}

fn SplitForm.apply(self, edit roads: Network) -> Outcome {
  // Unless the clerk names the interchange, no road that was there before meets it.
  claim if succeeds and @junction.is_blank() {
    roads.segments.get(@segment) is some(earlier)
      and every other in (old roads).segments.by_id.values {
        other.from != earlier.to and other.to != earlier.to
      }
  }

  defaults = @default_names(roads)
  at = Split {
    milepost: read_milepost("milepost", @milepost),
    junction: if @junction.is_blank() {
      new_junction(roads, defaults.junction)
    } else {
      required("interchange", junction_in(roads, @junction))
    },
    earlier_name: name_or(@earlier_name, defaults.earlier),
    later_name: name_or(@later_name, defaults.later),
  }

  later = roads.split(@segment, at)
  moved =
    roads.bridges.values.count(bridge => bridge.segment == later).with_noun("bridge", "bridges")
  flagged =
    roads.permits.values.count(permit => permit.crosses(later)).with_noun("permit", "permits")
  Outcome {
    message: "Split at {milepost_text(at.milepost)}: {moved} on the later half, {flagged} flagged.",
    selection: :segment(@segment),
  }
}

pub data RenameForm { junction: Text, new_name: Text = "" }

fn RenameForm.apply(self, edit roads: Network) -> Outcome {
  old_name = existing_junction(roads, "junction to rename", @junction)
  new_name = required("new name", junction_in(roads, @new_name))
  verb = if roads.has_junction(new_name) { "Joined" } else { "Renamed" }
  roads.rename_junction(old_name, new_name)
  Outcome { message: "{verb} {old_name} to {new_name}." }
}

// In this and the other forms for a record, `id` is none if it's a new one.
pub data SegmentForm {
  id: Id<Segment>? = none,
  name: Text = "",
  from: Text = "",
  to: Text = "",
  start: Text = "",
  end: Text = "",
}

pub fn SegmentForm.of(roads: Network, id: Id<Segment>) -> SegmentForm {
  Segment { from, to, start, end } = roads.segments.at(id)
  name = roads.segments.name_of(id)
  SegmentForm { id, name, from, to, start: milepost_text(start), end: milepost_text(end) }
}

fn SegmentForm.apply(self, edit roads: Network) -> Outcome {
  name = read_name(@name, @id.map(id => Record.segment(id).name_in(roads)))
  segment = Segment {
    from: required("junction where it starts", junction_in(roads, @from)),
    to: required("junction where it ends", junction_in(roads, @to)),
    start: read_milepost("start milepost", @start),
    end: read_milepost("end milepost", @end),
  }

  id = @id else return added(name, :segment(roads.add_segment(name, segment)))
  roads.update_segment(id, name, segment)
  changed(name, :segment(id))
}

pub data BridgeForm {
  id: Id<Bridge>? = none,
  name: Text = "",
  // The bridge goes on the one that's selected.
  segments: Listing,
  milepost: Text = "",
  max_weight: Text = "",
  max_height: Text = "",
}

pub fn BridgeForm.of(roads: Network, id: Id<Bridge>, take segments: Listing) -> BridgeForm {
  bridge = roads.bridges.at(id)
  segments.show(:segment(bridge.segment))
  BridgeForm {
    id,
    name: bridge.name,
    segments,
    milepost: milepost_text(bridge.milepost),
    max_weight: measures.weight_text(bridge.max_weight),
    max_height: measures.height_text(bridge.max_height),
  }
}

fn BridgeForm.apply(self, edit roads: Network) -> Outcome {
  name = read_name(@name, @id.map(id => Record.bridge(id).name_in(roads)))
  some(:segment(segment)) = @segments.current() else fail BadField { advice: "Choose a segment." }
  bridge = Bridge {
    name,
    segment,
    milepost: read_milepost("milepost", @milepost),
    max_weight: read_weight(@max_weight),
    max_height: read_height(@max_height),
  }

  id = @id else return added(name, :bridge(roads.add_bridge(bridge)))
  was_on = roads.bridges.at(id).segment
  roads.update_bridge(id, bridge)
  if segment == was_on { return changed(name, :bridge(id)) }
  (from, to) = (roads.segments.name_of(was_on), roads.segments.name_of(segment))
  Outcome { message: "Moved {name} from {from} to {to}.", selection: :bridge(id) }
}

pub data PermitForm {
  id: Id<Permit>? = none,
  name: Text = "",
  weight: Text = "",
  height: Text = "",
  from: Text = "",
  // If it's blank, the permit ends where its route does.
  to: Text = "",
  route: List<Id<Segment>> = [],
  // The segments that the route could go on by.
  next: Listing,
}

pub fn PermitForm.blank(roads: Network) -> PermitForm { PermitForm { next: Listing.of(roads, []) } }

pub fn PermitForm.of(roads: Network, id: Id<Permit>) -> PermitForm {
  permit = roads.permits.at(id)
  PermitForm {
    id,
    name: permit.name,
    weight: measures.weight_text(permit.weight),
    height: measures.height_text(permit.height),
    from: permit.from,
    to: permit.to,
    route: permit.route.map(leg => leg.segment),
    next: listing_at(roads, permit.to),
  }
}

// Returns the junction that the route has got to so far.
pub fn PermitForm.reached(self, roads: Network) -> Text {
  from = junction_in(roads, @from)
  roads.end_of(roads.route_along(from, @route)) else Text(from)
}

// Call this after a change to `from` or `route`.
pub fn PermitForm.list_next(edit self, roads: Network) {
  @next = listing_at(roads, @reached(roads))
}

pub fn PermitForm.add_leg(edit self, roads: Network) {
  some(:segment(segment)) = @next.current() else return
  @route.push(segment)
  @list_next(roads)
}

pub fn PermitForm.remove_leg(edit self, roads: Network) {
  _ = @route.pop()
  @list_next(roads)
}

// Adds the best route from where the legs have got to, to the junction in `to`.
pub fn PermitForm.complete_route(edit self, roads: Network) {
  spec was = old self
  spec goal = junction_in(roads, was.to)
  claim if fails { identical(self, was) }
  claim identical(self, PermitForm { ..was, route: @route, next: @next })
  claim if succeeds {
    was.typed_load() is some(typed) and any onward: List<Leg> {
      is_best(roads, typed, was.reached(roads), goal, was.saved_route(roads), onward)
        and @route == was.route + onward.map(leg => leg.segment)
    }
  }

  claim if fails NoOffer.none_fits(_, _) {
    was.typed_load() is some(typed) and is_cut_off(roads, typed, was.reached(roads), goal)
  }

  load = @read_load()
  from = existing_junction(roads, "junction where it starts", @from)
  to = existing_junction(roads, "junction where it ends", @to)
  route = roads.route_along(from, @route)
  reached = roads.end_of(route) else from
  if not route.is_empty() {
    // allow(slow-guard): it looks at each leg once, as the check itself does.
    roads.check_route(Permit {
      name: "So far",
      weight: load.weight,
      height: load.height,
      from,
      to: reached,
      route,
    })
  }

  if reached == to { fail NoOffer.already_there(to) }
  saved: [Leg] = if @id is some(id) { roads.permits.at(id).route } else { [] }
  onward = best_route(roads, load, reached, to, saved) else fail NoOffer.none_fits(reached, to)
  @route.append(onward.map(leg => leg.segment))
  @list_next(roads)
}

fn PermitForm.read_load(self) -> Load {
  Load { weight: read_weight(@weight), height: read_height(@height) }
}

spec fn PermitForm.typed_load(self) -> Load? {
  Load { weight: try measures.parse_weight(@weight), height: try measures.parse_height(@height) }
}

spec fn PermitForm.saved_route(self, roads: Network) -> [Leg] {
  if @id is some(id) and roads.permits.get(id) is some(permit) { permit.route } else { [] }
}

fn listing_at(roads: Network, junction: Str) -> Listing {
  Listing.of(roads, roads.segments_at(junction).map(id => Record.segment(id)))
}

fn PermitForm.apply(self, edit roads: Network) -> Outcome {
  name = read_name(@name, @id.map(id => Record.permit(id).name_in(roads)))
  load = @read_load()
  from = required("junction where it starts", junction_in(roads, @from))
  route = roads.route_along(from, @route)
  to = Name.of(junction_in(roads, @to)) else roads.end_of(route) else from
  permit = Permit { name, weight: load.weight, height: load.height, from, to, route }

  // allow(slow-guard): it looks at each leg once, as the route's own check does.
  id = @id else return Outcome { ..added(name, :permit(roads.add_permit(permit))), load }

  // allow(slow-guard): as above.
  roads.update_permit(id, permit)
  Outcome { ..changed(name, :permit(id)), load }
}

fn remove(edit roads: Network, record: Record) -> Outcome {
  name = record.name_in(roads)
  match record {
    :segment(id) => roads.remove_segment(id)
    :bridge(id) => roads.remove_bridge(id)
    :permit(id) => roads.remove_permit(id)
  }

  // There's nothing to select now, but an undo goes back to it.
  Outcome { message: "Deleted {name}.", selection: record }
}

fn added(name: Str, record: Record) -> Outcome {
  Outcome { message: "Added {name}.", selection: record }
}

fn changed(name: Str, record: Record) -> Outcome {
  Outcome { message: "Changed {name}.", selection: record }
}
