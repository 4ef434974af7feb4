// What becomes of an open form after a conflict. `ours` is the network that it was typed for, and
// `theirs` is the other clerk's version.
import ./fields { junction_in }
import ./forms { BridgeForm, Form, PermitForm, SegmentForm, SplitForm }
import ./listing { Listing, Record }
import ./network { Network }
import ./versions { is_same_bridge, is_same_junction, is_same_permit, is_same_segment }

// A form that closes has the junctions that were typed in it, and that only one version has.
pub type Fate = kept(Form) | closed(junctions: List<Text>)

// `is_in_doubt` says that an earlier save may be in their version.
pub fn fate_of(take form: Form, ours: Network, theirs: Network, is_in_doubt: Bool) -> Fate {
  claim if result is :kept(kept) {
    is_same_form(ours, old form, theirs, kept) and not is_in_doubt
  }

  match compare_junctions(form, ours, theirs) {
    :alike => {}
    :come_or_gone(names) => return :closed(names)
    :other_segments => return :closed([])
  }

  // A form whose change may be there already would make it twice.
  if is_in_doubt { return :closed([]) }
  :kept(carry_over(form, ours, theirs) else return :closed([]))
}

type Junctions = alike | come_or_gone(List<Text>) | other_segments

// Roads connect wherever they name the same junction, so a form could now join other roads than the
// clerk meant. There are two rules against that:
// - A split or a segment only adds a road at a junction, so it's enough that a new one is still
//   new, and one that existed still does.
// - A rename changes every road at its junction, and joins those at the new name, so just the same
//   segments have to meet at each.
fn compare_junctions(form: Form, ours: Network, theirs: Network) -> Junctions {
  match form {
    :split(split) => compare_existence(ours, [split.junction], theirs)
    :segment(segment) => compare_existence(ours, [segment.from, segment.to], theirs)
    :rename(rename) => compare_segments(ours, [rename.junction, rename.new_name], theirs)
    :bridge(_) | :permit(_) | :removal(_) | :reroute(_) => :alike
  }
}

fn compare_existence(ours: Network, typed: [Text], theirs: Network) -> Junctions {
  var names = List<Text>()
  for text in typed {
    match shared_name(ours, text, theirs) {
      none => names.push_unique(text)
      some(name) => if ours.has_junction(name) != theirs.has_junction(name) {
        names.push_unique(name)
      }
    }
  }

  if names.is_empty() { :alike } else { :come_or_gone(names) }
}

fn compare_segments(ours: Network, typed: [Text], theirs: Network) -> Junctions {
  is_alike = typed.all(text => {
    shared_name(ours, text, theirs) is some(name) and versions.has_same_junction(ours, name, theirs)
  })

  if is_alike { :alike } else { :other_segments }
}

// Returns the name that both versions read from what was typed. They differ if only one of them has
// a junction that's spelled with these very spaces.
fn shared_name(ours: Network, typed: Str, theirs: Network) -> Str? {
  name = junction_in(ours, typed)
  if name == junction_in(theirs, typed) { name } else { none }
}

// Returns the form as it was typed, but about the same records in `theirs`. Returns none if they
// changed one of those, and for a delete question. It also does for a proposal, since any bridge
// may have changed.
fn carry_over(take form: Form, ours: Network, theirs: Network) -> Form? {
  match take form {
    :split(split) => :split(try carry_split(split, ours, theirs))
    :rename(rename) => :rename(rename)
    :segment(segment) => :segment(try carry_segment(segment, ours, theirs))
    :bridge(bridge) => :bridge(try carry_bridge(bridge, ours, theirs))
    :permit(permit) => :permit(try carry_permit(permit, ours, theirs))
    :removal(_) | :reroute(_) => none
  }
}

fn carry_split(take form: SplitForm, ours: Network, theirs: Network) -> SplitForm? {
  form.segment = try versions.find_segment(ours, form.segment, theirs)
  form
}

fn carry_segment(take form: SegmentForm, ours: Network, theirs: Network) -> SegmentForm? {
  if form.id is some(id) { form.id = try versions.find_segment(ours, id, theirs) }
  form
}

fn carry_bridge(take form: BridgeForm, ours: Network, theirs: Network) -> BridgeForm? {
  if form.id is some(id) { form.id = try versions.find_bridge(ours, id, theirs) }
  some(:segment(chosen)) = form.segments.current() else return none
  segment = try versions.find_segment(ours, chosen, theirs)
  own_segment = form.id.map(id => Record.segment(theirs.bridges.at(id).segment))
  var segments = Listing.new(theirs, :segments)
  segments.resume(form.segments, fallback: own_segment)
  segments.selected = segments.rows.find(:segment(segment)) else panic("its name still matches")
  BridgeForm { ..form, segments }
}

// Only the route's segments are chosen, and not the one that's offered as the next.
fn carry_permit(take form: PermitForm, ours: Network, theirs: Network) -> PermitForm? {
  if form.id is some(id) { form.id = try versions.find_permit(ours, id, theirs) }
  for edit segment in form.route { segment = try versions.find_segment(ours, segment, theirs) }
  offered = form.next
  form.list_next(theirs)
  form.next.resume(offered)
  form
}

// Both have the same text in each field, and each record that one is about is in the other's
// network too, with every field the same. A junction that was new is still new, and one that
// existed still does.
pub spec fn is_same_form(a: Network, in_a: Form, b: Network, in_b: Form) -> Bool {
  match (in_a, in_b) {
    (:split(was), :split(now)) => {
      now == SplitForm { ..was, segment: now.segment }
        and is_same_segment(a, was.segment, b, now.segment)
        and is_as_new(a, was.junction, b)
    }
    (:rename(was), :rename(now)) => {
      now == was
        and means_same_junction(a, was.junction, b)
        and means_same_junction(a, was.new_name, b)
    }
    (:segment(was), :segment(now)) => {
      now == SegmentForm { ..was, id: now.id }
        and is_as_new(a, was.from, b)
        and is_as_new(a, was.to, b)
        and if was.id is some(id) {
          now.id is some(same) and is_same_segment(a, id, b, same)
        } else {
          now.id is none
        }
    }
    (:bridge(was), :bridge(now)) => {
      identical(now, BridgeForm { ..was, id: now.id, segments: now.segments })
        and was.segments.current() is some(:segment(chosen))
        and now.segments.current() is some(:segment(kept))
        and is_same_segment(a, chosen, b, kept)
        and if was.id is some(id) {
          now.id is some(same) and is_same_bridge(a, id, b, same)
        } else {
          now.id is none
        }
    }
    (:permit(was), :permit(now)) => {
      identical(now, PermitForm { ..was, id: now.id, route: now.route, next: now.next })
        and now.route.size == was.route.size
        and every i, chosen in was.route { is_same_segment(a, chosen, b, now.route[i]) }
        and if was.id is some(id) {
          now.id is some(same) and is_same_permit(a, id, b, same)
        } else {
          now.id is none
        }
    }
    else => false
  }
}

spec fn means_same_junction(a: Network, typed: Str, b: Network) -> Bool {
  junction_in(a, typed) == junction_in(b, typed) and is_same_junction(a, junction_in(a, typed), b)
}

// What was typed is read as the same name in both, and that's a junction in both or in neither.
spec fn is_as_new(a: Network, typed: Str, b: Network) -> Bool {
  name = junction_in(a, typed)
  name == junction_in(b, typed) and is_junction(a, name) == is_junction(b, name)
}

spec fn is_junction(roads: Network, name: Str) -> Bool {
  any segment in roads.segments.by_id.values { segment.from == name or segment.to == name }
}
