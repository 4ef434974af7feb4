import ./drawn { contents, drawn_network }
import ./listing { Tab }
import ./samples { one_road }

fn form_for(roads: Network, record: Record) -> Form {
  match record {
    :segment(id) => :segment(SegmentForm.of(roads, id))
    :bridge(id) => :bridge(BridgeForm.of(roads, id, Listing.new(roads, :segments)))
    :permit(id) => :permit(PermitForm.of(roads, id))
  }
}

// Opens each record's form and submits it as it is.
fn resubmitted(take roads: Network) -> Network {
  for tab in Tab.all {
    for record in Listing.new(roads, tab).rows.value {
      _ = form_for(roads, record).apply(edit roads)
    }
  }

  roads
}

test "a form that's submitted as it was opened changes nothing in a drawn network" (seed: u64) {
  roads = drawn_network(seed)
  expect contents(resubmitted(roads)) == contents(roads)
}

// The second segment has nothing on it, so the network wouldn't refuse a change to its junctions.
fn expect_names_kept(name: Name, from: Name, to: Name) {
  var roads = one_road(name, from, to, bridges: [name], permits: [name])
  _ = roads.add_segment("Unused {name}", Segment { from, to, start: 0, end: 9 })
  expect contents(resubmitted(roads)) == contents(roads)
}

test "a form that's submitted as it was opened keeps any name that a file can hold" (
  name: Name,
  from: Name,
  to: Name,
) {
  expect_names_kept(name, from, to)
}

test "a record whose names have stray spaces in the file can be edited" {
  expect_names_kept(" a", "Reno ", " Ely")
}

test "spaces that a clerk types around a name are dropped" {
  var roads = one_road("Road", "Reno", "Ely")
  _ = SegmentForm { name: " Spur ", from: "Reno ", to: " Mine", start: "0", end: "1" }.apply(
    edit roads
  )
  expect roads.segments.find("Spur") is some(id)
    and roads.segments.at(id) == Segment { from: "Reno", to: "Mine", start: 0, end: 1 }
}

test "in a drawn network, a route that's completed from any leg is saved as it was found" (
  seed: u64,
  dropped: u8,
) {
  var roads = drawn_network(seed)
  for id in roads.permits.ids() {
    was = roads.permits.at(id)
    var form = PermitForm.of(roads, id)
    for _ in 0..=dropped % was.route.size { form.remove_leg(roads) }
    kept = was.route[..form.route.size]
    reached = form.reached(roads)
    found = if reached == was.to {
      none
    } else {
      best_route(roads, Load.of(was), reached, was.to, was.route)
    }

    if found is some(onward) {
      form.complete_route(roads)
      _ = form.apply(edit roads)
      expect roads.permits.at(id) == Permit { ..was, route: kept + onward }
    } else {
      expect form.complete_route(roads) fails NoOffer.none_fits(_, _) | NoOffer.already_there(_)
    }
  }
}
