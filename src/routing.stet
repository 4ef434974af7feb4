// Finds the best route for a load.
import ./loads { Clearances, Load, fits, is_closed }
import ./measures { Distance }
import ./network { Leg, Network, Segment, entered_at, is_chain, left_at, takes_loops_forward }
import ./paths { Cost, Step, Total, is_no_worse, is_path, total }

// Returns the shortest route on which the load is over no bridge's limit, or none if there isn't
// one. Among equally short routes, it takes the one with the most miles on `saved`.
pub fn best_route(roads: Network, load: Load, from: Str, to: Str, saved: [Leg]) -> List<Leg>? {
  require from != to
  claim if result is some(route) { is_best(roads, load, from, to, saved, route) }
  claim if result is none { is_cut_off(roads, load, from, to) }

  steps = open_steps(roads, load, saved)
  found = paths.cheapest(steps, from, to)
  prove every other: List<Leg> {
    if takes(roads, load, from, to, other) {
      found is some(best) and is_no_worse(total(best), miles_of(roads, saved, other))
    }
  } by {
    if takes(roads, load, from, to, other) {
      route_is_a_path(roads, load, from, to, saved, steps, other)
    }
  }

  path = try found
  proof path_is_a_route(roads, load, from, to, saved, steps, path)
  path.map(step => step.leg)
}

// Lists both directions of each segment that takes the load. A loop has only one.
fn open_steps(roads: Network, load: Load, saved: [Leg]) -> List<Step> {
  claim are_open_steps(roads, load, saved, result)

  clearances = Clearances.of(roads)
  surveyed = Set.of(saved.map(leg => leg.segment))
  var steps = List<Step>()
  ids = roads.segments.by_id.ids()
  for done, id in ids {
    invariant every step in steps {
      is_open(roads, load, step.leg) and step == step_along(roads, saved, step.leg)
    }

    invariant every leg: Leg {
      if ids[..done].has(leg.segment) and is_open(roads, load, leg) {
        steps.has(step_along(roads, saved, leg))
      }
    }

    segment = roads.segments.at(id)
    if not clearances.allows(load, id) { continue }
    length = length_of(segment)
    cost = Cost { length, surveyed: if surveyed.has(id) { length } else { 0 } }
    Segment { from, to, .. } = segment
    steps.push(Step { leg: Leg { segment: id, is_reversed: false }, from, to, cost })
    if from == to { continue }
    steps.push(Step { leg: Leg { segment: id, is_reversed: true }, from: to, to: from, cost })
  }

  steps
}

fn length_of(segment: Segment) -> Distance { segment.end.units - segment.start.units }

pub fn route_length(roads: Network, route: [Leg]) -> Distance {
  claim result == route.sum(leg => leg_length(roads, leg))

  route.sum(leg => length_of(roads.segments.at(leg.segment)))
}

// The route is one that a permit could have, and the load is over no bridge on it.
pub spec fn takes(roads: Network, load: Load, from: Str, to: Str, route: [Leg]) -> Bool {
  is_chain(route, from, to, roads.segments)
    and takes_loops_forward(route, roads.segments)
    and fits(roads, load, route)
}

// No other route that takes the load is shorter, or as short and with more miles on `saved`.
pub spec fn is_best(
  roads: Network,
  load: Load,
  from: Str,
  to: Str,
  saved: [Leg],
  route: [Leg],
) -> Bool {
  takes(roads, load, from, to, route) and every other: List<Leg> {
    if takes(roads, load, from, to, other) {
      is_no_worse(miles_of(roads, saved, route), miles_of(roads, saved, other))
    }
  }
}

pub spec fn is_cut_off(roads: Network, load: Load, from: Str, to: Str) -> Bool {
  every route: List<Leg> { not takes(roads, load, from, to, route) }
}

spec fn miles_of(roads: Network, saved: [Leg], route: [Leg]) -> Total {
  Total {
    length: route.sum(leg => leg_length(roads, leg)),
    surveyed: route.sum(leg => surveyed_length(roads, saved, leg)),
  }
}

spec fn leg_length(roads: Network, leg: Leg) -> Int {
  segment = roads.segments.get(leg.segment) else return 0
  segment.end.units - segment.start.units
}

spec fn surveyed_length(roads: Network, saved: [Leg], leg: Leg) -> Int {
  if any known in saved { known.segment == leg.segment } { leg_length(roads, leg) } else { 0 }
}

spec fn is_open(roads: Network, load: Load, leg: Leg) -> Bool {
  roads.segments.get(leg.segment) is some(segment)
    and not is_closed(roads, load, leg.segment)
    and not (leg.is_reversed and segment.from == segment.to)
}

spec fn step_along(roads: Network, saved: [Leg], leg: Leg) -> Step {
  Step {
    leg,
    from: entered_at(leg, roads.segments),
    to: left_at(leg, roads.segments),
    cost: Cost { length: leg_length(roads, leg), surveyed: surveyed_length(roads, saved, leg) },
  }
}

spec fn are_open_steps(roads: Network, load: Load, saved: [Leg], steps: [Step]) -> Bool {
  (every step in steps {
    is_open(roads, load, step.leg) and step == step_along(roads, saved, step.leg)
  })
    and every leg: Leg {
      if is_open(roads, load, leg) { steps.has(step_along(roads, saved, leg)) }
    }
}

proof fn route_is_a_path(
  roads: Network,
  load: Load,
  from: Str,
  to: Str,
  saved: [Leg],
  steps: [Step],
  route: [Leg],
) {
  require are_open_steps(roads, load, saved, steps), takes(roads, load, from, to, route)

  spec path = route.map(leg => step_along(roads, saved, leg))
  claim is_path(steps, path, from, to) and total(path) == miles_of(roads, saved, route)
}

proof fn path_is_a_route(
  roads: Network,
  load: Load,
  from: Str,
  to: Str,
  saved: [Leg],
  steps: [Step],
  path: [Step],
) {
  require are_open_steps(roads, load, saved, steps), is_path(steps, path, from, to), from != to

  spec route = path.map(step => step.leg)
  claim takes(roads, load, from, to, route) and total(path) == miles_of(roads, saved, route)
}
