// Finds the best route for a load.
import ./loads { Clearances, Load }
import ./measures { Distance }
import ./network { Leg, Network, Segment }
import ./paths { Cost, Step }

// Returns the shortest route on which the load is over no bridge's limit, or none if there isn't
// one. Among equally short routes, it takes the one with the most miles on `saved`.
pub fn best_route(roads: Network, load: Load, from: Str, to: Str, saved: [Leg]) -> List<Leg>? {
  require from != to

  path = try paths.cheapest(open_steps(roads, load, saved), from, to)
  path.map(step => step.leg)
}

// Lists both directions of each segment that takes the load. A loop gets it nowhere.
fn open_steps(roads: Network, load: Load, saved: [Leg]) -> List<Step> {
  clearances = Clearances.of(roads)
  surveyed = Set.of(saved.map(leg => leg.segment))
  var steps = List<Step>()
  for id in roads.segments.by_id.ids() {
    segment = roads.segments.at(id)
    if not clearances.allows(load, id) or segment.from == segment.to { continue }
    length = length_of(segment)
    cost = Cost { length, surveyed: if surveyed.has(id) { length } else { 0 } }
    Segment { from, to, .. } = segment
    steps.push(Step { leg: Leg { segment: id, is_reversed: false }, from, to, cost })
    steps.push(Step { leg: Leg { segment: id, is_reversed: true }, from: to, to: from, cost })
  }

  steps
}

fn length_of(segment: Segment) -> Distance { segment.end.units - segment.start.units }

pub fn route_length(roads: Network, route: [Leg]) -> Distance {
  route.sum(leg => length_of(roads.segments.at(leg.segment)))
}
