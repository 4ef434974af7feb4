// Which loads are over which bridges' limits.
import idmap { Id }
import ./measures { Inches, Pounds }
import ./network { Bridge, Leg, Network, Permit, Segment }

pub data Load { weight: Pounds, height: Inches }

pub fn Load.of(permit: Permit) -> Load { Load { weight: permit.weight, height: permit.height } }

// The largest load that the bridge takes.
pub fn Load.limit_of(bridge: Bridge) -> Load {
  Load { weight: bridge.max_weight, height: bridge.max_height }
}

pub type Excess = weight | height | both

// Returns which of the limits the load is over, if any. One that's exactly at a limit isn't over
// it.
pub fn Load.excess_over(self, limit: Load) -> Excess? {
  match (@weight > limit.weight, @height > limit.height) {
    (true, true) => :both
    (true, false) => :weight
    (false, true) => :height
    (false, false) => none
  }
}

fn Load.is_over(self, limit: Load) -> Bool { @excess_over(limit) is not none }

// The largest load that each segment takes. One that has no bridges takes any, and isn't listed.
pub type Clearances { largest: Map<Id<Segment>, Load> }

pub fn Clearances.of(roads: Network) -> Clearances {
  claim every load: Load {
    every segment: Id<Segment> {
      result.allows(load, segment) == not is_closed(roads, load, segment)
    }
  }

  var largest = Map<Id<Segment>, Load>()
  for done, bridge in roads.bridges.values {
    invariant every passed in roads.bridges.values[..done] {
      largest.get(passed.segment) is some(load)
        and load.weight <= passed.max_weight
        and load.height <= passed.max_height
    }

    invariant every segment: Id<Segment> {
      if largest.get(segment) is some(load) {
        (any passed in roads.bridges.values[..done] {
          passed.segment == segment and passed.max_weight == load.weight
        })
          and (any passed in roads.bridges.values[..done] {
            passed.segment == segment and passed.max_height == load.height
          })
      }
    }

    limit = Load.limit_of(bridge)
    so_far = largest.get(bridge.segment) else limit
    largest[bridge.segment] = Load {
      weight: min(so_far.weight, limit.weight),
      height: min(so_far.height, limit.height),
    }
  }

  Clearances { largest }
}

pub fn Clearances.allows(self, load: Load, segment: Id<Segment>) -> Bool {
  limit = @largest.get(segment) else return true
  not load.is_over(limit)
}

pub fn permits_over_a_limit(roads: Network) -> Set<Id<Permit>> {
  claim are_over_a_limit(roads, result)

  clearances = Clearances.of(roads)
  Set.of(roads.permits.ids().filter(id => {
    permit = roads.permits.at(id)
    permit.route.any(leg => not clearances.allows(Load.of(permit), leg.segment))
  }))
}

// Counts the permits that cross this bridge with a load that's over either of its limits.
pub fn count_permits_over(roads: Network, bridge: Bridge) -> Int {
  roads.permits.values.count(permit => {
    Load.of(permit).is_over(Load.limit_of(bridge)) and permit.crosses(bridge.segment)
  })
}

// The bridges on a route, each of them once, and how many of them the load is over.
pub data BridgesMet { bridges: List<Bridge>, over_count: Int }

pub fn bridges_met(roads: Network, load: Load, segments: [Id<Segment>]) -> BridgesMet {
  claim every bridge: Bridge {
    result.bridges.has(bridge)
      == (roads.bridges.values.has(bridge) and segments.has(bridge.segment))
  }

  claim result.over_count == roads.bridges.values.count(bridge => {
    segments.has(bridge.segment)
      and (load.weight > bridge.max_weight or load.height > bridge.max_height)
  })

  claim (result.over_count > 0) == any segment in segments { is_closed(roads, load, segment) }

  used = Set.of(segments)
  bridges = roads.bridges.values.filter(bridge => used.has(bridge.segment))
  over_count = bridges.count(bridge => load.is_over(Load.limit_of(bridge)))
  BridgesMet { bridges, over_count }
}

// The load is over a limit of one of the segment's own bridges.
pub spec fn is_closed(roads: Network, load: Load, segment: Id<Segment>) -> Bool {
  any bridge in roads.bridges.values {
    bridge.segment == segment
      and (load.weight > bridge.max_weight or load.height > bridge.max_height)
  }
}

pub spec fn fits(roads: Network, load: Load, route: [Leg]) -> Bool {
  every leg in route { not is_closed(roads, load, leg.segment) }
}

pub spec fn is_over_a_limit(roads: Network, permit: Permit) -> Bool {
  not fits(roads, Load { weight: permit.weight, height: permit.height }, permit.route)
}

pub spec fn are_over_a_limit(roads: Network, ids: Set<Id<Permit>>) -> Bool {
  every id: Id<Permit> {
    ids.has(id) == (roads.permits.get(id) is some(permit) and is_over_a_limit(roads, permit))
  }
}
