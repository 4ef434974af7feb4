// Networks drawn at random, with what the example lacks: loops, parallel segments, routes that
// double back, repeated splits, gaps left by deletions, and records that share a name.
import idmap { Id }
import random { Rng }
import ./listing { Record }
import ./measures { Milepost, Miles }
import ./network { Bridge, Leg, Network, Permit, Segment, Split }

// There are so few that segments often share their ends. Junctions differ by case, too.
const junctions: List<Text> = ["Reno", "reno", "Ely"]

// Loads and limits come from the same few values, so that they often tie.
fn measure(edit rng: Rng) -> Int { 1 + rng.below(3) }

fn miles(count: Int) -> Milepost { Milepost(Miles.units(count * 1000)) }

fn pick<T: Copy>(edit rng: Rng, choices: [T]) -> T { choices[rng.below(choices.size)] }

fn any_segment(roads: Network, edit rng: Rng) -> Id<Segment> {
  pick(edit rng, roads.segments.by_id.ids())
}

// Returns a whole mile of the segment, which may be either end.
fn any_milepost(segment: Segment, edit rng: Rng) -> Milepost {
  segment.start + miles(rng.below((segment.end - segment.start).units / 1000 + 1))
}

fn draw_segment(edit roads: Network, edit rng: Rng, name: Text) {
  start = miles(rng.below(3))
  _ = roads.add_segment(name, Segment {
    from: pick(edit rng, junctions),
    to: pick(edit rng, junctions),
    start,
    end: start + miles(1 + rng.below(16)),
  })
}

fn draw_bridge(edit roads: Network, edit rng: Rng, name: Text) {
  segment = any_segment(roads, edit rng)
  _ = roads.add_bridge(Bridge {
    name,
    segment,
    milepost: any_milepost(roads.segments.at(segment), edit rng),
    max_weight: measure(edit rng),
    max_height: measure(edit rng),
  })
}

// Walks the network without `route_along`, so that tests can check that against these directions.
fn draw_permit(edit roads: Network, edit rng: Rng) {
  from = roads.segments.at(any_segment(roads, edit rng)).from
  var route = List<Leg>(), to = copy from
  for _ in 0..=rng.below(5) {
    var ways = List<(Leg, Text)>()
    for id in roads.segments.by_id.ids() {
      segment = roads.segments.at(id)
      if segment.from == to {
        ways.push((Leg { segment: id, is_reversed: false }, segment.to))
      } else if segment.to == to {
        ways.push((Leg { segment: id, is_reversed: true }, segment.from))
      }
    }

    (leg, reached) = pick(edit rng, ways)
    route.push(leg)
    to = reached
  }

  _ = roads.add_permit(Permit {
    name: "P-{rng.below(6)}",
    weight: measure(edit rng),
    height: measure(edit rng),
    from,
    to,
    route,
  })
}

// The interchange may be a junction that's there already, and a half may keep the old name.
fn draw_split(edit roads: Network, edit rng: Rng, name: Text) {
  id = any_segment(roads, edit rng)
  old_name = copy roads.segments.name_of(id)
  (earlier_name, later_name) =
    pick(edit rng, [("{name}a", "{name}b"), (old_name, name), (name, old_name)])
  at = Split {
    milepost: any_milepost(roads.segments.at(id), edit rng),
    junction: if rng.below(2) == 0 { pick(edit rng, junctions) } else { "Exit {name}" },
    earlier_name,
    later_name,
  }

  _ = roads.split(id, at) catch :not_inside(_) | :own_end(_) { return }
}

// Makes one change to a network that has a segment, unless the change that's drawn is refused.
pub fn draw_change(edit roads: Network, edit rng: Rng, step: Int) {
  match rng.below(16) {
    0..=1 => draw_segment(edit roads, edit rng, "Road {step}")
    2..=4 => draw_bridge(edit roads, edit rng, "Bridge {step}")
    5..=7 => draw_permit(edit roads, edit rng)
    8..=11 => draw_split(edit roads, edit rng, "Part {step}")
    12 => if rng.choice(roads.permits.ids()) is some(id) { roads.clear_flags(id) }
    13 => if rng.choice(roads.permits.ids()) is some(id) { roads.remove_permit(id) }
    14 => if rng.choice(roads.bridges.ids()) is some(id) { roads.remove_bridge(id) }
    else => if roads.segments.by_id.size() > 1 {
      roads.remove_segment(any_segment(roads, edit rng)) catch :strands_bridge(_) | :on_route(_) {}
    }
  }
}

// Edits one field of a segment, one of a bridge and one of a permit. Any may keep its value.
pub fn draw_edit(edit roads: Network, edit rng: Rng) {
  edit_segment(edit roads, edit rng, any_segment(roads, edit rng))
  if rng.choice(roads.bridges.ids()) is some(id) { edit_bridge(edit roads, edit rng, id) }
  if rng.choice(roads.permits.ids()) is some(id) { edit_permit(edit roads, edit rng, id) }
}

fn edit_segment(edit roads: Network, edit rng: Rng, id: Id<Segment>) {
  var name = copy roads.segments.name_of(id), segment = roads.segments.at(id)
  match rng.below(5) {
    0 => name = "{name}!"
    1 => segment.from = pick(edit rng, junctions)
    2 => segment.to = pick(edit rng, junctions)
    3 => segment.start = 0
    else => segment.end += 1
  }

  roads.update_segment(id, name, segment) catch :on_route(_) | :name_taken(_) {}
}

fn edit_bridge(edit roads: Network, edit rng: Rng, id: Id<Bridge>) {
  var bridge = roads.bridges.at(id)
  match rng.below(5) {
    0 => bridge.name = pick(edit rng, roads.bridges.values).name
    1 => bridge.segment = any_segment(roads, edit rng)
    2 => bridge.milepost = any_milepost(roads.segments.at(bridge.segment), edit rng)
    3 => bridge.max_weight = measure(edit rng)
    else => bridge.max_height = measure(edit rng)
  }

  roads.update_bridge(id, bridge) catch :off_segment(_) {}
}

fn edit_permit(edit roads: Network, edit rng: Rng, id: Id<Permit>) {
  var permit = roads.permits.at(id)
  match rng.below(4) {
    0 => permit.name = pick(edit rng, roads.permits.values).name
    1 => permit.weight = measure(edit rng)
    2 => permit.height = measure(edit rng)
    else => {
      // It goes back over its last segment, and then returns.
      last = permit.route[permit.route.size - 1].segment
      segments = permit.route.map(leg => leg.segment) + [last, last]
      permit.route = roads.route_along(permit.from, segments)
    }
  }

  roads.update_permit(id, permit)
}

pub fn drawn_network(seed: u64) -> Network {
  var roads = Network.new(), rng = random.new(seed)
  draw_segment(edit roads, edit rng, "First road")
  for step in 0..rng.below(100) { draw_change(edit roads, edit rng, step) }
  roads
}

// Lists all that a network holds, with each leg's direction. Links are given by name, since ids
// aren't saved. Tests compare these and not encoded files, which could hide what `encode` loses.
pub fn contents(roads: Network) -> List<Text> {
  segments =
    roads.segments.by_id.ids().map(id => "{roads.segments.name_of(id)}: {roads.segments.at(id)}")
  bridges = roads.bridges.values.map(bridge => {
    Bridge { name, segment, milepost, max_weight, max_height } = bridge
    "{(name, roads.segments.name_of(segment), milepost, max_weight, max_height)}"
  })

  permits = roads.permits.values.map(permit => {
    Permit { name, weight, height, from, to, route, flags } = permit
    legs = route.map(leg => (copy roads.segments.name_of(leg.segment), leg.is_reversed))
    "{(name, weight, height, from, to, legs, flags)}"
  })

  segments + bridges + permits
}

// Returns all that the record holds.
pub fn contents_of(roads: Network, record: Record) -> Text {
  position = match record {
    :segment(id) => roads.segments.by_id.position_of(id)
    :bridge(id) => roads.segments.by_id.size() + roads.bridges.position_of(id)
    :permit(id) =>
      roads.segments.by_id.size() + roads.bridges.size() + roads.permits.position_of(id)
  }

  contents(roads)[position]
}

pub fn junctions_of(roads: Network) -> Set<Text> {
  Set.of(roads.segments.by_id.values.flat_map(segment => [Text(segment.from), Text(segment.to)]))
}

fn has_loop_on_a_route(roads: Network) -> Bool {
  roads.permits.values.any(permit => permit.route.any(leg => {
    roads.segments.at(leg.segment).from == roads.segments.at(leg.segment).to
  }))
}

fn has_parallel_segments(roads: Network) -> Bool {
  ends = roads.segments.by_id.values.map(segment => (segment.from, segment.to))
  ends.any(((from, to)) => from != to and ends.has((to, from)))
}

fn doubles_back(permit: Permit) -> Bool {
  permit.route.any(leg => permit.route.has(Leg { ..leg, is_reversed: not leg.is_reversed }))
}

test "the awkward shapes are each in at least a quarter of the networks" {
  networks = List.filled_by(100, seed => drawn_network(u64(seed)))
  expect networks.count(has_loop_on_a_route) >= 25
  expect networks.count(has_parallel_segments) >= 25
  expect networks.count(roads => roads.permits.values.any(doubles_back)) >= 25
  expect networks.count(roads => roads.permits.values.any(permit => permit.flags.size > 1)) >= 25
}
