// The cheapest path over one-way steps, by Dijkstra's algorithm. The graph library's costs have
// only 32 bits, which a segment's length can exceed, and have no second part to settle a tie.
import ./measures { Distance }
import ./network { Leg }

// The shorter costs less, and of two that are equally long, the one with more that's surveyed.
pub data Cost { length: Distance, surveyed: Distance }

fn Cost.is_below(self, other: Cost) -> Bool {
  @length < other.length or (@length == other.length and @surveyed > other.surveyed)
}

fn Cost.plus(self, other: Cost) -> Cost {
  Cost { length: @length + other.length, surveyed: @surveyed + other.surveyed }
}

// A leg that may be driven. Its length has to be above 0, or the search might not end.
pub data Step { leg: Leg, from: Text, to: Text, cost: Cost }

// The cheapest way that's known from a junction to the goal. Only the goal has no first step.
data Label { cost: Cost, first: Step? }

// A junction whose label has changed, so that those that lead to it have to be looked at.
data Waiting { cost: Cost, junction: Text }

fn comes_first(a: Waiting, b: Waiting) -> Bool { a.cost.is_below(b.cost) }

// Returns none if no path leads there. The same steps always give the same path.
pub fn cheapest(steps: [Step], from: Str, goal: Str) -> List<Step>? {
  claim if result is some(path) { is_path(steps, path, from, goal) }
  claim every other: List<Step> {
    if is_path(steps, other, from, goal) {
      result is some(path) and is_no_worse(total(path), total(other))
    }
  }

  labels = label_junctions(steps, goal)
  prove every other: List<Step> {
    if is_path(steps, other, from, goal) {
      labels.get(from) is some(known) and is_no_worse(exact(known.cost), total(other))
    }
  } by {
    no_path_beats_a_label(steps, labels, other, from, goal)
  }

  var path = List<Step>(), label = try labels.get(from)
  spec var junction: Str = from
  while label.first is some(step) {
    invariant labels.get(junction) == label and is_path(steps, path, from, junction)
    invariant is_no_worse(sum_of(total(path), exact(label.cost)), exact(labels[from].cost))

    spec junction = step.to
    path.push(step)
    label = labels[step.to]
  }

  path
}

// Labels every junction from which a path leads to the goal.
fn label_junctions(steps: [Step], goal: Str) -> Map<Text, Label> {
  claim are_sound(steps, result, goal)
  claim every step in steps { is_no_shortcut(result, step) }

  steps_into = steps.group_by(step => step.to)
  var labels = Map<Text, Label>(), queue = Heap<Waiting>()
  free = Cost { length: 0, surveyed: 0 }
  labels[goal] = Label { cost: free, first: none }
  queue.push(Waiting { cost: free, junction: goal }, comes_first)
  while queue.pop(comes_first) is some(reached) {
    invariant are_sound(steps, labels, goal)
    invariant every step in steps {
      is_no_shortcut(labels, step) or is_waiting(labels, queue.items(), step.to)
    }

    if labels[reached.junction].cost != reached.cost { continue }
    arriving = steps_into.get(reached.junction) else continue
    for done, step in arriving {
      invariant are_sound(steps, labels, goal)
      invariant labels.get(reached.junction) is some(now)
        and is_no_worse(exact(now.cost), exact(reached.cost))
      invariant every other in steps {
        is_no_shortcut(labels, other)
          or is_waiting(labels, queue.items(), other.to)
          or (arriving[done..].has(other) and labels[reached.junction].cost == reached.cost)
      }

      cost = step.cost.plus(reached.cost)
      if labels.get(step.from) is some(known) and not cost.is_below(known.cost) { continue }
      labels[step.from] = Label { cost, first: step }
      queue.push(Waiting { cost, junction: step.from }, comes_first)
    }
  }

  labels
}

// A cost whose sums can't overflow.
pub spec data Total { length: Int, surveyed: Int }

spec fn exact(cost: Cost) -> Total { Total { length: cost.length, surveyed: cost.surveyed } }

spec fn sum_of(a: Total, b: Total) -> Total {
  Total { length: a.length + b.length, surveyed: a.surveyed + b.surveyed }
}

pub spec fn total(path: [Step]) -> Total {
  Total {
    length: path.sum(step => step.cost.length),
    surveyed: path.sum(step => step.cost.surveyed),
  }
}

pub spec fn is_no_worse(a: Total, b: Total) -> Bool {
  a.length < b.length or (a.length == b.length and a.surveyed >= b.surveyed)
}

pub spec fn is_path(steps: [Step], path: [Step], from: Str, to: Str) -> Bool {
  if path.size == 0 { return from == to }
  (every step in path { steps.has(step) })
    and path[0].from == from
    and (every i in 1..path.size { path[i - 1].to == path[i].from })
    and path[path.size - 1].to == to
}

// The goal costs nothing, and any other label pays for its first step and for the label after that.
spec fn are_sound(steps: [Step], labels: Map<Text, Label>, goal: Str) -> Bool {
  labels.get(goal) is some(end)
    and is_no_worse(exact(end.cost), Total { length: 0, surveyed: 0 })
    and every junction: Text {
      if labels.get(junction) is some(label) {
        if label.first is some(step) {
          steps.has(step)
            and step.from == junction
            and labels.get(step.to) is some(next)
            and is_no_worse(sum_of(exact(step.cost), exact(next.cost)), exact(label.cost))
        } else {
          junction == goal and label.cost.length == 0 and label.cost.surveyed == 0
        }
      }
    }
}

// Taking this step wouldn't improve on the label of the junction where it starts.
spec fn is_no_shortcut(labels: Map<Text, Label>, step: Step) -> Bool {
  if labels.get(step.to) is some(next) {
    labels.get(step.from) is some(label)
      and is_no_worse(exact(label.cost), sum_of(exact(step.cost), exact(next.cost)))
  }
}

spec fn is_waiting(labels: Map<Text, Label>, queue: [Waiting], junction: Str) -> Bool {
  labels.get(junction) is some(label)
    and any entry in queue { entry.junction == junction and entry.cost == label.cost }
}

proof fn no_path_beats_a_label(
  steps: [Step],
  labels: Map<Text, Label>,
  path: [Step],
  from: Str,
  goal: Str,
) {
  require are_sound(steps, labels, goal), every step in steps { is_no_shortcut(labels, step) }
  claim if is_path(steps, path, from, goal) {
    labels.get(from) is some(label) and is_no_worse(exact(label.cost), total(path))
  }

  if path.size > 0 {
    no_path_beats_a_label(steps, labels, path[1..], path[0].to, goal)
  }
}
