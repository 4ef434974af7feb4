// The cheapest path over one-way steps, by Dijkstra's algorithm. The graph library's costs have
// only 32 bits, which a segment's length can exceed, and have no second part to settle a tie.
import ./measures { Distance }
import ./network { Leg }

// The shorter costs less, and of two that are equally long, the one with more that's surveyed.
pub data Cost { length: Distance, surveyed: Distance }

fn Cost.is_below(self, other: Cost) -> Bool {
  @length < other.length or (@length == other.length and @surveyed > other.surveyed)
}

fn Cost.plus(self, other: Cost) -> Cost {
  Cost { length: @length + other.length, surveyed: @surveyed + other.surveyed }
}

// A leg that may be driven. Its length has to be above 0, or the search might not end.
pub data Step { leg: Leg, from: Text, to: Text, cost: Cost }

// The cheapest way that's known from a junction to the goal. Only the goal has no first step.
data Label { cost: Cost, first: Step? }

// A junction whose label has changed, so that those that lead to it have to be looked at.
data Waiting { cost: Cost, junction: Text }

fn comes_first(a: Waiting, b: Waiting) -> Bool { a.cost.is_below(b.cost) }

// Returns none if no path leads there. The same steps always give the same path.
pub fn cheapest(steps: [Step], from: Str, goal: Str) -> List<Step>? {
  labels = label_junctions(steps, goal)
  var path = List<Step>(), label = try labels.get(from)
  while label.first is some(step) {
    path.push(step)
    label = labels[step.to]
  }

  path
}

// Labels every junction from which a path leads to the goal.
fn label_junctions(steps: [Step], goal: Str) -> Map<Text, Label> {
  steps_into = steps.group_by(step => step.to)
  var labels = Map<Text, Label>(), queue = Heap<Waiting>()
  free = Cost { length: 0, surveyed: 0 }
  labels[goal] = Label { cost: free, first: none }
  queue.push(Waiting { cost: free, junction: goal }, comes_first)
  while queue.pop(comes_first) is some(reached) {
    if labels[reached.junction].cost != reached.cost { continue }
    arriving = steps_into.get(reached.junction) else continue
    for step in arriving {
      cost = step.cost.plus(reached.cost)
      if labels.get(step.from) is some(known) and not cost.is_below(known.cost) { continue }
      labels[step.from] = Label { cost, first: step }
      queue.push(Waiting { cost, junction: step.from }, comes_first)
    }
  }

  labels
}
