// What the lower panel says about the selected record.
import idmap { Id }
import extra/tui { Style }
import ./listing { Record }
import ./loads { BridgesMet, Excess, Load }
import ./measures { height_text, milepost_text, weight_text }
import ./network { Bridge, Network, Permit, Segment }
import ./styles { flag_style, over_limit_style }

// A line that's too long for the panel is cut off, unless it wraps.
pub data Line { text: Text, style: Style = Style {}, wraps: Bool = false }

const heading_style = Style { bold: true }

pub fn of(roads: Network, record: Record) -> List<Line> {
  claim if record is :permit(id) {
    every leg in roads.permits.at(id).route { shows_bridges(result, roads, id, leg.segment) }
  }

  claim if record is :permit(id) {
    warns_first(result, count_over_limit(roads, roads.permits.at(id)))
  }

  // So it has the warning just when it's one of those that are marked OVER.
  claim if record is :permit(id) {
    result[0].text.starts_with("Over") == loads.is_over_a_limit(roads, roads.permits.at(id))
  }

  match record {
    :segment(id) => of_segment(roads, id)
    :bridge(id) => of_bridge(roads, roads.bridges.at(id))
    :permit(id) => of_permit(roads, id)
  }
}

fn of_segment(roads: Network, id: Id<Segment>) -> List<Line> {
  bridges = roads.bridges.values.filter(bridge => bridge.segment == id)
  heading = Line { text: bridges.size.with_noun("bridge", "bridges"), style: heading_style }
  lines =
    bridges.sorted_by(bridge => bridge.milepost).map(bridge => Line { text: bridge_text(bridge) })
  [heading] + lines + permits_using(roads, id)
}

// Its place wraps, since the end of that says which half and which milepost.
fn of_bridge(roads: Network, bridge: Bridge) -> List<Line> {
  [Line { text: place_of(roads, bridge), wraps: true }]
    + permits_using(roads, bridge.segment, bridge)
}

pub fn place_of(roads: Network, bridge: Bridge) -> Text {
  "{roads.segments.name_of(bridge.segment)}, milepost {milepost_text(bridge.milepost)}"
}

// Has what a clerk needs to re-check a permit: why it's flagged, and each bridge that the load
// meets.
fn of_permit(roads: Network, id: Id<Permit>) -> List<Line> {
  // Every bridge on the route has its line, which `crossing` marks if the load is over a limit.
  claim every leg in roads.permits.at(id).route { shows_bridges(result, roads, id, leg.segment) }
  claim warns_first(result, count_over_limit(roads, roads.permits.at(id)))

  permit = roads.permits.at(id)
  BridgesMet { bridges, over_count: over } =
    loads.bridges_met(roads, Load.of(permit), permit.route.map(leg => leg.segment))
  prove over == count_over_limit(roads, permit)
  by_segment = bridges.group_by(bridge => bridge.segment)
  var lines = summary(permit, over)
  for done, leg in permit.route {
    invariant warns_first(lines, over)
    invariant every passed in permit.route[..done] {
      shows_bridges(lines, roads, id, passed.segment)
    }

    segment = roads.segments.at(leg.segment)
    ends = "{segment.entry(leg.is_reversed)} to {segment.exit(leg.is_reversed)}"
    lines.push(Line { text: "{roads.segments.name_of(leg.segment)}: {ends}", style: heading_style })

    var met = copy by_segment.get(leg.segment) else []
    met.sort_by(bridge => if leg.is_reversed { -bridge.milepost } else { bridge.milepost })
    prove every bridge in roads.bridges.values {
      if bridge.segment == leg.segment { met.has(bridge) }
    }

    lines.append(met.map(bridge => crossing(permit, bridge)))
  }

  lines
}

// `over` is how many bridges the load is over. That goes first, since their marks may be far below
// the lines that are in sight.
fn summary(permit: Permit, over: Int) -> List<Line> {
  claim warns_first(result, over)

  var lines = permit.flags.map(flag => Line {
    text: "Flagged: {flag.segment} was split at milepost {milepost_text(flag.milepost)}",
    style: flag_style,
    wraps: true,  // Its end has the milepost.
  })

  lines.push(Line { text: "Load: {weight_text(permit.weight)}, {height_text(permit.height)} high" })
  if over > 0 {
    text = "Over the limit of {over.with_noun("bridge", "bridges")}"
    lines.insert(0, Line { text, style: over_limit_style })
  }

  lines
}

spec fn shows_bridges(lines: [Line], roads: Network, id: Id<Permit>, segment: Id<Segment>) -> Bool {
  every bridge in roads.bridges.values {
    if bridge.segment == segment { lines.has(crossing(roads.permits.at(id), bridge)) }
  }
}

// The lines begin with a warning just when the load is over a bridge's limit.
spec fn warns_first(lines: [Line], count: Int) -> Bool {
  lines.first() is some(top)
    and if count > 0 {
      top.text == "Over the limit of {count.with_noun("bridge", "bridges")}"
        and top.style == over_limit_style
    } else {
      not top.text.starts_with("Over") and top.style != over_limit_style
    }
}

spec fn count_over_limit(roads: Network, permit: Permit) -> Int {
  roads.bridges.values.count(bridge => {
    (any leg in permit.route { leg.segment == bridge.segment })
      and (permit.weight > bridge.max_weight or permit.height > bridge.max_height)
  })
}

fn crossing(permit: Permit, bridge: Bridge) -> Line {
  spec is_over = permit.weight > bridge.max_weight or permit.height > bridge.max_height
  claim (result.style == over_limit_style) == is_over
  claim result.text.starts_with("  TOO ") == is_over
  claim result.text.ends_with(bridge_text(bridge))

  warning = warning_at(permit, bridge) else return Line { text: bridge_text(bridge) }

  // The warning goes first, where a narrow screen can't cut it off.
  Line { text: "  {warning}{bridge_text(bridge)}", style: over_limit_style }
}

fn warning_at(permit: Permit, bridge: Bridge) -> Str? {
  warning_for(try Load.of(permit).excess_over(Load.limit_of(bridge)))
}

table warning_for(excess: Excess) -> Str {
  :both   => "TOO HEAVY AND TALL"
  :weight => "TOO HEAVY"
  :height => "TOO TALL"
}

fn bridge_text(bridge: Bridge) -> Text {
  limits = "{weight_text(bridge.max_weight)}, {height_text(bridge.max_height)}"
  "  MP {milepost_text(bridge.milepost)}  {bridge.name} ({limits})"
}

// Lists the permits that use the segment. Those that are over a limit of `bridge` come first.
fn permits_using(roads: Network, segment: Id<Segment>, bridge: Bridge? = none) -> List<Line> {
  var marked = List<Line>(), others = List<Line>()
  for permit in roads.permits.values {
    if not permit.crosses(segment) { continue }
    line = permit_line(permit)
    if bridge is some(met) and warning_at(permit, met) is some(warning) {
      marked.push(Line { text: "  {warning}{line.text}", style: over_limit_style })
    } else {
      others.push(line)
    }
  }

  count = marked.size + others.size
  [Line { text: count.with_noun("permit", "permits"), style: heading_style }] + marked + others
}

fn permit_line(permit: Permit) -> Line {
  if not permit.is_flagged() { return Line { text: "  {permit.name}" } }
  Line { text: "  {permit.name} (flagged)", style: flag_style }
}
