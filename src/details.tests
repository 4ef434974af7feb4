import ./drawn { drawn_network }
import ./loads
import ./measures { Inches, Pounds }
import ./network { Split }
import ./samples { sample, segment_named }

test "a segment shows its bridges by milepost, and the permits that use it" {
  roads = sample()
  expect of_segment(roads, segment_named(roads, "I-80 Reno-Fernley")).map(line => line.text) == [
    "3 bridges",
    `  MP 20.5  Vista Overpass (160,000 lb, 16'6")`,
    `  MP 32  Patrick Viaduct (140,000 lb, 17'0")`,
    `  MP 43.25  Truckee River (120,000 lb, 18'0")`,
    "3 permits",
    "  P-1001 Transformer",
    "  P-1002 Turbine blade",
    "  P-1004 Modular home",
  ]
}

test "a permit shows its route and bridges in the order of travel" {
  roads = sample()
  expect of_permit(roads, roads.permits.id_at(1)).map(line => line.text) == [
    `Load: 96,000 lb, 14'6" high`,
    "I-80 Fernley-Lovelock: Lovelock to Fernley",
    `  MP 104.2  Humboldt River (180,000 lb, 17'6")`,
    "I-80 Reno-Fernley: Fernley to Reno",
    `  MP 43.25  Truckee River (120,000 lb, 18'0")`,
    `  MP 32  Patrick Viaduct (140,000 lb, 17'0")`,
    `  MP 20.5  Vista Overpass (160,000 lb, 16'6")`,
  ]
}

// Vista Overpass takes 160,000 lb and 198 inches.
fn warning_at_vista(weight: Pounds, height: Inches) -> Text {
  roads = sample()
  line = crossing(Permit { ..roads.permits.values[0], weight, height }, roads.bridges.values[0])
  line.text.cut_text("MP").0.trim()
}

test warning_at_vista {
  160_000, 198 => ""
  160_001, 198 => "TOO HEAVY"
  160_000, 199 => "TOO TALL"
  160_001, 199 => "TOO HEAVY AND TALL"
}

// Drives the route a mile at a time, and notes each bridge's name and what's wrong there.
fn driver_log(roads: Network, permit: Permit) -> List<(Text, Bool, Bool)> {
  var log = List<(Text, Bool, Bool)>()
  for leg in permit.route {
    segment = roads.segments.at(leg.segment)
    first = segment.start.units / 1000
    last = segment.end.units / 1000
    for driven in 0..=last - first {
      mile = if leg.is_reversed { last - driven } else { first + driven }
      for bridge in roads.bridges.values {
        if bridge.segment != leg.segment or bridge.milepost.units != mile * 1000 { continue }
        log.push(
          (bridge.name, bridge.max_weight < permit.weight, bridge.max_height < permit.height)
        )
      }
    }
  }

  log
}

test "in a drawn network, a permit marks just the bridges that its load is over, at each crossing" (
  seed: u64,
) {
  roads = drawn_network(seed)
  for id in roads.permits.ids() {
    lines = of(roads, :permit(id)).filter(line => line.text.contains("  MP "))
    log = driver_log(roads, roads.permits.at(id))
    expect lines.size == log.size
    for at, (name, is_too_heavy, is_too_tall) in log {
      expect lines[at].text.contains("  {name} (")
      expect lines[at].text.contains("HEAVY") == is_too_heavy
      expect lines[at].text.contains("TALL") == is_too_tall
    }
  }
}

fn first_line(roads: Network, permit: Id<Permit>) -> Text { of(roads, :permit(permit))[0].text }

fn first_line_of_transformer(weight: Pounds) -> Text {
  var roads = sample()
  id = roads.permits.id_at(0)
  roads.update_permit(id, Permit { ..roads.permits.at(id), weight })
  first_line(roads, id)
}

test first_line_of_transformer {
  120_000 => `Load: 120,000 lb, 15'0" high`
  138_000 => "Over the limit of 1 bridge"
  140_000 => "Over the limit of 1 bridge"
  140_001 => "Over the limit of 2 bridges"
}

test "the warning comes before a flag" {
  var roads = sample()
  at = Split { milepost: 32, junction: "Exit", earlier_name: "West", later_name: "East" }
  _ = roads.split(segment_named(roads, "I-80 Reno-Fernley"), at)
  expect first_line(roads, roads.permits.id_at(0)) == "Over the limit of 1 bridge"
  expect first_line(roads, roads.permits.id_at(1)).starts_with("Flagged: ")
}

test "a bridge counts once, though it's crossed twice and both its limits are exceeded" {
  var roads = sample()
  route = roads.route_along("Reno", List.filled(2, segment_named(roads, "I-80 Reno-Fernley")))
  id = roads.add_permit(Permit {
    name: "P",
    weight: 138_000,
    height: 217,
    from: "Reno",
    to: "Reno",
    route,
  })

  expect first_line(roads, id) == "Over the limit of 3 bridges"
}

test "in a drawn network, the warning counts the bridges that would stop the driver" (seed: u64) {
  roads = drawn_network(seed)
  for id in roads.permits.ids() {
    // No two drawn bridges have the same name.
    log = driver_log(roads, roads.permits.at(id))
    count = Set.of(log.filter(entry => entry.1 or entry.2).map(entry => entry.0)).size
    lines = of(roads, :permit(id))
    expect lines.count(line => line.text.contains("Over the limit")) == min(count, 1)
    if count > 0 {
      expect lines[0].text == "Over the limit of {count} bridge{if count == 1 { "" } else { "s" }}"
      expect lines.all(line => not line.text.contains("TOO ") or line.style == lines[0].style)
    }
  }
}

test "in a drawn network, a bridge lists the permits that it would stop, and then the others" (
  seed: u64,
) {
  roads = drawn_network(seed)
  for id in roads.bridges.ids() {
    var stopped = List<Text>(), passed = List<Text>()
    bridge = roads.bridges.at(id)
    for permit in roads.permits.values {
      log = driver_log(roads, permit)
      (_, is_too_heavy, is_too_tall) =
        log.first_where(entry => entry.0 == bridge.name) else continue
      name = if permit.is_flagged() { "{permit.name} (flagged)" } else { permit.name }
      match (is_too_heavy, is_too_tall) {
        (true, true) => stopped.push("  TOO HEAVY AND TALL  {name}")
        (true, false) => stopped.push("  TOO HEAVY  {name}")
        (false, true) => stopped.push("  TOO TALL  {name}")
        (false, false) => passed.push("  {name}")
      }
    }

    expect of(roads, :bridge(id))[2..].map(line => line.text) == stopped + passed
    expect loads.count_permits_over(roads, bridge) == stopped.size
  }
}
