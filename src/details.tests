import ./drawn { drawn_network }
import ./measures { Inches, Pounds }
import ./samples { sample, segment_named }

test "a segment shows its bridges by milepost, and the permits that use it" {
  roads = sample()
  expect of_segment(roads, segment_named(roads, "I-80 Reno-Fernley")).map(line => line.text) == [
    "3 bridges",
    `  MP 20.5  Vista Overpass (160,000 lb, 16'6")`,
    `  MP 32  Patrick Viaduct (140,000 lb, 17'0")`,
    `  MP 43.25  Truckee River (120,000 lb, 18'0")`,
    "3 permits",
    "  P-1001 Transformer",
    "  P-1002 Turbine blade",
    "  P-1004 Modular home",
  ]
}

test "a permit shows its route and bridges in the order of travel" {
  roads = sample()
  expect of_permit(roads, roads.permits.id_at(1)).map(line => line.text) == [
    `Load: 96,000 lb, 14'6" high`,
    "I-80 Fernley-Lovelock: Lovelock to Fernley",
    `  MP 104.2  Humboldt River (180,000 lb, 17'6")`,
    "I-80 Reno-Fernley: Fernley to Reno",
    `  MP 43.25  Truckee River (120,000 lb, 18'0")`,
    `  MP 32  Patrick Viaduct (140,000 lb, 17'0")`,
    `  MP 20.5  Vista Overpass (160,000 lb, 16'6")`,
  ]
}

// Vista Overpass takes 160,000 lb and 198 inches.
fn warning_at_vista(weight: Pounds, height: Inches) -> Text {
  roads = sample()
  line = crossing(Permit { ..roads.permits.values[0], weight, height }, roads.bridges.values[0])
  line.text.cut_text("MP").0.trim()
}

test warning_at_vista {
  160_000, 198 => ""
  160_001, 198 => "TOO HEAVY"
  160_000, 199 => "TOO TALL"
  160_001, 199 => "TOO HEAVY AND TALL"
}

// Drives the route a mile at a time, and notes each bridge's name and what's wrong there.
fn driver_log(roads: Network, permit: Permit) -> List<(Text, Bool, Bool)> {
  var log = List<(Text, Bool, Bool)>()
  for leg in permit.route {
    segment = roads.segments.at(leg.segment)
    first = segment.start.units / 1000
    last = segment.end.units / 1000
    for driven in 0..=last - first {
      mile = if leg.is_reversed { last - driven } else { first + driven }
      for bridge in roads.bridges.values {
        if bridge.segment != leg.segment or bridge.milepost.units != mile * 1000 { continue }
        log.push(
          (bridge.name, bridge.max_weight < permit.weight, bridge.max_height < permit.height)
        )
      }
    }
  }

  log
}

test "in a drawn network, a permit marks just the bridges that its load is over, at each crossing" (
  seed: u64,
) {
  roads = drawn_network(seed)
  for id in roads.permits.ids() {
    lines = of(roads, :permit(id)).filter(line => line.text.contains("  MP "))
    log = driver_log(roads, roads.permits.at(id))
    expect lines.size == log.size
    for at, (name, is_too_heavy, is_too_tall) in log {
      expect lines[at].text.contains("  {name} (")
      expect lines[at].text.contains("HEAVY") == is_too_heavy
      expect lines[at].text.contains("TALL") == is_too_tall
    }
  }
}
