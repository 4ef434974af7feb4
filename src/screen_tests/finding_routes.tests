// Finding a route, with `r` or with Ctrl-R in a permit's form.
import /src/drawn { contents, drawn_network }
import /src/network { Network, Permit, Segment }
import /src/samples { flagged, sample_json }
import ./clerks { Clerk, clerk_with, disk_with_sample, saved, saved_route }
import ./keys { back_tab, down, erase, escape, find_route, limit_weight, remove_leg }
import ./screens { form_on, no_route_to_lovelock, proposal_on }

with Fs, Disk, FileInfo, FileControl = disk_with_sample()

const already_best = "Already on the best route."

test "r says why it has nothing to propose, and changes nothing" {
  var clerk = Clerk.new()
  expect clerk.press("or").contains(no_route_to_lovelock)
  expect not clerk.press("{down}{down}").contains("No route")
  expect clerk.press("r").contains(already_best) and clerk.selection().starts_with("P-1003")
  expect not clerk.press("").contains("undo") and Fs.files["roads.json"] == sample_json
  expect clerk.press("aP\t9\t9'\tReno\treno-fern\rreno-fern\r\t\rr")
    .contains("This permit ends where it starts, so route it by hand.")
}

test "r proposes a route that fits, which Esc drops, y saves and u undoes" {
  var clerk = Clerk.new()
  expect clerk.press("{limit_weight("lahontan", 137_999)}or").contains(no_route_to_lovelock)
  _ = clerk.press(limit_weight("lahontan", 138_000))
  before = Fs.files["roads.json"]
  expect proposal_on(clerk.press("or")) == [
    "148.9 miles, was 128.019",
    "1. US-50 Carson-Fallon",
    "2. US-50A Fernley-Fallon",
    "3. I-80 Fernley-Lovelock",
  ]

  expect form_on(clerk.press("\r{escape}")).is_empty() and Fs.files["roads.json"] == before
  screen = clerk.press("ry")
  expect screen.contains("Rerouted P-1001 Transformer.")
  expect saved_route(0) == ["US-50 Carson-Fallon", "US-50A Fernley-Fallon", "I-80 Fernley-Lovelock"]
  expect not screen.contains("OVER") and not screen.contains("over limit")
  expect clerk.press("u").contains(" 1 over limit") and Fs.files["roads.json"] == before
}

test "among equally short routes r keeps to the saved one, but a thousandth of a mile outweighs that" {
  var clerk = Clerk.new()
  _ = clerk.press("aAlt 1\tReno\tWadsworth\t0\t13\raAlt 2\tFernley\tWadsworth\t5\t25\r")
  _ = clerk.press("aAlt 3\tFernley\tLovelock\t0\t60\r")
  start: List<Text> = ["1. I-580 Carson-Reno", "2. Alt 1", "3. Alt 2"]
  expect proposal_on(clerk.press("or"))
    == ["128.019 miles, was 128.019"] + start + ["4. I-80 Fernley-Lovelock"]
  _ = clerk.press(escape)
  expect clerk.press("{down}r").contains(already_best)

  _ = clerk.press("1e\t\t\t\t{erase}59.999\r")
  expect proposal_on(clerk.press("or")) == ["128.018 miles, was 128.019"] + start + ["4. Alt 3"]
  _ = clerk.press(escape)
  expect proposal_on(clerk.press("{down}r"))
    == ["92.999 miles, was 93", "1. Alt 3", "2. I-80 Reno-Fernley"]
}

test "a long proposal scrolls, and stays open with its miles and keys in sight if it can't be saved" {
  var roads = Network.new()
  for mile in 0..40 {
    _ = roads.add_segment("Mile {mile}", Segment {
      from: "{mile}",
      to: "{mile + 1}",
      start: 0,
      end: 1,
    })
  }

  route = roads.route_along("0", [
    roads.add_segment("Detour", Segment { from: "0", to: "40", start: 0, end: 41 }),
  ])
  _ = roads.add_permit(Permit { name: "P", weight: 1, height: 1, from: "0", to: "40", route })
  var clerk = clerk_with(roads)
  expect proposal_on(clerk.press("3r")).last() == "14. Mile 13"
  expect proposal_on(clerk.press(down.repeat(26))).last() == "40. Mile 39"
  Fs.free_bytes = 0
  screen = clerk.press("y")
  expect screen.contains("Not saved") and proposal_on(screen)[0] == "40 miles, was 41"
  Fs.free_bytes = 1 << 20
  expect clerk.press("y").contains("Rerouted P.") and saved_route(0).size == 40
}

test "in a drawn network, r and y change only that permit's route, which is then the best" (
  seed: u64,
  row: u8,
) {
  var clerk = clerk_with(drawn_network(seed)), wanted = saved()
  _ = clerk.go_to(:permits, row) else return
  id = wanted.permits.id_at(clerk.selected_permit())
  _ = clerk.press("r")
  if clerk.app.dialog is not none {
    expect clerk.press("yr").contains(already_best) and not clerk.selection().contains("OVER")
    route = saved().permits.values[clerk.selected_permit()].route
    wanted.update_permit(id, Permit { ..wanted.permits.at(id), route })
  }

  expect contents(saved()) == contents(wanted)
}

const by_way_of_fernley: List<Text> = [
  "I-580 Carson-Reno",
  "I-80 Reno-Fernley",
  "US-50A Fernley-Fallon",
  "US-95 Fallon-Schurz",
]

test "Ctrl-R adds the best route to To, and again by way of a stop" {
  var clerk = Clerk.new()
  screen = clerk.press("3aP-1005 Crane\t100,000 lb\t14'0\"\tCarson City\t\tFernley{find_route}")
  expect screen.contains("2. I-80 Reno-Fernley") and screen.contains("> I-80 Fernley-Lovelock")
  expect screen.contains("Enter save   Tab next field   Ctrl-R find route   Esc cancel")
  expect clerk.press(find_route).contains("The route already ends at Fernley.")
  expect clerk.press("{erase}Elko{find_route}").contains("There's no junction named Elko.")
  expect clerk.legs() == by_way_of_fernley[..2]
  expect not clerk.press("{erase}Schurz{find_route}").contains("Elko")
  expect clerk.legs() == by_way_of_fernley and Fs.files["roads.json"] == sample_json
  _ = clerk.press("\r")
  expect saved_route(4) == by_way_of_fernley and flagged(saved()).is_empty()
}

test "Ctrl-R goes by the height as it's typed" {
  var clerk = Clerk.new()
  _ = clerk.press("3aP\t100,000 lb\t15'6\"\tCarson City\t\tSchurz{find_route}")
  expect clerk.legs() == ["US-50 Carson-Fallon", "US-95 Fallon-Schurz"]
  _ = clerk.press("{remove_leg.repeat(2)}{back_tab.repeat(3)}{erase}15'7\"{find_route}")
  expect clerk.legs() == by_way_of_fernley
  expect clerk.press("{remove_leg.repeat(4)}{erase}16'1\"{find_route}")
    .contains("No route from Carson City to Schurz fits this load.")
  expect clerk.legs().is_empty()
}

test "Ctrl-R works in any field, and a tie goes to the route that the permit has in the file" {
  var clerk = Clerk.new()
  _ = clerk.press("aAlt\tFernley\tLovelock\t0\t60\r")
  if each(false, true) {
    _ = clerk.press("3/turbine\re{remove_leg.repeat(2)}\t\t\t\talt\rreno\r\t\r")
  }

  _ = clerk.press("3/turbine\re{remove_leg.repeat(2)}{"\t".repeat(each(0..6))}{find_route}")
  expect clerk.legs() == saved_route(1)
}

test "Ctrl-R keeps a leg that's over a limit, and such a route can still be saved" {
  var clerk = Clerk.new()
  _ = clerk.press("oe{remove_leg}{find_route}")
  expect clerk.legs() == saved_route(0)
  expect clerk.press("\r").contains("Changed P-1001") and clerk.selection().ends_with("OVER")
}

// The keys that fill in a new permit from its weight on, and why Ctrl-R then adds nothing.
table Obstacle | keys: Str                                     | reason: Str {
  blank_weight | "\t9'\tReno\t\tFallon"                        | "Type the weight in pounds"
  bad_weight   | "9 tons\t9'\tReno\t\tFallon"                  | "Type the weight in pounds"
  blank_height | "9\t\tReno\t\tFallon"                         | "Type the height in feet and inches"
  bad_height   | "9\t9\tReno\t\tFallon"                        | "Type the height in feet and inches"
  blank_from   | "9\t9'\t \t\tFallon"                          | "Type the junction where it starts."
  blank_to     | "9\t9'\tReno\t\r\t"                           | "Type the junction where it ends."
  unknown_from | "9\t9'\treno\t\tFallon"                       | "There's no junction named reno."
  no_distance  | "9\t9'\tReno\t\t Reno "                       | "The route already ends at Reno."
  gap          | "9\t9'\tSchurz\t\r\tReno\t\t\t\t\x15Lovelock" | "The route is at Lovelock, which US-95"
}

test "Ctrl-R adds nothing, and says why, if it can't tell what's wanted" {
  obstacle = each(Obstacle.all)
  var clerk = Clerk.new()
  _ = clerk.press("3a\t{obstacle.keys}")
  legs = clerk.legs()
  expect clerk.press(find_route).contains(obstacle.reason) and clerk.legs() == legs
}
