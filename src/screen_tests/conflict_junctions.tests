// Whether a form stays open after a conflict, going by the junctions that are typed in it.
import random
import /src/drawn { contents, contents_of, drawn_network, junctions_of }
import /src/measures { Name }
import /src/network { Network, Segment }
import /src/samples { flagged, sample, segment_named }
import ./clerks { Clerk, change_at_random, clerk_with, disk_with_sample, saved, write_roads }
import ./keys { escape, start_split, type_rename }
import ./screens { conflict, dialog_lines, form_on, rename_on, without }

with Fs, Disk, FileInfo, FileControl = disk_with_sample()

const junction_differs = "was added, renamed or removed"
const type_split = "{start_split}32\tPatrick"
const type_sr_445 = "aSR-445\tReno\tPyramid\t0\t30"

test "a split's form closes if someone else has given its interchange's name to another place" {
  var clerk = Clerk.new()
  screen = clerk.submit_after(type_split, "{type_rename("Schurz", "Patrick")}\r")
  expect screen.contains("Patrick {junction_differs}") and form_on(clerk.press(escape)).is_empty()
  expect saved().segments.by_id.size() == 6 and flagged(saved()).is_empty()
}

test "a split's form stays open if someone else has renamed a junction to another name" {
  var clerk = Clerk.new()
  screen = clerk.submit_after(type_split, "{type_rename("Schurz", "Hawthorne")}\r")
  expect not screen.contains(junction_differs)
  _ = clerk.press(escape)
  _ = clerk.press("\r")
  expect saved().segments.by_id.size() == 7 and flagged(saved()).size == 3
}

test "a blank interchange doesn't close a split's form, which is refused if its default was taken" {
  default_name = "I-80 Reno-Fernley MP 32"
  var clerk = Clerk.new()
  screen = clerk.submit_after("{start_split}32", "{type_rename("Schurz", default_name)}\r")
  expect not screen.contains(junction_differs) and not form_on(clerk.press(escape)).is_empty()
  expect clerk.press("\r").contains("There's already a junction named {default_name}.")
  expect saved().segments.by_id.size() == 6
}

test "a segment's form closes if someone else has renamed one of its junctions" {
  var clerk = Clerk.new()
  expect clerk.submit_after(type_sr_445, "jSparks\r").contains("Reno {junction_differs}")
  expect form_on(clerk.press(escape)).is_empty() and saved().segments.find("SR-445") is none
}

test "each junction that has come or gone is named once, in the order of the form" {
  (to, named) = each(("Sparks", "Reno Sparks"), ("Reno", "Reno"))
  var clerk = Clerk.new()
  screen = clerk.submit_after("aSpur\tReno\t{to}\t0\t1", "jSparks\r")
  expect dialog_lines(screen).filter(line => line.contains(junction_differs))
    == named.words().map(name => "Junction {name} {junction_differs}.")
  expect form_on(clerk.press(escape)).is_empty()
}

test "a segment's form stays open if someone else only changed a road at its junction" {
  var clerk = Clerk.new()
  expect not clerk.submit_after(type_sr_445, "{start_split}32\r").contains(junction_differs)
  _ = clerk.press(escape)
  expect clerk.press("\r").contains("Added SR-445.")
  expect saved().segments.at(segment_named(saved(), "SR-445")).from == "Reno"
}

test "another clerk's rename closes a form on one of that junction's segments, and no other" {
  var clerk = Clerk.new(), bystander = Clerk.new()
  expect clerk.submit_after("e!", "jSparks\r").contains("I-580 Carson-Reno was changed or deleted.")
  expect form_on(clerk.press(escape)).is_empty()
  _ = bystander.press("/schurz\rs5\r{escape}")
  expect bystander.press("\r").contains("Split at 5")
  expect saved().permits.values[3].from == "Sparks"
}

// Some are in most drawn networks, and some differ only in the spaces that a form may drop.
const junction_names: List<Text> = ["Reno", "Reno ", "Ely", "Patrick", " Patrick"]

fn rename_at_random(take roads: Network, edit rng: random.Rng) -> Network {
  from = Name(junction_names[rng.below(junction_names.size)])
  to = Name(junction_names[rng.below(junction_names.size)])
  roads.rename_junction(from, to) catch :same_junction(_) | :turns_leg(_, _) {}
  roads
}

test "a form closes just when a junction that was typed has come or gone, and that one is named" (
  seed: u64,
  is_split: Bool,
  choices: [u8; 2],
) {
  var rng = random.new(seed)
  var ours = rename_at_random(drawn_network(seed), edit rng)
  _ = ours.add_segment("A road", Segment { from: "West", to: "East", start: 0, end: 9 })
  var clerk = clerk_with(ours)
  typed =
    choices[..if is_split { 1 } else { 2 }].map(at => junction_names[at % junction_names.size])
  _ = clerk.press(if is_split { "s5\t{typed[0]}" } else { "aSpur\t{typed.join("\t")}\t0\t1" })
  var alone = saved()
  _ = (clerk.app.dialog else panic("no form is open")).form.apply(edit alone)

  theirs = rename_at_random(rename_at_random(saved(), edit rng), edit rng)
  write_roads(theirs)
  Fs.files["roads.json"].push('\n')  // The file differs even if both renames were refused.
  screen = clerk.press("\r")
  (before, after) = (junctions_of(ours), junctions_of(theirs))
  meant =
    typed.map(name => if before.has(name) or after.has(name) { name } else { Text(name.trim()) })
  differing = Set.of(meant.filter(name => before.has(name) != after.has(name)))
  expect screen.contains(conflict) and screen.count(junction_differs) == differing.size
  for name in differing { expect screen.contains("Junction {name} {junction_differs}") }
  expect (clerk.app.dialog is none) == not differing.is_empty()
  if clerk.app.dialog is none { return }

  // The form then makes just the junctions that it would have made, if nobody else had saved.
  _ = clerk.press(escape)
  _ = clerk.press("\r")
  expect junctions_of(saved()).difference(after) == junctions_of(alone).difference(before)
}

test "a rename's form outlasts someone's change elsewhere, and then applies to their version" {
  var clerk = Clerk.new()
  their_keys = "/schurz\rs5\r3aP-1005\t9\t9'\tReno\t\r\t\r"
  expect clerk.submit_after("jSparks", their_keys, submit: "\r\r").contains(without)
  var wanted = saved()
  expect rename_on(clerk.press(escape)) == ["Junction Reno", "New name Sparks"]
  expect clerk.press("\r").contains("Renamed Reno to Sparks.")
  wanted.rename_junction("Reno", "Sparks")
  expect contents(saved()) == contents(wanted) and wanted.permits.values[4].from == "Sparks"
}

test "a rename's form closes if someone else has changed what either name stands for" {
  their_keys = each(
    "jVerdi\r",
    "jVerdi\r{type_rename("Schurz", "Reno")}\r",
    "{type_rename("Schurz", "Reno")}\r",
    "{type_rename("Schurz", "Sparks")}\r",
    "aSpur\tSparks\tMine\t0\t1\r",
  )

  var clerk = Clerk.new()
  expect clerk.submit_after("jSparks", their_keys).contains(without)
  theirs = Fs.files["roads.json"]
  expect form_on(clerk.press(escape)).is_empty() and Fs.files["roads.json"] == theirs
}

test "a rename's form closes if the spaces that were typed now pick out a junction of theirs" {
  var clerk = Clerk.new(), theirs = sample()
  theirs.rename_junction("Schurz", "Sparks ")
  write_roads(theirs)
  expect clerk.press("jSparks \r").contains(without) and form_on(clerk.press(escape)).is_empty()
}

// Returns all that's held by each segment that starts or ends at one of these junctions.
fn segments_at(roads: Network, junctions: [Text]) -> List<Text> {
  ids = roads.segments.by_id.ids().filter(id => {
    junctions.has(roads.segments.at(id).from) or junctions.has(roads.segments.at(id).to)
  })

  ids.map(id => contents_of(roads, :segment(id))).sorted()
}

test "in a drawn network, a rename's form is kept just when the same segments meet at both names" (
  seed: u64,
  row: u8,
) {
  var clerk = clerk_with(drawn_network(seed)), rng = random.new(seed)
  some(:segment(id)) = clerk.go_to(:segments, row) else panic("there's no segment")
  ours = saved()
  old_name = ours.segments.at(id).to
  new_name = Name(rng.choice(["Ely", "Exit Part 101", "Sparks"]) else panic("there are three"))
  var alone = saved()
  alone.rename_junction(old_name, new_name) catch _ { return }

  change_at_random(edit rng)
  theirs = saved()
  expect clerk.press("j{new_name}\r").contains(conflict) and contents(saved()) == contents(theirs)
  _ = clerk.press(escape)
  names: List<Text> = [old_name, new_name]
  expect (clerk.app.dialog is not none) == (segments_at(ours, names) == segments_at(theirs, names))
  if clerk.app.dialog is none { return }

  // One of their permits may stand in the way of a join.
  var wanted = saved()
  wanted.rename_junction(old_name, new_name) catch :turns_leg(_, _) {}
  _ = clerk.press("\r")
  expect contents(saved()) == contents(wanted)
}
