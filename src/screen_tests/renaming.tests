// Renaming a junction, and joining it to another.
import io
import /src/drawn { contents }
import /src/network { Segment }
import /src/samples { sample, sample_json }
import ./clerks { Clerk, clerk_with, disk_with_sample, saved }
import ./keys { down, erase, escape, find_route, start_split, type_rename }
import ./screens { form_on, help_on, no_route_to_lovelock, proposal_on, rename_on }

with Fs, Disk, FileInfo, FileControl = disk_with_sample()

test "j gives a split's interchange its real name, and keeps the selection and the flags" {
  var clerk = Clerk.new()
  _ = clerk.press("{start_split}32\r")
  expect rename_on(clerk.press("j")) == ["Junction I-80 Reno-Fernley MP 32", "New name"]
  expect clerk.press("Patrick\r").contains("Renamed I-80 Reno-Fernley MP 32 to Patrick.")
  expect clerk.selection() == "I-80 Reno-Fernley (1) Reno Patrick 13 to 32"
  expect clerk.press("3/turbine\r").contains("I-80 Reno-Fernley (2): Fernley to Patrick")
  expect clerk.top_line().contains(" 1 over limit  3 permits to review")
}

test "j does nothing, and isn't in the help, unless a segment is selected" {
  keys = each("2", "3", "{start_split}32\r2", "{start_split}32\rn", "")
  if keys.is_empty() { io.remove("roads.json") }
  var clerk = Clerk.new()
  screen = clerk.press(keys)
  expect not screen.contains("j rename") and clerk.press("j") == screen
}

test "a rename reaches segments, permits and the file, and one u undoes it" {
  var clerk = Clerk.new()
  expect rename_on(clerk.press("j")) == ["Junction Reno", "New name"]
  screen = clerk.press(" Sparks \r")
  expect screen.contains("Renamed Reno to Sparks.")
  expect help_on(screen)[1]
    == "/ find  s split  j rename  o next over  a add  e edit  d delete  u undo  q quit"

  var viewers = [clerk, Clerk.new()]
  for edit viewer in viewers {
    expect viewer.selection() == "I-580 Carson-Reno Carson City Sparks 0 to 35.019"
    _ = viewer.press("{down}{down}")
    expect viewer.selection() == "I-80 Reno-Fernley Sparks Fernley 13 to 46"
    _ = viewer.press("3{down}")
    expect viewer.selection() == "P-1002 Turbine blade Lovelock Sparks"
    _ = viewer.press("{down}{down}")
    expect viewer.selection() == "P-1004 Modular home Sparks Schurz"
    expect viewer.top_line().contains("Nothing to review")
  }

  expect viewers[0].press("u").contains("Undone: Renamed Reno to Sparks.")
  expect contents(saved()) == contents(sample())
}

test "a rename may change only the case, which Ctrl-R then goes by" {
  var clerk = Clerk.new()
  expect clerk.press("{type_rename("Fallon", "FALLON")}\r").contains("Renamed Fallon to FALLON.")
  expect clerk.press("3aP\t100,000 lb\t14'0\"\tCarson City\t\tFallon{find_route}")
    .contains("There's no junction named Fallon.")
  _ = clerk.press("{erase}FALLON{find_route}")
  expect clerk.legs() == ["US-50 Carson-Fallon"]
}

test "joining a misspelled junction opens a route, and u parts only the road that was joined" {
  var clerk = Clerk.new()
  expect clerk.press("aSR-439\tFernly\tCarson City\t0\t40\ror").contains(no_route_to_lovelock)
  before = contents(saved())
  expect clerk.press("{type_rename("Fernly", "Fernley")}\r").contains("Joined Fernly to Fernley.")
  expect proposal_on(clerk.press("3r"))
    == ["100 miles, was 128.019", "1. SR-439", "2. I-80 Fernley-Lovelock"]
  _ = clerk.press(escape)
  _ = clerk.press("u")
  expect contents(saved()) == before
}

test "a junction that has stray spaces in the file can be joined, in either direction" {
  var roads = sample()
  _ = roads.add_segment("A spur", Segment { from: "Mine", to: "Reno ", start: 0, end: 1 })
  var clerk = clerk_with(roads)
  expect clerk.press("jReno\r").contains("Joined Reno  to Reno.")
  expect clerk.press("u{down}jReno \r").contains("Joined Reno to Reno .")
}

table BadRename  | junction: Str | new_name: Str | reason: Str {
  unknown        | "Elko"        | "Wells"       | "There's no junction named Elko."
  wrong_case     | "reno"        | "Wells"       | "There's no junction named reno."
  blank_junction | ""            | "Wells"       | "Type the junction to rename."
  blank_name     | "Reno"        | ""            | "Type the new name."
  only_spaces    | "Reno"        | "  "          | "Type the new name."
  same           | "Reno"        | "Reno"        | "That junction is already named Reno."
  same_trimmed   | "Reno"        | " Reno "      | "That junction is already named Reno."
  turns_a_leg    | "Fernley"     | "Reno"        | "a loop of I-80 Reno-Fernley, which P-1002 Turbine"
}

test "a rename that's refused says why, keeps what was typed and changes nothing" {
  bad = each(BadRename.all)
  var clerk = Clerk.new()
  screen = clerk.press("{type_rename(bad.junction, bad.new_name)}\r")
  expect screen.contains(bad.reason)
  expect rename_on(screen)
    == ["Junction {bad.junction}".trim(), "New name {bad.new_name.trim()}".trim()]
  expect form_on(clerk.press(escape)).is_empty() and not clerk.press("").contains("undo")
  expect Fs.files["roads.json"] == sample_json
}

test "Esc drops a rename that could be made, and the next form starts afresh" {
  var clerk = Clerk.new()
  _ = clerk.press("{type_rename("Fallon", "Wells")}{escape}")
  expect Fs.files["roads.json"] == sample_json
  expect rename_on(clerk.press("jSparks")) == ["Junction Reno", "New name Sparks"]
}
