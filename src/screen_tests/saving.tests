// Saves that fail: a full or failing disk, and a file that is damaged or missing.
import io
import /src/drawn { contents }
import /src/samples { flagged, sample, sample_json }
import /src/store { Store }
import ./clerks { Change, Clerk, clerk_about_to, disk_with_sample, saved }
import ./keys { escape, start_split }
import ./screens { missing }

with Fs, Disk, FileInfo, FileControl = disk_with_sample()

test "a split that can't be saved isn't shown, and can be tried again" {
  var clerk = Clerk.new()
  Fs.free_bytes = 0
  expect clerk.press("{start_split}32\r").contains("Not saved: roads.json")
  expect flagged(clerk.app.store.roads).is_empty() and Fs.files["roads.json"] == sample_json
  Fs.free_bytes = 1 << 20
  expect clerk.press("\r").contains("3 permits flagged")
}

test "a flag stays if clearing it can't be saved" {
  var clerk = Clerk.new()
  _ = clerk.press("{start_split}32\rn")
  Fs.free_bytes = 0
  expect clerk.press("c").contains("Not saved") and clerk.selection().ends_with("FLAGGED")
}

test "an undo that can't be saved can be tried again" {
  var clerk = Clerk.new()
  _ = clerk.press("{start_split}32\r")
  Fs.free_bytes = 0
  expect clerk.press("u").contains("Not saved")
  Fs.free_bytes = 1 << 20
  expect clerk.press("u").contains("Undone") and flagged(saved()).is_empty()
}

test "a change that reached the file before the disk failed can be tried again" {
  var clerk = Clerk.new()

  // The new file is synced and takes the old one's place, but its folder can't be synced.
  Fs.syncs_before_failure = 1
  screen = clerk.press("3aP-1005\t90000\t14'\tSchurz\t\r\t\r")
  expect saved().permits.size() == 5
  expect not screen.contains("Not saved") and screen.contains("This may or may not be saved")

  Fs.syncs_before_failure = none
  expect clerk.press("\r").contains("Added P-1005.") and saved().permits.size() == 5
}

test "whichever call to the disk fails, the clerk is told the truth, and trying again works" {
  set_time_limit(120s)
  change = each(Change.all)
  var undisturbed = clerk_about_to(change)
  _ = undisturbed.press(change.last)
  wanted = contents(saved())

  var clerk = clerk_about_to(change)
  before = contents(saved())
  Fs.failing_calls = [each(0..40)]
  screen = clerk.press(change.last)
  Fs.failing_calls = []
  if contents(clerk.app.store.roads) == before {
    expect screen.contains(
      if contents(saved()) == before { "Not saved" } else { "may or may not be saved" }
    )

    _ = clerk.press(change.last)
  }

  expect contents(clerk.app.store.roads) == wanted and clerk.app.conflict is none
  Disk.restart(0)  // The power fails, and all that isn't synced is lost.
  expect contents(saved()) == wanted
}

test "a file that someone has damaged meanwhile is left alone" {
  var clerk = Clerk.new()
  Fs.files["roads.json"] = copy "oops".bytes
  expect clerk.press("{start_split}32\r")
    .contains("Not saved: the file has changed, and can't be read")
  expect Fs.files["roads.json"] == "oops"
}

test "a change is refused while the file is missing, and works once it's back" {
  var clerk = Clerk.new()
  _ = clerk.press("{start_split}32\r")
  io.rename("roads.json", "aside.json")
  screen = clerk.press("s20\r")
  expect screen.contains(missing) and screen.contains("Split I-80 Reno-Fernley (1)")
  expect screen.contains("3 permits to review") and clerk.app.listing().rows.size == 7
  expect Fs.files.keys() == ["aside.json"]

  io.rename("aside.json", "roads.json")
  _ = clerk.press("\r")
  expect saved().segments.by_id.size() == 8
  _ = clerk.press("uu")
  expect contents(saved()) == contents(sample()) and flagged(saved()).is_empty()
}

test "whatever the change, it's refused while the file or its folder is away, and then works" {
  change = each(Change.all)
  var undisturbed = clerk_about_to(change)
  _ = undisturbed.press(change.last)
  wanted = contents(saved())

  Fs.files["office/roads.json"] = sample_json
  var clerk = Clerk.at("office/roads.json")
  _ = clerk.press("{start_split}25\r{change.lead_up}")
  shown = contents(clerk.app.store.roads)
  moved: Path = if each(false, true) { "office" } else { "office/roads.json" }
  io.rename(moved, "aside")
  files = Fs.files.keys()
  for _ in 0..2 { expect clerk.press(change.last).contains(missing) }
  expect contents(clerk.app.store.roads) == shown and Fs.files.keys() == files

  io.rename("aside", moved)
  _ = clerk.press(change.last)
  expect contents(Store.open("office/roads.json").roads) == wanted
}

test "a file that was new at the start isn't created again once it has existed" {
  io.remove("roads.json")
  var clerk = Clerk.new()

  // The clerk's first change creates it, or else finds that someone else has.
  if each(none, "\{}", "oops") is some(theirs) { io.save("roads.json", theirs) }
  _ = clerk.press("aFirst\tA\tB\t0\t1\r{escape}")
  _ = clerk.press(escape)
  io.remove("roads.json")
  expect clerk.press("aSecond\tA\tB\t0\t1\r").contains(missing) and Fs.files.is_empty()
}
