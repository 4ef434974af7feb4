// Splitting a segment.
import /src/samples { flagged, sample_json }
import ./clerks { Clerk, disk_with_sample, saved }
import ./keys { back_tab, down, escape, start_split }

with Fs, Disk, FileInfo, FileControl = disk_with_sample()

test "a split needs only a milepost, and is saved at once" {
  var clerk = Clerk.new()
  expect clerk.press("{start_split}32\r")
    .contains("Split at 32: 2 bridges on the later half, 3 permits flagged.")
  expect clerk.selection().starts_with("I-80 Reno-Fernley (1) Reno")
  expect clerk.press(down).contains("MP 32  Patrick Viaduct")
  expect clerk.selection().starts_with("I-80 Reno-Fernley (2)")
  expect flagged(saved()) == ["P-1001", "P-1002", "P-1004"]
}

test "a split's interchange and halves can be named" {
  var clerk = Clerk.new()
  _ = clerk.press("{start_split}32\t USA Parkway \tWest\tEast\r")
  expect clerk.selection() == "West Reno USA Parkway 13 to 32"
}

test "a split doesn't join another road unless the clerk types that junction" {
  var clerk = Clerk.new()
  _ = clerk.press("aUS-6\tEly\tBaker\t0\t60\rs32\r")

  // The name is free again, and mileposts start over in the next county.
  _ = clerk.press("aUS-6\tTonopah\tCurrant\t0\t90\r")
  expect clerk.press("s32\t\tWest\tEast\r").contains("There's already a junction named US-6 MP 32.")
  expect saved().segments.find("West") is none
  _ = clerk.press("{back_tab}{back_tab}US-6 MP 32\r")
  expect clerk.selection() == "West Tonopah US-6 MP 32 0 to 32"
}

test "a split that's refused stays open to be corrected, and Esc changes nothing" {
  var clerk = Clerk.new()
  expect clerk.press("{start_split}\r").contains("Type the milepost as a number")
  expect clerk.press("46\r").contains("The split has to be inside 13 to 46, not at an end.")
  expect not clerk.press(escape).contains("Interchange")
  expect Fs.files["roads.json"] == sample_json
}
