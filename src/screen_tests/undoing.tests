// Undoing a change.
import /src/network_file
import /src/samples { flagged }
import ./clerks { Clerk, disk_with_sample, saved }
import ./keys { start_split, type_rename }

with Fs, Disk, FileInfo, FileControl = disk_with_sample()

test "u brings back a cleared flag, and then the segment from before the split" {
  var clerk = Clerk.new()
  before = network_file.encode(saved())
  _ = clerk.press("{start_split}32\rncn")
  expect clerk.press("u").contains("Undone: Cleared the flag on P-1001")
  expect clerk.selection().starts_with("P-1001") and flagged(saved()).size == 3
  expect clerk.press("uu").contains("Undone: Split at 32")
  expect clerk.selection().starts_with("I-80 Reno-Fernley Reno Fernley")
  expect Fs.files["roads.json"] == before
}

test "u goes back twenty changes" {
  var clerk = Clerk.new()
  _ = clerk.press("/reno-fern\r")
  for milepost in reverse 20..41 { _ = clerk.press("s{milepost}\r") }
  _ = clerk.press("u".repeat(21))
  expect saved().segments.by_id.size() == 7
}

test "undoing a join leaves the selection on its permit, though a namesake has the joined ends" {
  var clerk = Clerk.new()
  _ = clerk.press("aSpur\tFernly\tLovelock\t0\t9\r")
  _ = clerk.press("3aP\t9\t9'\tFernley\tlovel\r\t\raP\t9\t9'\tFernly\t\r\t\r")
  _ = clerk.press("{type_rename("Fernly", "Fernley")}\r3")
  expect clerk.selection() == "P Fernley Lovelock" and clerk.selected_permit() == 5
  _ = clerk.press("u")
  expect clerk.selection() == "P Fernly Lovelock"
}
