// A Session runs the view with no terminal.
import system { FakeDisk }
import ./samples { sample_json }
import ./store { Store }

fn disk_with_sample() -> FakeDisk {
  var disk = FakeDisk.new()
  disk.files["roads.json"] = sample_json
  disk
}

with Fs, Disk, FileInfo, FileControl = disk_with_sample()

const escape = "\x1b"
const down = "\x1b[B"

type Clerk { app: App, session: ui.Session }

fn Clerk.new() -> Clerk {
  Clerk { app: App.new(Store.open("roads.json")), session: ui.Session.new((80, 24)) }
}

// Types the keys, and returns the text on the screen.
fn Clerk.press(edit self, keys: Str) -> Text {
  @session.send_keys(keys)
  @session.render((edit provider) => with ui.View = edit provider { show(edit @app) }).text()
}

// Returns the selected row, with one space between its words.
fn Clerk.selection(edit self) -> Text {
  frame = @session.render((edit provider) => with ui.View = edit provider { show(edit @app) })
  ui.highlighted_text(frame).words().list().join(" ")
}

test "segments are listed by name" {
  var clerk = Clerk.new()
  expect clerk.selection() == "I-580 Carson-Reno Carson City Reno 0 to 35.019"
  _ = clerk.press(down)
  expect clerk.selection() == "I-80 Fernley-Lovelock Fernley Lovelock 46 to 106"
}

test "2 lists the bridges, and 1 goes back to the segment that was selected" {
  var clerk = Clerk.new()
  _ = clerk.press("{down}2")
  expect clerk.selection() == `Galena Creek I-580 Carson-Reno 18.6 200,000 lb 18'6"`
  _ = clerk.press("1")
  expect clerk.selection().starts_with("I-80 Fernley-Lovelock")
}

test "3 lists the permits" {
  var clerk = Clerk.new()
  _ = clerk.press("3")
  expect clerk.selection() == "P-1001 Transformer Carson City Lovelock"
}

test "the lower panel follows the selection" {
  var clerk = Clerk.new()
  expect clerk.press("").contains("MP 18.6  Galena Creek")
  expect clerk.press(down).contains("MP 104.2  Humboldt River")
  expect clerk.press("2").contains("1 permit")
  expect clerk.press("3").contains("TOO HEAVY  MP 43.25  Truckee River")
}

test "typing part of a name narrows the list, and Enter goes to the match" {
  var clerk = Clerk.new()
  expect not clerk.press("/{each("lovel", "LOVEL", "80 lock")}").contains("US-95")
  expect clerk.press("\r").contains("US-95")
  expect clerk.selection().starts_with("I-80 Fernley-Lovelock")
}

test "the arrows choose among the matches, and shortcuts are only letters there" {
  var clerk = Clerk.new()
  _ = clerk.press("3/q\x7fP-100{down}\r")
  expect clerk.selection().starts_with("P-1001") and not clerk.session.has_quit()
  _ = clerk.press(down)
  expect clerk.selection().starts_with("P-1002")
}

test "Esc, or Enter with no match, goes back to the row that was selected" {
  var clerk = Clerk.new()
  _ = clerk.press("{down}/schurz{escape}")
  expect clerk.selection().starts_with("I-80 Fernley-Lovelock")
  expect clerk.press("/zzz").contains("0 matches")
  _ = clerk.press("\r")
  expect clerk.selection().starts_with("I-80 Fernley-Lovelock")
}
