// A clerk at the editor, with no terminal, and the file that all the clerks share.
import random
import system { FakeDisk }
import extra/term_ui as ui
import extra/tui { MouseAction, MouseEvent }
import /src/app { App, Dialog }
import /src/details
import /src/drawn { draw_change, draw_edit }
import /src/listing { Record, Tab }
import /src/measures { Name }
import /src/network { Network, Permit, Segment }
import /src/network_file
import /src/samples { route_names, sample_json }
import /src/store { Store }
import /src/view
import ./keys { down, start_split }
import ./screens { conflict, form_on }

pub fn disk_with_sample() -> FakeDisk {
  var disk = FakeDisk.new()
  disk.files["roads.json"] = sample_json
  disk
}

with Fs, Disk, FileInfo, FileControl = disk_with_sample()

pub fn saved() -> Network { Store.open("roads.json").roads.value }

pub fn saved_route(position: Size) -> List<Text> {
  route_names(saved(), saved().permits.values[position].route)
}

// Returns the permits in the file that `type_crane` fills in.
pub fn cranes() -> List<Permit> {
  saved().permits.values.filter(permit => permit.name == "P-1005 Crane")
}

// Replaces the file, without going through an editor.
pub fn write_roads(roads: Network) {
  Fs.files["roads.json"] = network_file.encode(roads).into_bytes()
}

pub data Clerk { app: App, session: ui.Session }

pub fn Clerk.new() -> Clerk { Clerk.at("roads.json") }

pub fn Clerk.at(path: Path) -> Clerk {
  Clerk { app: App.new(Store.open(path)), session: ui.Session.new((80, 24)) }
}

pub fn clerk_with(roads: Network) -> Clerk {
  write_roads(roads)
  Clerk.new()
}

// Types the keys, and returns the text on the screen.
pub fn Clerk.press(edit self, keys: Str) -> Text {
  @session.send_keys(keys)
  @session.render((edit provider) => with ui.View = edit provider { view.show(edit @app) }).text()
}

// Opens a tab, and goes down to one of its rows. Returns none if it has no rows.
pub fn Clerk.go_to(edit self, tab: Tab, row: u8) -> Record? {
  _ = @press("{tab.key}")
  count = @app.listing().rows.size
  if count > 0 { _ = @press(down.repeat(row % count)) }
  @app.selected()
}

// Uses the mouse on the lowest line of the open form that has the text.
pub fn Clerk.point_at(edit self, text: Str, act: MouseAction) -> Text {
  lines = @press("").lines()
  row = lines.find_last_where(line => line.contains(text) and not form_on(line).is_empty())
    else panic("the form doesn't show {text}")
  column = lines[row].cut_text(text).0.char_count()
  @session.send_event(:mouse(MouseEvent { act, column, row, mods: :plain }))
  @press("")
}

// Returns the selected row, with one space between its words.
pub fn Clerk.selection(edit self) -> Text {
  frame = @session.render((edit provider) => with ui.View = edit provider { view.show(edit @app) })
  ui.highlighted_text(frame).words().list().join(" ")
}

pub fn Clerk.top_line(edit self) -> Text { @press("").lines()[0] }

pub fn Clerk.details(self) -> List<Text> {
  record = @app.selected() else return []
  details.of(@app.store.roads, record).map(line => line.text)
}

// Returns where the selected permit is in the file, since permits may share a name.
pub fn Clerk.selected_permit(self) -> Int {
  some(:permit(id)) = @app.selected() else panic("no permit is selected")
  @app.store.roads.permits.position_of(id)
}

// Returns the names of the legs in the permit's form that's open.
pub fn Clerk.legs(self) -> List<Text> {
  some(Dialog { form: :permit(form), .. }) = @app.dialog else panic("no permit's form is open")
  form.route.map(id => @app.store.roads.segments.name_of(id))
}

// Another clerk opens the file now, and types keys that save a change.
pub fn another_clerk_saves(keys: Str) {
  before = Fs.files["roads.json"]
  var other = Clerk.new()
  _ = other.press(keys)
  expect Fs.files["roads.json"] != before
}

// Another clerk adds a road that no test's form is about.
pub fn save_on_top(name: Name) {
  another_clerk_saves("a{name}\tA\tB\t0\t1\r")
  expect saved().segments.find(name) is not none
}

// Another clerk makes a few changes of any kind, and then adds a road, so that the file does
// change.
pub fn change_at_random(edit rng: random.Rng) {
  var roads = saved()
  for step in 0..rng.below(12) {
    if rng.below(2) == 0 {
      draw_change(edit roads, edit rng, 100 + step)
    } else {
      draw_edit(edit roads, edit rng)
    }
  }

  _ = roads.add_segment("Their road", Segment { from: "A", to: "B", start: 0, end: 1 })
  write_roads(roads)
}

// Types the lead-up to a change, lets another clerk save first, and then types `submit`, which has
// to meet a conflict and leave their file alone.
pub fn Clerk.submit_after(edit self, own_keys: Str, their_keys: Str, submit: Str = "\r") -> Text {
  _ = @press(own_keys)
  another_clerk_saves(their_keys)
  theirs = Fs.files["roads.json"]
  screen = @press(submit)
  expect screen.contains(conflict) and Fs.files["roads.json"] == theirs
  screen
}

// The keys that lead up to a change, and the one that makes it.
pub table Change | lead_up: Str                     | last: Str {
  split          | "{down}s32"                      | "\r"
  clear          | "n"                              | "c"
  add_permit     | "3aP\t9\t9'\tReno\t\r\t"         | "\r"
  undo           | ""                               | "u"
  rename         | "jPatrick"                       | "\r"
  reroute        | "aCut\tReno\tLovelock\t0\t9\ror" | "y"
}

pub fn clerk_about_to(change: Change) -> Clerk {
  Fs.files["roads.json"] = sample_json
  var clerk = Clerk.new()
  _ = clerk.press("{start_split}25\r{change.lead_up}")
  clerk
}
