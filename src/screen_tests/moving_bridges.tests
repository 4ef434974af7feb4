// Choosing the segment in a bridge's form.
import random
import extra/tui { Event, Key, MouseEvent }
import /src/app { Dialog }
import /src/drawn { drawn_network }
import /src/listing { Record }
import ./clerks { Clerk, clerk_with, disk_with_sample }
import ./keys { down, erase, escape, find_truckee, page_down, up }
import ./screens { message_on }

with Fs, Disk, FileInfo, FileControl = disk_with_sample()

const truckee_on_i80 = "Truckee River I-80 Reno-Fernley 43.25"

test "editing a bridge keeps it on its segment, unless another is chosen" {
  var clerk = Clerk.new()
  _ = clerk.press("2/vista\re!\r")
  expect clerk.selection() == `Vista Overpass! I-80 Reno-Fernley 20.5 160,000 lb 16'6"`
  _ = clerk.press("e\tus-50 carson\r")
  expect clerk.selection().starts_with("Vista Overpass! US-50 Carson-Fallon 20.5")
}

test "a letter that's typed in a bridge's Segment field and erased doesn't move the bridge" {
  var clerk = Clerk.new()
  _ = clerk.press("2/vista\re\tx\x7f\r")
  expect clerk.selection().starts_with("Vista Overpass I-80 Reno-Fernley 20.5")
}

test "Down goes through a bridge's form, and leaves the bridge on its road" {
  var clerk = Clerk.new()
  _ = clerk.press("{find_truckee}e{down.repeat(3)}")
  expect clerk.session.focused_name() == "Max weight"
  expect message_on(clerk.press("{erase}115,000 lb\r"))
    == "Changed Truckee River. 1 permit is over its limit."
  expect clerk.selection() == "{truckee_on_i80} 115,000 lb 18'0\""
}

test "Up goes through a bridge's form, and leaves the bridge on its road" {
  var clerk = Clerk.new()
  _ = clerk.press("{find_truckee}e\t\t{up}{up}")
  expect clerk.session.focused_name() == "Name"
  expect clerk.press("\r").contains("Changed") and clerk.selection().starts_with(truckee_on_i80)
}

test "a bridge isn't moved by Page Down, the wheel, or a search that's erased" {
  var clerk = Clerk.new()
  _ = clerk.press("{find_truckee}e\t{each(page_down, "us-5{erase}", "")}")
  if each(false, true) { _ = clerk.point_at("I-80 Fernley-Lovelock", :scroll_down) }
  expect clerk.press("\r").contains("Changed") and clerk.selection().starts_with(truckee_on_i80)
}

test "the hint offers Up and Down for a route's next segment, and not for a bridge's" {
  var clerk = Clerk.new()
  screen = clerk.press("2{each("a", "e")}")
  expect screen.contains("type part of a name") and not screen.contains("Up and Down")
  _ = clerk.press(escape)
  expect clerk.press("3e").contains("type part of a name, or use Up and Down")
}

test "a bridge is moved by typing or a click, and the message says from where to where" {
  var clerk = Clerk.new()
  screen = clerk.press("{find_truckee}e\tus-5{down}\t{erase}3\r")
  expect message_on(screen)
    == "Moved Truckee River from I-80 Reno-Fernley to US-50A Fernley-Fallon."
  expect not screen.contains("over limit") and not clerk.press("3").contains("OVER")
  _ = clerk.press("u")
  expect clerk.selection().starts_with(truckee_on_i80)

  _ = clerk.press("e")
  _ = clerk.point_at("US-50 Carson-Fallon", :press(:left))
  expect message_on(clerk.press("\t\t\t{erase}100,000 lb\r"))
    == "Moved Truckee River from I-80 Reno-Fernley to US-50 Carson-Fallon. "
      + "1 permit is over its limit."
}

// Returns what's typed in Segment in the bridge's form that's open, and the segment that's chosen.
fn Clerk.segment_field(self) -> (Text, Record?) {
  some(Dialog { form: :bridge(form), .. }) = @app.dialog else panic("no bridge's form is open")
  (form.segments.query, form.segments.current())
}

const moving_keys: List<Key> = [:up, :down, :left, :right, :home, :end, :page_up, :page_down]

test "whatever is pressed, a bridge moves only by typing or a click, and the message says so" (
  seed: u64,
  row: u8,
) {
  roads = drawn_network(seed)
  var clerk = clerk_with(roads), rng = random.new(seed)
  some(:bridge(id)) = clerk.go_to(:bridges, row) else return
  was = clerk.app.store.roads.bridges.at(id)
  _ = clerk.press("e\t")
  expect clerk.segment_field().1 == :segment(was.segment)
  for _ in 0..20 {
    events = clerk.session.active_events() + moving_keys.map(key => Event.key(key, :plain))
    event = events[rng.below(events.size)]
    if event is :key(:enter | :escape, _) { continue }
    before = clerk.segment_field()
    clerk.session.send_event(event)
    _ = clerk.press("")
    after = clerk.segment_field()
    is_click = event is :mouse(MouseEvent { act: :press(:left), .. })
    if before.0.is_blank() and after.0.is_blank() and not is_click { expect after.1 == before.1 }
  }

  // The other fields are typed afresh, so that the form is accepted.
  some(:segment(chosen)) = clerk.segment_field().1 else return
  while clerk.session.focused_name() != "Name" { _ = clerk.press("\t") }
  segments = clerk.app.store.roads.segments
  retyped = ["Creek\t", "{segments.at(chosen).start}", "9", "9'"].map(text => "\x05{erase}{text}")
  _ = clerk.press("{retyped.join("\t")}\r")
  expect clerk.app.notice.text
    == if chosen == was.segment {
      "Changed Creek."
    } else {
      "Moved Creek from {segments.name_of(was.segment)} to {segments.name_of(chosen)}."
    }

  expect clerk.app.store.roads.bridges.at(id).segment == chosen
}
