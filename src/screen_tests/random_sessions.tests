// Rules that hold whatever the clerks type.
import /src/drawn { contents }
import /src/network { Network }
import /src/network_file
import ./clerks { Clerk, another_clerk_saves, disk_with_sample, saved }
import ./keys { escape, start_split }
import ./marks { expect_over_limit_shown }

with Fs, Disk, FileInfo, FileControl = disk_with_sample()

// Whole actions, since single keys at random would seldom complete a form.
table Action | keys: Str {
  segments   | "1"
  bridges    | "2"
  permits    | "3"
  move_down  | "\x1b[B"
  find       | "/80\r"
  split_low  | "1s20.5\r"
  split_high | "1s32\r"
  review     | "nc"
  add_road   | "1aSpur\tReno\tMine\t0\t40\r"
  add_loop   | "1aA ring\tReno\tReno\t0\t40\r"
  add_bridge | "2aCanal\t\t32\t9\t9'\r"
  add_permit | "3aP\t9\t9'\tReno\t\r\r\t\r"
  low_bridge | "2aLow\tcarson-fallon\t5\t9\t9'\r"
  reroute    | "ory"
  rename     | "e!\r"
  junction   | "1jSparks\r"
  join       | "1jReno\r"
  delete     | "dy"
  undo       | "u"
}

test "whatever two clerks do, the one who saved last sees exactly what's in the file" (
  steps: List<(Bool, Action)>,
) {
  var clerks = [Clerk.new(), Clerk.new()]
  for (is_second, action) in steps.first_items(25) {
    edit clerk = clerks[Int(is_second)]
    file_before = Fs.files["roads.json"]
    shown_before = contents(clerk.app.store.roads)
    saved_before = contents(saved())
    _ = clerk.press(action.keys)
    _ = clerk.press(escape)
    if clerk.app.dialog is not none { _ = clerk.press(escape) }

    expect_over_limit_shown(edit clerk)
    shown = contents(clerk.app.store.roads)
    if shown != shown_before { expect shown == contents(saved()) }
    if Fs.files["roads.json"] != file_before {
      expect Fs.files["roads.json"] == network_file.encode(clerk.app.store.roads)
      expect shown == contents(saved()) and shown_before == saved_before
    }
  }
}

fn flag_count(roads: Network) -> Int { roads.permits.values.sum(permit => permit.flags.size) }

test "in any session, flags change only as the keys say, and u retraces every saved change" (
  steps: List<(Action, u8)>,
) {
  another_clerk_saves("{start_split}25\r")
  var clerk = Clerk.new(), past = List<List<Text>>()
  for (action, luck) in steps.first_items(12) {
    is_disk_full = luck % 4 == 3
    Fs.free_bytes = if is_disk_full { 0 } else { 1 << 20 }
    before = saved()
    _ = clerk.press(action.keys)
    _ = clerk.press(escape)

    after = saved()
    expect contents(clerk.app.store.roads) == contents(after)
    if is_disk_full {
      expect contents(after) == contents(before)
    } else if action is :undo {
      expect contents(after) == (past.pop() else contents(before))
    } else if contents(after) != contents(before) {
      past.push(contents(before))
      if action is not :split_low | :split_high { expect flag_count(after) <= flag_count(before) }
      if action is not :review | :delete { expect flag_count(after) >= flag_count(before) }
    }
  }

  Fs.free_bytes = 1 << 20
  for earlier in reverse past {
    _ = clerk.press("u")
    expect contents(saved()) == earlier
  }
}

test "no keys or clicks cause a panic, on a screen of any size, even in an empty network" (
  columns: u8,
  rows: u8,
  is_empty: Bool,
  choices: List<u8>,
) {
  if is_empty { Fs.files["roads.json"] = copy "\{}".bytes }
  var clerk = Clerk.new()
  clerk.session.resize((Int(columns), Int(rows)))
  _ = clerk.press("")
  for choice in choices.first_items(40) {
    events = clerk.session.active_events()
    clerk.session.send_event(events[choice % events.size])
    _ = clerk.press("")
  }

  expect contents(clerk.app.store.roads) == contents(saved())
}
