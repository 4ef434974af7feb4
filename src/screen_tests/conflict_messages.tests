// What a conflict's message says of the change or the undo that was tried, and of earlier saves
// that are in doubt.
import io
import /src/drawn { contents }
import ./clerks { Change, Clerk, clerk_about_to, cranes, disk_with_sample, save_on_top, saved }
import ./keys { escape, find_truckee, limit_weight, start_split, type_crane }
import ./screens { dialog_lines, form_on, message_on, missing, without }

with Fs, Disk, FileInfo, FileControl = disk_with_sample()

const may_have = "may already have your last change"
const may_have_undo = "may already have your undo"
const undo_not_made = "Your undo wasn't made"

fn clerk_who_deleted_truckee() -> Clerk {
  var clerk = Clerk.new()
  expect clerk.press("{find_truckee}dy").contains("Deleted Truckee River.")
  clerk
}

test "an undo that meets a conflict says that it wasn't made, and what it was for" {
  var clerk = clerk_who_deleted_truckee()
  save_on_top("Spur")
  screen = clerk.press("u")
  expect screen.contains(undo_not_made) and screen.contains("Deleted Truckee River")
  expect not screen.contains(without)
  expect saved().segments.find("Spur") is not none and saved().bridges.size() == 6
}

test "an undo's conflict leaves out the change's count of permits, and nothing is left to undo" {
  var clerk = Clerk.new()
  expect message_on(clerk.press(limit_weight("truckee", 90_000)))
    == "Changed Truckee River. 2 permits are over its limit."
  save_on_top("Spur")
  lines = dialog_lines(clerk.press("u"))
  expect lines[0].contains("Not saved") and lines.has("Changed Truckee River.")
  expect lines.has("{undo_not_made}. It was for this change:")
  expect not lines.any(line => line.contains("permits"))
  expect not clerk.press(escape).contains("u undo") and clerk.selection().contains(" 90,000 lb")
  expect saved().bridges.values[2].max_weight == 90_000
}

test "a change that meets a conflict says nothing of an undo" {
  var clerk = clerk_who_deleted_truckee()
  save_on_top("Spur")
  screen = clerk.press("/walker\rdy")
  expect screen.contains(without) and not screen.contains("undo")
}

test "u never undoes another clerk's work" {
  var clerk = Clerk.new()
  _ = clerk.submit_after("{start_split}32\r", "/schurz\rs5\r", submit: "u")
  _ = clerk.press(escape)
  _ = clerk.press("u")
  expect saved().segments.by_id.size() == 8
}

test "a change that may be saved, and that another clerk has saved on top of, isn't called lost" {
  var clerk = Clerk.new()
  Fs.syncs_before_failure = 1
  expect clerk.press("{type_crane}\r").contains("may or may not be saved")
  Fs.syncs_before_failure = none

  screen = clerk.submit_after("", "2/walker\rdy")
  expect screen.contains(may_have) and not screen.contains(without)
  expect not screen.contains("Not saved")
  expect not clerk.press(escape).contains("New permit") and cranes().size == 1
}

test "a deletion that may be saved, and that another clerk has saved on top of, is named" {
  var clerk = Clerk.new()
  Fs.syncs_before_failure = 1
  expect clerk.press("2/walker\rdy").contains("may or may not be saved")
  Fs.syncs_before_failure = none
  save_on_top("Spur")
  lines = dialog_lines(clerk.press("y"))
  expect lines[0].contains("Check your change")
    and lines.has("Walker River was changed or deleted.")
}

test "an undo that may be saved, and that another clerk has saved on top of, isn't called lost" {
  var clerk = clerk_who_deleted_truckee()
  Fs.syncs_before_failure = 1
  expect clerk.press("u").contains("may or may not be saved")
  Fs.syncs_before_failure = none
  save_on_top("Spur")
  screen = clerk.press("u")
  expect screen.contains(may_have_undo) and not screen.contains(undo_not_made)
  lines = dialog_lines(screen)
  expect lines[0].contains("Check your undo")
  expect lines.has("Your undo was for this change:") and lines.has("Deleted Truckee River.")
  expect saved().segments.find("Spur") is not none and saved().bridges.size() == 7
}

test "once a save or a conflict has settled a doubt, the next conflict is an ordinary one" {
  var clerk = Clerk.new()
  Fs.syncs_before_failure = 1
  _ = clerk.press("{type_crane}\r")
  Fs.syncs_before_failure = none
  if each(false, true) { save_on_top("Their road") }
  _ = clerk.press("\r{escape}")

  save_on_top("Their next road")
  expect clerk.press("dy").contains(without)
}

test "whichever call to the disk failed, a later conflict says only what's so" {
  set_time_limit(120s)
  change = each(Change.all)
  var clerk = clerk_about_to(change)
  before = contents(saved())
  Fs.failing_calls = [each(0..40)]
  is_unsure = clerk.press(change.last).contains("may or may not be saved")
  Fs.failing_calls = []
  if contents(clerk.app.store.roads) != before { return }
  is_in_file = contents(saved()) != before
  save_on_top("Their road")

  // A try that's refused settles nothing.
  io.rename("roads.json", "aside.json")
  expect clerk.press(change.last).contains(missing)
  io.rename("aside.json", "roads.json")

  screen = clerk.press(change.last)
  (unsure, lost) = if change is :undo {
    (may_have_undo, undo_not_made)
  } else {
    (may_have, without)
  }

  expect screen.contains(if is_unsure { unsure } else { lost })
  if is_in_file {
    expect not screen.contains(lost) and clerk.app.dialog is none
  }
}

// How the disk fails during a save.
type DiskFault = full | after_replacing | throughout

// Undoes the deletion of Truckee River, or else deletes Walker River.
fn Clerk.attempt(edit self, is_undo: Bool) -> Text {
  if @app.dialog is not none { _ = @press(escape) }
  @press(if is_undo { "u" } else { "/walker\rdy" })
}

fn is_saved_bridge(name: Str) -> Bool { saved().bridges.values.any(bridge => bridge.name == name) }

test "whatever saves failed before it, a conflict's message is true of the undo and of the change" {
  var clerk = clerk_who_deleted_truckee(), is_undo_unsure = false, is_change_unsure = false
  for _ in 0..each(0..=2) {
    is_undo = each(false, true)
    fault = each(DiskFault.all)
    match fault {
      :full => Fs.free_bytes = 0
      :after_replacing => Fs.syncs_before_failure = 1
      :throughout => Fs.failing_calls = List.filled(100, 0)
    }

    // An undo's message stays in sight below a later delete question.
    shown = clerk.attempt(is_undo)
    answer = if is_undo { message_on(shown) } else { form_on(shown).join("") }
    is_unsure = answer.contains("may or may not be saved")
    Fs.free_bytes = 1 << 20
    Fs.syncs_before_failure = none
    Fs.failing_calls = []
    is_in_file = if is_undo {
      is_saved_bridge("Truckee River")
    } else {
      not is_saved_bridge("Walker River")
    }

    expect is_unsure == (is_in_file or fault is :throughout)

    // Each try starts from what's on the screen, so one that reaches the file wipes out the last.
    if fault is :after_replacing { (is_undo_unsure, is_change_unsure) = (false, false) }
    if is_unsure and is_undo { is_undo_unsure = true }
    if is_unsure and not is_undo { is_change_unsure = true }
  }

  save_on_top("Spur")
  is_undo = each(false, true)
  screen = clerk.attempt(is_undo)

  // Whatever is in the file is owned up to.
  if is_saved_bridge("Truckee River") { expect screen.contains(may_have_undo) }
  if not is_saved_bridge("Walker River") { expect screen.contains(may_have) }

  heading = if is_change_unsure {
    "Check your change"
  } else if is_undo_unsure {
    "Check your undo"
  } else {
    "Not saved"
  }

  expect dialog_lines(screen)[0].contains(heading)
  expect screen.contains(may_have_undo) == is_undo_unsure
  expect screen.contains(may_have) == is_change_unsure
  expect screen.contains(undo_not_made) == (is_undo and not is_undo_unsure)
  expect screen.contains("Deleted Truckee River.") == is_undo
  expect screen.contains(without) == not (is_undo or is_undo_unsure or is_change_unsure)
  expect screen.contains("The change that you just tried wasn't made.")
    == (not is_undo and is_undo_unsure and not is_change_unsure)
}
