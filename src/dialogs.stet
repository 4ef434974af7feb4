// The dialogs in which a clerk fills in a form.
import extra/term_ui as ui
import ./app { App, Attempt, Dialog, Doubts }
import ./details
import ./forms { BridgeForm, Form, PermitForm, RenameForm, SegmentForm, SplitForm }
import ./listing { Listing, Record }
import ./measures { distance_text }
import ./names
import ./network { Network }
import ./proposals { Proposal }
import ./routing { route_length }

const dialog_width = 72
const label_width = 14
const picker_rows = 4
const proposal_rows = 14

pub fn show(edit app: App) {
  form_dialog(edit app)
  conflict_dialog(edit app)
}

// This takes every key, so that those typed ahead can't act on records that the clerk hasn't seen.
fn conflict_dialog(edit app: App) {
  conflict = app.conflict else return
  (heading, verdict) = what_was_saved(conflict.doubts, conflict.attempt)
  ui.dialog("conflict", heading, width: :fixed(dialog_width), gap: 1, () => {
    ui.text("Someone else changed the file first.\n{verdict}")
    if conflict.changed_name is some(name) { ui.text("{name} was changed or deleted.") }
    for name in conflict.junctions { ui.text("Junction {name} was added, renamed or removed.") }
    if conflict.bridges_over > 0 {
      bridges = conflict.bridges_over.with_noun("bridge", "bridges")
      ui.text("The route in your form is over the limit of {bridges}.")
    }

    ui.label("Esc close", style: ui.theme().muted)
    if ui.is_pressed(:escape) { app.conflict = none }
  })
}

// Returns the dialog's heading, and what became of the save that was just tried and of any earlier
// ones that are in doubt.
fn what_was_saved(doubts: Doubts, attempt: Attempt) -> (Str, Text) {
  theirs = "You now have their version"
  maybe_change = "{theirs}, which may already have your last change."
  maybe_undo = "{theirs}, which may already have your undo."
  maybe_both = "{maybe_undo}\nOr it may already have your last change."
  change_lost = "\nThe change that you just tried wasn't made."
  undo_lost = "\n\nYour undo wasn't made. It was for this change:\n"
  undo_unsure = "\n\nYour undo was for this change:\n"
  match (doubts.has_change, doubts.has_undo, attempt) {
    (false, false, :change) => ("Not saved", "{theirs}, without your last change.")
    (false, false, :undo(message)) => ("Not saved", "{theirs}.{undo_lost}{message}")
    (false, true, :change) => ("Check your undo", "{maybe_undo}{change_lost}")
    (false, true, :undo(message)) => ("Check your undo", "{maybe_undo}{undo_unsure}{message}")
    (true, false, :change) => ("Check your change", maybe_change)
    (true, false, :undo(message)) => ("Check your change", "{maybe_change}{undo_lost}{message}")
    (true, true, :change) => ("Check your change", maybe_both)
    (true, true, :undo(message)) => ("Check your change", "{maybe_both}{undo_unsure}{message}")
  }
}

fn form_dialog(edit app: App) {
  edit dialog = app.dialog else return
  var is_submitted = false, is_canceled = false
  ui.dialog("form", title(dialog, app.store.roads), width: :fixed(dialog_width), () => {
    is_submitted = match edit dialog.form {
      :split(form) => split_fields(edit form, app.store.roads)
      :rename(form) => rename_fields(edit form)
      :segment(form) => segment_fields(edit form)
      :bridge(form) => bridge_fields(edit form, app.store.roads)
      :permit(form) => permit_fields(edit form, edit dialog.problem, app.store.roads)
      :removal(record) => confirm_removal(record, app.store.roads)
      :reroute(proposal) => confirm_route(proposal, app.store.roads)
    }

    ui.text(dialog.problem, style: ui.theme().error)
    ui.label("{keys_in(dialog.form)}   Esc cancel", style: ui.theme().muted)
    is_canceled = ui.is_pressed(:escape)
  })

  if is_submitted { app.submit() }
  if is_canceled { app.dialog = none }
}

fn title(dialog: Dialog, roads: Network) -> Text {
  match dialog.form {
    :split(form) => "Split {roads.segments.name_of(form.segment)}"
    :rename(_) => "Rename junction"
    :segment(form) => if form.id is none { "New segment" } else { "Edit segment" }
    :bridge(form) => if form.id is none { "New bridge" } else { "Edit bridge" }
    :permit(form) => if form.id is none { "New permit" } else { "Edit permit" }
    :removal(_) => "Delete"
    :reroute(proposal) => "Reroute {roads.permits.at(proposal.permit).name}"
  }
}

fn keys_in(form: Form) -> Text {
  match form {
    :split(_) | :rename(_) | :segment(_) | :bridge(_) => "Enter save   Tab next field"
    :permit(_) => "Enter save   Tab next field   Ctrl-R find route"
    :removal(_) => "y delete"
    :reroute(_) => "y save   Up and Down scroll"
  }
}

// Bridges and permits may share a name, so the question also says where they are.
fn confirm_removal(record: Record, roads: Network) -> Bool {
  ui.text("Delete {record.name_in(roads)}?")
  match record {
    :segment(_) => {}
    :bridge(id) => ui.text("On {details.place_of(roads, roads.bridges.at(id))}")
    :permit(id) => ui.text("From {roads.permits.at(id).from} to {roads.permits.at(id).to}")
  }

  ui.is_pressed(:char('y'))
}

// A name wraps, since it's the end of it that says which half of a split segment it is.
fn confirm_route(proposal: Proposal, roads: Network) -> Bool {
  miles = distance_text(route_length(roads, proposal.route))
  was = distance_text(route_length(roads, roads.permits.at(proposal.permit).route))
  ui.text("{miles} miles, was {was}")
  ui.scroll_list("proposal", proposal.route.size, height: :at_most(proposal_rows), index => {
    ui.text("{index + 1}. {roads.segments.name_of(proposal.route[index].segment)}")
  })

  ui.is_pressed(:char('y'))
}

// Like the other functions that draw fields, this returns true when Enter is pressed in one.
fn split_fields(edit form: SplitForm, roads: Network) -> Bool {
  defaults = form.default_names(roads)
  [
    field("Milepost", edit form.milepost, "inside {roads.segments.at(form.segment).range_text()}"),
    field("Interchange", edit form.junction, defaults.junction),
    field("Earlier half", edit form.earlier_name, defaults.earlier),
    field("Later half", edit form.later_name, defaults.later),
  ].has(true)
}

fn rename_fields(edit form: RenameForm) -> Bool {
  is_entered =
    [field("Junction", edit form.junction), field("New name", edit form.new_name)].has(true)
  ui.autofocus("New name")
  is_entered
}

fn segment_fields(edit form: SegmentForm) -> Bool {
  [
    field("Name", edit form.name),
    field("From", edit form.from, "the junction where it starts"),
    field("To", edit form.to, "the junction where it ends"),
    field("Start", edit form.start, "milepost"),
    field("End", edit form.end, "milepost"),
  ].has(true)
}

fn bridge_fields(edit form: BridgeForm, roads: Network) -> Bool {
  [
    field("Name", edit form.name),
    bridge_segment_picker(edit form.segments, roads),
    field("Milepost", edit form.milepost),
    field("Max weight", edit form.max_weight, "pounds"),
    field("Max height", edit form.max_height, `such as 13'6"`),
  ].has(true)
}

fn permit_fields(edit form: PermitForm, edit problem: Text, roads: Network) -> Bool {
  is_entered = [
    field("Name", edit form.name),
    field("Weight", edit form.weight, "pounds"),
    field("Height", edit form.height, `such as 13'6"`),
    field("From", edit form.from, "the junction where it starts"),
  ].has(true)

  if ui.has_changed("origin", form.from) { form.list_next(roads) }
  if ui.is_pressed(:char('r'), mods: :ctrl) {
    problem.clear()
    form.complete_route(roads) catch e { problem = "{e}" }
  }

  route_builder(edit form, roads)
  field("To", edit form.to, form.reached(roads)) or is_entered
}

// Enter in here adds a segment to the route, and doesn't submit the form.
fn route_builder(edit form: PermitForm, roads: Network) {
  ui.row(height: :fixed(picker_rows), () => {
    ui.label("Route", width: :fixed(label_width))
    ui.scroll_list("route", form.route.size, follows_end: true, takes_focus: false, index => {
      marked_name("{index + 1}.", roads.segments.name_of(form.route[index]))
    })
  })

  if next_segment_picker(edit form.next, roads) { form.add_leg(roads) }
  if ui.is_pressed(:char('x'), mods: :ctrl) { form.remove_leg(roads) }
  ui.row(padding: (label_width, 0), () => {
    ui.label("Enter adds it, Ctrl-X removes the last", style: ui.theme().muted)
  })
}

// An input that narrows a list of segments, in which Up and Down choose one.
fn next_segment_picker(edit segments: Listing, roads: Network) -> Bool {
  var is_entered = false
  ui.component("Next segment", () => {
    is_entered = search_field("Next segment", edit segments, "or use Up and Down")
    segment_list(edit segments, roads, is_click_only: false)
  })

  is_entered
}

// Until something is typed, only a click chooses, so going through the form can't move the bridge.
fn bridge_segment_picker(edit segments: Listing, roads: Network) -> Bool {
  var is_entered = false
  ui.component("Segment", () => {
    is_entered = search_field("Segment", edit segments, "or click one")
    is_blank = segments.query.is_blank()

    // The list would take these keys before the dialog could move the focus.
    if is_blank and ui.is_pressed(:up) { ui.focus("Name") }
    if is_blank and ui.is_pressed(:down) { ui.focus("Milepost") }
    segment_list(edit segments, roads, is_click_only: is_blank)
  })

  is_entered
}

fn search_field(label: Str, edit segments: Listing, other_way: Str) -> Bool {
  var typed = copy segments.query
  is_entered = field(label, edit typed, "type part of a name, {other_way}")
  segments.search(typed)
  is_entered
}

fn segment_list(edit segments: Listing, roads: Network, is_click_only: Bool) {
  rows = segments.rows
  ui.row(height: :fixed(picker_rows), padding: (label_width, 0), () => {
    moved_to = ui.list("matches", rows.size, segments.selected, takes_focus: false, row => {
      marked_name(if row == segments.selected { ">" } else { " " }, rows[row].name_in(roads))
      if is_click_only and ui.is_clicked() { segments.selected = row }
    })

    if not is_click_only { segments.selected = moved_to }
  })
}

fn marked_name(mark: Str, name: Str) {
  ui.row(gap: 1, () => {
    ui.label(mark)
    names.label(name)
  })
}

fn field(label: Str, edit value: Text, hint: Str = "") -> Bool {
  var is_entered = false
  ui.row(() => {
    ui.label(label, width: :fixed(label_width))
    is_entered = ui.text_input(label, edit value, placeholder: hint)
  })

  is_entered
}
