// The state of the editor, and what a clerk can do to it.
import idmap { Id }
import io
import ./forms { BridgeForm, Form, Outcome, PermitForm, SegmentForm }
import ./kept_forms
import ./listing { Direction, Listing, Record, Tab }
import ./loads
import ./network { Network, Permit }
import ./proposals { Proposal }
import ./store { Store, Unconfirmed }
import ./versions

// Each step of undo holds a whole network, so only the latest are kept.
const undo_depth = 20

// The network as it was before a change, and what the clerk was told about that change.
pub data UndoStep { roads: Frozen<Network>, outcome: Outcome }

pub data Search { selected_before: Record? }

// `problem` says why the form wasn't accepted, or why no route was added to it.
pub data Dialog { form: Form, problem: Text = "" }

// One that's `about` a record doesn't name it, and so is shown only while that's selected.
pub data Notice { text: Text, is_error: Bool = false, about: Record? = none }

// What a save is for. An undo has the message of the change that it takes back.
pub type Attempt = change | undo(Text)

// Which of this clerk's saves may or may not be in the file.
pub data Doubts { has_change: Bool = false, has_undo: Bool = false }

// No earlier try is part of this one, so they're all gone if this was seen to replace the file.
fn Doubts.add(edit self, attempt: Attempt, is_in_file: Bool) {
  if is_in_file { self = Doubts {} }
  match attempt {
    :change => @has_change = true
    :undo(_) => @has_undo = true
  }
}

// Someone else changed the file first.
pub data Conflict {
  attempt: Attempt,
  // These earlier saves may be in their version.
  doubts: Doubts,
  // The name of the record that was selected, if they changed or deleted it.
  changed_name: Text?,
  // Those that were typed in the form, and that only one of the versions has.
  junctions: List<Text>,
  // How many of their bridges a kept permit's form is over the limit of.
  bridges_over: Int,
}

pub data App {
  store: Store,
  tab: Tab = :segments,
  // There's one for each tab.
  listings: List<Listing>,
  history: List<UndoStep> = [],
  search: Search? = none,
  dialog: Dialog? = none,
  // It stays until the clerk has read it.
  conflict: Conflict? = none,
  // They last until a save or a conflict settles them.
  doubts: Doubts = Doubts {},
  notice: Notice = Notice { text: "" },
}

pub fn App.new(take store: Store) -> App {
  listings = Tab.all.map(tab => Listing.new(store.roads, tab))
  text = if store.has_file() { "" } else { "This file is new. The first change will create it." }
  App { store, listings, notice: Notice { text } }
}

pub fn App.listing(self) -> edit Listing { @listings[Int(@tab)] }

pub fn App.selected(self) -> Record? { @listing().current() }

pub fn App.start_search(edit self) { @search = Search { selected_before: @selected() } }

// Shows the whole list again, at the match that was chosen or else where it was before.
pub fn App.end_search(edit self, chosen: Record?) {
  search = @search.take() else return
  @listing().show(chosen else search.selected_before)
}

pub fn App.open(edit self, take form: Form) { @dialog = Dialog { form } }

// A new bridge starts out on the segment that's selected on the first tab.
pub fn App.start_adding(edit self) {
  match @tab {
    :segments => @open(:segment(SegmentForm {}))
    :bridges => @open(:bridge(BridgeForm { segments: @listings[Int(Tab.segments)] }))
    :permits => @open(:permit(PermitForm.blank(@store.roads)))
  }
}

pub fn App.start_editing(edit self, record: Record) {
  match record {
    :segment(id) => @open(:segment(SegmentForm.of(@store.roads, id)))
    :bridge(id) => @open(:bridge(BridgeForm.of(@store.roads, id, @listings[Int(Tab.segments)])))
    :permit(id) => @open(:permit(PermitForm.of(@store.roads, id)))
  }
}

pub fn App.start_rerouting(edit self, id: Id<Permit>) {
  proposal = Proposal.of(@store.roads, id) catch e {
    @notice = Notice { text: "{e}", about: :permit(id) }
    return
  }

  @open(:reroute(proposal))
}

// Makes the change that the dialog asks for. If it's refused, the dialog stays open and says why.
// After a conflict, it's left as `show_conflict` decides.
pub fn App.submit(edit self) {
  dialog = @dialog else return
  is_saved = @change((edit roads) => dialog.form.apply(edit roads)) catch e {
    @dialog = Dialog { ..dialog, problem: "{e}" }
    return
  }

  if is_saved { @dialog = none }
}

// What a permit's row can say about it.
pub type Mark = flagged | over_limit

pub fn App.has_mark(self, record: Record, mark: Mark) -> Bool {
  :permit(id) = record else return false
  match mark {
    :flagged => @store.roads.permits.at(id).is_flagged()
    :over_limit => @store.over_limit.has(id)
  }
}

// Selects another permit that has the mark. From another tab, it starts at the first or the last.
pub fn App.go_to_marked(edit self, mark: Mark, direction: Direction) {
  spec was = (old @listings)[Int(Tab.permits)]
  spec is_current = was.selected < was.rows.size
    and every record in was.rows { record is :permit(id) and (old @store).roads.permits.has(id) }
  claim identical(@store, old @store) and @listings[Int(Tab.permits)].rows == was.rows

  // If the list has such a permit, it goes to one, and passes over none on the way.
  claim every row, record in was.rows {
    if is_current and deserves(record, mark, @store.roads) {
      @tab is :permits
        and @selected() is some(found)
        and deserves(found, mark, @store.roads)
        and comes_no_later(@listing().selected, row, was, old @tab, direction)
    }
  }

  permits = @listings[Int(Tab.permits)]
  found = match (@tab, direction) {
    (:permits, _) => permits.nearest(direction, record => @has_mark(record, mark))
    (_, :next) => permits.rows.find_where(record => @has_mark(record, mark))
    (_, :previous) => permits.rows.find_last_where(record => @has_mark(record, mark))
  }

  row = found else return
  @tab = :permits
  @listing().selected = row
}

spec fn deserves(record: Record, mark: Mark, roads: Network) -> Bool {
  record is :permit(id) and roads.permits.get(id) is some(permit) and match mark {
    :flagged => permit.flags.size > 0
    :over_limit => loads.is_over_a_limit(roads, permit)
  }
}

spec fn comes_no_later(
  row: Int,
  other: Int,
  permits: Listing,
  from: Tab,
  direction: Direction,
) -> Bool {
  if from is :permits {
    permits.distance_to(row, direction) <= permits.distance_to(other, direction)
  } else if direction is :next {
    row <= other
  } else {
    row >= other
  }
}

// The selection stays put, so that a key that's held down can't clear a permit unseen.
pub fn App.clear_flags(edit self, id: Id<Permit>) {
  _ = @change((edit roads) => {
    roads.clear_flags(id)
    Outcome { message: "Cleared the flag on {roads.permits.at(id).name}.", selection: :permit(id) }
  }) catch e {
    @notice = Notice { text: "{e}", is_error: true }
  }
}

type SaveProblem = not_saved(Text) | missing | unconfirmed(Text)

SaveProblem is Shown {
  fn text(self) -> Text {
    match self {
      :not_saved(reason) => "Not saved: {reason}"
      :missing => "Not saved: the file is missing. Put it back, and try again."
      :unconfirmed(reason) => "This may or may not be saved, so try it again: {reason}"
    }
  }
}

// Edits a copy of the network, which is shown only once it has been saved. Returns false after a
// conflict.
fn App.change<E>(edit self, make: fn(edit Network) -> Outcome fails E) -> Bool {
  before = @store.roads
  var draft = before
  outcome = draft.edit_value((edit roads) => make(edit roads))
  if not @save(draft, :change, outcome) { return false }
  @history.push(UndoStep { roads: before, outcome })
  if @history.size > undo_depth { _ = @history.remove(0) }
  true
}

pub fn App.undo(edit self) {
  step = @history.last() else return
  is_saved = @save(step.roads, :undo(step.outcome.message), Outcome {
    ..step.outcome,
    message: "Undone: {step.outcome.message}",
  }) catch e {
    @notice = Notice { text: "{e}", is_error: true }
    return
  }

  if is_saved { _ = @history.pop() }
}

// Returns false if someone else had changed the file. Their version is then shown instead, because
// the clerk made this change without having seen it.
fn App.save(edit self, take roads: Frozen<Network>, attempt: Attempt, outcome: Outcome) -> Bool {
  // The network that's shown is never swapped for that of a missing file.
  claim if succeeds or (old @store).has_file() { @store.has_file() }
  claim if fails {
    identical(@store.roads, old @store.roads) and @history.size == old @history.size
  }

  // After a conflict, a form that's still open means what it did, and its change isn't in doubt.
  claim if succeeds and not result and @dialog is some(kept) {
    old @dialog is some(was)
      and kept_forms.is_same_form(old @store.roads, was.form, @store.roads, kept.form)
      and old @doubts == Doubts {}
  }

  before = @store.roads
  if @write(roads, attempt) {
    @show_change(before, outcome)
    return true
  }

  @reload()
  @show_conflict(before, attempt, outcome)
  false
}

// Returns false if someone else had changed the file, and fails if anything else went wrong.
fn App.write(edit self, take roads: Frozen<Network>, attempt: Attempt) -> Bool {
  @store.save(roads) catch e {
    match e {
      io.Error { reason: :changed, .. } => return false
      io.Error { reason: :missing, .. } if @store.has_file() => fail SaveProblem.missing
      io.Error(error) => fail SaveProblem.not_saved(error.unquoted())
      Unconfirmed(failed) => {
        @doubts.add(attempt, failed.is_in_file)
        fail SaveProblem.unconfirmed(failed.reason)
      }
    }
  }

  @doubts = Doubts {}
  true
}

// Moves the screen from `before` to this clerk's change, which has just been saved.
fn App.show_change(edit self, before: Network, outcome: Outcome) {
  for tab in Tab.all { @listings[Int(tab)].follow_change(before, @store.roads, tab) }
  @notice = Notice { text: message_for(outcome, @store.roads) }
  if outcome.selection is some(record) {
    @tab = record.tab()
    @listing().show(record)
  }
}

// A bridge's count isn't kept in the outcome, since an undo repeats that with the old limits back.
fn message_for(outcome: Outcome, roads: Network) -> Text {
  some(:bridge(id)) = outcome.selection else return outcome.message
  bridge = roads.bridges.get(id) else return outcome.message
  over = loads.count_permits_over(roads, bridge)
  if over == 0 { return outcome.message }
  "{outcome.message} {over.with_noun("permit is", "permits are")} over its limit."
}

fn App.reload(edit self) {
  theirs = Store.open(@store.path) catch e {
    fail SaveProblem.not_saved("the file has changed, and can't be read: {e}")
  }

  if not theirs.has_file() { fail SaveProblem.missing }
  @store = theirs

  // Going back to one of these would throw away the other person's work.
  @history.clear()
}

// Moves the screen from `before` to the other clerk's version, which has just been loaded.
fn App.show_conflict(edit self, before: Network, attempt: Attempt, outcome: Outcome) {
  var junctions = List<Text>(), bridges_over = 0
  if @dialog.take() is some(dialog) {
    match kept_forms.fate_of(dialog.form, before, @store.roads, is_in_doubt: @doubts != Doubts {}) {
      :kept(form) => {
        if form is :permit(permit) and outcome.load is some(load) {
          bridges_over = loads.bridges_met(@store.roads, load, permit.route).over_count
        }

        @open(form)
      }
      :closed(names) => junctions = names
    }
  }

  changed_name = @changed_selection(before)
  @conflict = Conflict { attempt, doubts: @doubts, changed_name, junctions, bridges_over }
  @doubts = Doubts {}
  for tab in Tab.all { @listings[Int(tab)].follow_reload(before, @store.roads, tab) }
  @notice = Notice { text: "" }
}

// Returns the name of the record that's selected in `before`, unless it's still just the same.
fn App.changed_selection(self, before: Network) -> Text? {
  record = try @selected()
  if versions.is_unchanged(before, record, @store.roads) { none } else { record.name_in(before) }
}
