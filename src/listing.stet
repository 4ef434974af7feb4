// The rows of one tab, and which of them is selected.
import idmap { Id }
import unicode
import extra/fuzzy
import ./network { Bridge, Network, Permit, Segment }

pub table Tab | title: Str | key: Char {
  segments    | "Segments" | '1'
  bridges     | "Bridges"  | '2'
  permits     | "Permits"  | '3'
}

pub type Record = segment(Id<Segment>) | bridge(Id<Bridge>) | permit(Id<Permit>)

pub fn Record.tab(self) -> Tab {
  match self {
    :segment(_) => :segments
    :bridge(_) => :bridges
    :permit(_) => :permits
  }
}

pub fn Record.name_in(self, roads: Network) -> Text {
  match self {
    :segment(id) => roads.segments.name_of(id)
    :bridge(id) => roads.bridges.at(id).name
    :permit(id) => roads.permits.at(id).name
  }
}

// The state is copied at every key, so the long lists are shared.
pub type Listing {
  records: Frozen<List<Record>>,
  names: Frozen<List<Text>>,
  pub readonly query: Text = "",
  // The records that match `query`, which is all of them if it's blank.
  pub readonly rows: Frozen<List<Record>>,
  pub selected: Size = 0,
  // The row that was selected when `query` was last blank.
  selected_of_all: Size = 0,
}

pub fn Listing.new(roads: Network, tab: Tab) -> Listing {
  claim if tab is :permits {
    every id: Id<Permit> { result.rows.has(:permit(id)) == roads.permits.has(id) }
  }

  unsorted = match tab {
    :segments => roads.segments.by_id.ids().map(id => Record.segment(id))
    :bridges => roads.bridges.ids().map(id => Record.bridge(id))
    :permits => roads.permits.ids().map(id => Record.permit(id))
  }

  Listing.of(roads, unsorted)
}

// Lists these records in order of name.
pub fn Listing.of(roads: Network, unsorted: [Record]) -> Listing {
  claim every record: Record { result.rows.has(record) == unsorted.has(record) }

  var keyed = unsorted.map(record => (unicode.lower(record.name_in(roads)), record))
  keyed.sort_by(entry => entry.0[..])
  records = Frozen.of(keyed.map(entry => entry.1))
  Listing { records, names: Frozen.of(records.map(record => record.name_in(roads))), rows: records }
}

// Returns the selected record, or none if there are no rows.
pub fn Listing.current(self) -> Record? { @rows.get(@selected) }

// Narrows the rows to those that match what was typed, and selects the best. Once that's erased,
// the selection goes back to where it was.
pub fn Listing.search(edit self, typed: Str) {
  if typed == @query { return }
  if @query.is_blank() { @selected_of_all = @selected }
  @query = typed
  if typed.is_blank() {
    @rows = @records
    @selected = @selected_of_all
    return
  }

  // A capital letter would make the search case-sensitive.
  matches = fuzzy.query(unicode.lower(typed)).best_match_indexes(@names, @names.size)

  // The matcher takes words in any order, so it can't tell "X (1) (2)" from "X (2) (1)". The sort
  // is stable, so its order stands among names that are equally close.
  part = unicode.fold_simple(unicode.trim(typed))
  var ranked = matches.map(index => (closeness(@names[index], typed, part), index))
  ranked.sort_by(entry => Int(entry.0))
  @rows = Frozen.of(ranked.map(entry => @records[entry.1]))
  @selected = 0
}

// The best comes first.
type Closeness = same | same_but_for_case | has_part | has_letters

// `part` is what was typed, without its case or the spaces around it.
fn closeness(name: Str, typed: Str, part: Str) -> Closeness {
  if name == typed { return :same }
  folded = unicode.fold_simple(name)
  if folded == part { return :same_but_for_case }
  if folded.contains(part) { :has_part } else { :has_letters }
}

// Shows all the rows, and selects this record if it's one of them.
pub fn Listing.show(edit self, record: Record?) {
  @query.clear()
  @rows = @records
  if record is some(wanted) and @rows.find(wanted) is some(row) { @selected = row }
}

// Lists `roads`, which this clerk's own change or undo has made of `before`. Ids outlast that, so
// the selection stays on its record unless that's gone.
pub fn Listing.follow_change(edit self, before: Network, roads: Network, tab: Tab) {
  var fresh = Listing.new(roads, tab)
  if @current() is some(record) {
    fresh.selected = fresh.rows.find(record) else @closest_row(before, record, fresh, roads)
  }

  self = fresh
}

// Lists `roads`, which was read from the file in place of `before`. An id may now stand for another
// record, so the selection goes by what its record holds.
pub fn Listing.follow_reload(edit self, before: Network, roads: Network, tab: Tab) {
  var fresh = Listing.new(roads, tab)
  if @current() is some(record) { fresh.selected = @closest_row(before, record, fresh, roads) }
  self = fresh
}

// Returns the row of `fresh` for the most alike of the records that have this one's name, and the
// id only settles a tie. If there are none, it's the row where this one was.
fn Listing.closest_row(
  self,
  before: Network,
  record: Record,
  fresh: Listing,
  roads: Network,
) -> Size {
  position = @records.find(record) else panic("each row is one of the records")
  wanted = record.traits_in(before)
  var namesakes = List<Size>()
  for row, name in fresh.names {
    if name == @names[position] { namesakes.push(row) }
  }

  closest = namesakes.max_by(row => {
    (count_agreeing(fresh.records[row].traits_in(roads), wanted), fresh.records[row] == record)
  })

  closest else min(position, max(fresh.rows.size - 1, 0))
}

// Takes over the search and the selection from `other`, which lists the segments of another version
// of the network. A segment is known by its name. If the one that erasing the search would go back
// to is gone, `fallback` takes its place, or else the one in its row.
pub fn Listing.resume(edit self, other: Listing, fallback: Record? = none) {
  @selected = min(other.selected_of_all, max(@rows.size - 1, 0))
  @show(fallback)
  if @row_like(other, other.selected_of_all) is some(row) { @selected = row }
  @search(other.query)
  record = other.current() else return
  if other.records.find(record) is some(position) and @row_like(other, position) is some(row) {
    @selected = row
  }
}

// Returns the row that has the name of the record at `position` in all of `other`.
fn Listing.row_like(self, other: Listing, position: Size) -> Size? {
  @rows.find(@records[try @names.find(try other.names.get(position))])
}

// What tells a record from others of its name. Those that a split changes come last.
fn Record.traits_in(self, roads: Network) -> List<Text> {
  match self {
    :segment(_) => []
    :bridge(id) => {
      Bridge { segment, milepost, max_weight, max_height, .. } = roads.bridges.at(id)
      ["{milepost}", "{(max_weight, max_height)}", roads.segments.name_of(segment)]
    }
    :permit(id) => {
      Permit { weight, height, from, to, route, flags, .. } = roads.permits.at(id)
      legs = route.map(leg => copy roads.segments.name_of(leg.segment))
      ["{(from, to)}", "{(weight, height)}", "{legs}", "{flags}"]
    }
  }
}

// Counts the traits that come before the first difference.
fn count_agreeing(traits: [Text], others: [Text]) -> Int {
  for index, text in traits {
    if text != others[index] { return index }
  }

  traits.size
}

pub type Direction = next | previous

// How many rows it is from the selected one to `row`, wrapping around. Its own is a full circle.
pub spec fn Listing.distance_to(self, row: Int, direction: Direction) -> Int {
  ahead = if direction is :next { row - @selected } else { @selected - row }
  if ahead > 0 { ahead } else { ahead + @rows.size }
}

// Returns the nearest row in that direction whose record is wanted. It wraps around, so the
// selected row comes last.
pub fn Listing.nearest(self, direction: Direction, is_wanted: fn(Record) -> Bool) -> Size? {
  claim if result is some(found) { found < @rows.size and is_wanted(@rows[found]) }

  // It skips no row that's wanted.
  claim every row, record in @rows {
    if @selected < @rows.size and is_wanted(record) {
      result is some(found) and @distance_to(found, direction) <= @distance_to(row, direction)
    }
  }

  for distance in 1..=@rows.size {
    invariant every row, record in @rows {
      if @selected < @rows.size and is_wanted(record) { @distance_to(row, direction) >= distance }
    }

    offset = if direction is :next { distance } else { -distance }
    row = (@selected + offset).floor_mod(@rows.size)
    if is_wanted(@rows[row]) { return row }
  }

  none
}
