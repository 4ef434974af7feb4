// The rows of one tab, and which of them is selected.
import idmap { Id }
import unicode

pub type Listing<T> {
  // The state is copied at every key, so the rows are shared.
  pub readonly rows: Frozen<List<Id<T>>>,
  pub selected: Size = 0,
}

// Lists these records in order of name.
pub fn Listing.new<T>(take records: List<(Id<T>, Text)>) -> Listing<T> {
  records.sort_by(((_, name)) => unicode.lower(name))
  Listing { rows: Frozen.of(records.map(((id, _)) => id)) }
}

// Returns the selected record, or none if there are no rows.
pub fn Listing.current(self) -> Id<T>? { @rows.get(@selected) }
