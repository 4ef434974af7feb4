// The keys that the tests type.

pub const escape = "\x1b"
pub const erase = "\x15"
pub const back_tab = "\x1b[Z"
pub const up = "\x1b[A"
pub const down = "\x1b[B"
pub const page_down = "\x1b[6~"
pub const find_route = "\x12"
pub const remove_leg = "\x18"

// Finds I-80 Reno-Fernley, and opens the dialog to split it.
pub const start_split = "/reno-fern\rs"

// Finds the Truckee River that's on I-80, which comes before any that was added.
pub const find_truckee = "2/truckee\r"

// Fills in a new permit, and leaves the focus where Enter submits it.
pub const type_crane = "3aP-1005 Crane\t90,000 lb\t14'2\"\tReno\treno-fern\r50a\r\t"

// Returns the keys that give a bridge a new weight limit.
pub fn limit_weight(bridge: Str, weight: Int) -> Text { "2/{bridge}\re\t\t\t{erase}{weight}\r" }

// Returns the keys that fill in the rename form for any junction.
pub fn type_rename(junction: Str, new_name: Str) -> Text {
  "1j{new_name}{back_tab}{erase}{junction}"
}
