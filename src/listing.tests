import ./measures { Name }

// Returns the name of the segment that's selected once `typed` is typed.
fn found(names: [Name], typed: Str) -> Text? {
  var roads = Network.new()
  for name in Set.of(names) {
    _ = roads.add_segment(name, Segment { from: "A", to: "B", start: 0, end: 1 })
  }

  var segments = Listing.new(roads, :segments)
  segments.search(typed)
  segments.current().map(record => record.name_in(roads))
}

// There are so few words that names often differ only in their order or their case.
const words: List<Text> = ["Reno", "RENO", "Ely", "to", "(1)", "(2)", "I-80/95"]

fn name_from(choices: [u8]) -> Name { Name(choices.map(at => words[at % words.size]).join(" ")) }

test "a whole name finds its record, and a part finds one that has that part" (
  choices: List<[u8; 3]>,
  dropped: u8,
) {
  names = choices.first_items(30).map(choice => name_from(choice))
  for name in names {
    expect found(names, name) == name
    part = name[dropped % name.size..].trim().lower_ascii()
    expect found(names, part) is some(other) and other.lower_ascii().contains(part)
  }
}

test "any name that a file can hold finds its record" (names: List<Name>) {
  few = names.first_items(10)
  for name in few { expect found(few, name) == name }
}
