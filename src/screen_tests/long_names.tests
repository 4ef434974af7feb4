// Names that don't fit their room, and which lines wrap.
import random
import unicode
import /src/listing { Tab }
import /src/measures { Name }
import /src/network { Network, Segment }
import /src/samples { one_road }
import ./clerks { Clerk, clerk_with, disk_with_sample }
import ./keys { down, erase, escape, find_truckee, start_split }
import ./screens { details_on, form_on, proposal_on, top_of_details }

with Fs, Disk, FileInfo, FileControl = disk_with_sample()

const long_name = "I-80 Reno-Fernley via Patrick and Wadsworth"

fn clerk_with_long_halves() -> Clerk {
  var clerk = Clerk.new()
  expect clerk.press("/reno-fern\re{erase}{long_name}\rs32\tPatrick\r").contains("Split at 32")
  clerk
}

// Returns the names that have lost their middle in these lines, from "I-80 Reno" to the first ")".
fn shortened_halves(lines: [Text]) -> List<Text> {
  lines.filter_map(line => {
    name = "I-80 Reno{(try line.cut_text("I-80 Reno").1).cut(')').0})"
    if name.count("…") == 1 { name } else { none }
  })
}

// Returns the rows of the table that are in sight.
fn table_on(screen: Str) -> List<Text> { screen.lines()[3..9].map(line => Text(line)) }

test "the halves of a long name can be told apart in the table and in a form's lists" {
  var clerk = clerk_with_long_halves()
  lines = match each(0..3) {
    0 => table_on(clerk.press(""))
    1 => form_on(clerk.press("{find_truckee}e"))
    else => form_on(clerk.press("3aP\t9\t9'\tPatrick"))
  }

  expect shortened_halves(lines).map(name => Text(name.last_bytes(3))) == ["(1)", "(2)"]
}

test "the tables show the ends of the default names" {
  var clerk = Clerk.new()
  _ = clerk.press("{start_split}32\r{down}s40\r")
  expect clerk.selection() == "I-80 Reno-Fernley (2) (1) I-80 Re…ey MP 32 I-80 Re…2) MP 40 32 to 40"
  _ = clerk.press("2/viaduct\r")
  expect clerk.selection().contains("(2) (1) 32 140,000 lb")
  _ = clerk.press(find_truckee)
  expect clerk.selection().contains("(2) (2) 43.25 120,000 lb")
}

test "a row that scrolls into sight shows both ends of its name at once" {
  var roads = Network.new()
  for number in 10..40 {
    _ = roads.add_segment("{long_name} ({number})", Segment {
      from: "A",
      to: "B",
      start: 0,
      end: 9,
    })
  }

  var clerk = clerk_with(roads)
  for number in 11..40 {
    rows = table_on(clerk.press(down))
    expect rows.any(row => row.contains("({number}) A")) and shortened_halves(rows).size == 6
  }
}

test "a route's list has room for the whole of two halves' long names" {
  var clerk = clerk_with_long_halves()
  screen = clerk.press("3e")
  expect screen.contains("2. {long_name} (1)") and screen.contains("3. {long_name} (2)")
}

test "a flag's line wraps, so that its milepost is in sight" {
  var clerk = clerk_with_long_halves()
  expect top_of_details(clerk.press("n"), 3)
    == "Over the limit of 1 bridge Flagged: {long_name} was split at milepost 32"
}

test "a flagged permit's long name takes one row in the details of a segment or a bridge" {
  name = "P-1002 Turbine blade for the Spring Valley wind farm, second of three loads in convoy"
  var clerk = Clerk.new()
  _ = clerk.press("3{down}e{erase}{name}\r1{start_split}32\r")
  rows = details_on(clerk.press(each("", "2/vista\r")))
  at = rows.find_where(row => row.starts_with("P-1002")) else panic("it isn't listed")
  expect rows[at].ends_with("…") and name.starts_with(rows[at].trim_suffix("…"))
  expect rows[at - 1] == "P-1001 Transformer (flagged)"
  expect rows[at + 1] == "P-1004 Modular home (flagged)"
}

test "a bridge's details and delete question don't cut off its segment's name" {
  name = "{"Old Highway ".repeat(8)}(2)"
  var clerk = clerk_with(one_road(name, bridges: ["Creek"]))
  expect top_of_details(clerk.press("2"), 3) == "{name}, milepost 7 0 permits"
  expect clerk.press("d").contains("Old Highway (2), milepost 7")
}

test "a proposal doesn't cut off a name that's wider than it" {
  var clerk = Clerk.new()
  name = "{"Old Highway ".repeat(8)}(2)"
  lines = proposal_on(clerk.press("a{name}\tCarson City\tLovelock\t0\t9\ror"))
  expect lines[1..].join(" ") == "1. {name}"
}

// Some are two columns wide, or made of several characters.
const letters: List<Text> = ["a", "B", "7", "(", "é", "e\u{301}", "道", "路"]

fn drawn_name(edit rng: random.Rng) -> Name {
  Name(List.filled_by(1 + rng.below(70), _ => letters[rng.below(letters.size)]).join(""))
}

fn expect_both_ends(shown: Str, name: Str) {
  if shown == name { return }
  (start, some(end)) = shown.cut_text("…") else panic("{shown} isn't marked as a part of {name}")
  expect name.starts_with(start) and name.ends_with(end) and not end.starts_with("\u{301}")
  expect (unicode.display_width(start) - unicode.display_width(end)).abs() <= 2
}

// Returns the word that follows the mark in the form that's open.
fn word_after(mark: Str, screen: Str) -> Text {
  some(rest) = screen.cut_text(mark).1 else panic("the screen doesn't have {mark}")
  rest.cut(' ').0.cut_text("│").0
}

test "on a screen of any width, every table and list shows both ends of a name, and a flag is whole" (
  seed: u64,
) {
  var rng = random.new(seed)
  [name, from, to, bridge, permit] = List.filled_by(5, _ => drawn_name(edit rng)) else return
  var clerk = clerk_with(one_road(name, from, to, bridges: [bridge], permits: [permit]))
  clerk.session.resize((50 + rng.below(100), 24))
  rows: List<List<Name>> = [[name, from, to], [bridge, name], [permit, from, to]]
  for tab in Tab.all {
    _ = clerk.press("{tab.key}")
    cells = clerk.selection().words().map(cell => Text(cell))
    for column, wanted in rows[Int(tab)] { expect_both_ends(cells[column], wanted) }
  }

  for (keys, mark) in [("2e", "> "), ("3e", "> "), ("3e", " 1. ")] {
    expect_both_ends(word_after(mark, clerk.press(keys)), name)
    _ = clerk.press(escape)
  }

  expect top_of_details(clerk.press("1s5\tExit\rn"), 6)
    .replace(" ", "")
    .starts_with("Flagged:{name}wassplitatmilepost5Load")
}
