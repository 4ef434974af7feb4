// Reads parts of the screen, and names the messages that several subjects look for.

pub const conflict = "Someone else changed the file first."
pub const without = "without your last change"
pub const missing = "Not saved: the file is missing."
pub const no_route_to_lovelock = "No route from Carson City to Lovelock fits this load."

fn without_border(line: Str) -> Text { line.replace("│", "").replace("┃", "").trim() }

// Returns the screen's rows from the first in the lower panel on, without their border.
pub fn details_on(screen: Str) -> List<Text> {
  lines = screen.lines()
  top = lines.find_last_where(line => line.starts_with("╭")) else panic("there's no panel")
  lines[top + 1..].map(line => without_border(line))
}

pub fn top_of_details(screen: Str, count: Size) -> Text { details_on(screen)[..count].join(" ") }

// Returns the message above the help, which may take two lines.
pub fn message_on(screen: Str) -> Text {
  lines = screen.lines()
  border = lines.find_last_where(line => line.starts_with("╰")) else panic("there's no panel")
  lines[border + 1..lines.size - 1].map(line => copy line.trim()).join(" ")
}

// Returns the last two lines of the screen.
pub fn help_on(screen: Str) -> List<Text> {
  screen.lines().last_items(2).map(line => copy line.trim())
}

// Returns the lines of the form that's open, without what's beside it.
pub fn form_on(screen: Str) -> List<Text> {
  var lines = List<Text>()
  for line in screen.lines() {
    cells = line.char_list()
    if cells.get(4) is some('╭' | '│') and cells.get(75) is some('╮' | '│') {
      lines.push(cells[4..76].map(cell => "{cell}").join(""))
    }
  }

  lines
}

// Returns the text in the dialog that's open. The first line has its heading.
pub fn dialog_lines(screen: Str) -> List<Text> { form_on(screen).map(line => without_border(line)) }

// Returns the lines of the proposal that's open, from its miles to its last segment in sight.
pub fn proposal_on(screen: Str) -> List<Text> {
  lines = dialog_lines(screen)
  expect lines[0].contains("Reroute") and lines[lines.size - 1].starts_with("y save")
  copy lines[1..lines.size - 2]
}

// Returns the two fields of the rename form that's open, with one space between their words.
pub fn rename_on(screen: Str) -> List<Text> {
  lines = dialog_lines(screen).map(line => line.words().list().join(" "))
  expect lines[0].contains("Rename junction")
  copy lines[1..3]
}
