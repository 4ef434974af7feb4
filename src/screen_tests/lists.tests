// The three lists, finding a record in one, and the help.
import ./clerks { Clerk, disk_with_sample }
import ./keys { down, escape, start_split }
import ./screens { help_on }

with Fs, Disk, FileInfo, FileControl = disk_with_sample()

test "segments are listed by name" {
  var clerk = Clerk.new()
  expect clerk.selection() == "I-580 Carson-Reno Carson City Reno 0 to 35.019"
  _ = clerk.press(down)
  expect clerk.selection() == "I-80 Fernley-Lovelock Fernley Lovelock 46 to 106"
}

test "2 lists the bridges, and 1 goes back to the segment that was selected" {
  var clerk = Clerk.new()
  _ = clerk.press("{down}2")
  expect clerk.selection() == `Galena Creek I-580 Carson-Reno 18.6 200,000 lb 18'6"`
  _ = clerk.press("1")
  expect clerk.selection().starts_with("I-80 Fernley-Lovelock")
}

test "3 lists the permits" {
  var clerk = Clerk.new()
  _ = clerk.press("3")
  expect clerk.selection() == "P-1001 Transformer Carson City Lovelock OVER"
}

test "typing part of a name narrows the list, and Enter goes to the match" {
  var clerk = Clerk.new()
  expect not clerk.press("/{each("lovel", "LOVEL", "80 lock")}").contains("US-95")
  expect clerk.press("\r").contains("US-95")
  expect clerk.selection().starts_with("I-80 Fernley-Lovelock")
}

test "the parts of a segment that was split twice can each be found" {
  var clerk = Clerk.new()
  _ = clerk.press("{start_split}32\rs20\r{down}{down}s40\r")
  _ = clerk.press("/{each("I-80 Reno-Fernley (2) (1)", "fernley (2) (1)")}\r")
  expect clerk.selection().starts_with("I-80 Reno-Fernley (2) (1)")
}

test "the arrows choose among the matches, and shortcuts are only letters there" {
  var clerk = Clerk.new()
  _ = clerk.press("3/q\x7fP-100{down}\r")
  expect clerk.selection().starts_with("P-1001") and not clerk.session.has_quit()
  _ = clerk.press(down)
  expect clerk.selection().starts_with("P-1002")
}

test "Esc, or Enter with no match, goes back to the row that was selected" {
  var clerk = Clerk.new()
  _ = clerk.press("{down}/schurz{escape}")
  expect clerk.selection().starts_with("I-80 Fernley-Lovelock")
  expect clerk.press("/zzz").contains("0 matches")
  _ = clerk.press("\r")
  expect clerk.selection().starts_with("I-80 Fernley-Lovelock")
}

test "the keys fit on one line of 80 columns" {
  var clerk = Clerk.new()
  expect clerk.press("{start_split}32\r{each("", "n")}").trim().lines().last() is some(help)
    and help.starts_with("/ find")
    and help.ends_with("q quit")
}

test "at 80 by 24, the help has every key that works" {
  var clerk = Clerk.new()
  expect help_on(clerk.press(""))
    == ["", "/ find  s split  j rename  o next over  a add  e edit  d delete  q quit"]
  expect help_on(clerk.press("{start_split}32\r")) == [
    "j rename  o next over",
    "/ find  s split  n next flag  p prev  a add  e edit  d delete  u undo  q quit",
  ]

  expect help_on(clerk.press("n")) == [
    "o next over  r reroute",
    "/ find  n next flag  p prev  c clear  a add  e edit  d delete  u undo  q quit",
  ]

  expect not clerk.press(each("/", "e")).contains("next over")
}
