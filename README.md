# Permit Route Editor
A full-screen editor of road segments, bridges and permits. Splitting a segment moves each bridge to the correct half by milepost, and flags every permit that crosses it for review. It also shows which permits are over a bridge's limit, and finds them a route that fits.

    stet release
    cp examples/network.json roads.json
    out/main roads.json

To try a split, type `/reno-fern` and Enter, then `s`, `32` and Enter. Three permits are flagged. Press `n` to see each one's route and bridges, and `c` to clear its flag. If a load is over any bridge's limit, the permit's details begin by saying how many.

| Key | What it does |
|-|-|
| `1` `2` `3` | Lists the segments, the bridges or the permits |
| Up, Down, Page Up, Page Down | Moves through the list. Tab goes to the details below, to scroll those |
| `/` | Finds a record in that list by part of its name. Enter goes to it, and Esc goes back |
| `s` | Splits the selected segment. Only the milepost is needed, unless one of the suggested names is taken |
| `j` | With a segment selected, renames a junction, or joins it to another |
| `n` `p` | Goes to the next or the previous flagged permit |
| `c` | Clears the selected permit's flag |
| `o` | Goes to the next permit that's over a limit |
| `r` | Proposes the best route for the selected permit. `y` saves it, and Esc changes nothing |
| Ctrl-R | In a permit's form, adds the best route from the legs so far to the junction in To |
| `a` `e` `d` | Adds, edits or deletes a record |
| `u` | Undoes a change, up to 20 back |
| `q` | Quits |

A name that's too long for a table or a form's list loses its middle, so that "(1)" and "(2)" stay in sight.

To move a bridge, type part of another segment's name in its form, or click one. Up and Down choose among the matches, but while nothing is typed they only go through the form. The message then says which segment it left, and which it's on.

## Renaming a junction
`j` offers the selected segment's To, and you can type any other junction in its place. Every segment and permit that starts or ends there gets the new name. Segments keep their own names, and no permit is flagged.

If another junction already has the new name, the two become one, which is how to mend a misspelling. A segment between them becomes a loop, and a loop is always driven with its mileposts. So the join is refused while a permit drives such a segment the other way.

## Limits and routes
A permit whose load is over a bridge's limit says OVER in its row, and the top line counts those. That isn't a flag: it lasts just as long as the load doesn't fit. A bridge's details list the permits that are over it first, and the message after you add or edit one says how many there are.

The best route is the shortest on which the load is over no bridge's limit. Among equally short ones, it's the one with the most miles on the permit's saved route. To try it, raise Lahontan Spillway to 138,000 lb, and press `o` and `r`. Saving the proposal changes only that permit's route, and keeps its flags.

In a permit's form, Ctrl-R goes by the weight and height as typed. To route by way of a stop, put the stop in To and press it, and then do the same for the destination. It keeps the legs so far even if the load is over a limit on them, and such a route can still be saved.

## The file
Each change is saved as it's made, and a file that doesn't exist is created by the first one. If it goes missing later, changes are refused until it's back, and you keep the network, your form and undo.

If someone else has changed the file meanwhile, your change isn't made: the editor says so, and shows their version. If it was an undo, it says that your undo wasn't made, and which change that was for. It also says if they changed or deleted the record that you had selected. The file has no ids, so identical records can't be told apart: if they change or delete one of two, the other is taken for yours.

A form stays open after that message, with all that you typed. Submit it again to make the change in their version. It closes if they changed or deleted the record that it edits or splits, or a segment that you chose in it. A rename's closes if they added, changed or deleted a segment at either of its names. A delete question always closes, and so does a proposed route.

If a permit's form stays open, and its load is over a limit on its route in their version, the message says of how many bridges. You can still save it.

A form also closes if a segment's From or To, or the interchange that you typed for a split, is a junction in just one of the two versions. The message names that junction. This goes by the name alone, so a name that has passed from one place to another isn't noticed. If they renamed Reno to Sparks, and then Schurz to Reno, your new road from Reno starts at what was Schurz.

If the disk fails during a save, you may be told that the change may or may not be saved. Try it again. If someone else has saved by then, the editor says that their version may already have your change, or your undo, so look before you enter it again.

Editors on one machine take turns to save. A change that another program or machine makes in the very instant of a save can be lost.

The file is JSON, as in [examples/network.json](examples/network.json). Mileposts are in miles, with up to three decimals. Weights are in pounds and heights in inches. Two segments connect where they name the same junction in `from` or `to`, and a route lists its segments in the order of travel. A file that breaks a rule is refused, with the record at fault.

With 50,000 segments, 50,000 bridges and 20,000 permits, a change takes about 0.2 s, and finding a route about 0.05 s. The editor then uses 100 MB, rising to 700 MB once it holds 20 changes to undo.

## What's proved
The proofs are about what the editor does with a request once it has one. Unless a rule says otherwise, the steps on either side are only tested: which key does what, reading what a clerk types, keeping the lists and the selection up to date, the messages, and drawing the screen.

**The network,** whether it was read from a file or edited:
- Every bridge is on exactly one segment, at a milepost within that segment's range.
- Every permit's route is a connected chain of existing segments, from its start to its end.
- No two segments have the same name.

**A split:**
- It makes two halves that cover the old range, meet at the interchange and have the names that they were given. Bridges before the split point stay on the earlier half, and those at or past it go to the later half.
- It adds a flag to exactly the permits whose routes used the segment, and puts both halves in those routes in the order of travel. No other segment, bridge or permit changes, even in name.
- Unless the clerk names the interchange, it's a new junction, which no other road meets.
- It's accepted at any milepost inside the segment, unless a name clashes. A refused split changes nothing.

**A rename:**
- Afterward, no segment or permit starts or ends at the old name. Each end that had it has the new one.
- Nothing else changes: no other junction, segment's name, milepost, bridge, load, flag, leg or direction of travel.
- It's accepted unless the new name is the same, or it's a join and a permit drives a segment between the two against its mileposts. A refused rename changes nothing.
- Refusing a blank name, or a junction that doesn't exist, is only tested.

**Other changes:**
- An addition, an edit or a deletion is accepted exactly when it keeps the rules in NOTES.md. It then changes that one record as asked, and no other. A refused one changes nothing.
- None of them adds a flag, or removes one from a permit that still exists. Clearing a permit's flags changes nothing else.
- Undo, which puts back a whole earlier network with its flags, is only tested.

**The file:**
- A saved network reads back the same, with every record, name, flag and direction of travel, and none of its records is refused. That the JSON reader accepts the indented text at all is only tested.
- After a save, the editor holds the network that it wrote. A save that fails doesn't change the network that it holds. What such a save leaves in the file is only tested, and so is loading the other clerk's version after a conflict.
- Every save asks to replace the file only if it's still as this editor last read or wrote it. A library does the replacing, and what that does in a crash, or when two clerks save at once, is only tested.
- Once the editor has read or written the file, it never swaps its network for the empty one of a missing file. It's only tested that the clerk is then told that the file is missing, that the form stays open and that nothing is created.

**After a conflict:**
- A record counts as unchanged exactly when the other clerk's version has one with every field the same.
- A form that stays open has the same text in its fields. The record that it edits or splits is unchanged, and so is each segment chosen in it. A delete question or a proposed route never stays open.
- A rename's form stays open only if just the same segments meet at each of its two names.
- In a segment's or a split's form that stays open, each junction that you typed is in both versions or in neither. It may still be another place of the same name. That the message names a junction is only tested.
- That a form does stay open when it can, keeps its search for a segment, and then changes only what was typed is only tested. So are what happens after a change or an undo that may or may not be saved, and the warning that a kept route is over a limit.

**The review:**
- `n` and `p` go to the nearest flagged permit in the list, and pass over none. A newly made list has every permit.
- A permit's details have a line for every bridge on its route, and a bridge's line is marked exactly when the load is over its weight or height limit. The order of the lines, how a line words its bridge, and which limit a mark names are only tested.
- A permit's details begin with "Over the limit of N bridges" exactly when the load is over a limit of a bridge on its route, and N counts each such bridge once.

**Permits over a limit:**
- After any change, undo or reading of the file, the editor takes a permit as over a limit exactly when its details begin with that warning. Showing that as OVER, and in the top line, is only tested.
- `o` goes to the nearest such permit in the list, and passes over none.
- The order and the marks in a bridge's details, and the count in its message, are only tested.

**Finding a route:**
- A route that's found is connected, runs between the two junctions, and crosses no bridge that the load is over.
- No route that fits is shorter, or as short and with more miles on the saved one. It says that none fits only when none does.
- `r` proposes such a route for the permit's own load and ends, and it says "Already on the best route" only if that's so. Accepting a proposal changes that permit's route and nothing else.
- Ctrl-R keeps the legs so far, and adds the segments of such a route from where they end to To, for the weight and height that it reads from the form. If it refuses, the form is unchanged.
- It's only tested that the search always ends, that other ties go alike each time, and that `r` proposes nothing for a permit that's already on the best route. So are working out where the legs so far end, and Ctrl-R's reasons for refusing, apart from "no route fits".

**The rules about loads and routes have two gaps:**
- They go by the network as this editor last read or saved it. If another clerk has lowered a bridge since, you won't see that until you try to save, or restart.
- A bridge counts only for routes that use its own segment. One that's right at a junction doesn't count for a load that passes through there on other segments.

## What's only tested
Besides those named above: finding by name, the default names in a split, how a long name is shortened, the refusal of a damaged file, and the exit codes.

The tests of the file, the review, the forms and the routes also run on networks drawn at random, with loops, parallel segments, out-and-back routes and repeated splits. Routes are compared with a slow search that tries every way, and a rename with replacing the name in the file's text. Others run random sessions, fill the disk, fail each of a save's calls to it, crash during a save, move the file away, change it at random under an open form, and have several clerks save at once.

## What's checked as it runs
Each value that's read or typed is checked: a name isn't blank, a milepost isn't negative, and a weight or a height is above 0. It's also checked, and not proved, that the record which the screen asks to show or change still exists.
