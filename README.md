# Permit Route Editor
This is a full-screen terminal program for the clerks of a heavy-haul permit office. They use it to keep the map of roads that oversize loads travel on, and the permits for those loads. Its main job is to split a road at a new interchange, and then to lead the clerk through the permits that need another look. It also shows which loads are too heavy or too tall for a bridge, and finds them a route that fits.

It uses these words:
- A **segment** is a stretch of two-way road, measured by milepost.
- A **junction** is a named place where a segment starts or ends. Two segments connect where they name the same junction.
- A **bridge** is at a milepost on one segment, and has a weight limit and a height limit.
- A **permit** lets a load of a given weight and height travel a **route**, which is a chain of segments from one junction to another. Each step of a route is a **leg**.
- A **split** divides a segment into two halves at a milepost, and moves each bridge to the correct half. The junction between the halves is the **interchange**.
- A **flag** is a note that a split puts on every permit that used the segment. It stays until a clerk has reviewed the permit and cleared it.

## Try it
Run these in the project's folder. They build the editor, and open a copy of the example network.

    stet build
    cp examples/network.json roads.json
    tmp/main roads.json

1. Type `/reno-fern` and press Enter, to find the segment I-80 Reno-Fernley.
2. Press `s`, type `32` and press Enter. The editor says "Split at 32: 2 bridges on the later half, 3 permits flagged."
3. Press `n` to go to the first flagged permit, P-1001 Transformer. Its details, in the lower panel, say why it's flagged and list its route and bridges. They also warn that its load is over the limit of 1 bridge.
4. Press `c` to clear its flag. The top line now says "2 permits to review".
5. Press `q` to quit. Each change is already saved in roads.json.

For real use, run `stet release`, which proves and tests the program and then writes it to out/main.

## Keys
| Key | What it does |
|-|-|
| `1` `2` `3` | Lists the segments, the bridges or the permits |
| Up, Down, Page Up, Page Down | Moves through the list. Tab goes to the details below, to scroll those |
| `/` | Finds a record in that list by part of its name. Enter goes to it, and Esc goes back |
| `s` | Splits the selected segment. Only the milepost is needed, unless one of the suggested names is taken |
| `n` `p` | Goes to the next or the previous flagged permit |
| `c` | Clears all of the selected permit's flags, and stays on that permit |
| `o` | Goes to the next permit that's over a limit |
| `r` | Proposes the best route for the selected permit. `y` saves it, and Esc changes nothing |
| Ctrl-R | In a permit's form, adds the best route from the legs so far to the junction in To |
| `j` | With a segment selected, renames a junction, or joins it to another |
| `a` `e` `d` | Adds, edits or deletes a record. To move a bridge, type part of another segment's name in its form, or click one |
| `u` | Undoes a change, up to 20 back |
| `q` | Quits |

## Limits and routes
A permit whose load is over a bridge's limit can still be saved, but its row says OVER and the top line counts it. A load that's exactly at the limit fits. OVER isn't a flag, so `n`, `p` and `c` ignore it, and it lasts just as long as the load doesn't fit. A bridge's details list the permits that are over it first, and then the others on its segment.

The best route is the shortest on which the load is over no bridge's limit. Among equally short ones, it's the one with the most miles on the permit's saved route. To try it, raise the weight limit of Lahontan Spillway to 138,000 lb, and press `o` and `r`. Saving the proposal changes only that permit's route, and keeps its flags.

In a permit's form, Ctrl-R goes by the weight and height as typed, and keeps the legs so far even if the load is over a limit on them. To route by way of a stop, put the stop in To and press it, and then do the same for the destination.

## Renaming a junction
`j` offers the junction where the selected segment ends, and you can type any other in its place. Every segment and permit that starts or ends there gets the new name. Segments keep their own names, and no permit is flagged.

If another junction already has the new name, the two become one, which is how to mend a misspelling. A segment between them becomes a loop, and a loop is always driven with its mileposts. So the join is refused while a permit drives such a segment the other way.

## The file, and other clerks
The file is JSON, as in [examples/network.json](examples/network.json). Mileposts are in miles, with up to three decimals. Weights are in pounds and heights in inches, and a route lists its segments in the order of travel. A file that breaks a rule is refused, with the record at fault.

Each change is saved as it's made, and a file that doesn't exist is created by the first one. If the file or its folder goes missing later, changes are refused until it's back, and you keep the network, your form and undo.

Several clerks can have the file open. If someone else has saved since you last read it, that's a **conflict**. Your change or undo isn't made, and the editor says so and shows their version. Your form stays open unless they changed something that it depends on, and you can submit it again. [NOTES.md](NOTES.md) has the exact rule.

If the disk fails during a save, you may be told that the change may or may not be saved. Try it again. If someone else has saved by then, their version may already have your change, so look before you enter it again.

With 50,000 segments, 50,000 bridges and 20,000 permits, a change takes about 0.2 s, and finding a route about 0.05 s. The editor then uses 100 MB, rising to 700 MB once it holds 20 changes to undo.

## What it can miss
- The editor doesn't watch the file. If another clerk lowers a bridge, your warnings and routes won't allow for that until you try to save, or restart.
- A bridge counts only for routes that use its own segment. One that's right at a junction doesn't count for a load that passes through there on other segments.
- Identical records can't be told apart after a conflict. If someone else changes or deletes one of two, the other is taken for yours.
- A segment's or a split's form knows a junction only by its name. If someone else renames Reno to Sparks, and then Schurz to Reno, your new road from Reno starts at what was Schurz.
- Editors on one machine take turns to save. A change that another program or machine makes in the very instant of a save can be lost.

## What's proved
`stet prove` proves these rules for every network. They cover what the editor does with a request once it has read one.
- **The network** always has each bridge on exactly one segment and within its range, and each route connected from its start to its end.
- **A split** puts each bridge on the correct half, and one that's exactly at the split point on the later half. It flags exactly the permits that used the segment, puts both halves in their routes in the order of travel, and changes no other record.
- **A rename** gives the new name to every end that had the old one, and changes nothing else.
- **An addition, an edit or a deletion** changes just that record, and neither adds a flag nor clears one. It's refused only if it would break one of the network's rules, and then it changes nothing.
- **A permit's details** have a line for every bridge on its route, mark exactly those that the load is over, and begin with the count of those if there are any. The editor takes just the permits that have such a count as over a limit.
- **`n`, `p` and `o`** pass over no permit in the list that they should stop at.
- **A route that's found** runs between the two junctions, fits the load and is the best. The editor says that none fits only when none does.
- **A save** asks for the file to be replaced only if it's still as this editor last saw it, and what it writes can't read back as a different network. Neither a failed save nor a missing file changes the network that the editor holds.
- **A form that stays open after a conflict** is about records that the other clerk didn't change. A junction that's typed for a segment or a split is in both versions or in neither, and just the same segments meet at a rename's names.

## What's only tested
- The screen is only tested. That includes what each key does, reading what's typed, finding by name, the default names, the lists and the selection, the order and wording of the details, the messages and the exit codes.
- Undo is only tested.
- The file's handling is only tested: that the saved text is accepted as JSON, that a damaged file is refused, and what happens in a crash, on a failing disk or when two clerks save at once.
- After a conflict, it's only tested that the other clerk's version is loaded, that a form stays open when it can, and that the message is true.
- It's only tested that the search for a route always ends and settles ties alike each time, and that Ctrl-R starts from where the legs so far end.

`stet test --scripts` runs the tests. Many use networks and sessions that are drawn at random, and routes are compared with a slow search that tries every way.

Two things are checked as the program runs: each value that's read or typed, and that the record which the screen asks to show or change still exists.
