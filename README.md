# Permit Route Editor
A full-screen editor of road segments, bridges and permits. Splitting a segment moves each bridge to the correct half by milepost, and flags every permit that crosses it for review.

    stet release
    cp examples/network.json roads.json
    out/main roads.json

To try a split, type `/reno-fern` and Enter, then `s`, `32` and Enter. Three permits are flagged. Press `n` to see each one's route and bridges, and `c` to clear its flag.

| Key | What it does |
|-|-|
| `1` `2` `3` | Lists the segments, the bridges or the permits |
| Up, Down, Page Up, Page Down | Moves through the list. Tab goes to the details below, to scroll those |
| `/` | Finds a record in that list by part of its name. Enter goes to it, and Esc goes back |
| `s` | Splits the selected segment. Only the milepost is needed |
| `n` `p` | Goes to the next or the previous flagged permit |
| `c` | Clears the selected permit's flag |
| `a` `e` `d` | Adds, edits or deletes a record |
| `u` | Undoes a change, up to 20 back |
| `q` | Quits |

## The file
Each change is saved as it's made, and a file that doesn't exist is created by the first one. If someone else has changed the file meanwhile, your change isn't made: the editor says so, and shows their version.

The file is JSON, as in [examples/network.json](examples/network.json). Mileposts are in miles, with up to three decimals. Weights are in pounds and heights in inches. Two segments connect where they name the same junction in `from` or `to`, and a route lists its segments in the order of travel. A file that breaks a rule is refused, with the record at fault.

With 50,000 segments, 50,000 bridges and 20,000 permits, a change takes about 0.2 s. The editor then uses 100 MB, rising to 700 MB once it holds 20 changes to undo.

## What's proved
These hold for the network in memory, whether it was read from a file or edited:
- Every bridge is on exactly one segment, at a milepost within that segment's range.
- Every permit's route is a connected chain of existing segments, from its start to its end.
- A split makes two halves that cover the old range and meet at the interchange. Bridges before the split point stay on the earlier half, and those at or past it go to the later half.
- A split adds a flag to exactly the permits whose routes used the segment, and puts both halves in those routes in the order of travel. No other segment, bridge or permit changes.
- A split at a milepost inside the segment is accepted, unless a name clashes. A refused split changes nothing.
- While a permit exists, no addition, edit or split removes one of its flags, and clearing one permit's leaves the others alone.

## What's only tested
The screen, the keys, the forms, finding by name, undo, and the warnings about a load that's too heavy or too tall. So are the records' names after a split, and reading and writing the file, including a crash during a save and several clerks on one file.
