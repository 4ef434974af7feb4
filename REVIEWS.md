# Reviews

## 2027-01-07, after "Rename a junction"
**No bug was found.**

### What was tried
All of it was in the built program, on a terminal.
- 1,000 random splits, renames, joins, reroutes, cleared flags and undos, on networks with loops and parallel roads. After each, the file and the count over a limit matched a separate model.
- Files that are empty, cut short or doubled, or have repeated keys, a byte-order mark, control characters or extreme numbers. Each was read exactly, or refused with the reason.
- A file that's moved away or cut short under an open form, and one that's reached by a symbolic link. Six editors saved at once, 25 times, and the file had just the changes that they reported.
- Finding names with accents, other scripts and punctuation, pasting, and small screens.
- 50,000 segments and 50,000 bridges as one road, as one hub and as a grid, with up to 20,000 permits, also all of one name. A rename, join, split or undo took 0.2 to 0.4 s, and memory reached 790 MB with 20 changes to undo.

Disk faults and file permissions weren't tried.

### For the owner to decide
README.md or NOTES.md allows each of these, but they could hurt a user. Each was seen, starting from examples/network.json.

1. **An open editor shows an overweight load as fine.** Clerk B lowers Walker River to 50,000 lb. Clerk A, whose editor was already open, looks at P-1003 (105,000 lb). It isn't marked OVER, and `r` says "Already on the best route." That lasts until A tries to save or restarts. Should the editor notice that the file has changed?
2. **A bridge right at an interchange doesn't count for a load that turns off there.** Split I-80 Reno-Fernley at 32 as Patrick, where Patrick Viaduct takes 140,000 lb. Add a road from Patrick to Fallon, 0 to 30. Ctrl-R sends 150,000 lb at 14' from Reno to Fallon through Patrick, and the permit's details don't mention the viaduct. Should they?
3. **A split's form that's kept after a conflict can join two roads unseen.** A types a split of I-80 Reno-Fernley at 32, with the new name Patrick. B renames Schurz to Patrick. A's form stays open, and submitting it again connects I-80 to the end of US-95, so routes can now jump between them. The message doesn't say that anything was joined. A rename's form closes in such a case. Should this one?
4. **A segment's form that's kept after a conflict can bring back a renamed junction.** A types a new segment from Reno to Pyramid. B renames Reno to Sparks. A's form stays open, and submitting it again says "Added". The road starts at a Reno that nothing else meets, and Ctrl-R finds no route from Fernley to Pyramid. Should the form close, or warn?
5. **One join is refused that the ticket doesn't list.** Reno to Fernley is refused, because P-1002 drives the segment between them against its mileposts. Reno to Carson City is accepted, and makes I-580 a 35-mile loop. This is the open question in NOTES.md.
6. **An edit can land on a record's identical twin.** Enter Galena Creek twice. A and B both edit the first, to 150,000 and 90,000 lb, and B saves first. A's form stays open, and then changes the second, so the bridge is listed with both limits.

## 2027-01-07, a second review after "Rename a junction"
**One bug was found.**

### Bug: after `u`, the conflict message denies a change that's in the file
**Input,** from examples/network.json:
1. Clerk A deletes Truckee River by mistake: `2`, `/Truckee`, Enter, `d`, `y`.
2. Clerk B opens the file, and adds a segment Spur, from A to B, 0 to 1.
3. A presses `u`.

**The right answer:** the undo is refused, and A is told that it's the undo that wasn't made, so the deletion still stands. Their version was made on top of A's last change, and has it. The owner has called this same sentence false before, when it was said of a permit that was in the file (item 4 of the ticket in 5858cb9).

**What it did:** under "Not saved", it said "Someone else changed the file first. You now have their version, without your last change." It doesn't mention the undo, and a version without their last change is just what A asked for. But Truckee River is still deleted, `u` is gone, and P-1001, which is 18,000 lb over that bridge, is no longer marked OVER. It says the same after an edit: mistype the bridge's limit as 1,200,000 lb in step 1, and that limit stays in the file.

### What was tried
All of it was in the built program, on a terminal. Nothing else went wrong.
- 335 saves with a disk error, a full disk, a refusal, SIGKILL or SIGTERM injected at one of the save's file calls. The file was always whole, the message was true, and the next save worked and left no stray file.
- A limit on the file's size, a save that stalls for 8 s while another clerk's waits, and a terminal that hangs up. A save kept the file's mode, owner and group.
- A link that leads nowhere or is pointed at another file while in use, a folder that doesn't exist, odd file names, and JSON that isn't a network.
- Two editors on one file, with 33,600 random keys, clicks, turns of the wheel and resizes. Neither panicked, and after each of 694 saves the bridges were in range and the routes connected.
- 32 odd ways to type a milepost, a weight or a height, and names with quotes, backslashes or invisible characters. Each was refused, or saved in a file that opened again.
- The largest network with all 50,000 bridges on one segment, with 50 flags on every permit, and with 200 legs in every route. A change took up to 0.5 s, 0.8 s and 1.1 s. The last is a 193 MB file, and its rename is just over the ticket's second.

Clerks with different accounts, and network disks, weren't tried.

### For the owner to decide
Each was seen, starting from examples/network.json. The six above are still open.

7. **Down in a bridge's form can move the bridge to another road.** Down goes from Name to Segment, as it goes between the other fields, but there it chooses the next segment. Edit Truckee River, press Down twice, Tab on to Max weight, and save 115,000. The bridge is now on US-50 Carson-Fallon, and P-1001 is no longer OVER. The form and the details show the new road, but the message is only "Changed Truckee River." The wheel over that list moves it too. Should the message say that it moved?
8. **A form's list of segments cuts names at 37 characters, so both halves of a split can look the same.** Rename I-80 Reno-Fernley to "I-80 Reno-Fernley via Patrick and Wadsworth", and split it at 32 as Patrick. A new permit from Patrick is offered "I-80 Reno-Fernley via Patrick and Wa…" twice, and they go opposite ways. A bridge's form has the same list. With a name of 61 characters, a permit's "Flagged:" line also loses the split's milepost at 80 columns. Should these wrap, as a proposal does?
9. **A route from Ctrl-R is kept after a conflict, though it may no longer fit.** A has Ctrl-R route a new permit, for 100,000 lb at 14', from Carson City to Schurz. B lowers Lahontan Spillway to 90,000 lb. A's form stays open with that route, and the second Enter saves it. Only then is it marked OVER. A proposal from `r` closes for this reason. Should the form warn?

## What the owner decided
Cases 1, 2, 5 and 6 stay as they work. The ticket "Don't move a bridge unasked, and don't mislead me after a conflict" asks for the bug and cases 3, 4, 7, 8 and 9 to be mended.
