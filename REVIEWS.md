# Reviews

## 2027-01-07, after "Rename a junction"
**No bug was found.**

### What was tried
All of it was in the built program, on a terminal.
- 1,000 random splits, renames, joins, reroutes, cleared flags and undos, on networks with loops and parallel roads. After each, the file and the count over a limit matched a separate model.
- Files that are empty, cut short or doubled, or have repeated keys, a byte-order mark, control characters or extreme numbers. Each was read exactly, or refused with the reason.
- A file that's moved away or cut short under an open form, and one that's reached by a symbolic link. Six editors saved at once, 25 times, and the file had just the changes that they reported.
- Finding names with accents, other scripts and punctuation, pasting, and small screens.
- 50,000 segments and 50,000 bridges as one road, as one hub and as a grid, with up to 20,000 permits, also all of one name. A rename, join, split or undo took 0.2 to 0.4 s, and memory reached 790 MB with 20 changes to undo.

Disk faults and file permissions weren't tried.

### For the owner to decide
README.md or NOTES.md allows each of these, but they could hurt a user. Each was seen, starting from examples/network.json.

1. **An open editor shows an overweight load as fine.** Clerk B lowers Walker River to 50,000 lb. Clerk A, whose editor was already open, looks at P-1003 (105,000 lb). It isn't marked OVER, and `r` says "Already on the best route." That lasts until A tries to save or restarts. Should the editor notice that the file has changed?
2. **A bridge right at an interchange doesn't count for a load that turns off there.** Split I-80 Reno-Fernley at 32 as Patrick, where Patrick Viaduct takes 140,000 lb. Add a road from Patrick to Fallon, 0 to 30. Ctrl-R sends 150,000 lb at 14' from Reno to Fallon through Patrick, and the permit's details don't mention the viaduct. Should they?
3. **A split's form that's kept after a conflict can join two roads unseen.** A types a split of I-80 Reno-Fernley at 32, with the new name Patrick. B renames Schurz to Patrick. A's form stays open, and submitting it again connects I-80 to the end of US-95, so routes can now jump between them. The message doesn't say that anything was joined. A rename's form closes in such a case. Should this one?
4. **A segment's form that's kept after a conflict can bring back a renamed junction.** A types a new segment from Reno to Pyramid. B renames Reno to Sparks. A's form stays open, and submitting it again says "Added". The road starts at a Reno that nothing else meets, and Ctrl-R finds no route from Fernley to Pyramid. Should the form close, or warn?
5. **One join is refused that the ticket doesn't list.** Reno to Fernley is refused, because P-1002 drives the segment between them against its mileposts. Reno to Carson City is accepted, and makes I-580 a 35-mile loop. This is the open question in NOTES.md.
6. **An edit can land on a record's identical twin.** Enter Galena Creek twice. A and B both edit the first, to 150,000 and 90,000 lb, and B saves first. A's form stays open, and then changes the second, so the bridge is listed with both limits.
