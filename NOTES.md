# Notes

## Open questions about the spec
None.

## Rules that must always hold
1. Every bridge is on exactly one segment, at a milepost within that segment's range.
2. A split leaves each bridge at its milepost, on the correct half. A bridge exactly at the split point goes to the later half.
3. Every permit's route is a connected chain of segments from its start to its end, and a split doesn't change which road it travels.
4. A split flags every permit whose route used the segment, and no other. Nothing else flags a permit, and a flag stays until a clerk clears it, undoes its split or deletes the permit.
5. `n` and `p` reach every flagged permit.
6. A permit's details mark every bridge that its load is over. They begin with a warning exactly when there is one, and its count is right. Exactly those permits are marked OVER, counted and reached by `o`.
7. A route that the editor finds is connected, ends where the clerk asked, and crosses no bridge that the load is over. No route that fits is shorter, and it says that none fits only when none does.
8. After a rename, nothing starts or ends at the junction's old name. A rename changes no other junction's name, and no milepost, bridge, load or flag.
9. A bridge's form moves it only if the clerk typed or clicked for another segment, and then says so.
10. A change that the screen shows is in the file, and no clerk's save overwrites another's.
11. A saved network reads back the same, with each leg's direction.
12. A missing file never takes the network off the screen.
13. A form that's kept after a conflict still means the same records, and never overwrites what the other clerk changed. A junction in it that was new is still new, and one that existed still does.
14. A conflict message is true of what the clerk just tried.

## Other rules

### Records
- No two segments have the same name, but bridges and permits may share names. The names of segments and junctions are compared exactly, so "Reno" and "reno" are different junctions.
- A name can't be blank. Spaces around a typed one are dropped, unless the record or a junction is already spelled with them, as it may be in a file.
- Mileposts are 0 or more. Weights and heights are whole numbers above 0, and every bridge has both limits.
- A segment ends at a higher milepost than it starts, and its length is the difference. Its range includes both ends, so a bridge may be at either. It may start and end at one junction, and a route may use it more than once.
- A segment can't be deleted while a bridge or a route is on it. Editing it can't change its junctions while a route is on it, and its range has to keep its bridges.

### Changes
- A split has to be strictly between the segment's ends. Its interchange may be a junction that other segments already meet at, but not one of that segment's own ends.
- Unless the clerk names them, the halves of X are "X (1)" and "X (2)", and the interchange is named as in "X MP 32". If one of those names is taken, the split is refused until the clerk types a name, so it never joins another road unasked.
- A rename is refused if a field is blank, the junction doesn't exist or the name is the same. Routes keep their legs and directions, and the selection stays where it was, also when it's undone. A join's message says "Joined" in place of "Renamed".
- While a bridge's Segment field is blank, Up and Down go on to the next field, Page Up, Page Down and the wheel do nothing to its list, and only a click chooses. With part of a name typed, they all choose among the matches.
- An edit that changes a bridge's segment says "Moved NAME from OLD to NEW." in place of "Changed NAME." After a bridge is added or edited, the message goes on to say how many permits are over its limit, unless none is. An undo that changes or brings back a bridge gives the count as it then is.
- Undo doesn't go back past the start of the session, or past someone else's change.

### Routes
- Ties that the saved route doesn't settle go alike each time. A new permit has no saved route.
- `r` proposes nothing for a permit that's on the best route, that no route fits or that ends where it starts. It says which, and that shows only while the permit is selected.
- Ctrl-R adds nothing, and says why, if the weight, the height, From or To is blank or bad, a junction doesn't exist, the legs don't connect, they already end at To, or no route fits.

### The screen
- Finding ignores case. It puts a record with just the typed name first, then names that contain what was typed, and then those that only have its letters.
- When what was typed to find a record is erased, the selection goes back to where it was. In a form that edits a bridge, it goes to the bridge's own segment if another clerk has taken that one away.
- The selection stays on its record through a change or a conflict. If that's gone, it goes to the most alike of the same name, or else stays on that row.
- A permit's details list each split that hasn't been reviewed. Their warning is "Over the limit of N bridges", where a bridge counts once, however often it's crossed and whichever limits are exceeded.
- A bridge's details begin with its segment's whole name and its milepost, and its delete question gives both. A permit's delete question gives its start and end.
- The details go back to their top whenever they change. A bridge's first line and a "Flagged:" line wrap, and any other is cut off at its end.
- A name that doesn't fit a table's column or a form's list loses its middle to one "…", and keeps about as much of its end as of its start. A tab in it shows there as one space.

### Saving
- A change that can't be saved isn't shown, and can be tried again. Its form or proposal stays open.
- A change is refused if the file has been damaged. The first change creates the file only if the editor has never found one there in this session.
- A field that the program doesn't know makes a file invalid, since saving would drop it.
- A save may wait for another editor's, and Ctrl-C waits with it.
- The exit code is 0 after `q`, 130 after Ctrl-C, 1 if the file or the terminal can't be used, and 2 for a wrong command line.

### Conflicts
- A record is the same in another clerk's version only if every field that the file has for it is the same, with its flags and its segments' names. If the one that's selected on the current tab isn't, the message names it, and says that it "was changed or deleted".
- A form is kept, with all that was typed, and applies to their version once it's submitted again. A delete question or a proposed route never is, and a form closes in these cases:
  - The record that it edits or splits isn't the same, or a segment that's chosen in it isn't. Those are a bridge's selected segment and the legs of a permit's route, but not the one that's only offered as the next.
  - A segment's From or To, or the interchange that's typed for a split, is a junction in just one of the two versions. The message says of each such junction that it "was added, renamed or removed", even if the form would have closed anyway. An interchange that's left blank doesn't count.
  - It's a rename, and either of its names no longer has just the same segments meeting at it.
  - An earlier save is in doubt.
- If a permit's form is kept, and the load as typed is over a limit on its route in their version, the message adds "The route in your form is over the limit of N bridges", counted as in the details. It does so even if the load was over before, and the form can still be saved.
- When `u` meets a conflict, the message repeats that of the change that it was for, without any count of permits. It says "Your undo wasn't made" unless an undo is in doubt, and never "without your last change".
- A save is in doubt if the disk failed and the file is no longer known to be as it was. The clerk's next save, even of a different change, replaces it. If that meets a conflict, the message says that their version "may already have your last change", or "may already have your undo". If one of each is in doubt it says both, unless the later one was seen to replace the file. It also says that what was just tried wasn't made, unless a save of that kind is in doubt.
