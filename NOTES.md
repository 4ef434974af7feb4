# Notes

## Open questions about the spec
None.

## Rules that must always hold
1. Every bridge is on exactly one segment, at a milepost within that segment's range.
2. A split leaves each bridge at its milepost, on the correct half. A bridge exactly at the split point goes to the later half.
3. Every permit's route is a connected chain of segments from its start to its end, and a split doesn't change which road it travels.
4. A split flags every permit whose route used the segment, and no other. It keeps the flags that nobody has reviewed.
5. Only a split flags a permit, and a flag stays until a clerk clears it, undoes its split or deletes the permit.
6. A change that the screen shows is in the file, and no clerk's save overwrites another's.
7. A saved network reads back the same, with each leg's direction.
8. `n` and `p` reach every flagged permit, and a permit's details mark every bridge that its load is over.
9. A missing file never takes the network off the screen.
10. A form that's kept after a conflict still means the same records, and never overwrites what the other clerk changed.
11. A permit's details begin with a warning exactly when its load is over a bridge's limit, and the count is right.
12. A route that the editor finds is connected, ends where the clerk asked, and crosses no bridge that the load is over.
13. No route that fits is shorter than the one that it finds, and it says that none fits only when none does.
14. The permits that are marked OVER, counted and reached by `o` are exactly those over a limit.
15. After a rename, nothing starts or ends at the junction's old name.
16. A rename changes no other junction's name, and no milepost, bridge, load or flag.
17. A bridge's form moves it only if the clerk typed or clicked for another segment, and then says so.
18. A conflict message is true of what the clerk just tried.
19. In a form that's kept after a conflict, a junction that was new is still new, and one that existed still does.

## Other rules
- The data is one JSON file, in miles, pounds and inches.
- Segments are two-way, and a route takes the halves of a split one in the order that the load meets them.
- A segment ends at a higher milepost than it starts. Its range includes both of its ends, so a bridge may be at either. A split has to be strictly between them.
- A split's interchange may be a junction that other segments already meet at, but not one of that segment's own ends.
- Unless the clerk names them, the halves of X are "X (1)" and "X (2)", and the interchange is named as in "X MP 32". If one of those names is taken, the split is refused until the clerk types a name, so it never joins another road unasked.
- No two segments have the same name. Bridges and permits may share names.
- The names of segments and junctions are compared exactly, so "Reno" and "reno" are different junctions. Finding ignores case.
- Finding puts a record with just the typed name first, then names that contain what was typed, and then those that only have its letters.
- When what was typed to find a record is erased, the selection goes back to where it was. In a form that edits a bridge, it goes to the bridge's own segment if another clerk has taken that one away.
- Spaces around a typed name are dropped, unless the record or a junction is already spelled with them, as it may be in a file.
- Mileposts are 0 or more. Weights and heights are whole numbers above 0, and every bridge has both limits.
- A route may use a segment more than once. A segment may start and end at one junction, and is then driven with its mileposts.
- Editing a bridge, a segment or the permit itself neither adds a flag nor clears one.
- A permit lists each split that hasn't been reviewed, and `c` clears them all and stays on that permit.
- While a bridge's Segment field is blank, Up and Down go on to the next field, Page Up, Page Down and the wheel do nothing to its list, and only a click chooses. With part of a name typed, they all choose among the matches.
- An edit that changes a bridge's segment says "Moved NAME from OLD to NEW." in place of "Changed NAME.", before any count of permits.
- A bridge's details begin with its segment's whole name and its milepost, and its delete question gives both. A permit's delete question gives its start and end.
- A name that doesn't fit a table's column or a form's list loses its middle to one "…", and keeps about as much of its end as of its start. A tab in it shows there as one space. A "Flagged:" line wraps.
- The details go back to their top whenever they change.
- A load that's over a bridge's limit is marked in the permit's details, but isn't refused. One that's exactly at the limit isn't marked.
- The warning at the top is "Over the limit of N bridges". A bridge counts once, however often it's crossed and whichever limits are exceeded. `c` still works.
- A permit is over a limit just when its details begin with that warning. That isn't stored, and `n`, `p`, `c` and the count to review ignore it.
- A bridge's details list the permits that are over that bridge first, with their marks, and then the others on its segment.
- After a bridge is added or edited, the message says how many permits are over its limit, unless none is. An undo that changes or brings back a bridge gives the count as it then is.
- The best route is the shortest on which the load is over no bridge's limit. A segment's length is its end milepost less its start, and a bridge closes only its own segment, even at an end of it.
- Among equally short routes, the best has the most miles on the permit's saved route, which a new permit doesn't have. Other ties go alike each time.
- Saving what `r` proposes changes only that permit's route, and keeps its flags. A save that fails leaves the proposal open.
- `r` proposes nothing for a permit that's on the best route, that no route fits or that ends where it starts. It says which, and that shows only while the permit is selected.
- Ctrl-R keeps the legs so far, even if the load is over a limit on them. It adds nothing, and says why, if the weight, the height, From or To is blank or bad, a junction doesn't exist, the legs don't connect, they already end at To, or no route fits.
- A segment can't be deleted while a bridge or a route is on it. Editing it can't change its junctions while a route is on it, and its range has to keep its bridges.
- A rename gives a junction its new name in every segment and permit. Segments keep their own names, and routes keep their legs and directions. The selection stays where it was, and so it does when the rename is undone.
- If another junction has the new name, the two become one, and the message says "Joined" in place of "Renamed". A segment between them becomes a loop.
- A rename is refused if a field is blank, the junction doesn't exist or the name is the same. A join is also refused if a permit drives a segment between the two against its mileposts, since the loop would turn that leg round.
- Undoing a split also takes away the flags that it added. Undo doesn't go back past the start of the session, or past someone else's change.
- A save may wait for another editor's, and Ctrl-C waits with it.
- The editor doesn't watch the file. Another clerk's changes appear when this one next tries to save, or starts the editor again. The selection stays on the same record. If that's gone, it goes to the most alike of the same name, or else stays on that row.
- A record is the same in another clerk's version only if every field that the file has for it is the same, with its flags and its segments' names. If the one that's selected on the current tab isn't, the conflict message names it, and says that it "was changed or deleted".
- After a conflict, a split, add or edit form stays open with all that was typed, if the record that it edits or splits and each segment chosen in it are the same in the other clerk's version. It applies to that version once the clerk submits it again. Otherwise it closes, and a delete question or a proposed route always does.
- A form also closes if a segment's From or To, or the interchange typed for a split, is a junction in just one of the two versions. The message says of each such junction that it "was added, renamed or removed", even if the form would have closed anyway. An interchange that's left blank doesn't close the form, since the split is refused if its default name has been taken.
- If a permit's form stays open, and the load as typed is over a limit on its route in their version, the message adds "The route in your form is over the limit of N bridges", counted as in the details. It does so even if the load was over before, and the form can still be saved.
- The chosen segments are a bridge's selected one, and those on a permit's route. The one that's only offered as the route's next isn't.
- A rename's form stays open after a conflict only if just the same segments meet at each of its two names in the other clerk's version. So it never turns into a join, or takes in other roads, unseen.
- A change that can't be saved isn't shown, and can be tried again. If the disk failed and the file is no longer as it was, the clerk is told that the change may or may not be saved, and their next save replaces it.
- Any next change counts as the second try, even a different one. If it meets a conflict, the message says that the other clerk's version "may already have your last change", and the form closes.
- If the save in doubt was an undo, the message says "may already have your undo". If one of each is in doubt it says both, unless the later one was seen to replace the file. It also says that what was just tried wasn't made, unless a save of that kind is in doubt.
- When `u` meets a conflict, the message repeats that of the change that it was for, without any count of permits. It says "Your undo wasn't made" unless an undo is in doubt, and never "without your last change".
- While the file or its folder is missing, a change is refused as it is for a damaged file, and nothing is created. The network, the form and undo are kept. The first change creates the file only if the editor has never found one there in this session.
- A field that the program doesn't know makes a file invalid, since saving would drop it.
- The exit code is 0 after `q`, 130 after Ctrl-C, 1 if the file or the terminal can't be used, and 2 for a wrong command line.
