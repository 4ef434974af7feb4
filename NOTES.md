# Notes

## Open questions about the spec
- **What happens to an earlier flag at a second split?** SPEC.md says that the flagged permits are "exactly those whose routes used the split segment". Read to the letter, a second split would unflag permits that nobody has reviewed yet. Here a split adds a flag to exactly those permits, and removes none.
- **Can a route run against the mileposts?** Here every segment is two-way, and a route takes the two halves in the order that the load meets them.
- **Where does the data come from?** SPEC.md names no format or units. Here it's one JSON file, in miles, pounds and inches.

## Rules that must always hold
1. Every bridge is on exactly one segment, at a milepost within that segment's range.
2. A split leaves each bridge at its milepost, on the correct half. A bridge exactly at the split point goes to the later half.
3. Every permit's route is a connected chain of segments from its start to its end, and a split doesn't change which road it travels.
4. A split flags every permit whose route used the segment, and no other.
5. A flag stays until a clerk clears it.
6. A change that the screen shows is in the file, and no clerk's save overwrites another's.
