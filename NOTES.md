# Notes

## Open questions
None.

## Rules that must always hold
1. A cell's value is never below 0, above 1 or NaN, whatever the rules are and whatever is placed on it.
2. Each cell above the threshold belongs to exactly one creature, and no other cell belongs to any.
3. A creature is one whole blob. Cells within the link distance are never told apart, even across the wrapped edge, and separate blobs are never lumped together.
4. Each creature whose mass is at least the least mass is exactly one living animal, and no speck is any.
5. A creature or an animal keeps its identity exactly when it overlaps one of its kind in the next frame, which overlaps no other. No identity is shared or used again.
6. No creature or animal appears or disappears without an event that names it, and no event reports something that didn't happen.
7. A track has one sighting for each step of its creature's or animal's life, and begins and ends at the steps of its events. Only `forget_history` drops any of that.
8. The family agrees with the animals' events, and no animal is its own ancestor.
9. Cutting a creature out harms no other creature's own cells, and turning it neither adds nor loses mass, apart from rounding.
10. A stamp holds its creature in one piece, with the anchor at its center, unless the creature itself reaches all the way around the grid.
11. A steered animal is the same animal afterwards, with its family and all of its earlier sightings. It keeps at least half of its mass, and never wraps onto itself.
12. A steering logs no animal's event, and leaves every other animal with exactly its cells and their values.
13. An animal on an otherwise empty field, steered by 90 and then by -90, is back on its own cells, unless a steering was refused or it reached around the grid.
14. A call that's refused changes nothing.

## Other rules that a user would notice
**Fields and rules**
- A field has at most 2^40 values, and a radius is at most 2^20. Memory runs out well before either.
- A ring covers the cells that are strictly nearer than its radius, and its weights are scaled to add up to 1. One that gives no cell any weight is refused. One that's wider than the grid wraps around it. A cell on the edge between two bands is in the outer one.
- A `:window` that runs down to 0 or up to 1 takes in that end.

**Measuring**
- A creature's mass and center count only its own cells, and not the faint ones around it.
- A creature reaches all the way around the grid if its links pass between every two neighboring columns, or rows, as a long slanted one's can even if its ends don't meet. In that direction it's measured, and cut, as if opened at its widest gap, or at the grid's edge if it has none. Of equal gaps, the one across the edge comes first, and then the leftmost or highest.

**Histories, of creatures and of animals alike**
- Where several trade cells in one frame, each old one with several successors has a split, and each new one with several predecessors has a merger. So one can be named by two events.
- Within a frame, deaths and splits are listed before births and mergers. Those, the identities that an event lists and new identities all go by the order of first cells.
- A change by hand takes no step. The frames before and after it are matched at once, and a survivor's sighting for that step is replaced.

**Margins and stamps**
- A margin is counted in moves to any of the eight cells around. It crosses empty cells. A cut's never crosses another creature's cells.
- In a stamp, each cell of the margin goes on the side of the creature that it's nearer to, by columns and by rows, or to the right or below on a tie. So a margin that reaches around the grid is opened opposite the creature, and never through it.
- A stamp that's larger than the field wraps onto itself.
- When a placing looks for a tie, or for a coordinate that ends in .5, a difference of up to 5e-7 of a cell counts as rounding.

**Steering**
- A steering is one change by hand, so the emptied field is never seen.
- A shed speck that lands on the animal's old cells is a split, which gives the animal's creature a new identity, and one that lands off them is a birth. A speck that the margin moves onto no creature's old cells is a birth too.
- In the refusal for wrapping, the turned cells are all of the turned stamp's, after any blur. So they include the specks that the margin took.
- The half of its mass that a steered animal has to keep counts any specks that it swallows.
