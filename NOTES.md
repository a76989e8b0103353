# Notes

## Open questions
None.

## Rules that must always hold
1. A cell's value is never below 0, above 1 or NaN, whatever the rules are and whatever is placed on it.
2. Each cell above the threshold belongs to exactly one creature, and no other cell belongs to any.
3. A creature is one whole blob. Cells within the link distance are never told apart, even across the wrapped edge, and separate blobs are never lumped together.
4. A creature keeps its identity exactly when it overlaps one creature of the next frame, which overlaps no other. No identity is shared or used again.
5. No creature appears or disappears without an event that names it, and no event reports something that didn't happen.
6. Cutting a creature out harms no other creature's own cells, and turning it neither adds nor loses mass, apart from rounding.
7. A call that's refused changes nothing.
8. A stamp holds its creature in one piece, with the anchor at its center, unless the creature itself reaches all the way around the grid.
9. A track has one sighting for each step of its creature's or animal's life, and begins and ends at the steps of its events. Only `forget_history` drops any of that.
10. Each creature whose mass is at least the least mass is exactly one living animal, and no speck is any.
11. An animal keeps its identity exactly when it overlaps one animal of the next frame, which overlaps no other animal. Every other change is recorded as an animal's event. No animal's identity is shared or used again.
12. The family agrees with the animals' events, and no animal is its own ancestor.
13. A steered animal is the same animal afterwards, with its family and all of its earlier sightings. A steering logs no animal's event.
14. A steering leaves every other animal with exactly its cells and their values.
15. A steered animal keeps at least half of its mass, and never wraps onto itself.
16. An animal on an otherwise empty field, steered by 90 and then by -90, is back on its own cells, unless a steering was refused or it reached around the grid.

## Other rules that a user would notice
- A cell's channels are added up, and the total has to be strictly greater than the threshold. So one creature can span several channels.
- Cells belong together if they're within the world's `link` distance, in both columns and rows. The default is 2, which bridges one empty cell.
- Identity comes only from overlap, so a cut is a death, and placing that creature elsewhere is a birth.
- Every part of a split is a new creature, however small the others are. The same goes for a merger.
- A slanted creature that's longer than the grid is treated like a ring around the grid, even if its ends don't meet. So its center depends on where it stands, and its stamp is in pieces.
- A `:window` that runs down to 0 or up to 1 takes in that end. At any other edge, rounding decides whether a mean that's exactly on it is inside.
- A ring covers the cells that are strictly nearer than its radius, and its weights are scaled to add up to 1. One that gives no cell any weight is refused. One that's wider than the grid wraps around it. A cell on the edge between two bands is in the outer one.
- Strengths are used as given, and aren't scaled to add up to 1. A channel that no rule targets stays as it is.
- A field has at most 2^40 values, and a radius is at most 2^20. Memory runs out well before either.
- The threshold can't be negative, since empty cells would then make a creature with no mass.
- A creature's mass and center count only its own cells, and not the faint ones around it.
- A creature reaches all the way around the grid if its links pass between every two neighboring columns, or rows. In that direction it's measured, and cut, as if opened at its widest gap, or at the grid's edge if it has none. Of equal gaps, the one across the edge comes first, and then the leftmost or highest.
- Where several creatures trade cells in one frame, each old one with several successors has a split, and each new one with several predecessors has a merger. So a creature can be named by two events.
- Within a frame, deaths and splits are listed before births and mergers. Those, the creatures that an event lists and new identities all go by the order of the creatures' first cells. The starting field's creatures are born at step 0.
- A change by hand takes no step. Creatures are matched again at once, and a survivor's sighting for that step is replaced.
- A margin is counted in moves to any of the eight cells around. It crosses empty cells. A cut's never crosses another creature's cells, and a steering's never crosses another animal's.
- A cut's margin can take faint cells that are also near another creature, but never that creature's own cells.
- In a stamp, each cell of the margin goes on the side of the creature that it's nearer to, by columns and by rows, or to the right or below on a tie. So a margin that reaches around the grid is opened opposite the creature, and never through it.
- A stamp moves by whole cells, so its anchor lands within half a cell of the point, in x and in y. One that's larger than the field wraps onto itself.
- When a placing looks for a tie, or for a coordinate that ends in .5, a difference of up to 5e-7 of a cell counts as rounding.
- Quarter turns are exact. Other angles blur a stamp slightly, which a delicate creature may not survive.
- The least mass is 10 by default. One that's negative or not finite has a refusal of its own, apart from a bad threshold's.
- Animals are matched as if the specks of both frames weren't there. So one that grows too light dies, and a speck that grows heavy enough is born, with no parents.
- Animals' identities count from 0, apart from the creatures'. Their events have steps, causes and an order as the creatures' do, and say "animal" when they're printed.
- Each sighting of an animal is the creature that it was at that step, with that creature's identity.
- Asking for a dead animal's present creature is refused, and so is asking for the animal of a creature that isn't living. A speck has none.
- An animal's parents are the animals that it overlapped in the frame before it began. Parents, children, ancestors and descendants are listed in rising order, with no repeats.
- Motion is over the last N steps of a track (10 by default), or all of a shorter one, and an N below 1 is refused. For a dead animal, those steps end at its last sighting. An animal with one sighting has no motion.
- A heading is in degrees clockwise from the right, at least 0 and below 360. There's none at a speed of 0.
- `forget_history` drops the animals' events, the dead animals and all family ties, and starts each living animal's track again. A question about a forgotten animal, or one that never was, is refused.
- Apart from the specks that its margin takes, a steering leaves the field as a cut, a turn and a placing at the creature's center would, but it's one change by hand. So the frame before is matched with the frame after, and the emptied field is never seen.
- After a steering, creatures are matched by overlap as always. A shed speck that lands on the animal's old cells is a split, which gives the animal's creature a new identity, and one that lands off them is a birth. A speck that the margin moves onto no creature's old cells is a birth too.
- In the refusal for wrapping, the turned cells are all of the turned stamp's, after any blur. So they include the specks that the margin took.
- The half of its mass that a steered animal has to keep counts any specks that it swallows. Exactly half is enough.
- New kinds of refusal may be added at any time. Questions about animals keep their own kinds, in `AnimalProblem`.
