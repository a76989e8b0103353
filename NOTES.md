# Notes

## Open questions
SPEC.md leaves these open. Each has the answer that the package gives today.
- **What is "above the threshold" with several channels?** A cell's channels are added up, and the total has to be strictly greater than the threshold. So one creature can span several channels.
- **How close must cells be to belong together?** Within the world's `link` distance, in both columns and rows. The default is 2, which bridges one empty cell. At 1, where cells have to touch at a side or a corner, the best-known glider (Orbium) sheds a speck and loses its identity every few steps. At 2, it still does so within 300 steps at about one in five of the angles that it can be turned by. At 3 it didn't at any, but creatures then merge from a cell farther apart.
- **Does a creature that's cut out and placed elsewhere keep its identity?** No, since identity comes only from overlap. The cut is a death, and the placing is a birth.
- **Does the larger part of a split keep its parent's identity?** No. That overlap isn't one-to-one, so every part is a new creature, however small the others are. The same goes for a merger.
- **Has a slanted creature that's longer than the grid a center of its own?** No. It's treated like a ring around the grid, even if its ends don't meet. So its center depends on where it stands, and its stamp is in pieces. It could be unrolled instead, but its stamp could then be many times the size of the field.
- **Is a mean that's exactly on a `:window`'s edge inside it?** A window that runs down to 0 or up to 1 takes in that end. At any other edge, rounding decides. A small tolerance would settle it, but would widen every window.

## Rules that must always hold
1. A cell's value is never below 0, above 1 or NaN, whatever the rules are and whatever is placed on it.
2. Each cell above the threshold belongs to exactly one creature, and no other cell belongs to any.
3. A creature is one whole blob. Cells within the link distance are never told apart, even across the wrapped edge, and separate blobs are never lumped together.
4. A creature keeps its identity exactly when it overlaps one creature of the next frame, which overlaps no other. No identity is shared or used again.
5. No creature appears or disappears without an event that names it, and no event reports something that didn't happen.
6. Cutting a creature out harms no other, and turning it neither adds nor loses mass, apart from rounding.
7. A call that's refused changes nothing.
8. A stamp holds its creature in one piece, with the anchor at its center, unless the creature itself reaches all the way around the grid.
9. A track has one sighting for each step of its creature's life, and begins and ends at the steps of its events. Only `forget_history` drops any of that.

## Other rules that a user would notice
- A ring covers the cells that are strictly nearer than its radius, and its weights are scaled to add up to 1. One that gives no cell any weight is refused. One that's wider than the grid wraps around it. A cell on the edge between two bands is in the outer one.
- Strengths are used as given, and aren't scaled to add up to 1. A channel that no rule targets stays as it is.
- A field has at most 2^40 values, and a radius is at most 2^20. Memory runs out well before either.
- The threshold can't be negative, since empty cells would then make a creature with no mass.
- A creature's mass and center count only its own cells, and not the faint ones around it.
- A creature reaches all the way around the grid if its links pass between every two neighboring columns, or rows. In that direction it's measured, and cut, as if opened at its widest gap, or at the grid's edge if it has none. Of equal gaps, the one across the edge comes first, and then the leftmost or highest.
- Where several creatures trade cells in one frame, each old one with several successors has a split, and each new one with several predecessors has a merger. So a creature can be named by two events.
- Within a frame, deaths and splits are listed before births and mergers. Those, the creatures that an event lists and new identities all go by the order of the creatures' first cells. The starting field's creatures are born at step 0.
- A change by hand takes no step. Creatures are matched again at once, and a survivor's sighting for that step is replaced.
- A margin is counted in moves to any of the eight cells around. It crosses empty cells, but not another creature's.
- A cut's margin can take faint cells that are also near another creature, but never that creature's own cells.
- In a stamp, each faint cell goes on the side of the creature that it's nearer to, by columns and by rows, or to the right or below on a tie. So a margin that reaches around the grid is opened opposite the creature, and never through it.
- A stamp moves by whole cells, so its anchor lands within half a cell of the point, in x and in y. One that's larger than the field wraps onto itself.
- Quarter turns are exact. Other angles blur a stamp slightly, which a delicate creature may not survive.
