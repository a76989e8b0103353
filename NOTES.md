# Notes

## Open questions
SPEC.md leaves these open. Each has the answer that the package gives today.
- **What is "above the threshold" with several channels?** A cell's channels are added up, and the total has to be strictly greater than the threshold. So one creature can span several channels.
- **How close must cells be to belong together?** Within the world's `link` distance, in both columns and rows. The default is 2, which bridges one empty cell. At 1, where cells have to touch at a side or a corner, the best-known glider (Orbium) sheds a speck and loses its identity every few steps.
- **Does a creature that's cut out and placed elsewhere keep its identity?** No, since identity comes only from overlap. The cut is a death, and the placing is a birth.
- **Does the larger part of a split keep its parent's identity?** No. That overlap isn't one-to-one, so every part is a new creature, however small the others are. The same goes for a merger.

## Rules that must always hold
1. A cell's value is never below 0, above 1 or NaN, whatever the rules are and whatever is placed on it.
2. Each cell above the threshold belongs to exactly one creature, and no other cell belongs to any.
3. A creature is one whole blob. Cells within the link distance are never told apart, even across the wrapped edge, and separate blobs are never lumped together.
4. A creature keeps its identity exactly when it overlaps one creature of the next frame, which overlaps no other. No identity is shared or used again.
5. No creature appears or disappears without an event that names it, and no event reports something that didn't happen.
6. Cutting a creature out harms no other, and turning it neither adds nor loses mass, apart from rounding.
7. A call that's refused changes nothing.
