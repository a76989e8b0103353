# Reviews

## 2027-01-07, of commit 5985bd6
One bug was found. Unless a case says otherwise, it has a 64 by 64 field with one channel, no rules and the defaults. The cells named are 1, and all others are 0.

### Bug: a steering can break an animal up and give a piece to another, with no refusal and no animal's event
- **Input.** Animal 0 is a body (columns 20 to 26, rows 29 to 35), a neck of 0.11 (columns 27 to 35 of row 32) and a head (columns 36 to 40, rows 30 to 34). Animal 1 is columns 33 to 37, rows 42 to 44. Step, and call `world.steer(0, 45.0)`.
- **Right answer.** A refusal that changes nothing. NOTES.md says that a steering is refused if the animal "would run into another, break up or grow too light", and README.md gives `:would_merge` for "when one is turned into another". This one both breaks up and runs into another. The head is no speck: it weighs 25, and the least mass is 10. Without animal 1, the same steering is refused, as `:would_give_birth`.
- **What it did.** It succeeded, and the head became part of animal 1. Animal 0's mass went from 75.0 to 48.6, and animal 1's from 15 to 39.4. Neither the animals' history nor the creatures' has an event for it. Animal 0, which has only been turned, now has a speed of 5.6. The same happens at 40 and 50 degrees.

### For the owner to decide
Each of these follows the ticket or NOTES.md, but could hurt a user.
1. **Should an animal's nearby specks turn with it?** Place Orbium at (20, 20) under its own physics, with a threshold of 0.25. Take 100 steps, and steer it by 90. That's accepted, but it splits at step 111 and is dead at 119. Two parts of its body count as specks, and a margin never takes those, so they stay unturned. It survives if the whole field is turned instead. Of 300 moments tried, one quarter turn emptied the field at 258. At a threshold of 0.3 it did so at 264, and at 0.2 at none. README.md warns only of the other angles.
2. **Should a steering be refused if the animal would wrap onto itself?** On a 20 by 10 field, steer columns 2 to 16 of row 0 by 90. That's accepted, its mass falls from 15 to 10, and its center moves by 4.5 cells.
3. **Should ties in rounding always go right and down?** Take columns 20 to 23, rows 20 to 22. Steering by 90 and then by -90 moves it one cell right and one down. Doing so at each of 20 steps takes its center from (21.5, 21) to (41.5, 41), at a speed of 1.41.
4. **A slanted creature that's longer than the grid.** Treating it as a ring was settled before motion and steering were built, and now spoils both. Take the cells (i, 10 + i / 4) for i from 0 to 79. Slid right by one cell at each of 10 steps, it has a speed of 0.2. Steering it by 90 is accepted, and moves its center by 11.4 cells. Steering it by 5 is refused as `:would_split`.
5. **A thin animal can't always be turned around** (NOTES.md's first open question). The V of cells (30 + i, 20 + |i|), for i from -7 to 7, is refused at 180 as `:would_die`, with nothing in the way. From -6 to 6, it's accepted.

### What else was tried, and was right
All of it ran from a separate program that added the package.
- README.md's three examples print what it shows.
- 1,405 random sets of rules matched the plain formula to within 3e-7. They had up to three channels, every profile, and rings wider than the grid.
- 200,000 random shapes, on grids from 1 by 1 to 24 by 24, with links up to 4 and margins up to 11. Each could be cut and put back exactly, and was unchanged by steering through whole turns. Each turned stamp kept its mass, and its center of mass went where it should. The 64,418 that were too small to reach around the grid had their known centers.
- Orbium survived a steering by each whole angle after 5 steps or 20. It also survived 3,000 steps with 3 degrees at every fifth, either way, from each start between steps 20 and 59. Steered at step 0, it's lost at 22 whole angles, which README.md warns of.
- Huge and tiny angles and positions, the largest link, margin and steps of motion, and a blank stamp caused no panic. `growth.rate` of an empty `:points` panics, as README.md says.
- With 262,144 animals on a 2048 by 2048 field, a step took 0.2 s. Asking `animal_of` or `creature_of` about every one took 2.6 s, which grows with the square of their number.
