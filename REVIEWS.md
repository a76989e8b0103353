# Reviews

## 2027-01-07, of commit 5985bd6
One bug was found. Unless a case says otherwise, it has a 64 by 64 field with one channel, no rules and the defaults. The cells named are 1, and all others are 0.

### Bug: a steering can break an animal up and give a piece to another, with no refusal and no animal's event
- **Input.** Animal 0 is a body (columns 20 to 26, rows 29 to 35), a neck of 0.11 (columns 27 to 35 of row 32) and a head (columns 36 to 40, rows 30 to 34). Animal 1 is columns 33 to 37, rows 42 to 44. Step, and call `world.steer(0, 45.0)`.
- **Right answer.** A refusal that changes nothing. NOTES.md says that a steering is refused if the animal "would run into another, break up or grow too light", and README.md gives `:would_merge` for "when one is turned into another". This one both breaks up and runs into another. The head is no speck: it weighs 25, and the least mass is 10. Without animal 1, the same steering is refused, as `:would_give_birth`.
- **What it did.** It succeeded, and the head became part of animal 1. Animal 0's mass went from 75.0 to 48.6, and animal 1's from 15 to 39.4. Neither the animals' history nor the creatures' has an event for it. Animal 0, which has only been turned, now has a speed of 5.6. The same happens at 40 and 50 degrees.

### For the owner to decide
Each of these follows the ticket or NOTES.md, but could hurt a user.
1. **Should an animal's nearby specks turn with it?** Place Orbium at (20, 20) under its own physics, with a threshold of 0.25. Take 100 steps, and steer it by 90. That's accepted, but it splits at step 111 and is dead at 119. Two parts of its body count as specks, and a margin never takes those, so they stay unturned. It survives if the whole field is turned instead. Of 300 moments tried, one quarter turn emptied the field at 258. At a threshold of 0.3 it did so at 264, and at 0.2 at none. README.md warns only of the other angles.
2. **Should a steering be refused if the animal would wrap onto itself?** On a 20 by 10 field, steer columns 2 to 16 of row 0 by 90. That's accepted, its mass falls from 15 to 10, and its center moves by 4.5 cells.
3. **Should ties in rounding always go right and down?** Take columns 20 to 23, rows 20 to 22. Steering by 90 and then by -90 moves it one cell right and one down. Doing so at each of 20 steps takes its center from (21.5, 21) to (41.5, 41), at a speed of 1.41.
4. **A slanted creature that's longer than the grid.** Treating it as a ring was settled before motion and steering were built, and now spoils both. Take the cells (i, 10 + i / 4) for i from 0 to 79. Slid right by one cell at each of 10 steps, it has a speed of 0.2. Steering it by 90 is accepted, and moves its center by 11.4 cells. Steering it by 5 is refused as `:would_split`.
5. **A thin animal can't always be turned around** (NOTES.md's first open question). The V of cells (30 + i, 20 + |i|), for i from -7 to 7, is refused at 180 as `:would_die`, with nothing in the way. From -6 to 6, it's accepted.

### What else was tried, and was right
All of it ran from a separate program that added the package.
- README.md's three examples print what it shows.
- 1,405 random sets of rules matched the plain formula to within 3e-7. They had up to three channels, every profile, and rings wider than the grid.
- 200,000 random shapes, on grids from 1 by 1 to 24 by 24, with links up to 4 and margins up to 11. Each could be cut and put back exactly, and was unchanged by steering through whole turns. Each turned stamp kept its mass, and its center of mass went where it should. The 64,418 that were too small to reach around the grid had their known centers.
- Orbium survived a steering by each whole angle after 5 steps or 20. It also survived 3,000 steps with 3 degrees at every fifth, either way, from each start between steps 20 and 59. Steered at step 0, it's lost at 22 whole angles, which README.md warns of.
- Huge and tiny angles and positions, the largest link, margin and steps of motion, and a blank stamp caused no panic. `growth.rate` of an empty `:points` panics, as README.md says.
- With 262,144 animals on a 2048 by 2048 field, a step took 0.2 s. Asking `animal_of` or `creature_of` about every one took 2.6 s, which grows with the square of their number.

## 2027-01-07, of commit 8cd073a
This second review looked where the first didn't, and found no new bug. The code hasn't changed, so the bug above is still open. The cases are written as above.

### A line of NOTES.md says too much
It says that when a steered animal sheds a speck, the creatures' history has a split, and the animal's creature has a new identity. That's so only if the speck lands on one of the animal's old cells. Take a body (columns 20 to 26, rows 29 to 35), a neck of 0.11 (columns 27 to 35 of row 32) and a tip (columns 36 and 37, rows 31 to 33), and steer it by 45. The tip comes off, but the only new event is "1 was born, by hand", and the animal is still creature 0. That's what rule 4 asks for, so it's the line that's wrong.

### For the owner to decide
Each of these follows the ticket or NOTES.md, but could hurt a user.
1. **Should a cut's margin leave the faint cells that are nearer to another creature?** Place Orbium at (20, 20) and at (55, 20) on a 96 by 96 field, under its own physics, with a threshold of 0.2. Take 100 steps, and cut animal 0's creature with a margin of 40. That strips the other's faint cells, and it dies at step 130. With a margin of 3 it lives. NOTES.md lets a margin take those cells, but its rule 6 says that a cut "harms no other". With a margin of 96, the other was lost at 59 of 100 moments tried, and at the default threshold at none.
2. **Should a steering be refused if the animal would lose most of its body?** Take columns 30 to 33 of rows 30 to 33, and 0.2 in each other cell whose column and row are both even and from 14 to 48. Steering it by 45 is accepted. One creature becomes 67, and the animal's mass falls from 80 to 17.7, with no animal's event. NOTES.md refuses a steering that would "break up" an animal, but lets it shed any number of specks.
3. **Should a window take in a mean that's exactly on its edge?** NOTES.md leaves that to rounding, which can silently change a rule that counts cells. Take a `:flat` ring of radius 1.5, a time step of 1 and `:window(3.5 / 9.0, 0.5 / 9.0)`, for "3 or 4 of the 9 cells". A count of 3 is inside and 4 is outside, so a 2 by 2 block vanishes in one step. With a width of `0.75 / 9.0` it stays. "2 or 3 of the 8 around", written the same way, takes in both ends. README.md gives no warning.
4. **Should there be a way to leave a channel out of the creatures?** Put Orbium in channel 0, under its own physics, and 0.2 in every cell of channel 1, as food or terrain might be. The whole grid is then one animal, whose speed over 100 steps is 0.02, where the glider's is 0.62.
5. **Should README.md warn that gentle steering doesn't add up?** Place Orbium at (20, 20) under its own physics, and take 100 steps, so that it heads 68. Then, 90 times over, steer it by 1 and take 20 steps. It ends up heading 73, and not 158. Even a single steering by 10 settles at 90, and so does one by 30. The grid itself draws Orbium to some headings: a separate, bicubic turn gave 74 for the 90 small turns, and 73 and 90 for the single ones.
6. **Should a mass that's the least mass, apart from rounding, be enough?** Twenty cells of 0.7 weigh 13.9999998, so they're a speck at a least mass of 14. At a threshold of 0, where a turn loses only what rounding does, columns 20 to 24 of rows 20 and 21 can't be steered by 146 of the 360 whole angles.

### What else was tried
All of it ran from a separate program that added the package, apart from the demo and the benchmark, which both build and run.
- 1,000 random soups of 200 steps, with up to three channels that act on each other, and 658,284 events in all. A mirrored and shifted copy of each had exactly the mirrored field and the same numbers of events, at every step. Masses matched the cells, headings were in range, and the animals' events accounted for the living.
- Steering each animal of those soups. No refusal changed the field or the creatures' events, and no other animal lost mass. But 5,333 accepted steerings gave another animal more than the least mass 45 times, so the harm in the bug above needs no contrived shape.
- Orbium at the defaults survived all of 21,600 steerings: by every fifth degree, at each step from 20 to 319. It also survived margins of 0 and 1, a link of 1 and a threshold of 0. It kept its speed on grids as narrow as 24 cells, with links up to 1,000.
- In 1,180 close pairs of Orbiums at the default threshold, cutting one never killed the other, with margins from 0 to 100.
- 20,736 rules made of zeros, tiny, huge, negative and non-finite numbers were each refused, or ran with no panic.
- Nothing slowed down over 80,000 rounds of a step, a cut, a placing, a steering and a new field, or when `path()` was read at each of 200,000 steps, or as a channel faded to the smallest floats.
