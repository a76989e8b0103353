# creatures

This Stet package grows soft cellular creatures, in the manner of Lenia, and keeps track of them. It's for artists and artificial-life researchers. You give it a starting field on a wrapping grid, and the rules by which the cells change. It steps the field, finds the blobs in it, and follows each one through splits and mergers. You can read their tracks, masses and families, cut one out and place it elsewhere, or steer one while it runs.

## Run a glider
Make a program, and add this package to it. DIR is the path of this folder.

```sh
stet new glider tool empty
cd glider
stet add DIR lab/creatures
```

Replace src/main.stet with this, and type `stet run`. The other two examples below are whole programs too, and run in the same way.

```stet
import lab/creatures { Field, Physics, Point, Ring, Rule, World }
import lab/creatures/orbium

fn main() {
  rule = Rule { ring: Ring { radius: 13.0 }, growth: :bell(0.15, 0.015) }
  var field = Field.new(64, 64)
  orbium.stamp().place_on(edit field, Point { x: 20.0, y: 20.0 })

  var world = World.new(Physics.new([rule], time_step: 0.1), field)
  for _ in 0..100 { world.step() }

  glider = world.creatures[0]
  path = world.tracks[glider.id].path()
  Console.print("It weighs {glider.mass.to_fixed(0)}, and went {(path[100].y - path[0].y).to_fixed(0)} cells down.")

  stamp = world.cut(glider.id)
  world.place(stamp.turned(120.0), Point { x: 0.0, y: 0.0 })
  for event in world.events { Console.print("{event}") }
}
```
```text
It weighs 69, and went 57 cells down.
step 0: 0 was born
step 100: 0 died, by hand
step 100: 1 was born, by hand
```

The glider, Orbium, is Bert Chan's discovery. Let it take 20 steps before you turn it, since `orbium.stamp()` doesn't survive the blur of some angles. To see two of them collide, run `stet build demo/main.stet -o tmp/demo` in this folder, and then `tmp/demo`.

## What you can rely on
The bookkeeping is proved, for every input. A cell's value stays from 0 to 1. Each cell above the threshold belongs to exactly one creature, even across an edge. A creature keeps its identity only through a one-to-one overlap, and every other change is logged as an event. A cut harms no other creature's own cells, and a refused change leaves the world as it was.

The arithmetic is only tested. That covers the step itself, masses, centers, motion, and what a stamp holds and how it turns. Steering is in between: each call tries its result first, and is refused if that would break one of its rules. It's proved that those checks miss nothing. [The last section](#whats-proved-and-whats-only-tested) draws the line more exactly.

## The field and its rules
A `Field` has a value from 0 to 1 for each cell in each channel. Make one with `Field.new(width, height, channels)` or `Field.from_rows`, and use `get` and `set`. x grows to the right, y grows downward, and both wrap. To draw it, `planes` has each channel's values, row by row.

In a step, each `Rule` takes the mean of its `source` channel around each cell, weighted by its ring. It then adds `time_step × strength × growth(mean)` to the cell's `target` channel. Strengths are used as given. Rules all see the field as it was before the step, and the new value is clipped to 0 and 1.

| Part | Choices |
|-|-|
| `Ring { radius, peaks, profile }` | `peaks` has the height of each concentric band, from the inside out. A band's `profile` is `:smooth`, `:polynomial`, `:bell(width)` or `:flat`. |
| `Growth` | `:bell(center, width)`, `:hump(center, width)`, `:window(center, width)`, or your own `:points([(mean, rate), …])`. |

`physics.step(edit field)` steps a field without looking for creatures.

## Creatures
In `World.new(physics, field, threshold: 0.1, link: 2)`, a cell belongs to a creature if its channels add up to more than `threshold`, which can't be negative. Two such cells belong together if they're at most `link` columns and rows apart.

A creature is known from one frame to the next only by the cells that it overlaps. So every part of a split is a new creature, however small the others are, and so is what a merger makes. A cut is a death, and placing that creature elsewhere is a birth. If your creatures keep losing their identities to specks that they shed, follow them as animals, or raise `link`.

| Of a world | What it is |
|-|-|
| `step()`, `steps`, `field()` | Takes a step, how many have been taken, and the field now. |
| `creatures` | The living: each one's `id`, `center`, `area`, `mass` and `channel_masses`. |
| `creature_at(x, y)` | The identity of the creature that has a cell, if any does. |
| `tracks[id]` | A creature's `sightings`, one for each step, and `ended_at`. Its `path()` has the centers without jumps at the edges. |
| `events` | Each `:born(id)`, `:died(id)`, `:split(parent, children)` and `:merged(parents, child)`, with its step and cause. The starting field's creatures are born at step 0. |
| `cut(id)`, `copy_out(id)` | A creature as a `Stamp`, with the faint cells within `margin` (3) of it. |
| `place(stamp, point)` | Puts a stamp's anchor as near to there as whole cells allow. On a tie it lands in the point's cell, and a coordinate that ends in .5 is in the cell on its left, or above. Each cell keeps the greater value. `stamp.turned(degrees)` turns it clockwise first. Quarter turns are exact, and other angles blur it slightly. |
| `replace_field(field)` | Swaps in a field that you've painted. |
| `forget_history()` | Frees the events and tracks, which otherwise grow for as long as the world runs. It frees the animals' too, and their family ties. |

A call that's given something unusable fails with a `Problem`, or an `AnimalProblem` if it asks about an animal. `steer` can fail with either. Each prints as a sentence, and more kinds may be added. The exceptions are `ring.weight` and `growth.rate`, which may panic unless `is_valid()` is true, and a field or a ring that's too large for memory, which stops the program.

## Animals
A creature gets a new identity each time that it sheds or swallows a speck. To follow what you see, use `world.animals`. A creature is an animal if its mass is at least 10, or the `least_mass` that you give `World.new`. Any other is a speck, and animals are matched by overlap as if the specks weren't there.

```stet
import lab/creatures { Field, Point, World }
import lab/creatures/orbium

fn main() {
  var field = Field.new(64, 64)
  orbium.stamp().place_on(edit field, Point { x: 20.0, y: 20.0 })
  var world = World.new(orbium.physics(), field, threshold: 0.2)
  for _ in 0..1000 { world.step() }
  Console.print("{world.tracks.size} creatures, {world.animals.tracks.size} animal")

  animal = world.animals.living[0]
  if world.animals.motion_of(animal, 100) is some(motion) {
    Console.print("It goes {motion.speed.to_fixed(2)} cells a step.")
  }

  _ = world.cut(world.creature_of(animal).id)
  for event in world.animals.events { Console.print("{event}") }
}
```
```text
240 creatures, 1 animal
It goes 0.62 cells a step.
step 0: animal 0 was born
step 1000: animal 0 died, by hand
```

Animals have their own identities, which also count from 0, so animal 0 needn't be creature 0. `cut` and `copy_out` take a creature's.

| Of a world | What it is |
|-|-|
| `creature_of(animal)` | The creature that a living animal is now. |
| `animal_of(creature)` | A living creature's animal, or none if it's a speck. Any other creature is refused. |
| `animals.living` | The identities of the living animals, in the order of their first cells. |
| `animals.events` | Their births, deaths, splits and mergers, as `AnimalEvent`s. One that only grows too light has died, and a speck that grows heavy enough is born, with no parents. |
| `animals.track_of(id)`, `animals.tracks` | One animal's track, and all of them. Each sighting is the creature that it was then, with that creature's `id`. |
| `animals.parents_of(id)`, `children_of`, `ancestors_of`, `descendants_of` | Its family, in rising order. Its parents are the animals that it overlapped in the frame before it began. |
| `animals.motion_of(id, steps: 10)` | Its `velocity`, `speed` and `heading` over the last steps of its track, or all of a shorter one. It's none if there's just one sighting. The heading is in degrees clockwise from the right, at least 0 and below 360, so down is 90. It's none at a speed of 0. |

The dead have tracks, families and motion too, until `forget_history`. A question about an animal that's forgotten, or that never was, fails with an `AnimalProblem`. So does `creature_of` for a dead one, and motion over fewer than 1 step. A least mass that's negative or not finite is refused as the Problem `:bad_least_mass`.

## Steering
`world.steer(animal, degrees, margin: 6)` turns a living animal clockwise about its center, with the faint cells within the margin. Unlike a cut's, that margin also crosses and takes specks' cells, even if it reaches only part of a speck. It never crosses or takes another animal's. Otherwise the field comes out as if you had cut its creature, turned the stamp and placed it at that center. But it's still the same animal, with its track and its family, and no animal's event is logged. Steering takes no step, so the animal's sighting for this step is replaced.

```stet
import lab/creatures { Field, Point, World }
import lab/creatures/orbium

fn main() {
  var field = Field.new(64, 64)
  orbium.stamp().place_on(edit field, Point { x: 20.0, y: 20.0 })
  var world = World.new(orbium.physics(), field)
  for degrees in [0.0, 90.0, -45.0] {
    world.steer(0, degrees)
    for _ in 0..100 { world.step() }
    if world.animals.motion_of(0, 50)?.heading is some(heading) {
      Console.print("It heads {heading.to_fixed(0)} degrees.")
    }
  }

  for event in world.animals.events { Console.print("{event}") }
}
```
```text
It heads 68 degrees.
It heads 158 degrees.
It heads 113 degrees.
step 0: animal 0 was born
```

A steered animal may swallow specks, or shed up to half of its mass as specks, which only the creatures' history shows. Any angle but a quarter turn blurs it a little, so give it a few steps to recover. Orbium survives 3 degrees at every fifth step, but not at every step.

A steering that can't be done is refused, and changes nothing. The last three refusals are given, in that order, only if none above them applies.

| Refusal | Why |
|-|-|
| `:no_living_animal(id)` | The animal isn't living. This one is an `AnimalProblem`, and the rest are `Problem`s. |
| `:bad_angle`, `:bad_margin` | The angle isn't finite, or the margin is negative. |
| `:would_merge(ids)` | It would join these animals, as when one is turned into another. |
| `:would_split(id)` | It would break the animal into several. |
| `:would_die(id)` | It would leave the animal too light, or on none of its old cells, as can happen to a thin or hollow one. |
| `:would_give_birth` | It would make a new animal out of a speck or a loose piece. |
| `:would_change(id)` | It would change which cells another animal has, or a value in them. Of several such animals, this is the lowest identity. |
| `:would_wrap(id)` | Two turned cells that are above the threshold would land on the same cell, as can happen across a narrow grid. |
| `:would_crumble(id)` | It would leave the animal with less than half of its mass. |

## Limits
- A high threshold needs a wide margin, since more of a body is then faint cells and specks. A cut leaves the specks behind.
- A wide margin can take a neighbor's faint cells, which it may not survive. That a cut harms no other creature is about that creature's own cells.
- Rounding decides a mean that's exactly on a `:window`'s edge, and a mass that's exactly the least mass.
- Every channel counts toward creatures, even one that stands for food or terrain.
- Small steerings needn't add up, since the grid favors some headings.
- A slanted creature that's longer than the grid has an unreliable center, motion and steering.

## Speed
With Orbium's rule on four cores, a step of a 512 by 512 field takes about 3 ms, or 4 to 25 ms with tracking, as it gets more crowded. The time grows with the number of cells and rules, with the link, and with the square of the radius. bench/main.stet measures it.

Animals are matched from their creatures' overlaps, so they add next to nothing to a step. `motion_of` takes the same time however long a track is, and listing a family takes time in proportion to its size, apart from sorting it.

Each `cut`, `place` or `steer` finds all of the creatures again, however long the history is. To make thousands of changes, make them on a copy of the field, and call `replace_field` once.

## What's proved, and what's only tested
The proofs hold for every input, of the calls that return. It isn't proved that a call never panics, and an index or a sum that isn't proved is checked at run time. `stet prove --list-claims` lists the claims themselves.

**Cells and creatures.** It's proved that every value is from 0 to 1, and that `set` changes just the one that it names. The cells above the threshold, and no others, each belong to one creature. Two of them within the link distance have the same creature, and each creature is joined up by such links. `creatures` has each living one once, with its area, and is measured from the field as it is now. Their order, and the sums for their masses and centers, are only tested. So is a step, against the plain formula, Conway's glider and Orbium, and so is that a world's step is its physics' step.

**Histories.** These are proved of creatures, and of animals with the specks left out. Whatever changes the field, an identity is kept exactly through a one-to-one overlap, and is never shared or used again. Each birth, death, split and merger is logged once, with its step, its cause and just those who took part, and nothing else is logged. Tracks are in the order of their identities. Each has one sighting for each step, and begins and ends with its events. Events and earlier steps' sightings stay as they are until `forget_history`, which keeps just the living and their latest sightings. The order of a frame's events, paths, and that identities count from 0 are only tested.

**Animals.** It's proved that the living animals are exactly the creatures that are heavy enough, in the same order, and that `animal_of` and `creature_of` pair them up. The four family lists are complete, are in rising order, and agree with both the events and the overlaps. No animal is its own ancestor. Of a motion, it's only proved when there is one, and how many steps it covers. Its velocity, speed and heading are only tested.

**Cutting and placing.** It's proved that a cut empties just the creature's cells and those that its margin reaches. Every other creature keeps its identity and its cells, and no creature's event is logged but that death. A placing gives each cell the greatest of its own value and those that land on it. What a stamp holds, where it lands, that a turn keeps the mass and goes by the right angle, and that a cut can be put back exactly are only tested.

**Steering.** It's proved that a steering empties the animal's cells and its margin's, places the turned stamp at its center, and changes no other cell. It takes no step, and every animal keeps its family and its earlier sightings. Four more rules are checked on every call: no animal has an event, no other animal's cells or values change, and the steered one neither wraps onto itself nor loses more than half of its mass. It's proved that those checks miss nothing. It's only tested that a harmless steering is accepted, that a refusal gives the right reason, and that a lone animal comes back from 90 and then -90 degrees.

**Refusals.** It's proved that a refused call changes nothing. `get`, `set`, `physics.step`, `World.new`, `cut`, `copy_out`, `replace_field` and the questions about animals are refused exactly if an argument is unusable. `steer` always refuses an animal that isn't living, a bad angle or a bad margin, and a placing always refuses the wrong number of channels. Which points, sizes, rows, rings and growth curves are refused is only tested, and so are all of the defaults.

The widest test is in tests/random_runs.tests. It mixes every kind of change on grids of many shapes, and compares each result with the slow model in tests/model.tests. To run all of the checks, type `stet prove`, and then `stet test --scripts`.
