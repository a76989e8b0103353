# creatures

A Stet package for soft cellular creatures, in the manner of Lenia. You supply channels, ring shapes, growth curves and a starting field on a wrapping grid. It steps the field, separates it into creatures, and follows them through splits and mergers. You get their tracks, masses and family events, and can cut one out, turn it and place it elsewhere. A second history leaves out the specks, and follows whole animals, their families and their motion. You can steer an animal while it runs.

Add it to your program with `stet add DIR lab/creatures`, where DIR is this folder.

```stet
import lab/creatures { Field, Physics, Point, Ring, Rule, World }
import lab/creatures/orbium

fn main() {
  rule = Rule { ring: Ring { radius: 13.0 }, growth: :bell(0.15, 0.015) }
  var field = Field.new(64, 64)
  orbium.stamp().place_on(edit field, Point { x: 20.0, y: 20.0 })

  var world = World.new(Physics.new([rule], time_step: 0.1), field)
  for _ in 0..100 { world.step() }

  glider = world.creatures[0]
  path = world.tracks[glider.id].path()
  Console.print("It weighs {glider.mass.to_fixed(0)}, and went {(path[100].y - path[0].y).to_fixed(0)} cells down.")

  stamp = world.cut(glider.id)
  world.place(stamp.turned(120.0), Point { x: 0.0, y: 0.0 })
  for event in world.events { Console.print("{event}") }
}
```
```text
It weighs 69, and went 57 cells down.
step 0: 0 was born
step 100: 0 died, by hand
step 100: 1 was born, by hand
```

demo/main.stet draws two gliders colliding, and prints their history, as creatures and as animals. Build it with `stet build demo/main.stet -o tmp/demo`, and run `tmp/demo`. The glider, Orbium, is Bert Chan's discovery. Let it take 20 steps before you turn it, since `orbium.stamp()` doesn't survive the blur of some angles.

## The field and its rules
A `Field` has a value from 0 to 1 for each cell in each channel. Make one with `Field.new(width, height, channels)` or `Field.from_rows`, and use `get` and `set`. x grows to the right, y grows downward, and both wrap. To draw it, `planes` has each channel's values, row by row.

In a step, each `Rule` takes the mean of its `source` channel around each cell, weighted by its ring. It then adds `time_step × strength × growth(mean)` to the cell's `target` channel. Rules all see the field as it was before the step, and their sum is clipped to 0 and 1.

| Part | Choices |
|-|-|
| `Ring { radius, peaks, profile }` | `peaks` has the height of each concentric band, from the inside out. A band's `profile` is `:smooth`, `:polynomial`, `:bell(width)` or `:flat`. |
| `Growth` | `:bell(center, width)`, `:hump(center, width)`, `:window(center, width)`, or your own `:points([(mean, rate), …])`. |

`physics.step(edit field)` steps a field without looking for creatures.

## Creatures
In `World.new(physics, field, threshold: 0.1, link: 2)`, a cell belongs to a creature if its channels add up to more than `threshold`, which can't be negative. Two such cells belong together if they're at most `link` columns and rows apart. If your creatures keep losing their identities to specks that they shed, follow them as animals, or raise `link`.

| Of a world | What it is |
|-|-|
| `step()`, `steps`, `field()` | Takes a step, how many have been taken, and the field now. |
| `creatures` | The living: each one's `id`, `center`, `area`, `mass` and `channel_masses`. |
| `creature_at(x, y)` | The identity of the creature that has a cell, if any does. |
| `tracks[id]` | A creature's `sightings`, one for each step, and `ended_at`. Its `path()` has the centers without jumps at the edges. |
| `events` | Each `:born(id)`, `:died(id)`, `:split(parent, children)` and `:merged(parents, child)`, with its step and cause. |
| `cut(id)`, `copy_out(id)` | A creature as a `Stamp`, with the faint cells within `margin` (3) of it. |
| `place(stamp, point)` | Puts a stamp's anchor as near to there as whole cells allow. On a tie it lands in the point's cell, and a coordinate that ends in .5 is in the cell on its left, or above. Each cell keeps the greater value. `stamp.turned(degrees)` turns it clockwise first. Quarter turns are exact, and other angles blur it slightly. |
| `replace_field(field)` | Swaps in a field that you've painted. |
| `forget_history()` | Frees the events and tracks, which otherwise grow for as long as the world runs. It frees the animals' too, and their family ties. |

A call that's given something unusable fails with a `Problem`, or an `AnimalProblem` if it asks about an animal. `steer` can fail with either. Each prints as a sentence, and more kinds may be added. The exceptions are `ring.weight` and `growth.rate`, which may panic unless `is_valid()` is true, and a field or a ring that's too large for memory, which stops the program.

## Animals
A creature gets a new identity each time that it sheds or swallows a speck. To follow what you see, use `world.animals`. A creature is an animal if its mass is at least 10, or the `least_mass` that you give `World.new`. Any other is a speck, and animals are matched by overlap as if the specks weren't there.

```stet
var field = Field.new(64, 64)
orbium.stamp().place_on(edit field, Point { x: 20.0, y: 20.0 })
var world = World.new(orbium.physics(), field, threshold: 0.2)
for _ in 0..1000 { world.step() }
Console.print("{world.tracks.size} creatures, {world.animals.tracks.size} animal")

animal = world.animals.living[0]
if world.animals.motion_of(animal, 100) is some(motion) {
  Console.print("It goes {motion.speed.to_fixed(2)} cells a step.")
}

_ = world.cut(world.creature_of(animal).id)
for event in world.animals.events { Console.print("{event}") }
```
```text
240 creatures, 1 animal
It goes 0.62 cells a step.
step 0: animal 0 was born
step 1000: animal 0 died, by hand
```

Animals have their own identities, so animal 0 needn't be creature 0. `cut` and `copy_out` take a creature's.

| Of a world | What it is |
|-|-|
| `creature_of(animal)` | The creature that a living animal is now. |
| `animal_of(creature)` | A living creature's animal, or none if it's a speck. Any other creature is refused. |
| `animals.living` | The identities of the living animals, in the order of their first cells. |
| `animals.events` | Their births, deaths, splits and mergers, as `AnimalEvent`s. One that only grows too light has died, and a speck that grows heavy enough is born, with no parents. |
| `animals.track_of(id)`, `animals.tracks` | One animal's track, and all of them. Each sighting is the creature that it was then, with that creature's `id`. |
| `animals.parents_of(id)`, `children_of`, `ancestors_of`, `descendants_of` | Its family, in rising order. Its parents are the animals that it overlapped in the frame before it began. |
| `animals.motion_of(id, steps: 10)` | Its `velocity`, `speed` and `heading` over the last steps of its track, or none if it has one sighting. The heading is in degrees clockwise from the right, at least 0 and below 360, so down is 90. It's none at a speed of 0. |

The dead have tracks, families and motion too, until `forget_history`. A question about an animal that's forgotten, or that never was, fails with an `AnimalProblem`. So does `creature_of` for a dead one, and motion over fewer than 1 step. A least mass that's negative or not finite is refused as the Problem `:bad_least_mass`.

## Steering
`world.steer(animal, degrees, margin: 6)` turns a living animal clockwise about its center, with the faint cells within the margin. Unlike a cut's, that margin also crosses and takes specks' cells, even if it reaches only part of a speck. It never crosses or takes another animal's. Otherwise the field comes out as if you had cut its creature, turned the stamp and placed it at that center. But it's still the same animal, with its track and its family, and no animal's event is logged. Steering takes no step, so the animal's sighting for this step is replaced.

```stet
var field = Field.new(64, 64)
orbium.stamp().place_on(edit field, Point { x: 20.0, y: 20.0 })
var world = World.new(orbium.physics(), field)
for degrees in [0.0, 90.0, -45.0] {
  world.steer(0, degrees)
  for _ in 0..100 { world.step() }
  if world.animals.motion_of(0, 50)?.heading is some(heading) {
    Console.print("It heads {heading.to_fixed(0)} degrees.")
  }
}

for event in world.animals.events { Console.print("{event}") }
```
```text
It heads 68 degrees.
It heads 158 degrees.
It heads 113 degrees.
step 0: animal 0 was born
```

A steered animal may swallow specks, or shed up to half of its mass as specks, which only the creatures' history shows. Any angle but a quarter turn blurs it a little, so give it a few steps to recover. Orbium survives 3 degrees at every fifth step, but not at every step.

A steering that can't be done is refused, and changes nothing. The last three refusals are given, in that order, only if none above them applies.

| Refusal | Why |
|-|-|
| `:no_living_animal(id)` | The animal isn't living. This one is an `AnimalProblem`, and the rest are `Problem`s. |
| `:bad_angle`, `:bad_margin` | The angle isn't finite, or the margin is negative. |
| `:would_merge(ids)` | It would join these animals, as when one is turned into another. |
| `:would_split(id)` | It would break the animal into several. |
| `:would_die(id)` | It would leave the animal too light, or on none of its old cells, as can happen to a thin or hollow one. |
| `:would_give_birth` | It would make a new animal out of a speck or a loose piece. |
| `:would_change(id)` | It would change which cells another animal has, or a value in them. Of several such animals, this is the lowest identity. |
| `:would_wrap(id)` | Two turned cells that are above the threshold would land on the same cell, as can happen across a narrow grid. |
| `:would_crumble(id)` | It would leave the animal with less than half of its mass. |

## Limits
- A high threshold needs a wide margin, since more of a body is then faint cells and specks. A cut leaves the specks behind.
- A wide margin can take a neighbor's faint cells, which it may not survive. That a cut harms no other creature is about that creature's own cells.
- Rounding decides a mean that's exactly on a `:window`'s edge, and a mass that's exactly the least mass.
- Every channel counts toward creatures, even one that stands for food or terrain.
- Small steerings needn't add up, since the grid favors some headings.
- A slanted creature that's longer than the grid has an unreliable center, motion and steering.

## What's proved
These hold for every input, of the calls that return. They're about what you read from a world: `field()`, `creature_at`, `creatures`, `events`, `tracks` and its animals.

**Cells**
- Every value of every field is from 0 to 1, and is never NaN. `set` changes just the value that it names.
- Each cell whose channels add up to more than the threshold belongs to exactly one creature, and no other cell belongs to any.
- Two such cells within the link distance that you gave have the same creature, even across an edge, and each creature is joined up by such links.
- `creatures` has each living creature once, with its area, and is measured from the field as it is now. The sums for its mass and center are only tested.

**Identities and history**
- Through a step, a cut, a placing, a steering or a new field, a creature keeps its identity exactly if it overlaps just one creature of the next frame, which overlaps no other. Any other creature gets an identity that has never been used, even after `forget_history`, and no two share one.
- Each of those calls logs an event for every creature that comes or goes, and for none that stays, with the right step and cause. A new world's events are the births of its creatures.
- A birth or a death has no overlap, and a split or a merger names exactly the creatures that overlap. Every split and every merger is logged, and no event is logged twice. The order of the events within a frame is only tested.
- A track has one sighting for each step, and a living creature's last is the one in `creatures`. It ends just when its creature does, and it begins and ends at the steps of the events that name it. Tracks are in the order of their identities.
- Only `forget_history` drops an event or a track, or changes a sighting from an earlier step. It changes nothing but the events, the tracks and the animals' family ties.

**Animals**
- Each creature whose mass is at least the least mass is exactly one living animal, and no speck is any. `animal_of` and `creature_of` give those pairs, and `living` is in the order of `creatures`.
- All that's said above of identities and history holds for animals too, with the specks left out of both frames. A living animal's last sighting is its present creature.
- One animal is another's parent, and the other its child, exactly if one event ends the first and begins the second. A new animal's parents are just the animals that it overlaps in the frame before.
- Ancestors and descendants are all who can be reached through parents, or through children, and no others. No animal is its own ancestor. All four lists are in rising order, with no repeats.
- `forget_history` keeps the living animals and their latest sightings, and drops the rest.
- An animal has a motion unless it has just one sighting. The motion's `steps` is the number that you ask for, or all that a shorter track has. That its velocity, speed and heading are right for those steps is only tested.

**Cutting and placing**
- A cut empties the creature's cells, and the cells without a creature that its margin reaches. Every other cell is as it was. Every other creature keeps its identity and its cells, and no event is logged but that death. What's in the stamp is only tested.
- A placing gives each cell the greatest of its own value and the stamp's values that land on it. That the stamp lands at the point that you gave is only tested.

**Steering**
- After a steering, the same animals are living, and none has a new event. This is checked on every call: `steer` tries the new field first, and refuses it if an animal would have an event. It's proved that the check misses no event.
- A steering takes no step. Each animal keeps its family and its earlier sightings, and gains no sighting.
- Every other animal has exactly the cells that it had, with the same values. No two cells of the turned stamp that are above the threshold land on the same cell, and the steered animal keeps at least half of its mass. These too are checked on every call, and it's proved that the checks miss nothing.
- A steering empties the animal's cells, and the faint cells and specks' cells that its margin reaches without crossing another animal. It then places the turned stamp at the creature's center, and changes no other cell. What's in the stamp, and the turn itself, are only tested.
- A steering is always refused if the animal isn't living, the angle isn't finite or the margin is negative. That a harmless steering is accepted, and that a refusal gives the right reason, are only tested.

**Refusals**
- A refused `set`, `physics.step`, `place_on`, `place`, `cut`, `steer` or `replace_field` changes nothing.
- `get`, `set`, `physics.step`, `World.new`, `cut`, `copy_out`, `replace_field` and the questions about animals are refused exactly if an argument is unusable, such as a missing channel or a negative margin.
- `place` and `place_on` refuse a stamp with the wrong number of channels. That they accept a finite point, and refuse any other, is only tested.

## What's only tested
- The arithmetic of a step, against the plain formula, Conway's glider and Orbium, and that a world's step is its physics' step.
- Masses, centers, paths, the order of `creatures`, and what's in a stamp and where its anchor is. tests/model.tests works those out from the cells, along with identities, events, tracks, animals, families and motion. The runs in tests/random_runs.tests mix steps, painting, cuts, turns, placings, steerings and `forget_history`, on grids of many shapes. tests/shapes.tests checks centers and stamps against shapes whose answer is known.
- That a turn keeps the mass and goes by the right angle, and that a cut can be put back exactly.
- Where a tie lands, and that a lone animal that's steered by 90 and then by -90 is back on its own cells.
- That identities count from 0, and that with a least mass of 0 the animals' history is the creatures'.
- The default threshold, link, least mass, margin, time step and steps of motion, and which sizes, rows, rings and growth curves are refused.

It isn't proved that a call never panics. Indexes and integer sums that aren't proved are checked at run time.

## Speed
With Orbium's rule on four cores, a step of a 512 by 512 field takes about 3 ms, or 4 to 25 ms with tracking, as it gets more crowded. The time grows with the number of cells and rules, with the link, and with the square of the radius. bench/main.stet measures it.

Animals are matched from their creatures' overlaps, so they add next to nothing to a step. `motion_of` takes the same time however long a track is, and listing a family takes time in proportion to its size, apart from sorting it.

Each `cut`, `place` or `steer` finds all of the creatures again, however long the history is. To make thousands of changes, make them on a copy of the field, and call `replace_field` once.
