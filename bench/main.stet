// Times steps of worlds of several sizes, with and without following their creatures.
import creatures { Field, Physics, Point, Ring, Rule, World }
import random
import creatures/orbium

const steps = 20

fn main() {
  for side in [128, 512, 2048] { time("gliders", orbium.physics(), gliders(side)) }
  for side in [512, 2048] { time("noise", orbium.physics(), noise(side, 1)) }

  rules = List.filled_by(9, at => Rule {
    ring: Ring { radius: 50.0, peaks: [0.5, 1.0, 0.7] },
    growth: :bell(0.22, 0.03),
    source: at / 3,
    target: at % 3,
    strength: 1.0 / 3.0,
  })

  time("noise, 3 channels, 9 rings of radius 50", Physics.new(rules), noise(512, 3))
}

fn gliders(side: Int) -> Field {
  var field = Field.new(side, side)
  stamp = orbium.stamp()
  for y in 0..side by 64 {
    for x in 0..side by 64 { stamp.place_on(edit field, Point { x: F64(x), y: F64(y) }) }
  }

  field
}

fn noise(side: Int, channels: Int) -> Field {
  var field = Field.new(side, side, channels), rng = random.new(1)
  for channel in 0..channels {
    for cell in 0..side * side {
      field.set(cell % side, cell / side, F32(0.3 * rng.float()), channel)
    }
  }

  field
}

fn time(title: Str, physics: Physics, start: Field) {
  var field = copy start, world = World.new(physics, start)
  began = Clock.monotonic()
  for _ in 0..steps { physics.step(edit field) }
  halfway = Clock.monotonic()
  for _ in 0..steps { world.step() }
  ended = Clock.monotonic()

  Console.print(
    "{start.grid.width} by {start.grid.height}, {title}: {per_step(halfway - began)} ms a step, "
      + "or {per_step(ended - halfway)} ms with tracking ({world.creatures.size} creatures, mass {field.mass().to_fixed(0)})"
  )
}

fn per_step(total: Duration) -> Text { (1000.0 * total.float_seconds() / F64(steps)).to_fixed(1) }
