// Sets one glider going, turns a copy of it around to meet it, and tells what comes of that.
import creatures { Field, Motion, Point, World }
import creatures/orbium

const shades = " .:-=+*#%@"

fn main() {
  var field = Field.new(72, 56)
  orbium.stamp().place_on(edit field, Point { x: 10.0, y: 0.0 })
  var world = World.new(orbium.physics(), field)
  run(edit world, 20)

  world.place(world.copy_out(0).turned(120.0), Point { x: 54.0, y: 28.0 })
  draw(world)
  for _ in 0..3 {
    run(edit world, 25)
    draw(world)
  }

  Console.print("Creatures' events")
  for event in world.events { Console.print("  {event}") }

  Console.print("Creatures' tracks")
  for id, track in world.tracks {
    path = track.path()
    (first, last) = (path[0], path[path.size - 1])
    Console.print(
      "  {id} was seen for {path.size.with_noun("step", "steps")}, from {place(first)} to {place(last)}"
    )
  }

  Console.print("Animals' events, which leave out the specks")
  for event in world.animals.events { Console.print("  {event}") }

  Console.print("Animals")
  for id, _ in world.animals.tracks {
    Console.print(
      "  {id} has ancestors {world.animals.ancestors_of(id)}, and {travel(world.animals.motion_of(id))}"
    )
  }
}

fn travel(found: Motion?) -> Text {
  motion = found else return "was seen just once"
  heading = motion.heading else return "was last standing still"
  "was last going {motion.speed.to_fixed(2)} cells a step, heading {heading.to_fixed(0)} degrees"
}

fn run(edit world: World, steps: Int) {
  for _ in 0..steps { world.step() }
}

// A character is about twice as tall as it's wide, so each one stands for two rows.
fn draw(world: World) {
  Console.print("Step {world.steps}")
  field = world.field()
  border = "+{"-".repeat(field.grid.width)}+"
  Console.print(border)
  for y in 0..field.grid.height by 2 {
    var line = ""
    for x in 0..field.grid.width {
      value = (field.get(x, y) + field.get(x, y + 1)) / 2.0
      line.push_char(Char(shades[(value * 9.0).ceil().to_int_clamped(0, 9)]))
    }

    Console.print("|{line}|")
  }

  Console.print(border)
  for creature in world.creatures {
    kind = if world.animal_of(creature.id) is some(id) { "animal {id}" } else { "a speck" }
    Console.print(
      "  {creature.id} is {kind} at {place(creature.center)}, with mass {creature.mass.to_fixed(1)}"
    )
  }

  Console.print("")
}

fn place(point: Point) -> Text { "({point.x.to_fixed(1)}, {point.y.to_fixed(1)})" }
