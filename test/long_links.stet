// Finds creatures by links that are far longer than usual. That takes a second or so, and would
// take minutes if the work grew with the square of the link.
import creatures { Field, Physics, World }

const side = 512

fn main() {
  began = Clock.monotonic()
  field = Field.from_rows([List.filled(side, List.filled(side, F32(1)))])
  world = World.new(Physics.new([]), field, link: side)
  if world.creatures.size != 1 { panic("a full field isn't one creature") }
  took = Clock.monotonic() - began
  if took > 30s { panic("a link of {side} took {took}") }
}
