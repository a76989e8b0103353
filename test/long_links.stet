// Finds, measures and cuts creatures by links that are far longer than usual. Each case takes a few
// seconds at most, and would take minutes if any of that work grew with the square of the link.
import creatures { Field, Physics, World }

const side = 512

fn try_links(shape: Str, is_full: fn(Int, Int) -> Bool) {
  field = Field.from_rows([
    List.filled_by(side, y => List.filled_by(side, x => F32(if is_full(x, y) { 1 } else { 0 }))),
  ])

  for link in [32, 128, side] {
    began = Clock.monotonic()
    var world = World.new(Physics.new([]), copy field, link: link)
    _ = world.cut(0)
    if world.field().mass() > 0.0 { panic("{shape} isn't one creature at a link of {link}") }
    took = Clock.monotonic() - began
    if took > 30s { panic("{shape} took {took} at a link of {link}") }
  }
}

fn main() {
  try_links("a full field", (_, _) => true)
  try_links("a field of specks", (x, y) => x % 2 == 0 and y % 2 == 0)
  try_links("a slanted band", (x, y) => x < side - 16 and (x - y).abs() < side / 4)
}
