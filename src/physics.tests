import random
import ./helpers { drawn, game_of_life }
import ./ring { Profile }

test "Conway's glider moves one cell diagonally in four steps, and goes around the grid" {
  start = drawn([".#....", "..#...", "###...", "......", "......", "......"])
  physics = game_of_life()
  var field = copy start
  for _ in 0..4 { physics.step(edit field) }
  expect field == drawn(["......", "..#...", "...#..", ".###..", "......", "......"])
  for _ in 4..24 { physics.step(edit field) }
  expect field == start
}

// One cell's next value, straight from the definition.
fn plainly_next(rules: [Rule], time_step: F64, field: Field, x: Int, y: Int, channel: Int) -> F64 {
  var value = F64(field.get(x, y, channel))
  for rule in rules.filter(rule => rule.target == channel) {
    var sum = 0.0, total = 0.0
    for dy in -4..=4 {
      for dx in -4..=4 {
        weight = rule.ring.weight(F64(dx).hypot(F64(dy)))
        sum += weight * field.get(x + dx, y + dy, rule.source)
        total += weight
      }
    }

    value += time_step * rule.strength * rule.growth.rate(sum / total)
  }

  value.clamp(0.0, 1.0)
}

fn noise(edit rng: random.Rng, width: Size, height: Size, channels: Size) -> Field {
  Field.from_rows(List.filled_by(channels, _ => {
    List.filled_by(height, _ => List.filled_by(width, _ => F32(rng.float())))
  }))
}

test "a step of several rules and channels agrees with the definition" (seed: u32) {
  var rng = random.new(seed)
  before = noise(edit rng, 7, 5, 3)
  rules = List.filled_by(rng.below(5), _ => Rule {
    ring: Ring { radius: 2.0 + 2.9 * rng.float(), peaks: [rng.float(), 1.0] },
    growth: :bell(0.3 + 0.4 * rng.float(), 0.1),
    source: rng.below(3),
    target: rng.below(3),
    strength: 4.0 * rng.float() - 2.0,
  })

  var after = copy before
  Physics.new(rules, 0.25).step(edit after)
  for channel in 0..3 {
    for cell in 0..35 {
      (x, y) = (cell % 7, cell / 7)
      expected = plainly_next(rules, 0.25, before, x, y, channel)
      expect F64(after.get(x, y, channel)).is_near(expected, 1e-4)
    }
  }
}

test "rates that overflow still just fill or empty a cell" {
  sign = each(1.0, -1.0)
  rule = Rule {
    ring: Ring { radius: 2.0 },
    growth: :points([(0.0, sign)]),
    strength: F64.max_value(),
  }

  var field = drawn(["5#."])
  Physics.new([rule, rule], F64.max_value()).step(edit field)
  expect field == drawn([if sign > 0.0 { "###" } else { "..." }])
}

test "a bad rule is refused, by its position" {
  good = Rule { ring: Ring { radius: 3.0 }, growth: :bell(0.2, 0.1) }
  expect Physics.new([good, Rule { ..good, ring: Ring { radius: 0.5 } }]) fails :bad_ring(1)
  expect Physics.new([Rule { ..good, growth: :bell(0.2, 0.0) }]) fails :bad_growth(0)
  expect Physics.new([Rule { ..good, strength: F64.nan() }]) fails :bad_strength(0)
  expect Physics.new([good], each(0.0, -1.0, F64.nan(), F64.infinity())) fails :bad_time_step

  var field = drawn(["#."])
  expect Physics.new([Rule { ..good, source: 1 }]).step(edit field) fails :no_such_channel(1)
  expect Physics.new([Rule { ..good, target: -1 }]).step(edit field) fails :no_such_channel(-1)
}

test "a band whose peak is 0 is allowed, and isn't sensed" {
  ring = Ring { radius: 3.0, peaks: [0.0, 1.0], profile: :flat }
  var field = Field.new(7, 7)
  field.set(3, 3, 1.0)
  Physics.new([Rule { ring, growth: :points([(0.0, 0.0), (0.01, 1.0)]) }], 0.5).step(edit field)
  expect [0, 1, 2].map(x => field.get(x, 3)) == [0.0, 0.5, 0.0]
}

expect Physics.new([]).time_step == 0.1

test "a full field stays full under a window that reaches up to 1" {
  (radius, growth) = each((8.0, Growth.window(0.75, 0.25)), (13.0, Growth.window(0.7, 0.3)))
  var field = drawn(["##", "##"])
  Physics.new([Rule { ring: Ring { radius }, growth }]).step(edit field)
  expect field == drawn(["##", "##"])
}

// Cells stop at empty and at full, so whole regions sense exactly 0 or 1.
test "a window that ends at 0 or 1 takes in an empty or a full field, under any ring" (seed: u32) {
  var rng = random.new(seed)
  ring = Ring {
    radius: 2.0 + 10.0 * rng.float(),
    peaks: [rng.float(), 1.0],
    profile: rng.choice([Profile.smooth, :polynomial, :bell(0.15), :flat]) else :flat,
  }

  hundredths = 1 + rng.below(50)
  (width, rest) = (F64(hundredths) / 100.0, F64(100 - hundredths) / 100.0)
  for (start, center, strength) in [("#", rest, -1.0), (".", width, 1.0)] {
    var field = drawn([start])
    Physics.new([Rule { ring, growth: :window(center, width), strength }], 0.5).step(edit field)
    expect field == drawn(["5"])
  }
}
