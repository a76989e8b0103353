import ./field { Field }
import ./physics { Physics, Rule }
import ./ring { Ring }

// A field of one channel, where "." is 0, "#" is 1 and a digit is that many tenths.
pub fn drawn(rows: [Str]) -> Field { Field.from_rows([rows.map(row => row.bytes.map(shade_of))]) }

fn shade_of(mark: u8) -> F32 {
  match mark {
    '.' => 0.0
    '#' => 1.0
    else => F32(mark - '0') / 10.0
  }
}

// Conway's rules. A cell counts itself as half a neighbor, so it lives if the count is from 2.5 to
// 3.5, out of 8.5.
pub fn game_of_life() -> Physics {
  ring = Ring { radius: 1.9, peaks: [0.5, 1.0], profile: :flat }
  Physics.new([Rule { ring, growth: :window(3.0 / 8.5, 0.75 / 8.5) }], time_step: 1.0)
}
