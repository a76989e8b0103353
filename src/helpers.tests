import ./field { Field }

// A field of one channel, where "." is 0, "#" is 1 and a digit is that many tenths.
pub fn drawn(rows: [Str]) -> Field { Field.from_rows([rows.map(row => row.bytes.map(shade_of))]) }

fn shade_of(mark: u8) -> F32 {
  match mark {
    '.' => 0.0
    '#' => 1.0
    else => F32(mark - '0') / 10.0
  }
}
