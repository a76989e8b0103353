test "coordinates wrap around both edges" {
  var field = Field.new(3, 2, channels: 2)
  field.set(-1, -1, 0.5, channel: 1)
  expect field.get(2, 1, channel: 1) == 0.5 and field.get(5, 7, channel: 1) == 0.5
  expect field.get(2, 1) == 0.0 and field.mass() == 0.5
  expect field.get(Int.min_value(), Int.max_value()) == 0.0
}

test "a value outside 0 to 1 is refused" {
  var field = Field.new(2, 2)
  value = each(F32(-0.01), F32(1.01), F32.nan(), F32.infinity())
  expect field.set(0, 0, value) fails :bad_value(_)
  expect Field.from_rows([[[0.0, value]]]) fails :bad_value(_)
}

test "a channel that isn't there is refused" {
  var field = Field.new(2, 2)
  expect field.set(0, 0, 1.0, channel: 1) fails :no_such_channel(1)
  expect field.get(0, 0, channel: -1) fails :no_such_channel(-1)
}

test "rows are read from the top down, with a picture for each channel" {
  field = Field.from_rows([[[0.1, 0.2], [0.3, 0.4]], [[0.5, 0.6], [0.7, 0.8]]])
  expect field.get(1, 0) == 0.2 and field.get(0, 1) == 0.3 and field.get(0, 1, channel: 1) == 0.7
}

expect Field.new(0, 1) fails :bad_size
expect Field.new(1, -1) fails :bad_size
expect Field.new(1, 1, channels: 0) fails :bad_size
expect Field.new(Int.max_value(), Int.max_value()) fails :bad_size
expect Field.from_rows([]) fails :bad_size
expect Field.from_rows([[]]) fails :bad_size
expect Field.from_rows([[[]]]) fails :bad_size
expect Field.from_rows([[[0.0], [0.0, 0.0]]]) fails :ragged_rows
expect Field.from_rows([[[0.0]], [[0.0], [0.0]]]) fails :ragged_rows
