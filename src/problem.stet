// The reasons for which the package refuses a call.

pub type Problem = bad_size | ragged_rows | bad_value(F32) | no_such_channel(Int)

Problem is Shown {
  fn text(self) -> Text {
    match self {
      :bad_size => "a field needs a width, a height and a channel, and at most 2^40 values"
      :ragged_rows => "the rows and channels of a field must all be the same size"
      :bad_value(value) => "a cell's value must be from 0 to 1, and not {value}"
      :no_such_channel(channel) => "there is no channel {channel}"
    }
  }
}
