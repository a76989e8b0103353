// The reasons for which the package refuses a call.

// More cases may be added, so a program that matches on these should have an `else`.
pub type Problem =
  | bad_size
  | ragged_rows
  | bad_value(F32)
  | no_such_channel(Int)
  | different_grid
  | different_channels
  | no_such_creature(Int)
  | bad_margin
  | bad_position
  | bad_angle
  | bad_threshold
  | bad_link
  | bad_least_mass
  | bad_time_step
  // These three hold the rule's position in the list, from 0.
  | bad_ring(Int)
  | bad_growth(Int)
  | bad_strength(Int)
  // These four name the animal's event that a steering would have brought about.
  | would_die(Int)
  | would_split(Int)
  | would_merge(List<Int>)
  | would_give_birth
  // A steering would have changed the cells of this animal, which isn't the one that was steered.
  | would_change(Int)
  // A steering would have done one of these to the animal itself.
  | would_wrap(Int)
  | would_crumble(Int)

Problem is Shown {
  fn text(self) -> Text {
    match self {
      :bad_size => "a field needs a width, a height and a channel, and at most 2^40 values"
      :ragged_rows => "the rows and channels of a field must all be the same size"
      :bad_value(value) => "a cell's value must be from 0 to 1, and not {value}"
      :no_such_channel(channel) => "there is no channel {channel}"
      :different_grid => "the field must have the same width and height as the world's"
      :different_channels => "the number of channels must be the same as the field's"
      :no_such_creature(id) => "there is no living creature {id}"
      :bad_margin => "a margin can't be negative"
      :bad_position => "a stamp's position and anchor must be finite"
      :bad_angle => "an angle must be finite"
      :bad_threshold => "the threshold must be finite, and not negative"
      :bad_link => "the link distance must be at least 1"
      :bad_least_mass => "the least mass must be finite, and not negative"
      :bad_time_step => "the time step must be finite and above 0"
      :bad_ring(rule) => "rule {rule}'s ring needs a radius from 0 to 2^20, finite peaks that "
        + "aren't negative, a width above 0 if it's a bell, and some weight on at least one cell"
      :bad_growth(rule) => "rule {rule}'s growth curve needs a finite center and a width above 0, "
        + "or points that go rightward from 0 to 1 with rates from -1 to 1"
      :bad_strength(rule) => "rule {rule}'s strength must be finite"
      :would_die(id) => "steering would leave animal {id} too light, or on none of its old cells"
      :would_split(id) => "steering would split animal {id} into several animals"
      :would_merge(ids) => "steering would merge animals {ids}"
      :would_give_birth => "steering would make a new animal out of a speck or a loose piece"
      :would_change(id) => "steering would change animal {id}, which isn't the one being steered"
      :would_wrap(id) => "steering would wrap animal {id} around the grid and onto itself"
      :would_crumble(id) => "steering would make animal {id} lose more than half of its mass"
    }
  }
}

// Why a question about an animal was refused.
pub type AnimalProblem =
  | no_living_animal(Int)
  // It never was, or it has been forgotten.
  | no_such_animal(Int)
  | bad_steps

AnimalProblem is Shown {
  fn text(self) -> Text {
    match self {
      :no_living_animal(id) => "there is no living animal {id}"
      :no_such_animal(id) => "there is no animal {id} in the history"
      :bad_steps => "motion must be measured over at least 1 step"
    }
  }
}
