// The rules by which a field changes from one step to the next.
import parallel
import ./field { Field }
import ./growth { Growth }
import ./kernel { Kernel, Padded }
import ./problem { Problem }
import ./ring { Ring }

// Each cell senses the source channel through the ring. Its target channel then changes at the
// growth curve's rate, times the strength.
pub data Rule { ring: Ring, growth: Growth, source: Int = 0, target: Int = 0, strength: F64 = 1.0 }

// Rules that have been checked and made ready to run, on a grid of any size.
pub type Physics { rules: List<ReadyRule>, pub readonly time_step: F64 }

type ReadyRule { rule: Rule, kernel: Kernel }

pub fn Physics.new(rules: [Rule], time_step: F64 = 0.1) -> Physics fails Problem {
  if not (time_step.is_finite() and time_step > 0.0) { fail :bad_time_step }
  var ready = List<ReadyRule>()
  for at, rule in rules {
    if not rule.growth.is_valid() { fail :bad_growth(at) }
    if not rule.strength.is_finite() { fail :bad_strength(at) }
    kernel = Kernel.of(rule.ring) else fail :bad_ring(at)
    ready.push(ReadyRule { rule, kernel })
  }

  Physics { rules: ready, time_step }
}

// Whether a field with so many channels has every one that the rules name.
internal spec fn Physics.suits(self, channels: Int) -> Bool {
  every ready in @rules {
    0 <= ready.rule.source < channels and 0 <= ready.rule.target < channels
  }
}

internal fn Physics.check_channels(self, field: Field) fails Problem {
  claim succeeds == @suits(field.channels())

  for ready in @rules {
    (source, target) = (ready.rule.source, ready.rule.target)
    if not 0 <= source < field.channels() { fail :no_such_channel(source) }
    if not 0 <= target < field.channels() { fail :no_such_channel(target) }
  }
}

// Moves the field on by one time step. Every rule senses the field as it was before the step.
pub fn Physics.step(self, edit field: Field) fails Problem {
  claim succeeds == @suits((old field).channels())
  claim if fails { identical(field, old field) }
  claim field.grid == old field.grid and field.channels() == (old field).channels()

  @check_channels(field)
  grid = field.grid
  channels = field.channels()
  sources = parallel.map(@rules, ready => ready.kernel.pad(grid, field.planes[ready.rule.source]))
  changes = parallel.filled_by(grid.height, y => @changes_in_row(sources, y, grid.width, channels))
  for y, row in changes {
    for channel, amounts in row { field.add_to_row(channel, y, amounts) }
  }
}

// How much each channel of each cell in row y is to change.
fn Physics.changes_in_row(
  self,
  sources: [Padded],
  y: Int,
  width: Int,
  channels: Size,
) -> List<List<F64>> {
  var changes = List.filled(channels, List.filled(width, 0.0))
  for at, ready in @rules {
    rule = ready.rule
    edit amounts = changes[rule.target]
    for x, sensed in ready.kernel.sense_row(sources[at], y) {
      amounts[x] += rule.strength * rule.growth.rate(sensed)
    }
  }

  for edit amounts in changes {
    for edit amount in amounts { amount *= @time_step }
  }

  changes
}
