// One creature's life, step by step.
import ./creature { Creature }
import ./grid { Grid, Point }
import ./lineage { Id }

pub type Track {
  pub readonly id: Id,
  // The creature as it was at each step, oldest first.
  pub readonly sightings: List<Creature>,
  // The step of the event that ended it, or none while it lives.
  pub readonly ended_at: Int? = none,
  grid: Grid,
} where sightings.size > 0

internal fn Track.new(grid: Grid, take first: Creature) -> Track {
  Track { id: first.id, sightings: [first], grid }
}

// A change by hand shows a creature twice in one step, and the later sighting is the one to keep.
internal fn Track.add(edit self, take sighting: Creature) {
  last = @sightings.size - 1
  if @sightings[last].step == sighting.step {
    @sightings[last] = sighting
  } else {
    @sightings.push(sighting)
  }
}

internal fn Track.end(edit self, step: Int) { @ended_at = step }

// The centers, with the wrapping undone: the path carries on past an edge, and doesn't jump back.
// Each move is taken to have gone the shorter way around.
pub fn Track.path(self) -> List<Point> {
  var path = List<Point>()
  for sighting in @sightings {
    center = sighting.center
    previous = path.last() else center
    path.push(Point {
      x: nearest_lap(center.x, previous.x, F64(@grid.width)),
      y: nearest_lap(center.y, previous.y, F64(@grid.height)),
    })
  }

  path
}

// Adds as many whole laps to a position as bring it nearest to the previous one.
fn nearest_lap(position: F64, previous: F64, lap: F64) -> F64 {
  position + lap * ((previous - position) / lap).round()
}
