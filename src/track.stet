// One creature's life, or one animal's, step by step.
import ./creature { Creature }
import ./grid { Grid, Point }
import ./lineage { Id }
import ./lists { all_differ }
import ./motion { Motion }

pub type Track {
  pub readonly id: Id,
  // The creature that it was at each step, oldest first. An animal's keep their creatures'
  // identities.
  pub readonly sightings: List<Creature>,
  // The step of the event that ended it, or none while it lives.
  pub readonly ended_at: Int? = none,
  internal readonly grid: Grid,
  // The path. It's kept so that asking for the motion at every step doesn't slow a long run down.
  unwrapped: List<Point>,
} where sightings.size > 0 and unwrapped.size == sightings.size
  // No step is skipped or shown twice.
  claim every at, sighting in @sightings { sighting.step == @sightings[0].step + at }
  // The path that's kept is never stale.
  claim every at, point in @unwrapped {
    identical(
      point,
      if at == 0 {
        @sightings[0].center
      } else {
        unwrapped_center(@sightings[at], @unwrapped[at - 1], @grid)
      },
    )
  }

internal spec fn Track.latest(self) -> Creature { @sightings[@sightings.size - 1] }

internal fn Track.new(id: Id, grid: Grid, take first: Creature) -> Track {
  Track { id, unwrapped: [first.center], sightings: [first], grid }
}

// A change by hand shows a creature twice in one step, and the later sighting is the one to keep.
fn Track.add(edit self, take sighting: Creature) {
  proved require 0 <= sighting.step - @latest().step <= 1

  claim @carries_on(old self, old sighting)

  last = @sightings.size - 1
  if @sightings[last].step == sighting.step {
    @unwrapped[last] = if last == 0 {
      sighting.center
    } else {
      unwrapped_center(sighting, @unwrapped[last - 1], @grid)
    }

    @sightings[last] = sighting
  } else {
    @unwrapped.push(unwrapped_center(sighting, @unwrapped[last], @grid))
    @sightings.push(sighting)
  }
}

fn Track.end(edit self, step: Int) { @ended_at = step }

// The centers, with the wrapping undone: the path carries on past an edge, and doesn't jump back.
// Each move is taken to have gone the shorter way around.
pub fn Track.path(self) -> List<Point> { @unwrapped }

// How it moved in its last steps, or in all of them if it has fewer. It takes two sightings to
// move.
internal fn Track.motion(self, steps: Int) -> Motion? {
  require steps >= 1

  claim (result is none) == (@sightings.size == 1)
  claim if result is some(motion) { motion.steps == min(steps, @sightings.size - 1) }

  last = @unwrapped.size - 1
  if last == 0 { return none }
  used = min(steps, last)
  Motion.between(@unwrapped[last - used], @unwrapped[last], used)
}

fn unwrapped_center(sighting: Creature, previous: Point, grid: Grid) -> Point {
  Point {
    x: nearest_lap(sighting.center.x, previous.x, F64(grid.width)),
    y: nearest_lap(sighting.center.y, previous.y, F64(grid.height)),
  }
}

// Adds as many whole laps to a position as bring it nearest to the previous one.
fn nearest_lap(position: F64, previous: F64, lap: F64) -> F64 {
  position + lap * ((previous - position) / lap).round()
}

// Brings the tracks up to date, given the identities of the last frame and of this one, and the
// creature that each of this frame's is now.
internal fn update_tracks(
  edit tracks: Map<Id, Track>,
  earlier: [Id],
  ids: [Id],
  creatures: [Creature],
  grid: Grid,
  step: Int,
) {
  proved require ids.size == creatures.size and all_differ(ids)
  proved require every id, track in tracks {
    track.id == id and (track.ended_at is none) == earlier.has(id)
  }

  proved require every i, id in ids {
    if tracks.get(id) is some(track) { 0 <= creatures[i].step - track.latest().step <= 1 }
  }

  proved require are_in_order(tracks) and new_ones_come_last(tracks, ids)

  claim are_in_order(tracks)
  claim has_tracked(old tracks, tracks, ids, creatures, grid, step)

  living = Set.of(ids)
  for at, each in earlier {
    invariant every id: Id {
      if not living.has(id) and (any i in 0..at { earlier[i] == id }) {
        has_ended(old tracks, tracks, id, step)
      } else {
        identical(tracks.get(id), (old tracks).get(id))
      }
    }

    if not living.has(each) { tracks[each].end(step) }
  }

  for at, each in ids {
    invariant every id: Id { living.has(id) or has_ended(old tracks, tracks, id, step) }
    invariant are_in_order(tracks)
    invariant every i in 0..at { is_tracked(old tracks, tracks, ids[i], creatures[i], grid) }
    invariant every i in at..ids.size { identical(tracks.get(ids[i]), (old tracks).get(ids[i])) }

    if edit tracks.get(each) is some(track) {
      track.add(creatures[at])
    } else {
      tracks[each] = Track.new(each, grid, creatures[at])
    }
  }
}

// Drops the tracks that have ended, and keeps only the latest sighting of the others.
internal fn restart_tracks(edit tracks: Map<Id, Track>) {
  proved require are_in_order(tracks)

  claim are_in_order(tracks)
  claim every id: Id {
    if (old tracks).get(id) is some(earlier) and earlier.ended_at is none {
      tracks.get(id) is some(track) and track.begins_with(id, earlier.latest(), earlier.grid)
    } else {
      not tracks.has(id)
    }
  }

  var restarted = Map<Id, Track>()
  for id, track in tracks {
    // Each track that's still to come belongs after those that are there.
    invariant are_in_order(restarted) and every done, _ in restarted {
      every later, _ in _rest { done < later }
    }

    if track.ended_at is none {
      restarted[id] = Track.new(id, track.grid, track.sightings[track.sightings.size - 1])
    }
  }

  tracks = restarted
}

internal spec fn are_in_order(tracks: Map<Id, Track>) -> Bool {
  every i in 0..tracks.size {
    every j in 0..i { tracks.key_at(j) < tracks.key_at(i) }
  }
}

// A new track goes at the end, so its identity has to be the greatest yet.
internal spec fn new_ones_come_last(tracks: Map<Id, Track>, ids: [Id]) -> Bool {
  every i, id in ids {
    tracks.has(id)
      or ((every other, _ in tracks { other < id }) and every j in 0..i { ids[j] < id })
  }
}

// Each identity carries on its track or begins one. Any other track ends now, unless it had ended.
internal spec fn has_tracked(
  before: Map<Id, Track>,
  after: Map<Id, Track>,
  ids: [Id],
  creatures: [Creature],
  grid: Grid,
  step: Int,
) -> Bool {
  ids.size == creatures.size
    and (every i, id in ids { is_tracked(before, after, id, creatures[i], grid) })
    and every id: Id { ids.has(id) or has_ended(before, after, id, step) }
}

spec fn is_tracked(
  before: Map<Id, Track>,
  after: Map<Id, Track>,
  id: Id,
  creature: Creature,
  grid: Grid,
) -> Bool {
  track = after.get(id) else return false
  earlier = before.get(id) else return track.begins_with(id, creature, grid)
  track.carries_on(earlier, creature)
}

spec fn has_ended(before: Map<Id, Track>, after: Map<Id, Track>, id: Id, step: Int) -> Bool {
  earlier = before.get(id) else return not after.has(id)
  after.get(id) is some(track) and track.is_end_of(earlier, earlier.ended_at else step)
}

// This is the earlier track with a new latest sighting. Those of earlier steps are as they were.
spec fn Track.carries_on(self, earlier: Track, sighting: Creature) -> Bool {
  @id == earlier.id
    and @grid == earlier.grid
    and @ended_at == earlier.ended_at
    and identical(@latest(), sighting)
    and @sightings[0].step == earlier.sightings[0].step
    and every at in 0..@sightings.size - 1 {
      at < earlier.sightings.size and identical(@sightings[at], earlier.sightings[at])
    }
}

internal spec fn Track.begins_with(self, id: Id, sighting: Creature, grid: Grid) -> Bool {
  @id == id
    and @grid == grid
    and @ended_at is none
    and @sightings.size == 1
    and identical(@latest(), sighting)
}

spec fn Track.is_end_of(self, earlier: Track, step: Int) -> Bool {
  @id == earlier.id
    and @grid == earlier.grid
    and @ended_at == step
    and identical(@sightings, earlier.sightings)
}
