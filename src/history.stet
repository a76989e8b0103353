// A history is a log of events, and a track for each identity. A world keeps one for its creatures
// and one for its animals. Callers read `events` and `tracks` as fields of World and of Animals, so
// each of those has to declare the two, but only this module adds to them.
import ./creature { Creature }
import ./grid { Grid }
import ./identity { names_only_movers }
import ./lineage { Cause, Change, Id }
import ./lists { all_differ }
import ./track { Track, are_in_order, has_tracked, new_ones_come_last, update_tracks }

// `step` is how many steps had been taken when the change was first seen.
pub data Event { step: Int, cause: Cause, change: Change }

// Like an Event, but the identities in its change are animals'.
pub data AnimalEvent { step: Int, cause: Cause, change: Change }

// The language makes us declare those two apart, since a value prints by its type. As aliases of
// one generic type, they'd lose their fields in `stet doc`, and a caller's function couldn't fail
// with both. This trait lets all else be written once.
internal trait Logged {
  of(step: Int, cause: Cause, take change: Change) -> Self uses nothing
  spec as_event(self) -> Event
}

pub Event is Logged {
  fn of(step: Int, cause: Cause, take change: Change) -> Event { Event { step, cause, change } }
  spec fn as_event(self) -> Event { self }
}

pub AnimalEvent is Logged {
  fn of(step: Int, cause: Cause, take change: Change) -> AnimalEvent {
    AnimalEvent { step, cause, change }
  }

  spec fn as_event(self) -> Event { Event { step: @step, cause: @cause, change: @change } }
}

pub Event is Shown {
  fn text(self) -> Text { sentence(@step, @cause, "", @change) }
}

pub AnimalEvent is Shown {
  fn text(self) -> Text {
    sentence(@step, @cause, if @change is :merged(_, _) { "animals " } else { "animal " }, @change)
  }
}

fn sentence(step: Int, cause: Cause, noun: Str, change: Change) -> Text {
  "step {step}: {noun}{change}{if cause is :by_hand { ", by hand" } else { "" }}"
}

// What always holds of a history, given who's living.
internal spec fn is_history<E: Logged>(events: [E], tracks: Map<Id, Track>, living: [Id]) -> Bool {
  // A track is open exactly while its creature or animal lives.
  are_in_order(tracks)
    and (every id in living { tracks.has(id) })
    and (every id, track in tracks {
      track.id == id and (track.ended_at is none) == living.has(id)
    })
    // The log and the tracks tell one story: no track ends without an event at that step, and no
    // event ends one that's still there.
    and (every id, track in tracks {
      if track.ended_at is some(step) { has_end_of(events, id, step) }
    })
    and every event in events { agrees_with(event.as_event(), tracks) }
}

spec fn has_end_of<E: Logged>(events: [E], id: Id, step: Int) -> Bool {
  any event in events {
    event.as_event().step == step and event.as_event().change.ends(id)
  }
}

// Each one that the event names has a track, which ends or begins at that step.
spec fn agrees_with(event: Event, tracks: Map<Id, Track>) -> Bool {
  Event { step, change, .. } = event
  every id: Id {
    (if change.ends(id) { tracks.get(id) is some(track) and track.ended_at == step })
      and (if change.begins(id) {
        tracks.get(id) is some(track) and track.sightings[0].step == step
      })
  }
}

// Adds a frame to a history. The changes lead from the `earlier` identities to `ids`, and
// `sightings` has the creature that each of `ids` is now.
internal fn record<E: Logged>(
  edit events: List<E>,
  edit tracks: Map<Id, Track>,
  earlier: [Id],
  take changes: List<Change>,
  ids: [Id],
  sightings: [Creature],
  grid: Grid,
  step: Int,
  cause: Cause,
) {
  proved require is_history(events, tracks, earlier)
  proved require all_differ(ids) and new_ones_come_last(tracks, ids)
  proved require every id in ids { earlier.has(id) or not tracks.has(id) }
  proved require every id in earlier {
    ids.has(id) or any change in changes { change.ends(id) }
  }

  proved require every change in changes { names_only_movers(change, earlier, ids) }
  proved require sightings.size == ids.size
    and every sighting in sightings { sighting.step == step }
  proved require every id in earlier { 0 <= step - tracks[id].latest().step <= 1 }

  claim is_history(events, tracks, ids)
  claim has_logged(old events, events, step, cause)
  claim changes_since(old events, events) == old changes
  claim has_tracked(old tracks, tracks, ids, sightings, grid, step)

  log(edit events, changes, step, cause)
  update_tracks(edit tracks, earlier, ids, sightings, grid, step)

  // These shorten the search for why the log and the tracks still agree.
  spec logged = (old events).size
  prove every id in earlier {
    ids.has(id) or any i in logged..events.size { events[i].as_event().change.ends(id) }
  }

  proof tracks_keep_up(old tracks, tracks, earlier, ids, sightings, grid, step)
  prove every i in 0..logged { agrees_with(events[i].as_event(), tracks) }

  prove every i in logged..events.size { agrees_with(events[i].as_event(), tracks) }

  prove every id, track in tracks {
    if track.ended_at is some(at) { has_end_of(events, id, at) }
  }
}

fn log<E: Logged>(edit events: List<E>, take changes: List<Change>, step: Int, cause: Cause) {
  claim has_logged(old events, events, step, cause)
  claim changes_since(old events, events) == old changes

  for change in take changes { events.push(E.of(step, cause, change)) }
}

// The earlier events are still there, and any later ones have this step and cause.
internal spec fn has_logged<E: Logged>(before: [E], after: [E], step: Int, cause: Cause) -> Bool {
  before.is_prefix_of(after) and every event in after[before.size..] {
    event.as_event().step == step and event.as_event().cause == cause
  }
}

internal spec fn changes_since<E: Logged>(before: [E], after: [E]) -> [Change] {
  after[min(before.size, after.size)..].map(event => event.as_event().change)
}

// The events are the births of the living, once each.
internal spec fn are_births<E: Logged>(events: [E], living: [Id], step: Int, cause: Cause) -> Bool {
  has_logged([], events, step, cause)
    and (every id in living {
      any event in events { event.as_event().change == :born(id) }
    })
    and (every event in events { event.as_event().change is :born(id) and living.has(id) })
    and all_differ(changes_since([], events))
}

// Bringing the tracks up to date keeps them in agreement with the old events, and with the new.
proof fn tracks_keep_up(
  before: Map<Id, Track>,
  after: Map<Id, Track>,
  earlier: [Id],
  ids: [Id],
  creatures: [Creature],
  grid: Grid,
  step: Int,
) {
  require has_tracked(before, after, ids, creatures, grid, step)
  require every id: Id {
    earlier.has(id) == (before.get(id) is some(track) and track.ended_at is none)
  }

  require every id in ids { earlier.has(id) or not before.has(id) }
  require every creature in creatures { creature.step == step }

  claim every event: Event {
    if agrees_with(event, before) { agrees_with(event, after) }
  }

  claim every event: Event {
    if event.step == step and names_only_movers(event.change, earlier, ids) {
      agrees_with(event, after)
    }
  }

  claim every id, track in after {
    if track.ended_at is some(at) {
      before.get(id)?.ended_at == at or (at == step and earlier.has(id) and not ids.has(id))
    }
  }
}
