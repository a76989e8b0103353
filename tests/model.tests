// A slow model of a world, written from SPEC.md's own words. Parts of it look like the package's
// code, but it mustn't share any with what it checks, or one slip would change both.
import creatures {
  AnimalEvent, Cause, Change, Creature, Event, Field, Grid, Id, Point, Problem, Stamp,
}

// What a world should show, worked out slowly from its fields alone.
pub data Model {
  field: Field,
  threshold: F32,
  link: Int,
  steps: Int = 0,
  owners: List<Id?>,
  next_id: Id = 0,
  events: List<Event> = [],
  sightings: Map<Id, List<Creature>> = Map(),
  animals: AnimalModel,
}

pub data AnimalModel {
  least_mass: F64,
  owners: List<Id?>,
  next_id: Id = 0,
  events: List<AnimalEvent> = [],
  sightings: Map<Id, List<Creature>> = Map(),
  // Each is a parent and its child.
  ties: List<(Id, Id)> = [],
}

pub fn Model.new(field: Field, threshold: F32, link: Int, least_mass: F64) -> Model {
  owners = List<Id?>.filled(field.grid.size(), none)
  var model = Model { field, threshold, link, owners, animals: AnimalModel { least_mass, owners } }
  model.move_to(field, :start)
  model
}

pub fn Model.move_to(edit self, field: Field, cause: Cause) {
  owners = matched(@owners, blobs_in(field, @threshold, @link), edit @next_id)
  for change in expected_changes(@owners, owners) {
    @events.push(Event { step: @steps, cause, change })
  }

  (@field, @owners) = (field, owners)
  for id in ids_in(owners) { add_sighting(edit @sightings, id, @measured(id)) }
  @follow_animals(cause)
}

fn Model.follow_animals(edit self, cause: Cause) {
  specks = ids_in(@owners).filter(id => @measured(id).mass < @animals.least_mass)
  heavy = @owners.map(owner => if owner is some(id) and specks.has(id) { none } else { owner })
  before = @animals.owners
  after = matched(before, heavy, edit @animals.next_id)
  for change in expected_changes(before, after) {
    @animals.events.push(AnimalEvent { step: @steps, cause, change })
  }

  @animals.owners = after
  for id in ids_in(after) {
    add_sighting(edit @animals.sightings, id, @creature_of(id))
    if before.has(id) { continue }
    for parent in partners(id, after, before) { @animals.ties.push((parent, id)) }
  }
}

// Each cell's identity, given those of the last frame and this frame's blobs.
fn matched(before: [Id?], blobs: [Id?], edit next_id: Id) -> List<Id?> {
  var ids = Map<Id, Id>()
  for blob in ids_in(blobs) {
    parents = partners(blob, blobs, before)
    if parents is [parent] and partners(parent, before, blobs).size == 1 {
      ids[blob] = parent
    } else {
      ids[blob] = next_id
      next_id += 1
    }
  }

  blobs.map(blob => blob.map(number => ids[number]))
}

fn add_sighting(edit sightings: Map<Id, List<Creature>>, id: Id, seen: Creature) {
  edit track = sightings.get_or_insert(id, [])
  track.retain(earlier => earlier.step < seen.step)
  track.push(seen)
}

pub fn Model.creature_of(self, animal: Id) -> Creature {
  @measured(partners(animal, @animals.owners, @owners)[0])
}

// An animal's cells, each with its values.
fn Model.body_of(self, animal: Id) -> List<(Int, List<F32>)> {
  all_cells(@field.grid)
    .filter(cell => @animals.owners[cell] == animal)
    .map(cell => (cell, @field.planes.map(plane => plane[cell])))
}

pub fn Model.forget_history(edit self) {
  (@events, @animals.events, @animals.ties) = ([], [], [])
  @sightings = Map.of(ids_in(@owners), id => (id, List<Creature>.filled(1, @measured(id))))
  living = ids_in(@animals.owners)
  @animals.sightings = Map.of(living, id => (id, List<Creature>.filled(1, @creature_of(id))))
}

// A creature's cells, and those that it can reach in so many moves, over cells that have no owner.
pub fn Model.reach_of(self, id: Id, moves: Int, owners: [Id?]) -> List<Int> {
  var reached = @cells_of(id)
  for _ in 0..moves {
    reached += all_cells(@field.grid).filter(cell => {
      owners[cell] is none
        and not reached.has(cell)
        and reached.any(other => distance(@field.grid, cell, other) == 1)
    })
  }

  reached
}

fn Model.cells_of(self, id: Id) -> List<Int> {
  all_cells(@field.grid).filter(cell => @owners[cell] == id)
}

pub fn Model.measured(self, id: Id) -> Creature {
  cells = @cells_of(id)
  channel_masses = @field.planes.map(plane => added_up(cells.map(cell => F64(plane[cell]))))
  Creature {
    id,
    step: @steps,
    center: center_of(@field, cells, @link),
    area: cells.size,
    mass: added_up(channel_masses),
    channel_masses,
  }
}

pub fn all_cells(grid: Grid) -> List<Int> { List.filled_by(grid.size(), cell => Int(cell)) }

fn added_up(values: [F64]) -> F64 {
  var total = 0.0
  for value in values { total += value }
  total
}

pub fn is_solid(field: Field, cell: Int, threshold: F32) -> Bool {
  var total = F32(0)
  for plane in field.planes { total += plane[cell] }
  total > threshold
}

// The greater of the distances in columns and in rows, each the shorter way around.
fn distance(grid: Grid, a: Int, b: Int) -> Int {
  across = (a % grid.width - b % grid.width).abs()
  down = (a / grid.width - b / grid.width).abs()
  max(min(across, grid.width - across), min(down, grid.height - down))
}

// Each cell's blob, numbered in the order of their first cells.
fn blobs_in(field: Field, threshold: F32, link: Int) -> List<Id?> {
  var blobs = List<Id?>.filled(field.grid.size(), none), count = 0
  var left = all_cells(field.grid).filter(cell => is_solid(field, cell, threshold))
  while left.first() is some(first) {
    var found: List<Int> = [first]
    while not found.is_empty() {
      for cell in found { blobs[cell] = count }
      left.retain(cell => blobs[cell] is none)
      found = left.filter(cell => found.any(other => distance(field.grid, cell, other) <= link))
    }

    count += 1
  }

  blobs
}

pub fn center_of(field: Field, cells: [Int], link: Int) -> Point {
  grid = field.grid
  masses = cells.map(cell => added_up(field.planes.map(plane => F64(plane[cell]))))
  (xs, ys) = unwrapped(grid, cells, link)
  Point {
    x: mean_of(xs, masses).floor_mod(F64(grid.width)),
    y: mean_of(ys, masses).floor_mod(F64(grid.height)),
  }
}

// The columns and the rows of a creature's cells, once it's in one piece.
fn unwrapped(grid: Grid, cells: [Int], link: Int) -> (List<Int>, List<Int>) {
  (xs, ys) = (cells.map(cell => cell % grid.width), cells.map(cell => cell / grid.width))
  links = List
    .filled_by(cells.size * cells.size, pair => (pair / cells.size, pair % cells.size))
    .filter(((i, j)) => distance(grid, cells[i], cells[j]) <= link)
  (opened(xs, grid.width, links, link), opened(ys, grid.height, links, link))
}

// Tries opening the circle at each place. It takes one at which no link goes around the back, or
// else the first that leaves the positions closest.
fn opened(positions: [Int], length: Int, links: [(Int, Int)], link: Int) -> List<Int> {
  openings = List.filled_by(length, at => positions.map(x => if x < at { x + length } else { x }))
  openings.first_where(xs => links.all(((i, j)) => xs[i] + length - xs[j] > link))
    else openings.min_by(xs => (xs.max() else 0) - (xs.min() else 0))
    else panic("there's one")
}

fn mean_of(positions: [Int], masses: [F64]) -> F64 {
  added_up(List.filled_by(positions.size, i => F64(positions[i]) * masses[i])) / added_up(masses)
}

// A copy of the field in which the other cells are empty.
pub fn keeping_only(field: Field, is_kept: fn(Int) -> Bool) -> Field {
  var kept = copy field
  for cell in all_cells(field.grid).filter(cell => not is_kept(cell)) {
    for channel in 0..field.channels() {
      kept.set(cell % field.grid.width, cell / field.grid.width, 0.0, channel)
    }
  }

  kept
}

// Lays these cells out around a creature, with the anchor at its center.
fn Model.stamp_of(self, id: Id, center: Point, cells: [Int]) -> Stamp {
  grid = @field.grid
  (body_xs, body_ys) = unwrapped(grid, @cells_of(id), @link)
  filled = cells.filter(cell => is_solid(@field, cell, 0.0))
  (left, width) = span_around(body_xs, filled.map(cell => cell % grid.width), grid.width)
  (top, height) = span_around(body_ys, filled.map(cell => cell / grid.width), grid.height)
  var picture = Field.new(width, height, @field.channels())
  for cell in filled {
    x = (cell % grid.width - left).floor_mod(grid.width)
    y = (cell / grid.width - top).floor_mod(grid.height)
    for channel, plane in @field.planes { picture.set(x, y, plane[cell], channel) }
  }

  Stamp {
    picture,
    anchor: Point {
      x: (center.x - F64(left)).floor_mod(F64(grid.width)),
      y: (center.y - F64(top)).floor_mod(F64(grid.height)),
    },
  }
}

// Puts each position on the side of the body that it's nearer to, or after it on a tie. It returns
// where they then start, and how far they stretch.
fn span_around(body: [Int], positions: [Int], length: Int) -> (Int, Int) {
  (first, last) = (body.min() else 0, body.max() else 0)
  sided = positions.filter_map(x => {
    [x + length, x, x - length].min_by(side => max(first - side, side - last))
  })

  (start, end) = (sided.min() else 0, sided.max() else 0)
  (start.floor_mod(length), end - start + 1)
}

// Positions that are this close are the same, apart from rounding.
pub const rounding = 5e-7

// Of the landings on either side of the point, it takes the nearer, or else the one in its cell.
fn shift_to(at: F64, anchor: F64) -> Int {
  shift = (at - anchor).floor().to_int() else panic("it's finite")
  short = anchor + F64(shift)
  is_tie = (at - short).is_near(0.5, rounding)
  stops_short = if is_tie { cell_with(short) == cell_with(at) } else { at - short < 0.5 }
  if stops_short { shift } else { shift + 1 }
}

fn cell_with(position: F64) -> F64 {
  if (position - position.floor()).is_near(0.5, rounding) {
    position.floor()
  } else {
    position.round()
  }
}

pub fn with_stamp(field: Field, stamp: Stamp, at: Point) -> Field {
  (left, top) = (shift_to(at.x, stamp.anchor.x), shift_to(at.y, stamp.anchor.y))
  var placed = copy field
  for channel in 0..field.channels() {
    for y in 0..stamp.picture.grid.height {
      for x in 0..stamp.picture.grid.width {
        value = max(placed.get(left + x, top + y, channel), stamp.picture.get(x, y, channel))
        placed.set(left + x, top + y, value, channel)
      }
    }
  }

  placed
}

// The creatures of a frame, in the order of their first cells.
pub fn ids_in(frame: [Id?]) -> List<Id> { Set.of(frame.filter_map(owner => owner)).keys() }

// The creatures of another frame that share a cell with this one, in that frame's order.
pub fn partners(id: Id, frame: [Id?], other: [Id?]) -> List<Id> {
  var found = Set<Id>()
  for cell, owner in frame {
    if owner == id and other[cell] is some(partner) { found.add(partner) }
  }

  ids_in(other).filter(partner => found.has(partner))
}

fn expected_changes(before: [Id?], after: [Id?]) -> List<Change> {
  var changes = List<Change>()
  for id in ids_in(before) {
    children = partners(id, before, after)
    if children.size == 0 { changes.push(:died(id)) }
    if children.size > 1 { changes.push(:split(id, children)) }
  }

  for id in ids_in(after) {
    parents = partners(id, after, before)
    if parents.size == 0 { changes.push(:born(id)) }
    if parents.size > 1 { changes.push(:merged(parents, id)) }
  }

  changes
}

// The field is that of a cut, a turn and a placing, except that only animals stop the margin. If
// it's refused, this returns why, and changes nothing. The center is the world's own, since a blur
// would show the last digit in which the model's may differ.
pub fn Model.steer(edit self, animal: Id, center: Point, degrees: F64, margin: Int) -> Problem? {
  creature = @creature_of(animal).id
  reach = @reach_of(creature, margin, @animals.owners)
  left = keeping_only(@field, cell => not reach.has(cell))
  stamp = @stamp_of(creature, center, reach).turned(degrees)
  var steered = copy self
  steered.move_to(with_stamp(left, stamp, center), :by_hand)

  refusal = @harm_in(steered, animal, stamp)
  if refusal is none { self = steered }
  refusal
}

// A steering is refused if the animals would have an event, or else if it would harm one.
fn Model.harm_in(self, steered: Model, animal: Id, stamp: Stamp) -> Problem? {
  if steered.animals.events.get(@animals.events.size) is some(event) {
    return match event.change {
      :died(id) => :would_die(id)
      :split(id, _) => :would_split(id)
      :merged(parents, _) => :would_merge(parents)
      :born(_) => :would_give_birth
    }
  }

  changed = ids_in(@animals.owners)
    .filter(other => other != animal and steered.body_of(other) != @body_of(other))
  if changed.min() is some(other) { return :would_change(other) }
  if wraps_onto_itself(stamp, @field.grid, @threshold) { return :would_wrap(animal) }
  if 2.0 * steered.creature_of(animal).mass < @creature_of(animal).mass {
    return :would_crumble(animal)
  }

  none
}

// Whether two cells that are above the threshold are whole laps of the grid apart.
fn wraps_onto_itself(stamp: Stamp, grid: Grid, threshold: F32) -> Bool {
  width = stamp.picture.grid.width
  solid = all_cells(stamp.picture.grid).filter(cell => is_solid(stamp.picture, cell, threshold))
  solid.any(a => solid.any(b => {
    a != b
      and (a % width - b % width) % grid.width == 0
      and (a / width - b / width) % grid.height == 0
  }))
}

pub fn tied_to(ids: [Id], ties: [(Id, Id)]) -> List<Id> {
  Set.of(ties.filter(tie => ids.has(tie.0)).map(tie => tie.1)).keys().sorted()
}

pub fn all_tied_to(id: Id, ties: [(Id, Id)]) -> List<Id> {
  var found = List<Id>()
  while tied_to(found + [id], ties) != found { found = tied_to(found + [id], ties) }
  found
}
