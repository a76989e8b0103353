// Evolves smooth-valued cell fields under ring-shaped neighborhoods, finds the blobs in them, and
// follows those through splits and mergers.

pub module

import ./src/animals
import ./src/creature
import ./src/field
import ./src/grid
import ./src/growth
import ./src/history
import ./src/lineage
import ./src/motion
import ./src/physics
import ./src/problem
import ./src/ring
import ./src/stamp
import ./src/track
import ./src/world

// The cells.
pub type Field = field.Field
pub type Grid = grid.Grid
pub type Point = grid.Point
pub type Stamp = stamp.Stamp

// How they change.
pub type Physics = physics.Physics
pub type Rule = physics.Rule
pub type Ring = ring.Ring
pub type Profile = ring.Profile
pub type Growth = growth.Growth

// What lives in them.
pub type World = world.World
pub type Creature = creature.Creature
pub type Id = lineage.Id
pub type Track = track.Track
pub type Event = history.Event
pub type Cause = lineage.Cause
pub type Change = lineage.Change

// The creatures that are heavy enough, followed as if the specks weren't there.
pub type Animals = animals.Animals
pub type AnimalEvent = history.AnimalEvent
pub type Motion = motion.Motion

// Why a call was refused.
pub type Problem = problem.Problem
pub type AnimalProblem = problem.AnimalProblem
