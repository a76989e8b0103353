// Evolves smooth-valued cell fields under ring-shaped neighborhoods, finds the blobs in them, and
// follows those through splits and mergers.

pub module

import ./src/field
import ./src/grid
import ./src/growth
import ./src/physics
import ./src/problem
import ./src/ring

pub type Field = field.Field
pub type Grid = grid.Grid
pub type Growth = growth.Growth
pub type Physics = physics.Physics
pub type Problem = problem.Problem
pub type Profile = ring.Profile
pub type Ring = ring.Ring
pub type Rule = physics.Rule
