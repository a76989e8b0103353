// How fast something travels, and which way.
import ./grid { Point }

pub data Motion {
  // How many steps it was measured over.
  steps: Int,
  // These two are in cells for each step.
  velocity: Point,
  speed: F64,
  // In degrees clockwise from the right, at least 0 and below 360. There's none at a speed of 0.
  heading: F64?,
}

internal fn Motion.between(from: Point, to: Point, steps: Int) -> Motion {
  velocity = Point { x: (to.x - from.x) / F64(steps), y: (to.y - from.y) / F64(steps) }
  speed = velocity.x.hypot(velocity.y)

  // y grows downward, so this angle is already clockwise.
  angle = velocity.y.atan2(velocity.x).to_degrees().floor_mod(360.0)
  Motion { steps, velocity, speed, heading: if speed == 0.0 { none } else { angle } }
}
