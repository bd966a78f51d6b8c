// Hyperbolic geometry in the Poincaré disk, which has radius 1 and its center at the origin.
import math { pi, tau }
import ./pattern { Pattern }
import ./plane { Point, direction, origin, point }

// A rigid motion of the hyperbolic plane, which the page shows as a bending. It takes z to
// (a z + b) / (conj(b) z + conj(a)), where |a|² - |b|² = 1. A mirrored one conjugates z first.
pub type Motion { a: Point, b: Point, pub readonly is_mirrored: Bool }

pub const at_rest = Motion { a: Point { x: 1.0, y: 0.0 }, b: origin, is_mirrored: false }

fn Motion.mirror(self, z: Point) -> Point {
  if @is_mirrored { z.conjugate() } else { z }
}

pub fn Motion.apply(self, z: Point) -> Point {
  w = @mirror(z)
  (@a * w + @b) / (@b.conjugate() * w + @a.conjugate())
}

// Returns the motion that does `first`, and then this one.
pub fn Motion.after(self, first: Motion) -> Motion {
  a = @mirror(first.a)
  b = @mirror(first.b)
  Motion {
    a: @a * a + @b * b.conjugate(),
    b: @a * b + @b * a.conjugate(),
    is_mirrored: @is_mirrored != first.is_mirrored,
  }
}

// The tile at the center of the disk. Every other tile is this one after some Motion.
pub type CentralTile {
  // Corner 0 is on the x axis, and side i runs from corner i to the next.
  pub readonly corners: List<Point>,
  pub readonly side_middles: List<Point>,

  // The reflection across each side.
  pub readonly reflections: List<Motion>,

  // The hyperbolic distance from the center to a side.
  pub readonly inradius: F64,
}

pub fn CentralTile.new(pattern: Pattern) -> CentralTile {
  // These come from the right triangle between the center, a corner and the middle of a side.
  at_center = pi / F64(pattern.sides)
  at_corner = pi / F64(pattern.meet)
  inradius = (at_corner.cos() / at_center.sin()).acosh()
  circumradius = (1.0 / (at_center.tan() * at_corner.tan())).acosh()

  step = tau / F64(pattern.sides)
  to_corners = List.filled_by(pattern.sides, i => direction(F64(i) * step))
  to_sides = List.filled_by(pattern.sides, i => direction((F64(i) + 0.5) * step))
  CentralTile {
    corners: to_corners.map(toward => toward * radius_on_page(circumradius)),
    side_middles: to_sides.map(toward => toward * radius_on_page(inradius)),
    reflections: to_sides.map(toward => reflection(toward, inradius)),
    inradius,
  }
}

// Returns how far from the center the disk shows a point that's at this hyperbolic distance.
fn radius_on_page(distance: F64) -> F64 { (distance / 2.0).tanh() }

// Returns the reflection across the arc that passes nearest to the center in the direction
// `toward`.
fn reflection(toward: Point, distance: F64) -> Motion {
  Motion {
    a: toward * point(0.0, distance.cosh()),
    b: point(0.0, -distance.sinh()),
    is_mirrored: true,
  }
}

// Returns how far the tile reaches from the center at this angle.
pub fn CentralTile.reach(self, angle: F64) -> F64 {
  step = tau / F64(@corners.size)
  from_side_middle = angle.floor_mod(step) - step / 2.0
  radius_on_page((@inradius.tanh() / from_side_middle.cos()).atanh())
}

// Returns the width of the largest circle that fits in the tile after the motion, as a share of the
// disk's width. It depends only on how far the tile is from the center, and falls with that.
pub fn CentralTile.size_after(self, motion: Motion) -> F64 {
  radius = radius_on_page(@inradius)
  radius / (motion.a.dot(motion.a) - radius * radius * motion.b.dot(motion.b))
}

// Returns where the motion takes the tile's center, on a chart that doesn't crowd toward the rim:
// the hyperboloid model, seen from above. Its unit puts any two tiles' centers at least 1 apart.
pub fn CentralTile.position_after(self, motion: Motion) -> Point {
  motion.a * motion.b / @inradius.sinh()
}
