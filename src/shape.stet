// The filled outlines that a motif is made of. A list of them goes from back to front.
import colors { Color }
import ./fading { Group }
import ./outline { Ring }
import ./plane { Point }

// As on a woodblock, a motif's black takes the tile's ink, and its white shows the tile's ground.
pub type Paint = ink | ground | fixed(Color)

pub data Shape {
  rings: List<Ring>,
  paint: Paint,
  opacity: F64 = 1.0,
  is_even_odd: Bool = false,
  groups: List<Group> = [],  // the see-through groups around it, from the outermost in
}

pub fn Shape.is_white(self) -> Bool { @paint == :ground }

pub fn Shape.is_solid_white(self) -> Bool { @is_white() and @opacity == 1.0 }

pub fn Shape.with_rings(self, take rings: List<Ring>) -> Shape {
  Shape { rings, paint: @paint, opacity: @opacity, is_even_odd: @is_even_odd, groups: @groups }
}

pub fn Shape.covers(self, z: Point) -> Bool {
  outline.is_filled(outline.winding(@rings, z), @is_even_odd)
}

// Whether it hides a shape that's beneath it, where they overlap. A solid shape hides what's in its
// own see-through group, and only veils the rest.
pub fn Shape.hides(self, beneath: Shape) -> Bool {
  @opacity == 1.0 and fading.shared(beneath.groups, @groups) == @groups.size
}

pub fn colored(shapes: [Shape]) -> List<Shape> { shapes.filter(shape => not shape.is_white()) }

pub fn points_of(shapes: [Shape]) -> List<Point> { shapes.flat_map(shape => shape.rings.join([])) }

// Returns the shapes with the same change made to each ring.
pub fn reshaped(shapes: [Shape], change: fn(Ring) -> Ring) -> List<Shape> {
  shapes.map(shape => shape.with_rings(shape.rings.map(change)))
}

// A shape that's alone in a group needs no group, and takes its opacity instead.
pub fn without_lone_groups(take shapes: List<Shape>) -> List<Shape> {
  for at in 0..shapes.size {
    var needed = 0
    for beside in [at - 1, at + 1] {
      if shapes.get(beside) is some(other) {
        needed = max(needed, fading.shared(shapes[at].groups, other.groups))
      }
    }

    edit shape = shapes[at]
    for group in reverse shape.groups.split_off(needed) { shape.opacity *= group.opacity }
  }

  shapes
}
