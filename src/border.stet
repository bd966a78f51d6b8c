// The edge of what shows of some shapes, from which a motif is measured. It's never drawn.
import ./outline { Ring }
import ./plane { Point }
import ./shape { Shape }

// Its rings needn't enclose anything: where only a part of an outline shows, the ring goes along
// that part and back. `first_shape` is the position of a shape that shows beside the first ring.
pub data Border { rings: List<Ring> = [], first_shape: Size? = none }

// Returns the border of shapes that no white hides, which is all of the colors' outlines.
pub fn Border.around(shapes: [Shape]) -> Border {
  var whole = Border {}
  for number, shape in shapes {
    if not shape.is_white() { whole.add(shape.rings, beside: number) }
  }

  whole
}

pub fn Border.add(edit self, take rings: List<Ring>, beside: Size) {
  if @rings.is_empty() { @first_shape = beside }
  @rings.append(rings)
}

pub fn Border.is_empty(self) -> Bool { @rings.is_empty() }

pub fn Border.corners(self) -> List<Point> { @rings.join([]) }

pub fn Border.reshaped(self, change: fn(Ring) -> Ring) -> Border {
  Border { rings: @rings.map(change), first_shape: @first_shape }
}
