// Keeps track of which shapes are over a moving point, as it crosses their edges.
import ./outline
import ./shape { Shape }

// Shapes are known by their positions in the list that this was made from.
pub type Cover {
  is_even_odd: List<Bool>,
  windings: List<Int>,
  pub readonly shapes: List<Size> = [],  // from back to front
}

// `at` is how far along the point's way the edge is, and `turns` is added to the winding there.
pub data Crossing { at: F64, shape: Size, turns: Int }

// The point starts outside all of the shapes.
pub fn Cover.new(shapes: [Shape]) -> Cover {
  Cover {
    is_even_odd: shapes.map(shape => shape.is_even_odd),
    windings: List.filled(shapes.size, 0),
  }
}

pub fn Cover.cross(edit self, crossing: Crossing) {
  shape = crossing.shape
  @windings[shape] += crossing.turns
  is_covered = outline.is_filled(@windings[shape], @is_even_odd[shape])
  place = @shapes.partition_point(other => other < shape)
  was_covered = @shapes.get(place) == shape
  if is_covered and not was_covered { @shapes.insert(place, shape) }
  if was_covered and not is_covered { _ = @shapes.remove(place) }
}
