// A motif or a tracing as it was drawn, in its own file's coordinates.
import ./segment { RoughEdge }
import ./shape { Shape }

// The shapes go from back to front. `curves` has a list for each, of the edges that stand for its
// curves. Those say where slivers can be, which stays true when shapes are cut or left out.
pub data Artwork { shapes: List<Shape> = [], curves: List<List<RoughEdge>> = [] }

// Why a motif or a tracing can't be used.
pub table Unfit | reason: Str {
  blank         | "it draws nothing, or only white"
  too_large     | "its coordinates are too large to work with"
  outside       | "it's outside the tile, so none of it would print"
}
