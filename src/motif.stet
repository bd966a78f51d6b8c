// The picture that's repeated in every tile, as filled outlines.
import colors { Color }
import ./outline { Ring }

// As on a woodblock, a motif's black takes the tile's ink, and its white shows the tile's ground.
pub type Paint = ink | ground | fixed(Color)

pub data Shape { rings: List<Ring>, paint: Paint, opacity: F64 = 1.0, is_even_odd: Bool = false }
