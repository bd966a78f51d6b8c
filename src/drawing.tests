import ./pattern { Pattern }
import ./plane { point }

test "a straight edge is drawn where the reflections take each of its points" {
  tiling = Tiling(Pattern(4, 6), 0.02)
  square = [point(0.25, 0.0), point(0.0, 0.25), point(-0.25, 0.0), point(0.0, -0.25)]
  for tile in tiling.atlas.tiles {
    ring = Pen { motion: tile.motion, radius: 20_000.0 }.trace(square)
    for tenths in 0..10 {
      exact = tile.motion.apply(square[0] + (square[1] - square[0]) * (F64(tenths) / 10.0))
      gaps = List.filled_by(ring.size - 1, i => {
        outline.distance_to_segment(exact * 20_000.0, ring[i], ring[i + 1])
      })

      expect gaps.any(gap => gap <= tolerance)
    }
  }
}
