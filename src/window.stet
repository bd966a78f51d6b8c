// A shape to which outlines can be cut, such as a slightly smaller copy of the central tile.
import math { tau }
import ./disk { CentralTile }
import ./outline { Ring }
import ./plane { Point }
import ./probe { Probe, clearance }
import ./shape { Shape }
import ./track { Span, Track }

// How far a window's sides may stray from their arcs. Even in the sharpest corner, that keeps them
// between the windows that are half a percent larger and smaller.
const tolerance = 2e-5

// A probe keeps clear of a ring, so a clipped one may miss the window's edge, by less than this.
pub const error = 10.0 * clearance

// All of its ring can be seen from the origin, so the `angles` of its points rise from 0 to tau.
pub type Window { pub readonly ring: Ring, angles: List<F64>, probe: Probe }

pub fn Window.new(tile: CentralTile, scale: F64) -> Window {
  var edge = Ring()
  for side, middle in tile.side_middles {
    end = outline.after(tile.corners, side)
    outline.add_arc(edit edge, tile.corners[side], middle, end, tolerance)
  }

  Window.of(edge.map(z => z * scale))
}

// The ring has to start on the x axis, and go once around the origin without turning back.
pub fn Window.of(take ring: Ring) -> Window {
  probe = Probe([Shape { rings: [ring], paint: :ink }], _ => true)
  Window { ring, angles: ring.map(z => z.angle().floor_mod(tau)), probe }
}

// Returns a ring that fills the same part of the window, and nothing outside it. Where the ring was
// outside, it now runs along the window's edge, and may pass there more than once.
pub fn Window.clip(edit self, ring: Ring) -> Ring {
  path = Track(ring)
  inside = @probe.spans_where(path, clearance, covering => not covering.is_empty())
  if inside == [path.whole()] { return ring }
  if inside.is_empty() { return @detour(path.points(path.whole())) }

  var kept = Ring()
  for i, span in inside {
    next = if i + 1 < inside.size { inside[i + 1].from } else { inside[0].from + path.whole().to }
    kept += path.points(span)
    kept += @detour(path.points(Span { from: span.to, to: next }))
  }

  kept
}

// Whether any of the ring's own edge is in the window.
pub fn Window.meets(edit self, ring: Ring) -> Bool {
  @probe.move_to(ring[0])
  not @probe.covering().is_empty()
    or not @probe
      .spans_where(Track(ring), clearance, covering => not covering.is_empty())
      .is_empty()
}

// Returns the window's points that go as far around it as this line outside it does.
fn Window.detour(self, line: [Point]) -> List<Point> {
  var angle = line[0].angle()
  first = @points_up_to(angle)
  for i in 1..line.size { angle += (line[i] * line[i - 1].conjugate()).angle() }
  last = @points_up_to(angle)
  List.filled_by((last - first).abs(), step => {
    @ring[(if last > first { first + step } else { first - 1 - step }).floor_mod(@ring.size)]
  })
}

// Counts the points from angle 0 to this one, which may be negative or more than a whole turn.
fn Window.points_up_to(self, angle: F64) -> Int {
  turns = (angle / tau).floor()
  whole = turns.to_int() else panic("an angle is finite")
  whole * @ring.size + @angles.partition_point(passed => passed <= angle - turns * tau)
}
