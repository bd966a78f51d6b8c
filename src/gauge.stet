// Measures how thick what shows is, on one side of a ring. The first part applies the rule in
// sliver.stet, and the second has the shortcuts that save most of that work.
import ./bounds
import ./edge_tree { Edge, EdgeTree }
import ./fringe { Fringe }
import ./plane
import ./probe { Probe }
import ./shape { Shape, points_of }
import ./sliver
import ./track { Span, Track }
import ./white

// A span of a ring, beside which one shape is the front one whose color can be seen.
pub data Run { span: Span, top: Size }

// `whites` comes from `white_edges`. `size` is the ring's, and `side` is 1 for its right or -1 for
// its left.
pub data Gauge {
  shapes: [Shape],
  fringe: read Fringe,
  whites: read EdgeTree,
  path: read Track,
  size: F64,
  side: F64,
}

// A place that's `at` some distance along the ring, and how thick a sliver can be there.
data Spot { at: F64, thickness: F64, is_near_curve: Bool }

// A run is measured at steps of this share of its ring's size.
const fine_step = 1.0 / 64.0

// The rule

// Returns the parts of a run that aren't beside slivers.
pub fn Gauge.without_slivers(self, edit probe: Probe, run: Run) -> List<Run> {
  var parts = List<Span>(), from = run.span.from
  for thin in @thin_stretches(edit probe, run) {
    if sliver.is_tip(thin, run.span, @size) { continue }
    parts.push(Span { from, to: thin.from })
    from = thin.to
  }

  parts.push(Span { from, to: run.span.to })
  parts.filter(span => span.length() > 0.0).map(span => Run { span, top: run.top })
}

// Each stretch includes its blunt ends.
fn Gauge.thin_stretches(self, edit probe: Probe, run: Run) -> List<Span> {
  var thin = List<Span>()
  @path.each_edge(run.span, edge => edge.each_part(@size * fine_step, part => {
    if not @is_found_thin(edit probe, run, part) { return }

    blunt = sliver.longest_end * @spot(part.middle()).thickness
    from = if part.from - run.span.from <= blunt { run.span.from } else { part.from }
    to = if run.span.to - part.to <= blunt { run.span.to } else { part.to }
    track.add_span(edit thin, Span { from, to }, bridging: blunt)
  }))

  thin
}

fn Gauge.spot(self, at: F64) -> Spot {
  stray = @fringe.stray_at(@path.at(at))
  Spot { at, thickness: sliver.thickness(stray, @size), is_near_curve: stray is not none }
}

fn Gauge.is_thin(self, edit probe: Probe, run: Run, spot: Spot) -> Bool {
  // The ring may be going across a sliver, and not along it.
  if run.span.length() <= spot.thickness { return true }

  not @is_thicker(edit probe, run, spot) and @is_carved(edit probe, run, spot)
}

// Whether the run's shape shows for farther from the ring than a sliver would.
fn Gauge.is_thicker(self, edit probe: Probe, run: Run, spot: Spot) -> Bool {
  beyond = @path.beside(spot.at, @side * spot.thickness)
  probe.move_to(beyond)
  if not @is_front(run, probe.covering()) { return false }

  // Where a shape is slender, that point could be in the sliver on its other side. It isn't if the
  // shape shows twice as far out too, or all the way back to the ring.
  probe.move_to(@path.beside(spot.at, 2.0 * @side * spot.thickness))
  if @is_front(run, probe.covering()) { return true }

  probe.move_to(beyond)
  var is_unbroken = true
  probe.travel(@path.beside(spot.at, @side * spot.thickness / 64.0), (_, covering) => {
    is_unbroken = is_unbroken and @is_front(run, covering)
  })

  is_unbroken
}

// Another shape that shows beside a sliver doesn't make it any thicker.
fn Gauge.is_front(self, run: Run, covering: [Size]) -> Bool {
  white.top_color(@shapes, covering) == run.top
}

// Whether white that would hide the run's shape is within a sliver's thickness of the spot.
fn Gauge.is_carved(self, edit probe: Probe, run: Run, spot: Spot) -> Bool {
  center = @path.at(spot.at)
  around = List.filled_by(6, i => center + plane.direction(F64(i) + 0.5) * spot.thickness)
  probe.move_to(around[5])
  var is_found = false
  for z in around {
    probe.travel(z, (_, covering) => {
      is_found = is_found or covering.any(over => {
        over > run.top and @shapes[over].is_white() and @shapes[over].hides(@shapes[run.top])
      })
    })
  }

  is_found
}

// The shortcuts. Crosshatching has millions of runs, so these take some as thick without measuring
// them in full. None of them takes anything as thin.

// Runs are close if they're within this share of their ring's size.
const close_runs = 1.0 / 32.0

// Applies the rule at one spot of a part of a run, unless that's an unlikely place for a sliver.
fn Gauge.is_found_thin(self, edit probe: Probe, run: Run, part: Span) -> Bool {
  // The odd number keeps the probe from moving along an edge, as it might at the very middle.
  at = part.from + part.length() * 0.471_39
  if not @whites.may_be_near(@path.at(at)) { return false }

  spot = @spot(at)
  not @is_between_crossings(run, spot) and @is_thin(edit probe, run, spot)
}

// Straight edges only leave slivers where they run together, and not in the short runs between
// edges that cross them.
fn Gauge.is_between_crossings(self, run: Run, spot: Spot) -> Bool {
  not spot.is_near_curve and spot.thickness < run.span.length() < @path.edge_length(spot.at) / 4.0
}

// Returns the solid white's edges, so that they can be found from any sliver.
pub fn white_edges(shapes: [Shape], fringe: Fringe) -> EdgeTree {
  var edges = List<Edge>()
  for shape in shapes {
    if not shape.is_solid_white() { continue }
    for ring in shape.rings { edge_tree.add_ring(edit edges, ring, owner: 0) }
  }

  size = bounds.around(points_of(shapes)).diagonal()
  EdgeTree(edges, [sliver.thickness(fringe.greatest_stray(), size)])
}

// Whether a few spots show that a run has no sliver. One alone could be at a blunt end.
pub fn Gauge.is_plainly_thick(self, edit probe: Probe, run: Run) -> Bool {
  var holds = true
  run.span.each_part(min(@size * sliver.longest_tip, run.span.length()) / 2.0, part => {
    holds = holds and not @is_found_thin(edit probe, run, part)
  })

  holds
}

// Returns how many of the runs that follow a thick one can be taken as thick too. Those between two
// that are close needn't be measured, if their shapes are known to show.
pub fn Gauge.thick_after(
  self,
  edit probe: Probe,
  thick: Run,
  next: [Run],
  is_shown: [Bool],
) -> Size {
  reach = thick.span.to + @size * close_runs
  close = next.find_where(run => run.span.from > reach or not is_shown[run.top]) else next.size
  if close > 1 and @is_plainly_thick(edit probe, next[close - 1]) { close } else { 0 }
}
