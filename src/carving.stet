// Finds the outline of what a motif's solid white leaves showing.
import ./border { Border }
import ./bounds
import ./edge_tree { Edge, EdgeTree }
import ./fringe { Fringe }
import ./outline { Ring }
import ./plane
import ./probe { Probe }
import ./retracing
import ./shape { Shape, points_of }
import ./track { Span, Track }
import ./white

// These are shares of a ring's size. Where what shows tapers to a point, its tip is as thin as a
// sliver, but is taken to be shorter than the first. A thin stretch is measured at steps of the
// second.
const longest_tip = 1.0 / 4.0
const fine_step = 1.0 / 64.0

// Runs are close if they're within this share of their ring's size.
const close_runs = 1.0 / 32.0

// What seems thick at a sliver's blunt end is at most this many times as long as a sliver is thick.
const longest_end = 4.0

// Gaps up to this share of what shows of a ring are ignored. Fine crosshatching has millions.
const negligible_gap = 1.0 / 500.0

// The border has the parts of the shapes' edges that are beside something that shows. `slivered`
// are the shapes that are in front only in slivers.
pub data Carving { border: Border, slivered: Set<Size> }

// Returns none if no white could hide anything.
pub fn of(shapes: [Shape], fringe: Fringe) -> Carving? {
  if not shapes.any(shape => shape.is_solid_white()) { return none }

  offset = white.probing_offset(shapes)
  var probe = Probe(shapes, number => white.matters(shapes[number])), found = Border {}
  whites = white_edges(shapes, fringe)
  var is_beside = List.filled(shapes.size, false), is_shown = List.filled(shapes.size, false)
  for shape in shapes {
    if not white.matters(shape) { continue }
    for ring in shape.rings {
      path = Track(ring)
      size = bounds.around(ring).diagonal()
      var spans = List<Span>(), seen = shapes.size
      for side in [1.0, -1.0] {
        runs = shown_runs(edit probe, shapes, path, side * offset)
        for run in runs { is_beside[run.top] = true }

        gauge = Gauge { shapes, fringe, whites, path, size, side }
        for run in gauge.without_slivers(edit probe, runs, edit is_shown) {
          spans.push(run.span)
          seen = min(seen, run.top)
        }
      }

      if not spans.is_empty() { found.add(joined(path, spans), beside: seen) }
    }
  }

  var slivered = Set<Size>()
  for number in 0..shapes.size {
    if is_beside[number] and not is_shown[number] { slivered.add(number) }
  }

  Carving { border: found, slivered }
}

// Returns the shapes without those that white hides but for slivers, or none if there are no such.
pub fn Carving.without_slivered(self, shapes: [Shape], fringe: Fringe) -> List<Shape>? {
  if @slivered.is_empty() { return none }

  var rest = List<Shape>(), alone = List<Shape>()
  for number, shape in shapes {
    if not @slivered.has(number) { rest.push(shape) }
    if @slivered.has(number) or shape.is_white() { alone.push(shape) }
  }

  // They may yet show from under another color, if that's see-through.
  if (try of(alone, fringe)).border.is_empty() { rest } else { none }
}

// Returns the solid white's edges, so that they can be found from any sliver.
fn white_edges(shapes: [Shape], fringe: Fringe) -> EdgeTree {
  var edges = List<Edge>()
  for shape in shapes {
    if not shape.is_solid_white() { continue }
    for ring in shape.rings { edge_tree.add_ring(edit edges, ring, owner: 0) }
  }

  EdgeTree(edges, [fringe.greatest_thickness(bounds.around(points_of(shapes)).diagonal())])
}

// A span of a ring, beside which one shape is the front one whose color can be seen.
data Run { span: Span, top: Size }

fn shown_runs(edit probe: Probe, shapes: [Shape], path: Track, offset: F64) -> List<Run> {
  var runs = List<Run>()
  probe.follow(path, offset, (span, covering) => {
    top = white.top_color(shapes, covering) else return
    if runs.last() is some(last) and last.top == top and last.span.to == span.from {
      runs[runs.size - 1].span.to = span.to
    } else {
      runs.push(Run { span, top })
    }
  })

  runs.retain(run => run.span.length() > offset.abs())
  runs
}

// Measures how thick what shows is, on one side of a ring of this size.
data Gauge {
  shapes: [Shape],
  fringe: read Fringe,
  whites: read EdgeTree,
  path: read Track,
  size: F64,
  side: F64,
}

// Returns the parts of the runs that aren't beside slivers, and marks their front shapes as shown.
fn Gauge.without_slivers(self, edit probe: Probe, runs: [Run], edit is_shown: [Bool]) -> List<Run> {
  var kept = List<Run>(), at = 0
  while at < runs.size {
    if not @is_thick(edit probe, runs[at]) {
      parts = @thick_parts(edit probe, runs[at])
      if not parts.is_empty() { is_shown[runs[at].top] = true }
      kept += parts
      at += 1
      continue
    }

    // Crosshatching has millions of runs. Those between two that are close needn't be measured, if
    // their shapes are known to show.
    is_shown[runs[at].top] = true
    reach = runs[at].span.to + @size * close_runs
    close = runs[at..].find_where(run => run.span.from > reach or not is_shown[run.top])
    far = at + (close else runs.size - at) - 1
    last = if far > at + 1 and @is_thick(edit probe, runs[far]) { far } else { at }
    kept.extend(runs[at..=last])
    at = last + 1
  }

  kept
}

// Whether a few spots show that a run has no sliver. One alone could be at a blunt end.
fn Gauge.is_thick(self, edit probe: Probe, run: Run) -> Bool {
  var holds = true
  run.span.each_part(min(@size * longest_tip, run.span.length()) / 2.0, part => {
    holds = holds and not @is_thin(edit probe, run, part)
  })

  holds
}

fn Gauge.thick_parts(self, edit probe: Probe, run: Run) -> List<Run> {
  // A sliver may have a blunt end, and measuring from that would go along it.
  var thin = List<Span>()
  @path.each_edge(run.span, edge => edge.each_part(@size * fine_step, part => {
    if not @is_thin(edit probe, run, part) { return }

    blunt = longest_end * @thickness_at(part.middle())
    from = if part.from - run.span.from <= blunt { run.span.from } else { part.from }
    to = if run.span.to - part.to <= blunt { run.span.to } else { part.to }
    track.add_span(edit thin, Span { from, to }, bridging: blunt)
  }))

  var parts = List<Span>(), from = run.span.from
  for sliver in thin {
    if sliver != run.span and sliver.length() < @size * longest_tip { continue }
    parts.push(Span { from, to: sliver.from })
    from = sliver.to
  }

  parts.push(Span { from, to: run.span.to })
  parts.filter(span => span.length() > 0.0).map(span => Run { span, top: run.top })
}

// Returns how thick a sliver can be at a point of the ring.
fn Gauge.thickness_at(self, at: F64) -> F64 {
  @fringe.thickness_at(@path.at(at), @size) else @straight_thickness()
}

fn Gauge.straight_thickness(self) -> F64 { @size * retracing.straight_slack }

fn Gauge.is_thin(self, edit probe: Probe, run: Run, part: Span) -> Bool {
  // The odd number keeps the probe from moving along an edge, as it might at the very middle.
  at = part.from + part.length() * 0.471_39
  if not @whites.may_be_near(@path.at(at)) { return false }

  thickness = @thickness_at(at)

  // The ring may be going across a sliver, and not along it.
  if run.span.length() <= thickness { return true }

  // Straight edges only leave slivers where they run together, and crosshatching has many that
  // don't.
  if thickness == @straight_thickness() and run.span.length() < @path.edge_length(at) / 4.0 {
    return false
  }

  // Where a shape is slender, one spot could be in the sliver on its other side.
  beyond = @path.beside(at, @side * thickness)
  probe.move_to(beyond)
  if @is_front(run.top, probe.covering()) {
    probe.move_to(@path.beside(at, 2.0 * @side * thickness))
    if @is_front(run.top, probe.covering()) { return false }

    probe.move_to(beyond)
    var is_unbroken = true
    probe.travel(@path.beside(at, @side * thickness / 64.0), (_, covering) => {
      is_unbroken = is_unbroken and @is_front(run.top, covering)
    })

    if is_unbroken { return false }
  }

  // A hairline that's drawn as one has no white nearby to hide it.
  around = List.filled_by(6, i => @path.at(at) + plane.direction(F64(i) + 0.5) * thickness)
  probe.move_to(around[5])
  var is_carved = false
  for z in around {
    probe.travel(z, (_, covering) => {
      is_carved = is_carved
        or covering.any(
          over => over > run.top
            and @shapes[over].is_white()
            and @shapes[over].hides(@shapes[run.top])
        )
    })
  }

  is_carved
}

// Another shape that shows beside a sliver doesn't make it any thicker.
fn Gauge.is_front(self, shape: Size, covering: [Size]) -> Bool {
  white.top_color(@shapes, covering) == shape
}

// A ring that shows all the way round is left as it is, so it's measured as if there were no white.
fn joined(path: Track, spans: [Span]) -> List<Ring> {
  var box = bounds.empty
  for span in spans {
    box = box.with(path.at(span.from)).with(path.at(span.middle()))
  }

  gap = box.diagonal() * negligible_gap
  var runs = List<Span>()
  for span in spans.sorted_by(span => span.from) { track.add_span(edit runs, span, bridging: gap) }
  if runs is [only] and path.whole().length() - only.length() <= gap { return [path.ring] }

  runs.map(run => {
    points = path.points(run)
    points + points[1..points.size - 1].reversed()
  })
}
