// Finds the border of what a motif's solid white leaves showing, apart from slivers (sliver.stet).
import ./border { Border }
import ./bounds
import ./fringe { Fringe }
import ./gauge { Gauge, Run, white_edges }
import ./outline { Ring }
import ./probe { Probe }
import ./shape { Shape }
import ./track { Span, Track }
import ./white

// Gaps up to this share of what shows of a ring are ignored. Fine crosshatching has millions.
const negligible_gap = 1.0 / 500.0

// The border has the parts of the shapes' edges that are beside something that shows. `slivered`
// are the shapes that are in front only in slivers.
pub data Carving { border: Border, slivered: Set<Size> }

// Returns none if no white could hide anything.
pub fn of(shapes: [Shape], fringe: Fringe) -> Carving? {
  if not shapes.any(shape => shape.is_solid_white()) { return none }

  offset = white.probing_offset(shapes)
  var probe = Probe(shapes, number => white.matters(shapes[number]))
  whites = white_edges(shapes, fringe)
  var found = Findings(shapes.size)
  for shape in shapes {
    if not white.matters(shape) { continue }
    for ring in shape.rings {
      path = Track(ring)
      size = bounds.around(ring).diagonal()
      for side in [1.0, -1.0] {
        runs = shown_runs(edit probe, shapes, path, side * offset)
        found.add_side(edit probe, Gauge { shapes, fringe, whites, path, size, side }, runs)
      }

      found.finish_ring(path)
    }
  }

  Carving { slivered: found.slivered(), border: take found.border }
}

// Returns the shapes without those that white hides but for slivers, or none if there are no such.
pub fn Carving.without_slivered(self, shapes: [Shape], fringe: Fringe) -> List<Shape>? {
  if @slivered.is_empty() { return none }

  var rest = List<Shape>(), alone = List<Shape>()
  for number, shape in shapes {
    if not @slivered.has(number) { rest.push(shape) }
    if @slivered.has(number) or shape.is_white() { alone.push(shape) }
  }

  // They may yet show from under another color, if that's see-through.
  if (try of(alone, fringe)).border.is_empty() { rest } else { none }
}

fn shown_runs(edit probe: Probe, shapes: [Shape], path: Track, offset: F64) -> List<Run> {
  var runs = List<Run>()
  probe.follow(path, offset, (span, covering) => {
    top = white.top_color(shapes, covering) else return
    if runs.last() is some(last) and last.top == top and last.span.to == span.from {
      runs[runs.size - 1].span.to = span.to
    } else {
      runs.push(Run { span, top })
    }
  })

  runs.retain(run => run.span.length() > offset.abs())
  runs
}

// What has been found so far. For each shape, `is_beside` says whether it's in front beside any
// run, and `is_shown` whether it is beside one that counts. `spans` are what counts of the current
// ring, and `farthest_back` is among the shapes beside those.
type Findings {
  is_beside: List<Bool>,
  is_shown: List<Bool>,
  border: Border = Border {},
  spans: List<Span> = [],
  farthest_back: Size? = none,
}

fn Findings.new(shapes: Size) -> Findings {
  Findings { is_beside: List.filled(shapes, false), is_shown: List.filled(shapes, false) }
}

// Counts the runs on one side of the current ring, apart from their slivers.
fn Findings.add_side(edit self, edit probe: Probe, gauge: Gauge, runs: [Run]) {
  for run in runs { @is_beside[run.top] = true }

  var rest = runs
  while rest.first() is some(run) {
    rest = rest[1..]
    if gauge.is_plainly_thick(edit probe, run) {
      @count(run)
      skipped = gauge.thick_after(edit probe, run, rest, @is_shown)
      for other in rest[..skipped] { @count(other) }
      rest = rest[skipped..]
    } else {
      for part in gauge.without_slivers(edit probe, run) { @count(part) }
    }
  }
}

fn Findings.count(edit self, run: Run) {
  @is_shown[run.top] = true
  @spans.push(run.span)
  @farthest_back = min(@farthest_back else run.top, run.top)
}

fn Findings.finish_ring(edit self, path: Track) {
  if @farthest_back.take() is some(shape) { @border.add(joined(path, @spans), beside: shape) }
  @spans.clear()
}

fn Findings.slivered(self) -> Set<Size> {
  var numbers = Set<Size>()
  for number, is_beside in @is_beside {
    if is_beside and not @is_shown[number] { numbers.add(number) }
  }

  numbers
}

// A ring that shows all the way round is left as it is, so it's measured as if there were no white.
fn joined(path: Track, spans: [Span]) -> List<Ring> {
  var box = bounds.empty
  for span in spans {
    box = box.with(path.at(span.from)).with(path.at(span.middle()))
  }

  gap = box.diagonal() * negligible_gap
  var runs = List<Span>()
  for span in spans.sorted_by(span => span.from) { track.add_span(edit runs, span, bridging: gap) }
  if runs is [only] and path.whole().length() - only.length() <= gap { return [path.ring] }

  runs.map(run => {
    points = path.points(run)
    points + points[1..points.size - 1].reversed()
  })
}
