// A ring whose points are known by how far along it they are.
import ./outline { Ring }
import ./plane { Point, point }

// `distances` has one for each corner, and then the whole length.
pub type Track { pub readonly ring: Ring, pub readonly distances: List<F64> }

pub data Span { from: F64, to: F64 }

pub fn Span.length(self) -> F64 { @to - @from }
pub fn Span.middle(self) -> F64 { (@from + @to) / 2.0 }

// Cuts it into equal parts that are no longer than `longest`, and passes them on.
pub fn Span.each_part(self, longest: F64, visit: fn(Span)) {
  var from = @from
  if @length() > longest {
    parts = (@length() / longest).ceil().to_int() else panic("a span is finite")
    for part in 1..parts {
      to = @from + @length() * (F64(part) / F64(parts))
      visit(Span { from: replace(edit from, to), to })
    }
  }

  visit(Span { from, to: @to })
}

pub fn Track.new(ring: Ring) -> Track {
  var distances: List<F64> = [0.0]
  for i, start in ring {
    distances.push(distances[i] + start.distance_to(outline.after(ring, i)))
  }

  Track { ring, distances }
}

pub fn Track.whole(self) -> Span { Span { from: 0.0, to: @distances[@ring.size] } }

// Returns the span's ends, and the corners between them. It may run on into a second lap.
pub fn Track.points(self, span: Span) -> List<Point> {
  lap = @whole().to
  if span.to > lap {
    return @points(Span { ..span, to: lap })
      + @points(Span { from: 0.0, to: min(span.to - lap, lap) })
  }

  corners = @ring[@edge_at(span.from) + 1..@edge_at(span.to) + 1]
  [@at(span.from)] + corners + [@at(span.to)]
}

// Cuts a span at the track's corners, and passes on the parts.
pub fn Track.each_edge(self, span: Span, visit: fn(Span)) {
  for edge in @edge_at(span.from)..=@edge_at(span.to) {
    part = Span { from: max(span.from, @distances[edge]), to: min(span.to, @distances[edge + 1]) }
    if part.from < part.to { visit(part) }
  }
}

pub fn Track.at(self, distance: F64) -> Point {
  edge = @edge_at(distance)
  (from, to) = (@distances[edge], @distances[edge + 1])
  if from == to { return @ring[edge] }

  @ring[edge] + (outline.after(@ring, edge) - @ring[edge]) * ((distance - from) / (to - from))
}

// Returns the point that's `offset` to the right of the track, where it has an edge of some length.
pub fn Track.beside(self, distance: F64, offset: F64) -> Point {
  edge = @edge_at(distance)
  along = outline.after(@ring, edge) - @ring[edge]
  @at(distance) + along * point(0.0, offset / along.length())
}

pub fn Track.edge_length(self, distance: F64) -> F64 {
  edge = @edge_at(distance)
  @distances[edge + 1] - @distances[edge]
}

fn Track.edge_at(self, distance: F64) -> Size {
  @distances[1..@ring.size].partition_point(passed => passed <= distance)
}

// Adds a span that starts no earlier than the last, and joins them if the gap is at most
// `bridging`.
pub fn add_span(edit spans: List<Span>, span: Span, bridging: F64) {
  if spans.last() is some(last) and span.from - last.to <= bridging {
    spans[spans.size - 1].to = max(last.to, span.to)
  } else {
    spans.push(span)
  }
}
