// A ring whose points are known by how far along it they are.
import ./outline { Ring }

// `distances` has one for each corner, and then the whole length.
pub type Track { pub readonly ring: Ring, pub readonly distances: List<F64> }

pub data Span { from: F64, to: F64 }

pub fn Track.new(ring: Ring) -> Track {
  var distances: List<F64> = [0.0]
  for i, start in ring {
    distances.push(distances[i] + start.distance_to(ring[(i + 1) % ring.size]))
  }

  Track { ring, distances }
}

// Adds a span that starts no earlier than the last, and joins them if the gap is at most
// `bridging`.
pub fn add_span(edit spans: List<Span>, span: Span, bridging: F64) {
  if spans.last() is some(last) and span.from - last.to <= bridging {
    spans[spans.size - 1].to = max(last.to, span.to)
  } else {
    spans.push(span)
  }
}
