// The rule for slivers, and all of its tolerances.
//
// Curves are drawn as short lines, and editors round their nodes. So where white follows the edge
// of a color, it can leave a sliver of it that the drawing doesn't have. That mustn't count toward
// the motif's size, center or plain shape.
//
// What shows beside an outline is *thin* at a spot if it's no thicker than `thickness`, and solid
// white within that distance hides some of it. So a hairline that's drawn as one isn't thin. A thin
// stretch is a *sliver*, unless it's the tip of something thicker (`is_tip`).
//
// fringe.stet finds how far lines stray near a spot, and gauge.stet does the measuring. An
// outline's size is the diagonal of the box around it.
import ./track { Span }

// A sliver may be this many times as thick as the lines stray from their curve, which allows for an
// edge that crosses it at a slant.
const slant = 1.25

// Beside a curve it may be thicker again by this share of the outline's size, since editors round
// their nodes, and their circles aren't quite round.
const curve_error = 1e-4

// Editors round their coordinates, so straight edges that were meant to run together can be this
// share of their size apart. retracing.stet allows the same between two edges of one path.
pub const straight_error = 5e-6

// A stroke's end or corner is square to its curve's last short line, and so is a little askew. That
// counts as straying, up to this share of the outline's size.
pub const greatest_skew = 1e-3

// Where the curves aren't known, an edge under this share of its outline's size may be part of one.
pub const longest_curve_edge = 0.05

// Returns how thick a sliver can be beside an outline of this size. `stray` is how far the lines
// there are from their curves, or none if no curve is near. This gives README.md's figures:
// - Beside a circle, `curve_error` is most of the 4,000th.
// - Beside most other curves, the stray of their 48 lines (svg/path_data.stet) is most of the
//   2,000th.
// - The 300th is for the greater stray at a hairpin, and for `greatest_skew` at a stroke's end.
// - Between straight edges, the 100,000th is twice `straight_error`.
pub fn thickness(stray: F64?, size: F64) -> F64 {
  if stray is some(distance) {
    distance * slant + size * curve_error
  } else {
    size * straight_error
  }
}

// Where what shows tapers to a point, its tip is thin too. It's taken to be shorter than this share
// of its outline's size.
pub const longest_tip = 1.0 / 4.0

// Whether a thin stretch is a tip, given the whole run of what shows that it's a part of.
pub fn is_tip(thin: Span, run: Span, size: F64) -> Bool {
  thin != run and thin.length() < size * longest_tip
}

// A sliver may have a blunt end, which seems thick, since measuring from there goes along it.
// That's still part of the sliver, for up to this many times its thickness.
pub const longest_end = 4.0

// The plates have a simpler rule, in visibility.stet: a color gets no plate for slivers that are
// thinner than this, which is NOTES.md's 4,000th. It differs because it's about any solid shape,
// and not just white, and because it judges the motif as a tile prints it. By then the curves are
// no longer known, so it allows everywhere about as much as a curve's lines stray.
pub fn thickness_on_plates(motif_radius: F64) -> F64 { 1.0 / 4000.0 * motif_radius }
