// Takes out the parts of a shape's outline that cancel each other, such as a spike, or the edge
// that a cut shares with what it's cut from. They fill nothing, but they'd count toward the motif's
// size, and once they're bent and rounded they'd print as scratches.
import graph { UnionFind }
import ./bounds
import ./edge_tree { Edge, EdgeTree }
import ./motif
import ./outline { Ring }
import ./plane { Point }
import ./segment { Segment }

// Editors round their coordinates. So a corner is on a straight edge if it's within the first of
// these shares of its length, and on a curve if it's within the second of its outline's size.
pub const straight_slack = 5e-6
const curved_slack = 5e-5

// Curves that run together for fewer steps than this only graze each other, as at a slender tip.
const shortest_retracing = 24

// `slack` is how far it may be from an edge that it's meant to be on.
data Corner { at: Point, slack: F64 }

// A segment, with the numbers of its two corners.
data Side { line: Segment, slack: F64, from: Size, to: Size }

data Step { from: Size, to: Size, is_curved: Bool }

// Returns rings that fill the same area, all of whose edges border on it. Returns none if nothing
// cancels. Any point may be out by `error`.
pub fn removed(outlines: [List<Segment>], is_even_odd: Bool, error: F64 = 0.0) -> List<Ring>? {
  if not outlines.all(lines => lines.all(line => motif.is_workable(line.start))) { return none }

  (corners, sides) = numbered(outlines, error)
  steps = divided(corners, sides)
  kept = uncanceled(steps, is_even_odd)
  if kept.size == steps.size { return none }
  linked(kept, corners, is_even_odd)
}

fn numbered(outlines: [List<Segment>], error: F64) -> (List<Corner>, List<Side>) {
  var corners = List<Corner>(), sides = List<Side>(), numbers = Map<(u64, u64), Size>()
  for lines in outlines {
    ends = lines.map(line => {
      number = numbers.get_or_insert((line.start.x.bits(), line.start.y.bits()), corners.size)
      if number == corners.size { corners.push(Corner { at: line.start, slack: 0.0 }) }
      number
    })

    size = bounds.around(lines.map(line => line.start)).diagonal()
    for i, line in lines {
      own = if line.is_curved() { size * curved_slack } else { line.length() * straight_slack }
      slack = own + error + line.start.length() * motif.rounding
      side = Side { line, slack, from: ends[i], to: ends[(i + 1) % ends.size] }
      for end in [side.from, side.to] { corners[end].slack = max(corners[end].slack, slack) }
      sides.push(side)
    }
  }

  (corners, sides)
}

// Divides each side at the corners that are on it, and takes corners that meet as one. Then sides
// that run together have the very same steps, even if they're curves with different nodes.
fn divided(corners: [Corner], sides: [Side]) -> List<Step> {
  stray = sides.map(side => side.line.stray()).max_by(x => x) else 0.0
  tree = EdgeTree(
    List.filled_by(corners.size, i => Edge { start: corners[i].at, end: corners[i].at, owner: i }),
    corners.map(corner => corner.slack + 2.0 * stray),
  )

  var same = UnionFind(), steps = List<Step>(), stops = List<(F64, Size)>()
  for side in sides {
    line = side.line
    near = bounds.around([line.start, line.end]).grown(side.slack + line.bulge.length())
    tree.each_near(line.start, line.end, edge => {
      (z, number) = (edge.start, edge.owner)
      if number == side.from or number == side.to or not near.meets(z, z) { return }

      slack = min(side.slack, corners[number].slack)
      if z.distance_to(line.start) <= slack {
        _ = same.union(number, side.from)
      } else if z.distance_to(line.end) <= slack {
        _ = same.union(number, side.to)
      } else {
        share = line.share_nearest(z)
        if z.distance_to(line.at(share)) <= slack { stops.push((share, number)) }
      }
    })

    stops.sort_by(((share, _)) => share)
    stops.push((1.0, side.to))
    var from = side.from
    for (_, to) in stops {
      steps.push(Step { from: replace(edit from, to), to, is_curved: line.is_curved() })
    }

    stops.clear()
  }

  steps
    .map(step => Step { ..step, from: same.find(step.from), to: same.find(step.to) })
    .filter(step => step.from != step.to)
}

// A step is canceled by one that comes back, and under the even-odd rule by one that repeats it.
fn uncanceled(steps: [Step], is_even_odd: Bool) -> List<Step> {
  var net = Map<(Size, Size), Int>()
  for step in steps { net.get_or_insert(step.ends(), 0) += step.sign() }

  marked = steps.map(step => {
    edit left = net.get_or_insert(step.ends(), 0)
    is_needed = if is_even_odd { left % 2 != 0 } else { left * step.sign() > 0 }
    if is_needed { left -= step.sign() }
    (step, is_needed)
  })

  var grazing = Set<(Size, Size)>()
  for run in marked.chunks_by(((_, is_needed)) => is_needed) {
    if run.size < shortest_retracing
        and run.all(((step, is_needed)) => step.is_curved and not is_needed) {
      for (step, _) in run { grazing.add(step.ends()) }
    }
  }

  marked
    .filter(((step, is_needed)) => is_needed or grazing.has(step.ends()))
    .map(((step, _)) => step)
}

fn Step.ends(self) -> (Size, Size) { (min(@from, @to), max(@from, @to)) }

fn Step.sign(self) -> Int { (@to - @from).sign() }

// Joins the steps into rings, keeping their order as far as it can. Under the even-odd rule a step
// can be taken either way. Steps were canceled in pairs, so a ring always gets back to its start.
fn linked(steps: [Step], corners: [Corner], is_even_odd: Bool) -> List<Ring> {
  var exits = List.filled(corners.size, List<Size>())
  for number, step in reverse steps {
    exits[step.from].push(number)
    if is_even_odd { exits[step.to].push(number) }
  }

  var rings = List<Ring>(), is_taken = List.filled(steps.size, false)
  for first, step in steps {
    if replace(edit is_taken[first], true) { continue }

    var ring: Ring = [corners[step.from].at], at = step.to
    while at != step.from {
      next = exits[at].pop() else panic("a corner has as many ways out as in")
      if replace(edit is_taken[next], true) { continue }

      ring.push(corners[at].at)
      at = if steps[next].from == at { steps[next].to } else { steps[next].from }
    }

    rings.push(ring)
  }

  rings
}
