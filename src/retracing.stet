// Takes out the parts of a shape's outline that cancel each other, such as a spike, or the edge
// that a cut shares with what it's cut from. They fill nothing, but they'd count toward the motif's
// size, and once they're bent and rounded they'd print as scratches.
import graph { UnionFind }
import ./bounds
import ./edge_tree { EdgeTree }
import ./outline { Ring }
import ./plane { Point }
import ./segment { Segment }
import ./sliver

// Editors round their coordinates. So a corner is on a straight edge if it's within
// `sliver.straight_error` of its length, and on a curve if it's within this share of its outline's
// size.
const curved_slack = 5e-5

// Curves only graze each other, as at a slender tip, if they run together for fewer steps than half
// a curve has, or for less than this many times their slack, which is a 20th of their outline's
// size.
const few_steps = 24
const longest_graze = 1000.0

// A curve's lines stray from it by less than this many times its slack.
const broadest_scrap = 40.0

// `slack` is how far it may be from an edge that it's meant to be on.
data Corner { at: Point, slack: F64 }

// A segment, with the numbers of its two corners.
data Side { line: Segment, slack: F64, from: Size, to: Size }

data Step { from: Size, to: Size, is_curved: Bool }

// Returns rings that fill the same area, all of whose edges border on it. Returns none if nothing
// cancels. Any point may be out by `error`.
pub fn removed(outlines: [List<Segment>], is_even_odd: Bool, error: F64 = 0.0) -> List<Ring>? {
  if not outlines.all(lines => lines.all(line => plane.is_workable(line.start))) { return none }

  (corners, sides) = numbered(outlines, error)
  steps = divided(corners, sides)
  linked(try uncanceled(steps, corners, is_even_odd), corners, is_even_odd)
}

fn numbered(outlines: [List<Segment>], error: F64) -> (List<Corner>, List<Side>) {
  var corners = List<Corner>(), sides = List<Side>(), numbers = Map<(u64, u64), Size>()
  for lines in outlines {
    ends = lines.map(line => {
      number = numbers.get_or_insert((line.start.x.bits(), line.start.y.bits()), corners.size)
      if number == corners.size { corners.push(Corner { at: line.start, slack: 0.0 }) }
      number
    })

    size = bounds.around(lines.map(line => line.start)).diagonal()
    for i, line in lines {
      own = if line.is_curved() {
        size * curved_slack
      } else {
        line.length() * sliver.straight_error
      }

      slack = own + error + line.start.length() * plane.rounding
      side = Side { line, slack, from: ends[i], to: outline.after(ends, i) }
      for end in [side.from, side.to] { corners[end].slack = max(corners[end].slack, slack) }
      sides.push(side)
    }
  }

  (corners, sides)
}

// Divides each side at the corners that are on it, and takes corners that meet as one. Then sides
// that run together have the very same steps, even if they're curves with different nodes.
fn divided(corners: [Corner], sides: [Side]) -> List<Step> {
  stray = sides.map(side => side.line.stray()).max_by(x => x) else 0.0
  tree = EdgeTree.of_points(
    corners.map(corner => corner.at),
    corners.map(corner => corner.slack + 2.0 * stray),
  )

  var same = UnionFind(), steps = List<Step>(), stops = List<(F64, Size)>()
  for side in sides {
    line = side.line
    near = bounds.around([line.start, line.end]).grown(side.slack + (line.bulge?.length() else 0.0))
    tree.each_near(line.start, line.end, dot => {
      (z, number) = (dot.start, dot.owner)
      if number == side.from or number == side.to or not near.meets(z, z) { return }

      slack = min(side.slack, corners[number].slack)
      if z.distance_to(line.start) <= slack {
        _ = same.union(number, side.from)
      } else if z.distance_to(line.end) <= slack {
        _ = same.union(number, side.to)
      } else {
        share = line.share_nearest(z)
        if z.distance_to(line.at(share)) <= slack { stops.push((share, number)) }
      }
    })

    stops.sort_by(((share, _)) => share)
    stops.push((1.0, side.to))
    var from = side.from
    for (_, to) in stops {
      steps.push(Step { from: replace(edit from, to), to, is_curved: line.is_curved() })
    }

    stops.clear()
  }

  steps
    .map(step => Step { ..step, from: same.find(step.from), to: same.find(step.to) })
    .filter(step => step.from != step.to)
}

// The steps between two corners. `net` counts those that go one way, less those that come back.
data Tally { net: Int = 0, has_curve: Bool = false }

// A step is canceled by one that comes back, and under the even-odd rule by one that repeats it.
// Returns none if no step is, or if curves only graze each other.
fn uncanceled(steps: [Step], corners: [Corner], is_even_odd: Bool) -> List<Step>? {
  var tallies = Map<(Size, Size), Tally>()
  for step in steps {
    edit tally = tallies.get_or_insert(step.ends(), Tally {})
    tally.net += step.sign()
    if step.is_curved { tally.has_curve = true }
  }

  var kept = List<Step>(), in_a_row = 0, length = 0.0, is_retraced = false
  for step in steps {
    edit tally = tallies.get_or_insert(step.ends(), Tally {})
    is_needed = if is_even_odd { tally.net % 2 != 0 } else { tally.net * step.sign() > 0 }
    if is_needed {
      tally.net -= step.sign()
      kept.push(step)
      in_a_row = 0
      length = 0.0
    } else {
      in_a_row += 1
      length += corners[step.from].at.distance_to(corners[step.to].at)
      is_long = in_a_row >= few_steps and length > longest_graze * corners[step.to].slack
      if is_long or not tally.has_curve { is_retraced = true }
    }
  }

  if is_retraced { kept } else { none }
}

fn Step.ends(self) -> (Size, Size) { (min(@from, @to), max(@from, @to)) }

fn Step.sign(self) -> Int { (@to - @from).sign() }

// Joins the steps into rings, keeping their order as far as it can. Under the even-odd rule a step
// can be taken either way. Steps were canceled in pairs, so a ring always gets back to its start.
fn linked(steps: [Step], corners: [Corner], is_even_odd: Bool) -> List<Ring> {
  var exits = List.filled(corners.size, List<Size>())
  for number, step in reverse steps {
    exits[step.from].push(number)
    if is_even_odd { exits[step.to].push(number) }
  }

  var rings = List<Ring>(), is_taken = List.filled(steps.size, false)
  for first, step in steps {
    if replace(edit is_taken[first], true) { continue }

    var ring: Ring = [corners[step.from].at], at = step.to, is_curved = step.is_curved
    while at != step.from {
      next = exits[at].pop() else panic("a corner has as many ways out as in")
      if replace(edit is_taken[next], true) { continue }

      ring.push(corners[at].at)
      is_curved = is_curved and steps[next].is_curved
      at = if steps[next].from == at { steps[next].to } else { steps[next].from }
    }

    // Where a curve that's canceled also grazes itself, a few of its steps may not match up.
    is_scrap = is_curved
      and ring.size < few_steps
      and outline.breadth(ring) < broadest_scrap * corners[step.from].slack
    if not is_scrap { rings.push(ring) }
  }

  rings
}
