// The two counts that name a tiling, and the rule for which of them are hyperbolic.

// Tiles are recognized by floating-point positions, and larger counts leave too few digits for it.
pub const max_count = 1000

pub type Count = Int where 3 <= it <= max_count

// Regular tiles with `sides` sides, of which `meet` come together at each corner.
pub type Pattern { pub readonly sides: Count, pub readonly meet: Count }
  claim overfills_a_turn(@sides, @meet)

pub table Refusal | reason: Str {
  too_few         | "a tile needs at least 3 sides, and at least 3 tiles have to meet at a corner"
  spherical       | "they close up into a sphere, so raise one of the counts"
  flat            | "they tile a flat plane and never shrink, so raise one of the counts"
  too_many        | "counts above 1,000 can't be worked out precisely enough"
}

// A flat regular polygon's angle is 180 * (sides - 2) / sides degrees. A tiling is hyperbolic when
// the angles at one corner would add up to more than 360, so that the tiles have to curve to fit.
spec fn overfills_a_turn(sides: Int, meet: Int) -> Bool { meet * 180 * (sides - 2) > 360 * sides }

pub fn Pattern.new(sides: Int, meet: Int) -> Pattern {
  claim succeeds == (3 <= sides <= 1000 and 3 <= meet <= 1000 and overfills_a_turn(sides, meet))
  claim if succeeds { result.sides == sides and result.meet == meet }

  if sides < 3 or meet < 3 { fail Refusal.too_few }
  if sides > max_count or meet > max_count { fail Refusal.too_many }

  excess = (sides - 2) * (meet - 2)
  if excess < 4 { fail Refusal.spherical }
  if excess == 4 { fail Refusal.flat }

  Pattern { sides, meet }
}

test "the five Platonic solids are refused" {
  (sides, meet) = each((3, 3), (3, 4), (4, 3), (3, 5), (5, 3))
  expect Pattern(sides, meet) fails :spherical
}

test "the three flat tilings are refused" {
  (sides, meet) = each((3, 6), (4, 4), (6, 3))
  expect Pattern(sides, meet) fails :flat
}

test "the tilings just beyond the flat ones are accepted" {
  (sides, meet) = each((3, 7), (4, 5), (5, 4), (7, 3))
  expect Pattern(sides, meet).sides == sides
}

// Two negative counts have a positive product.
expect Pattern(-5, -5) fails :too_few
expect Pattern(2, 100) fails :too_few
expect Pattern(7, Int.max_value()) fails :too_many
