// The marks in a plate's margin. They're outlines in millimeters, around the center of the page, to
// be filled by the nonzero rule.
import ./outline { Ring }
import ./plane { point }
import ./stroke { Stroke }
import ./svg/path_data

// The page reaches this far beyond the disk on each side.
pub const margin = 15.0

const cross_inset = 7.5
const cross_arm = 5.0
const cross_line = 0.3

// `reach` is half of the page's width.
pub fn crosses(reach: F64) -> List<Ring> {
  quarters = [point(1.0, 0.0), point(0.0, 1.0), point(-1.0, 0.0), point(0.0, -1.0)]
  half = cross_line / 2.0
  arm = [point(cross_arm, -half), point(cross_arm, half), point(half, half)]
  cross = quarters.flat_map(turn => arm.map(z => z * turn))
  quarters.map(toward => cross.map(z => z + toward * (reach - cross_inset)))
}

const digit_width = 3.6
const digit_height = 6.0
const number_inset = 2.5

// This is left between two digits, and between the number and the bottom cross.
const gap = 1.0

const pen = Stroke { width: 0.8, cap: :round, join: :round }

// The lines that the pen follows. They're curved, since a mirrored 2 of straight bars would be a 5.
const digits: List<Text> = [
  "M1.4 0A1.4 2.6 0 0 0 1.4 5.2A1.4 2.6 0 0 0 1.4 0Z",
  "M.3 1L1.4 0V5.2M.3 5.2H2.5",
  "M0 1.4A1.4 1.4 0 1 1 2.5 2.266L0 5.2H2.8",
  "M.1 0H2.7L1.2 2A1.6 1.6 0 1 1 0 4.658",
  "M2.1 5.2V0L0 3.7H2.8",
  "M2.6 0H.3L.1 2.438A1.6 1.6 0 1 1 0 4.658",
  "M2 0Q0 1.2 0 3.8A1.4 1.4 0 0 0 2.8 3.8A1.4 1.4 0 0 0 0 3.8",
  "M0 0H2.8L.9 5.2",
  "M1.4 2.4A1.2 1.2 0 0 1 1.4 0A1.2 1.2 0 0 1 1.4 2.4A1.4 1.4 0 0 0 1.4 5.2A1.4 1.4 0 0 0 1.4 2.4Z",
  "M.8 5.2Q2.8 4 2.8 1.4A1.4 1.4 0 0 0 0 1.4A1.4 1.4 0 0 0 2.8 1.4",
]

// Returns the number, in the bottom left corner. It's below the disk and the left cross on any
// page, and is made narrower if it would come near the bottom cross.
pub fn number(value: Size, reach: F64) -> List<Ring> {
  written = "{value}"
  width = F64(written.size) * (digit_width + gap) - gap
  squeeze = min(1.0, (reach - number_inset - gap - cross_arm) / width)
  top_left = point(number_inset - reach, reach - number_inset - digit_height)
  var rings = List<Ring>()
  for place, digit in written.bytes {
    left = F64(place) * (digit_width + gap)
    for ring in glyph(Int(digit - '0')) {
      rings.push(ring.map(z => top_left + point((left + z.x) * squeeze, z.y)))
    }
  }

  rings
}

// Returns a digit whose top left corner is at the origin.
fn glyph(digit: Size) -> List<Ring> {
  lines = path_data.read(digits[digit]) catch _ { panic("a digit's path is misspelled") }
  lines
    .flat_map(line => pen.outline(line.points, line.is_closed))
    .map(ring => outline.simplify(ring, 0.002).map(z => z + point(pen.width, pen.width) / 2.0))
}
