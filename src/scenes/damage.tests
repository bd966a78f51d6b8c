// Motifs that are damaged, or have extreme numbers.
import ../fixtures { Counts, design_of }
import ../motif { Motif }
import ../palette
import ../paper { Paper }
import ../plates { Plates }
import ../separation { Separation }
import ../svg/document
import ../swatches

const sampler = """
  <svg><g transform="matrix(1 0 0 2 3 4)" style="stroke:red;stroke-width:2;stroke-linejoin:round">
  <path d="M1 1c1 2 3 4 5 1s1 1 2 2q1 1 2 0t2 2a3 2 9 0 1 4 4h1v1zl2 2" opacity=".5"/>
  <rect x="1" width="8" height="3" rx="1"/><polygon points="0 0 4 0 4 3"/></g></svg>
  """

fn expect_drawn_or_refused(source: Str) {
  drawn = document.read(source) catch e {
    expect not e.message.is_empty()
    return
  }

  fitted = Motif.fit(drawn, Counts.pentagons.tile(), 0.0) catch _ { return }
  design = design_of(fitted, Paper(300.0, 80.0, 60.0))
  var written = List<u8>()
  design.write(piece => written.extend(piece))
  svg = written.utf8_lossy()
  expect svg.count("<g class=") == 6 and svg.count("</g>") == svg.count("<g ")

  // The first plate of a reduction is black for every color but the paper's, here the first ground.
  chosen = Separation(swatches.of(design), palette.deep_water.grounds[0], true)
  written.clear()
  Plates(design, chosen, false).write(0, piece => written.extend(piece))
  plate = written.utf8_lossy()
  expect plate.count("</g>") == plate.count("<g")
}

test "a damaged motif is drawn or refused, without a panic" (position: u16, new_byte: u8?) {
  var source = copy sampler.bytes
  at = Int(position) % source.size
  if new_byte is some(byte) { source[at] = byte } else { source.truncate(at) }
  expect_drawn_or_refused(source.utf8_lossy())
}

// Puts each of some extreme numbers in place of each digit in turn.
fn try_extreme_numbers(source: Str) {
  for number in ["0", "-1", "1e-320", "1e-160", "1e17", "1e149", "1e308"] {
    for at, byte in source.bytes {
      if byte.is_digit() {
        expect_drawn_or_refused("{source[..at]}{number}{source[at + 1..]}")
      }
    }
  }
}

test "a motif with an extreme number anywhere is drawn or refused, without a panic" {
  set_time_limit(120s)
  try_extreme_numbers(sampler)
}

test "a carved motif with an extreme number anywhere is drawn or refused, without a panic" {
  set_time_limit(120s)
  carved =
    "<svg><g transform='scale(1)'><path d='M0 0H8V8z'/><path d='M4 2H9V5z' fill='white'/></g></svg>"
  try_extreme_numbers(carved)
}
