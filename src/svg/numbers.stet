// Numbers as SVG writes them, where "1-2.5.5" is three of them.
import scan { Scanner }

// Something in the motif's file that can't be drawn faithfully. The message is for its author.
pub data Unreadable { message: Text }

const separators = ascii_set(" \t\r\n,")
const digits = ascii_set("0123456789")

// Skips to the next item, and returns its first byte.
pub fn peek(edit scanner: Scanner) -> u8? {
  scanner.skip_while(separators)
  scanner.peek_byte()
}

pub fn read(edit scanner: Scanner) -> F64 {
  _ = peek(edit scanner)
  found = scanner.rest.first_bytes(12)
  start = scanner.offset()
  _ = scanner.eat("-") or scanner.eat("+")
  scanner.skip_while(digits)
  if scanner.eat(".") { scanner.skip_while(digits) }
  if scanner.eat("e") or scanner.eat("E") {
    _ = scanner.eat("-") or scanner.eat("+")
    scanner.skip_while(digits)
  }

  scanner.text_since(start).to_float()
    else fail Unreadable { message: "expected a number at '{found}'" }
}

pub fn read_all(text: Str) -> List<F64> {
  var scanner = scan.new(text), all = List<F64>()
  while peek(edit scanner) is not none { all.push(read(edit scanner)) }
  all
}

// The units that a length may have, each with its size in the drawing's own coordinates.
const units: List<(Text, F64)> = [
  ("", 1.0),
  ("px", 1.0),
  ("pt", 96.0 / 72.0),
  ("mm", 96.0 / 25.4),
  ("cm", 96.0 / 2.54),
  ("in", 96.0),
]

pub fn read_length(text: Str) -> F64 {
  for (unit, size) in units {
    if text.trim().strip_suffix(unit)?.to_float() is some(amount) { return amount * size }
  }

  fail Unreadable { message: "'{text}' isn't a length in px, pt, mm, cm or in" }
}

expect read_length(" 2in") == 192.0 and read_length("-.5") == -0.5
expect read_length("50%") fails Unreadable { .. }
expect read_all(" 1-2.5.5,+3e2 4E-1 6. ") == [1.0, -2.5, 0.5, 300.0, 0.4, 6.0]
expect read_all("1 two") fails Unreadable { message: "expected a number at 'two'" }
expect read_all("1e999") fails Unreadable { .. }
