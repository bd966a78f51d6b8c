// Numbers as SVG writes them, where "1-2.5.5" is three of them.
import scan { Scanner }

// Something in the motif's file that can't be drawn faithfully. The message is for its author.
pub data Unreadable { message: Text }

const separators = ascii_set(" \t\r\n,")
const digits = ascii_set("0123456789")

// Skips to the next item, and returns its first byte.
pub fn peek(edit scanner: Scanner) -> u8? {
  scanner.skip_while(separators)
  scanner.peek_byte()
}

pub fn read(edit scanner: Scanner) -> F64 {
  _ = peek(edit scanner)
  found = scanner.rest.first_bytes(12)
  start = scanner.offset()
  _ = scanner.eat("-") or scanner.eat("+")
  scanner.skip_while(digits)
  if scanner.eat(".") { scanner.skip_while(digits) }
  if scanner.eat("e") or scanner.eat("E") {
    _ = scanner.eat("-") or scanner.eat("+")
    scanner.skip_while(digits)
  }

  scanner.text_since(start).to_float()
    else fail Unreadable { message: "expected a number at '{found}'" }
}

pub fn read_all(text: Str) -> List<F64> {
  var scanner = scan.new(text), all = List<F64>()
  while peek(edit scanner) is not none { all.push(read(edit scanner)) }
  all
}

expect read_all(" 1-2.5.5,+3e2 4E-1 6. ") == [1.0, -2.5, 0.5, 300.0, 0.4, 6.0]
expect read_all("1 two") fails Unreadable { message: "expected a number at 'two'" }
expect read_all("1e999") fails Unreadable { .. }
