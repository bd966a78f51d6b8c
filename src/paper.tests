fn typed(number: Str) -> Millimeters { number.to_float() else panic("the test has a number") }

test "any width may be a million times the smallest tile, and no more" {
  for tenths in 1..=20_000 {
    width = typed("{tenths}e-1")
    expect Paper(width, 4.0, typed("{tenths}e-7")).width == width
    expect Paper(width, 4.0, typed("{tenths - 1}.999999e-7")) fails TooFine {}
  }
}
