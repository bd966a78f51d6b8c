import ./fixtures { color }

fn separate(shown: Str, paper: Str, is_reduction: Bool = false) -> Separation {
  Separation(Set.of(shown.words().map(color)), color(paper), is_reduction)
}

test "plates go from light to dark, and the paper gets none" {
  expect separate("blue black white lime red yellow", "white").colors
    == ["yellow", "lime", "red", "blue", "black"].map(color)
  expect separate("black white", "black").colors == [color("white")]
  expect separate("white", "white") fails OnlyPaper {}
}

test "of two colors that are just as light, the lower hex code is first" {
  expect separate(each("#ff436d #01bd93", "#01bd93 #ff436d"), "white").colors
    == ["#01bd93", "#ff436d"].map(color)
}

test "a reduction's plates are black for the later colors too" {
  (is_reduction, expected) = each((false, "#... .#.. ..#."), (true, "###. .##. ..#."))
  plates = separate("yellow red navy white", "white", is_reduction)
  rows = [0, 1, 2].map(plate => {
    ["yellow", "red", "navy", "white"]
      .map(name => if plates.is_black(plate, color(name)) { "#" } else { "." })
      .join("")
  })

  expect rows.join(" ") == expected
}
