import ./pattern { Pattern }

test "neighbors never share a shade, and few are needed" {
  pattern = Pattern(each(3..=9), each(3..=8)) catch _ { return }
  design = Tiling(pattern, 0.002)
  chosen = shades(design)
  for tile, joins in design.joins {
    expect joins.all(join => chosen[join.neighbor] != chosen[tile])
    expect chosen[tile] < if pattern.meet % 2 == 0 { 2 } else { 4 }
  }
}
