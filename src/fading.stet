// See-through groups. Each is painted in full, and then faded as one picture.
import ./motif { Shape }

// A group's shapes follow one another. Its id tells it from the groups beside it.
pub data Group { id: Size, opacity: F64 }

// Given the groups around two shapes, from the outermost in, returns how many hold both.
pub fn shared(first: [Group], second: [Group]) -> Size {
  var count = 0
  while count < min(first.size, second.size) and first[count].id == second[count].id { count += 1 }
  count
}

// A shape that's alone in a group needs no group, and takes its opacity instead.
pub fn without_lone_groups(take shapes: List<Shape>) -> List<Shape> {
  for at in 0..shapes.size {
    var needed = 0
    for beside in [at - 1, at + 1] {
      if shapes.get(beside) is some(other) {
        needed = max(needed, shared(shapes[at].groups, other.groups))
      }
    }

    edit shape = shapes[at]
    for group in reverse shape.groups.split_off(needed) { shape.opacity *= group.opacity }
  }

  shapes
}
