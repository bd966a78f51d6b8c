// See-through groups. Each is painted in full, and then faded as one picture.

// A group's shapes follow one another. Its id tells it from the groups beside it.
pub data Group { id: Size, opacity: F64 }

// Given the groups around two shapes, from the outermost in, returns how many hold both.
pub fn shared(first: [Group], second: [Group]) -> Size {
  var count = 0
  while count < min(first.size, second.size) and first[count].id == second[count].id { count += 1 }
  count
}
