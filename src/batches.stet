// A pattern is judged on a batch of layouts at a time, which is planned on all cores, until it has
// paid for itself. Small batches waste little work after that, and large ones keep the cores busy.

// A few layouts usually show that a pattern pays, so this many are planned at first.
const first_size = 4

// A batch grows by `first_size` each time this many more layouts are done. So it's about a quarter
// as large as all the earlier ones together, and that's as much work as stopping can waste.
const growth_interval = 4 * first_size

pub fn split(numbers: [Size]) -> List<[Size]> {
  var parts = List<[Size]>(), done = 0
  while done < numbers.size {
    part = numbers[done..].first_items(first_size * (1 + done / growth_interval))
    parts.push(part)
    done += part.size
  }

  parts
}

test "batches grow, and have each number once" {
  numbers: List<Size> = List.filled_by(70, i => i)
  expect split(numbers).map(part => part.size) == [4, 4, 4, 4, 8, 8, 12, 12, 14]
  expect split(numbers).flat_map(part => part.list()) == numbers
}
