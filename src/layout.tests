fn layout_of(pointer_size: PointerSize, low_bytes: [u8], starts: [Int]) -> Layout {
  var layout = Layout(pointer_size)
  layout.restart(low_bytes)
  for start in starts { layout.add(start) }
  layout
}

test "only the pointers change, and a carry stays inside its pointer" {
  var page: List<u8> = [9, 0xff, 0xff, 0xff, 0xff, 9, 0xff, 0, 0, 0, 9]
  layout_of(4, [], [1, 6]).relocate(edit page, 2)
  expect page == [9, 1, 0, 0, 0, 9, 1, 1, 0, 0, 9]
}

test "a carry reaches the next page" {
  var page: List<u8> = [0xff, 0x01, 9]
  layout_of(4, [0xff, 0xff], []).relocate(edit page, 1)
  expect page == [0, 0x02, 9]
}

test "a pointer that's cut anywhere gets the same value as a whole one" (
  pointer: u64,
  distance: u64,
  pointer_size: PointerSize,
) {
  original = pointer.le_bytes()
  expected = (pointer +% distance).le_bytes()
  for cut in 1..=pointer_size {
    var low = copy original[..cut], high = copy original[cut..pointer_size]
    layout_of(pointer_size, [], [0]).relocate(edit low, distance)
    if cut < pointer_size {
      layout_of(pointer_size, original[..cut], []).relocate(edit high, distance)
    }

    expect low + high == expected[..pointer_size]
  }
}
