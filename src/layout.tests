fn layout_of(pointer_size: PointerSize, low_bytes: [u8], starts: [Int]) -> Layout {
  var layout = Layout(pointer_size)
  layout.restart(low_bytes)
  for start in starts { layout.add(start) }
  layout
}

test "only the pointers change, and a carry stays inside its pointer" {
  var page: List<u8> = [9, 0xff, 0xff, 0xff, 0xff, 9, 0xff, 0, 0, 0, 9]
  layout_of(4, [], [1, 6]).relocate(edit page, 0, 2)
  expect page == [9, 1, 0, 0, 0, 9, 1, 1, 0, 0, 9]
}

test "a carry reaches the next page" {
  var page: List<u8> = [0xff, 0x01, 9]
  layout_of(4, [0xff, 0xff], []).relocate(edit page, 0, 1)
  expect page == [0, 0x02, 9]
}

test "a pointer that's cut anywhere gets the same value as a whole one" (
  pointer: u64,
  distance: u64,
  pointer_size: PointerSize,
) {
  original = pointer.le_bytes()
  expected = (pointer +% distance).le_bytes()
  for cut in 1..=pointer_size {
    var low = copy original[..cut], high = copy original[cut..pointer_size]
    layout_of(pointer_size, [], [0]).relocate(edit low, 0, distance)
    if cut < pointer_size {
      layout_of(pointer_size, original[..cut], []).relocate(edit high, 0, distance)
    }

    expect low + high == expected[..pointer_size]
  }
}

test "a move back takes the carry away again" {
  var page: List<u8> = [0, 0x02, 9]
  layout_of(4, [0xff, 0xff], []).relocate(edit page, 1, 0)
  expect page == [0xff, 0x01, 9]
}

test "each part of a cut pointer can be moved on from its own address" (
  pointer: u64,
  low_from: u64,
  high_from: u64,
  to: u64,
  pointer_size: PointerSize,
) {
  for cut in 1..pointer_size {
    var low = copy (pointer +% low_from).le_bytes()[..cut]
    var high = copy (pointer +% high_from).le_bytes()[cut..pointer_size]
    layout_of(pointer_size, [], [0]).relocate(edit low, low_from, to)
    layout_of(pointer_size, pointer.le_bytes()[..cut], []).relocate(edit high, high_from, to)
    expect low + high == (pointer +% to).le_bytes()[..pointer_size]
  }
}

fn keeping(plain: Layout, crosses_in: Bool = false, crosses_out: Bool = false) -> Layout {
  var layout = Layout(plain.pointer_size)
  layout.restart(plain.low_bytes, crosses_in)
  for start in plain.starts { layout.add(start) }
  layout.keep_nulls(crosses_out)
  layout
}

test "a pointer only stays null if nulls are kept, and all of its bytes are zero" {
  size: PointerSize = each(4, 8)
  plain = layout_of(size, [], [1])
  null = [u8(9)] + List.filled(size, u8(0)) + [9]
  expect keeping(plain).relocated(null, 0, 0x0101) == null
  expect plain.relocated(null, 0, 0x0101) == [u8(9), 1, 1] + null[3..]

  for at in 1..=size {
    var page = copy null
    page[at] = 1
    expect keeping(plain).relocated(page, 0, 0x0101) == plain.relocated(page, 0, 0x0101)
  }
}

test "each page of a crossing pointer goes by what it's told" {
  (first, second) = (layout_of(4, [], [0]), layout_of(4, [0, 0], []))
  expect keeping(first, crosses_out: true).relocated([0, 0], 0, 0x0102_0304) == [0, 0]
  expect keeping(first).relocated([0, 0], 0, 0x0102_0304) == [4, 3]
  expect keeping(second, crosses_in: true).relocated([0, 0], 5, 0x0102_0309) == [0, 0]
  expect keeping(second).relocated([1, 0], 0, 0x0102_0304) == [3, 1]

  // The pointer was 0x10000, and now it's 0xffff.
  expect keeping(second).relocated([0, 0], u64.max_value(), 0) == [1, 0]

  // These pages contradict what they're told.
  expect keeping(second, crosses_in: true).relocated([1, 0], 0, 1) is none
  expect keeping(second).relocated([0, 0], 0, 1) is none
}

test "where nulls are kept, no other pointer may become one" (
  pointer: u64,
  pointer_size: PointerSize,
) {
  value = pointer | 0x100
  original = value.le_bytes()
  for cut in 0..pointer_size {
    plain = layout_of(pointer_size, original[..cut], if cut == 0 { [0] } else { [] })
    page = original[cut..pointer_size]
    expect plain.relocated(page, 0, 0 -% value) == List.filled(page.size, u8(0))
    expect keeping(plain).relocated(page, 0, 0 -% value) is none
    expect keeping(plain).relocated(page, 0, 1 -% value) == plain.relocated(page, 0, 1 -% value)
  }
}
