fn read(text: Str, image_size: Size = 100) -> List<Size> {
  var collector = Collector(Geometry { image_size, page_size: 16, pointer_size: 8 })
  for line in text.lines() { collector.add_line(line) }
  collector.finish().offsets
}

test "offsets come in any order, and a repeat counts once" {
  expect read("# vtable\n0x20\n\n  3  # odd\n32\n11\n") == [3, 11, 32]
  expect read("").is_empty()
}

test "a pointer has to fit inside the image" {
  expect read("92") == [92]
  expect read("93") fails :outside(93)
  expect read("0", image_size: 7) fails :outside(0)
  expect read("0xffffffffffffffff") fails :outside(_)
}

test "pointers may touch, but not overlap" {
  expect read("16\n8") == [8, 16]
  expect read("15\n40\n8") fails :overlap(8, 15)
}

test "a line that isn't an offset is named" {
  expect read("8\n\n-8") fails :not_a_number(3)
  expect read("8 16") fails :not_a_number(1)
}
