import ./geometry { Geometry }
import ./samples { Sample, is_table_of }

const shape = Geometry { image_size: 64, page_size: 16, pointer_size: 8 }

test "reading a table back notices a missing, extra or misplaced pointer" {
  bytes = Sample(shape, [3, 40]).pack()
  expect is_table_of(bytes, Sample(shape, [3, 40]))
  expect not is_table_of(bytes, Sample(shape, [3]))
  expect not is_table_of(bytes, Sample(shape, [3, 40, 56]))
  expect not is_table_of(bytes, Sample(shape, [3, 41]))
}

test "it notices each wrong low byte of a crossing pointer, and no other byte" {
  sample = Sample(shape, [13, 25, 47])
  bytes = sample.pack()
  for at in 0..shape.image_size {
    var other = copy sample
    other.image[at] ^= 1
    expect is_table_of(bytes, other) == (at is not 13..=15 | 25..=31 | 47)
  }
}

test "it notices the wrong base or sizes, and a table that can't be used" {
  sample = Sample(shape, [3, 40])
  bytes = sample.pack(base: 0x1000)
  expect is_table_of(bytes, sample, base: 0x1000)
  expect not is_table_of(bytes, sample, base: 0)
  expect not is_table_of(bytes, Sample(Geometry { ..shape, pointer_size: 4 }, [3, 40]), 0x1000)
  expect not is_table_of(bytes[..bytes.size - 1], sample, base: 0x1000)

  two_pages = Geometry { ..shape, image_size: 32 }
  expect not is_table_of(samples.two_page_table(two_pages, 13, []), Sample(two_pages, [13]))
}

test "it notices a table that's wrong about nulls" {
  null = Sample { geometry: shape, image: List.filled(64, u8(0)), offsets: [13], keeps_null: true }
  plain = Sample { ..null, keeps_null: false }
  expect not is_table_of(null.pack(), plain) and not is_table_of(plain.pack(), null)

  for at in 16..shape.image_size {
    var other = copy null
    other.image[at] = 0x80
    expect is_table_of(null.pack(), other) == (at > 20)
    expect is_table_of(other.pack(), null) == (at > 20)
  }
}

test "a last page may be too short to have a whole edge" {
  sample = Sample(Geometry { ..shape, image_size: 16 + each(1..=7) }, [9])
  expect is_table_of(sample.pack(), sample)
}
