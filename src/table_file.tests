import random
import ./layout { Nulls }
import ./samples

// Pages 0 and 1 share a program, which has one pointer at offset 8.
fn sample(image_size: Size = 36, entry_points: List<Size?> = [0, 0, none]) -> List<u8> {
  geometry = Geometry { image_size, page_size: 16, pointer_size: 8 }
  write(Contents { geometry, base: 0x1000, entry_points, programs: [11, 2, 0, 4, 1, 0xaa] })
}

fn starts_by_page(bytes: [u8]) -> List<List<u16>> {
  table = read(bytes)
  var layout = Layout(table.geometry.pointer_size), pages = List<List<u16>>()
  for page in 0..table.geometry.page_count() {
    table.decode_page(page, edit layout)
    pages.push(layout.starts)
  }

  pages
}

test "the format, worked by hand" {
  bytes = sample()
  expect bytes.starts_with("RELO")
  expect bytes[4..14] == [1, 8, 4, 1, 0, 36, 0x80, 0x20, 0, 0]
  expect bytes[14..31] == [2, 0b011, 0, 0, 0, 0, 0, 0, 0, 0, 0, 0, 0, 0, 0, 0, 0]
  expect bytes[31..bytes.size - 4] == [0, 0, 11, 2, 0, 4, 1, 0xaa]
  expect read(bytes).base == 0x1000
  expect starts_by_page(bytes) == [[8], [8], []]
}

test "entry points grow with the programs" {
  geometry = Geometry { image_size: 32, page_size: 16, pointer_size: 8 }
  programs = List.filled(70_000, u8(0)) + [11, 2]
  bytes = write(Contents { geometry, base: 0, entry_points: [70_000, 0], programs })
  expect read(bytes).entry_size == 3
  expect starts_by_page(bytes) == [[8], []]
}

test "a page finds its entry among the groups" (seed: u64) {
  var rng = random.new(seed)
  entry_points: List<Size?> = List.filled_by(rng.below(200), _ => [none, 0, 2][rng.below(3)])
  geometry = Geometry { image_size: 16 * entry_points.size, page_size: 16, pointer_size: 8 }
  pages =
    starts_by_page(write(Contents { geometry, base: 0, entry_points, programs: [11, 0, 11, 2] }))
  for page, entry_point in entry_points {
    expect pages[page] == if entry_point is some(at) { [u16(at * 4)].list() } else { [] }
  }
}

test "a flipped bit or a missing end is noticed" {
  bytes = sample()
  for size in 0..bytes.size { expect read(bytes[..size]) fails _ }
  for bit in 0..bytes.size * 8 {
    var flipped = copy bytes
    flipped[bit / 8] ^= u8(1) << (bit % 8)
    expect read(flipped) fails _
  }

  expect read("hello") fails :not_a_table
  expect read("RELO22222") fails :unknown_version('2')
}

test "a table with a good checksum still can't reach outside the image" {
  expect starts_by_page(sample(31, [0, 0])) fails :damaged     // The last pointer doesn't fit.
  expect starts_by_page(sample(36, [2, 2, 3])) fails :damaged  // Nor does a crossing one's end.
  expect starts_by_page(sample(36, [3, 2, 2])) fails :damaged  // Nothing can cross into page 0.
  expect starts_by_page(sample(36, [0, 0, 6])) fails :damaged
  expect read(sample(1 << 50)) fails :damaged
}

test "two pages have to agree about the pointer that crosses between them" {
  geometry = Geometry { image_size: 32, page_size: 16, pointer_size: each(4, 8) }
  for start in 0..16 {
    for low_size in 0..geometry.pointer_size {
      bytes = samples.two_page_table(geometry, start, List.filled(low_size, u8(0)))
      if low_size == if start + geometry.pointer_size > 16 { 16 - start } else { 0 } {
        expect starts_by_page(bytes) == [[u16(start)], []]
      } else {
        expect starts_by_page(bytes) fails :damaged
      }
    }
  }
}

test "an index that disagrees with itself is refused, even with a good checksum" {
  // There are three groups, and the last has two pages.
  entry_points: List<Size?> = List.filled_by(130, page => if page % 3 == 0 { 0 } else { none })
  bytes = sample(130 * 16, entry_points)
  (start, end) = (16, 16 + 3 * group_size)
  expect bytes[start..].starts_with(read(bytes).groups)
  for bit in start * 8..end * 8 {
    expect read(samples.with_bits_flipped(bytes, [bit])) fails :damaged
  }

  // Page 129's entry goes to page 130, which doesn't exist.
  last_group = (end - group_size) * 8
  expect read(samples.with_bits_flipped(bytes, [last_group + 1, last_group + 2])) fails :damaged
}

// The checksum would refuse nearly all damage before the rest of the reader saw it.
test "with its checksum mended, a damaged table is refused or stays inside its image" (seed: u64) {
  var rng = random.new(seed)
  packed = samples.generated(seed).pack(has_checksums: false)
  for _ in 0..20 {
    var bytes = copy packed[..packed.size - 4]
    bytes[rng.below(bytes.size)] = u8(rng.below(256))
    bytes.put_le32(crc.crc32c(0, bytes))

    shape = (read(bytes) catch _ { continue }).geometry
    pages = starts_by_page(bytes) catch _ { continue }
    for page, starts in pages {
      last_start = shape.image_size - shape.pointer_size - page * shape.page_size
      expect starts.all(start => start < shape.page_size and start <= last_start)
    }
  }
}

test "the flags say whether nulls are kept, and an unknown one is refused" {
  geometry = Geometry { image_size: 0, page_size: 16, pointer_size: 8 }
  bytes = write(Contents { geometry, base: 0, entry_points: [], keeps_null: true, programs: [] })
  expect bytes[8] == 2 and read(bytes).keeps_null and not read(bytes).has_checksums
  expect not read(sample()).keeps_null
  for bit in 2..8 {
    expect read(samples.with_bits_flipped(bytes, [8 * 8 + bit])) fails :damaged
  }
}

test "both pages of a crossing null know of it, but only a table that keeps nulls may have one" {
  // Page 0 has a pointer at 13, and page 1 has the rest of it.
  geometry = Geometry { image_size: 32, page_size: 16, pointer_size: 8 }
  contents = Contents { geometry, base: 0, entry_points: [0, 2], programs: [8, 26, 4, 0x83] }
  bytes = write(Contents { ..contents, keeps_null: true })
  expect read(bytes).layout_of(0)?.nulls == Nulls { are_kept: true, crosses_out: true }
  expect read(bytes).layout_of(1)?.nulls == Nulls { are_kept: true, crosses_in: true }

  plain = write(contents)
  expect read(plain).layout_of(each(0, 1)) is none
}
