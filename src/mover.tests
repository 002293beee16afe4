import random
import ./geometry { Geometry, PointerSize }
import ./samples { Sample, blind }

// Moves the pages in a shuffled order. Each gets a new Mover, which sees only that page's bytes.
fn expect_every_page_moves(sample: Sample, base: u64, address: u64, seed: u64) {
  bytes = sample.pack(base)
  table = table_file.read(bytes)
  expected = sample.moved_by(address -% base)
  var image = copy sample.image, pages = List.filled_by(table.geometry.page_count(), i => i)
  var rng = random.new(seed)
  rng.shuffle(edit pages)
  for page in pages {
    var mover =
      Mover(table, Route { from: [0], to: address -% base }, Pages.all(table.geometry.page_count()))
    start = page * table.geometry.page_size
    mover.move_chunk(start, edit image[start..min(start + table.geometry.page_size, image.size)])
  }

  expect image == expected
}

test "pages that are moved in any order match the model" (seed: u64, base: u64, address: u64) {
  expect_every_page_moves(samples.generated(seed), base, address, seed)
}

test "every pair of pointers in a small image" (pointer_size: PointerSize, address: u64) {
  geometry = Geometry { image_size: 21, page_size: 8, pointer_size }
  for first in 0..=21 - pointer_size {
    for second in first + pointer_size..=21 - pointer_size {
      expect_every_page_moves(Sample(geometry, [first, second]), 0, address, u64(second))
    }
  }
}

test "a page that's refused for keeping its checksum is put back" {
  sample = zero_sample()
  bytes = sample.pack()
  route = Route { from: [0], to: blind }
  var mover = Mover(table_file.read(bytes), route, Pages.all(1)), image = copy sample.image
  expect mover.move_chunk(0, edit image) fails ChecksumKept { page: 0 }
  expect image == sample.image
}

test "each page with part of a pointer has a checksum, and no other does" (seed: u64) {
  sample = samples.generated(seed)
  bytes = sample.pack()
  table = table_file.read(bytes)
  for page, original in sample.image.chunks(sample.geometry.page_size) {
    start = page * sample.geometry.page_size
    is_touched = sample.offsets.any(offset => {
      start - sample.geometry.pointer_size < offset < start + original.size
    })

    expect table.checksum_of(page) == if is_touched { page_checksum(original) } else { none }
  }
}

// The checksum can't tell many of these from each other.
const confusable: [u64] = [0, 1, blind, blind ^ 1, blind << 1, 0 -% blind, blind + 2]

fn zero_sample() -> Sample {
  geometry = Geometry { image_size: 16, page_size: 16, pointer_size: 8 }
  Sample { geometry, image: List.filled(16, u8(0)), offsets: [3] }
}

// Returns none if the move is refused.
fn moved_image(table: Table, image: [u8], route: Route) -> List<u8>? {
  var mover = Mover(table, route, Pages.all(table.geometry.page_count())), moved = copy image
  mover.move_chunk(0, edit moved) catch _ {
    // The refused page is as it was, and so are any after it.
    last_start = (table.geometry.page_count() - 1) * table.geometry.page_size
    expect moved[last_start..] == image[last_start..]
    return none
  }

  moved
}

test "checksums that collide never give a wrong page, or let one be moved twice" {
  sample = zero_sample()
  bytes = sample.pack()
  table = table_file.read(bytes)
  for start in confusable {
    before = sample.moved_by(start)
    for other in confusable {
      for to in confusable {
        route = Route { from: [other, start], to }
        after = moved_image(table, before, route) else continue
        expect after == sample.moved_by(to)
        expect (moved_image(table, after, route) else after) == after
        if after != before and after != sample.image {
          expect moved_image(table, after, Route { from: [0], to: 5 }) is none
        }
      }
    }
  }
}

test "a page isn't moved to where it would pass for one that's still to be moved" {
  sample = zero_sample()
  bytes = sample.pack()
  table = table_file.read(bytes)

  // It would pass for a page at the base, at its own origin, or at the other origin.
  mistaken: u64 = each(0, 1, 0x1000)
  route = Route { from: [1, 0x1000], to: mistaken + blind }
  var mover = Mover(table, route, Pages.all(1)), image = sample.moved_by(1)
  expect mover.move_chunk(0, edit image) fails ChecksumKept { page: 0 }
  expect image == sample.moved_by(1)
}

test "with nulls kept, pages that are moved in any order match the model" (
  seed: u64,
  address: u64,
) {
  sample = samples.generated(seed).with_zeros(seed).keeping_nulls()
  if sample.lost_by(address).is_empty() {
    expect_every_page_moves(sample, 0, address, seed)
  } else {
    expect expect_every_page_moves(sample, 0, address, seed) fails WouldBeNull { .. }
  }
}

// Returns two pages with one pointer, and nulls kept.
fn lone_pointer(pointer_size: PointerSize, offset: Int, value: u64) -> Sample {
  var image = List.filled(16, u8(7))
  image[offset..offset + pointer_size].copy_from(value.le_bytes()[..pointer_size])
  geometry = Geometry { image_size: 16, page_size: 8, pointer_size }
  Sample { geometry, image, offsets: [offset], keeps_null: true }
}

test "wherever a pointer lies, it keeps its nullness through two moves, or one is refused" {
  (pointer_size, has_checksums) = (each(4, 8), each(true, false))
  values: List<u64> = [0, 1, 0x100, 0x1_0000, 0x100_0000, 1 << (8 * pointer_size - 1)]
  distances = values + values.map(value => 0 -% value)
  for offset in 0..=16 - pointer_size {
    for value in values {
      sample = lone_pointer(pointer_size, offset, value)
      bytes = sample.pack(0, has_checksums)
      table = table_file.read(bytes)
      for from in distances.filter(distance => sample.lost_by(distance).is_empty()) {
        for to in distances {
          moved = moved_image(table, sample.moved_by(from), Route { from: [from], to })
          expect moved == if sample.lost_by(to).is_empty() { sample.moved_by(to) } else { none }
        }
      }
    }
  }
}

test "a null that was adjusted anyway doesn't pass for one that was kept" {
  sample = lone_pointer(8, each(0..=8), 0)
  bytes = sample.pack()
  wild = Sample { ..sample, keeps_null: false }.moved_by(0x1000)
  expect moved_image(table_file.read(bytes), wild, Route { from: [0x1000], to: 0 }) is none
}

test "without checksums, a pointer may become null or stop being so, unless it crosses a boundary" {
  (packed_value, value): (u64, u64) = each((0, 1 << 56), (1 << 56, 0))
  offset = each(0..=8)
  bytes = lone_pointer(8, offset, packed_value).pack(has_checksums: false)
  patched = lone_pointer(8, offset, value)
  var mover = Mover(table_file.read(bytes), Route { from: [0], to: 1 }, Pages.all(2))
  var image = copy patched.image
  if offset % 8 == 0 {
    mover.move_chunk(0, edit image)
    expect image == patched.moved_by(1)
  } else {
    expect mover.move_chunk(0, edit image) fails PageChanged { page: 1 }
  }
}
