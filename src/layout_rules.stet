// What moves do to one page. `Layout.relocate` is proved to meet `is_adjusted`, and these lemmas
// follow from that. The proofs in mover_rules.stet and standing.stet are built on them.
part of layout

// A move by way of another address gives what the direct move does. So a move back undoes one.
// This is rule 3 of NOTES.md for one page, and the test of where a page stands rests on it too.
pub proof fn moves_add_up(layout: Layout, first: [u8], second: [u8], from: u64, via: u64, to: u64) {
  require layout.relocated(first, from, via) == second
  claim layout.relocated(second, via, to) == layout.relocated(first, from, to)

  prove every start in layout.starts {
    layout.stays_null(second, start) == layout.stays_null(first, start)
      and (not layout.nulls.are_kept
        or layout.becomes_null(second, start, via -% to)
          == layout.becomes_null(first, start, from -% to))
  } by {
    start_keeps_step(layout, first, second, from, via, to, start)
  }

  if not layout.low_bytes.is_empty() { crossing_keeps_step(layout, first, second, from, via, to) }
  prove layout.fits_nulls(second, via)
  prove layout.makes_null(second, via, to) == layout.makes_null(first, from, to)

  indirect = layout.relocated(second, via, to) else return
  direct = layout.relocated(first, from, to) else return
  low = layout.low_bytes
  prove every at in 0..first.size { indirect[at] == direct[at] } by {
    if at < layout.crossing_size() {
      is_null = layout.nulls.crosses_in
      (there, onward) = (travel(is_null, via -% from), travel(is_null, to -% via))
      whole_way = travel(is_null, to -% from)
      below = low_bytes_at(low, travel(is_null, from))[..low.size]
      pointer = some_pointer(below, first, 0, layout.crossing_size())
      low_bytes_follow(low, pointer, travel(is_null, from), travel(is_null, via))
      prove travel(is_null, via) -% travel(is_null, from) == there
      prove is_part_of(pointer +% there, low.size, second, 0, layout.crossing_size())
      prove pointer +% there +% onward == pointer +% whole_way

      // Both ways leave the same part of one sum.
      prove is_part_of(pointer +% whole_way, low.size, indirect, 0, layout.crossing_size())
      prove is_part_of(pointer +% whole_way, low.size, direct, 0, layout.crossing_size())
    } else if layout.starts.first_where(start => start <= at < start + layout.pointer_size)
        is some(start) {
      is_null = layout.stays_null(first, start)
      (there, onward) = (travel(is_null, via -% from), travel(is_null, to -% via))
      whole_way = travel(is_null, to -% from)
      end = min(start + layout.pointer_size, first.size)
      pointer = some_pointer([], first, start, end)
      prove is_part_of(pointer +% there, 0, second, start, end)
      prove pointer +% there +% onward == pointer +% whole_way

      // The same goes for a pointer that starts in the page.
      prove is_part_of(pointer +% whole_way, 0, indirect, start, end)
      prove is_part_of(pointer +% whole_way, 0, direct, start, end)
    }
  }
}

// A move changes neither whether a pointer is null, nor the address at which it would become so.
proof fn start_keeps_step(
  layout: Layout,
  first: [u8],
  second: [u8],
  from: u64,
  via: u64,
  to: u64,
  start: u16,
) {
  require layout.relocated(first, from, via) == second, layout.starts.has(start)
  claim layout.stays_null(second, start) == layout.stays_null(first, start)
  claim if layout.nulls.are_kept {
    layout.becomes_null(second, start, via -% to) == layout.becomes_null(first, start, from -% to)
  }

  size = layout.pointer_size
  if start + size > first.size { return }
  distance = travel(layout.stays_null(first, start), via -% from)
  pointer = some_pointer([], first, start, start + size)
  value_of_bytes(pointer, first, start, size)
  value_of_bytes(pointer +% distance, second, start, size)
}

// The same goes for the pointer that crosses in.
proof fn crossing_keeps_step(
  layout: Layout,
  first: [u8],
  second: [u8],
  from: u64,
  via: u64,
  to: u64,
) {
  require layout.relocated(first, from, via) == second, not layout.low_bytes.is_empty()
  claim layout.fits_nulls(second, via)
  claim if not layout.nulls.crosses_in {
    layout.crossing_holds(second, via, via -% to) == layout.crossing_holds(first, from, from -% to)
  }

  low = layout.low_bytes
  is_null = layout.nulls.crosses_in
  (start, end) = (travel(is_null, from), travel(is_null, via))
  pointer = some_pointer(low_bytes_at(low, start)[..low.size], first, 0, layout.crossing_size())
  moved = pointer +% (end -% start)
  prove end -% start == travel(is_null, via -% from)
  low_bytes_follow(low, pointer, start, end)
  prove is_part_of(moved, low.size, second, 0, layout.crossing_size())
  crossing_is(layout, first, start, pointer, 0)
  crossing_is(layout, first, start, pointer, from -% via)
  crossing_is(layout, first, start, pointer, from -% to)
  crossing_is(layout, second, end, moved, 0)
  crossing_is(layout, second, end, moved, via -% to)
}

// `crossing_holds` compares a value with the whole pointer.
pub proof fn crossing_is(layout: Layout, page: [u8], distance: u64, pointer: u64, value: u64) {
  spec low = layout.low_bytes

  require layout.fits(page.size), not low.is_empty()
  require is_part_of(pointer, 0, low_bytes_at(low, distance), 0, low.size)
  require is_part_of(pointer, low.size, page, 0, layout.crossing_size())

  claim layout.crossing_holds(page, distance, value) == is_same(pointer, value, layout.pointer_size)

  prove layout.crossing_holds(page, distance, value) == agree(pointer, value, layout.pointer_size)
}

// Whether two numbers are the same as pointers of a size.
pub spec fn is_same(a: u64, b: u64, pointer_size: Int) -> Bool {
  if pointer_size == 8 { a == b } else { u32.wrap(a) == u32.wrap(b) }
}

pub proof fn value_of_bytes(value: u64, bytes: [u8], offset: Size, size: Int) {
  require is_part_of(value, 0, bytes, offset, offset + size)
  claim if size == 8 { bytes.load_le64(offset) == value }
  claim if size == 4 { bytes.load_le32(offset) == u32.wrap(value) }
}

// A pointer whose lowest bytes are `below`, and then those from start to end.
spec fn some_pointer(below: [u8], bytes: [u8], start: Size, end: Size) -> u64 {
  opaque

  require start <= end <= bytes.size, below.size < 8, below.size + end - start <= 8
  claim is_part_of(result, 0, below, 0, below.size),
    is_part_of(result, below.size, bytes, start, end)

  known = below.load_le64_padded() | (bytes[start..end].load_le64_padded() <<% (8 * below.size))
  prove is_part_of(known, 0, below, 0, below.size) by { cases below.size }
  prove is_part_of(known, below.size, bytes, start, end)
  known
}

// The saved low bytes keep step with the pointer that they're part of, however it's moved.
pub proof fn low_bytes_follow(low: [u8], pointer: u64, from: u64, to: u64) {
  require is_part_of(pointer, 0, low_bytes_at(low, from), 0, low.size)
  claim is_part_of(pointer +% (to -% from), 0, low_bytes_at(low, to), 0, low.size)

  original = low.load_le64_padded()
  sums_agree(pointer, original +% from, to -% from, low.size)
}

proof fn sums_agree(a: u64, b: u64, distance: u64, count: Int) {
  require agree(a, b, count)
  claim agree(a +% distance, b +% distance, count)
}

// Whether two numbers have the same lowest bytes.
spec fn agree(a: u64, b: u64, count: Int) -> Bool {
  every k in 0..8 { k >= count or byte_of(a, k) == byte_of(b, k) }
}
