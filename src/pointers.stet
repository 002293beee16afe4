// The list of an image's pointers, as a user writes it: one offset on each line, in any order.
import ./dictionary { max_gap }
import ./geometry { Geometry }
import ./numbers

pub type Pointers { pub readonly geometry: Geometry, pub readonly offsets: List<Size> }
  claim are_inside(@offsets, @geometry)
  // They're in order, and no two share a byte.
  claim every i in 0..@offsets.size, j in 0..i {
    @offsets[j] + @geometry.pointer_size <= @offsets[i]
  }

spec fn are_inside(offsets: [Size], geometry: Geometry) -> Bool {
  every offset in offsets { offset + geometry.pointer_size <= geometry.image_size }
}

// Returns the gap before each pointer. Gaps that are too large to fall inside any page are all
// alike to a pattern, which is never used across them, so they're given as `max_gap`.
pub fn Pointers.gaps(self) -> List<u16> {
  List.filled_by(@offsets.size, i => {
    free = if i == 0 { 0 } else { @offsets[i - 1] + @geometry.pointer_size }
    u16(min(@offsets[i] - free, max_gap))
  })
}

pub type Invalid =
  | not_a_number(line: Int)
  | outside(offset: u64)
  | overlap(first: Size, second: Size)

Invalid is Shown {
  fn text(self) -> LogLine {
    match self {
      :not_a_number(line) => "line {line} isn't an offset, such as 4096 or 0x1000"
      :outside(offset) => "the pointer at {offset} doesn't fit inside the image"
      :overlap(first, second) => "the pointers at {first} and {second} overlap"
    }
  }
}

// Collects the offsets of a list as they arrive.
pub type Collector { geometry: Geometry, offsets: List<Size> = [], line_count: Size = 0 }
  claim are_inside(@offsets, @geometry)

pub fn Collector.new(geometry: Geometry) -> Collector { Collector { geometry } }

// A line may be blank, or end with a comment that begins with #.
pub fn Collector.add_line(edit self, line: [u8]) {
  @line_count += 1
  if numbers.parse(line) is some(offset) { return @add(offset) }

  text = line.cut('#').0.trim()
  if text.is_empty() { return }
  @add(numbers.parse(text) else fail Invalid.not_a_number(@line_count))
}

pub fn Collector.add(edit self, offset: u64) {
  claim succeeds == (offset + @geometry.pointer_size <= @geometry.image_size)
  claim if succeeds { @offsets == old @offsets + [Int(offset)] }

  if offset > @geometry.image_size - @geometry.pointer_size { fail Invalid.outside(offset) }
  @offsets.push(Int(offset))
}

// An offset that's listed twice is one pointer.
pub fn Collector.finish(take self) -> Pointers {
  // Only a list with an overlap is refused, and no offset is lost or made up.
  claim succeeds
    == every a in old @offsets, b in old @offsets { a >= b or a + old @geometry.pointer_size <= b }

  claim if succeeds { result.geometry == old @geometry }
  claim if succeeds {
    every offset: Size { result.offsets.has(offset) == (old @offsets).has(offset) }
  }

  geometry = @geometry
  var offsets = take @offsets
  if not offsets.is_sorted() { offsets.sort_by_int(offset => offset) }
  offsets.dedup()
  for i in 1..offsets.size {
    if offsets[i] - offsets[i - 1] < geometry.pointer_size {
      fail Invalid.overlap(offsets[i - 1], offsets[i])
    }
  }

  prove every i in 0..offsets.size, j in 0..i { offsets[j] + geometry.pointer_size <= offsets[i] }
  prove every offset in old @offsets { offsets.has(offset) }
  Pointers { geometry, offsets }
}
