// Where the pointers of one page lie, and how to adjust them.
//
// A page is moved without reading or writing any other. That takes care where a pointer crosses a
// boundary, because its high bytes need the carry out of its low bytes, and those are on a page
// that may or may not have been moved yet. So the second page's layout keeps a copy of the low
// bytes as they were before any move, and each page writes only its own part of the pointer.
must not panic

import ./geometry { PointerSize, max_page_size }

pub type Layout {
  pub readonly pointer_size: PointerSize,
  // The original low bytes of the pointer that crosses into this page, or none of them.
  pub readonly low_bytes: List<u8> = [],
  // The offsets of the pointers that start in this page, in order. The last may cross out of it.
  pub readonly starts: List<u16> = [],
  // The first offset that's past all the pointers so far.
  pub readonly end: Size = 0,
}
  claim @low_bytes.size < @pointer_size
  // No two pointers share a byte.
  claim every start in @starts { @crossing_size() <= start and start + @pointer_size <= @end }
  claim every i in 0..@starts.size, j in 0..i { @starts[j] + @pointer_size <= @starts[i] }
  claim @crossing_size() <= @end

pub fn Layout.new(pointer_size: PointerSize) -> Layout { Layout { pointer_size } }

// Forgets all the pointers, to describe another page.
pub fn Layout.restart(edit self, low_bytes: [u8]) {
  require low_bytes.size < @pointer_size

  @low_bytes.clear()
  @low_bytes.extend(low_bytes)
  @starts.clear()
  @end = if low_bytes.is_empty() { 0 } else { @pointer_size - low_bytes.size }
}

// Adds a pointer after all the others.
pub fn Layout.add(edit self, start: Int) {
  require @end <= start < max_page_size

  @starts.push(u16(start))
  @end = start + @pointer_size
}

// Returns how many bytes at the start of the page belong to a pointer from the page before.
pub fn Layout.crossing_size(self) -> Int {
  if @low_bytes.is_empty() { 0 } else { @pointer_size - @low_bytes.size }
}

// Returns true if the crossing pointer ends in a page of this length, and the others start in it.
pub fn Layout.fits(self, length: Size) -> Bool {
  @crossing_size() <= length and @end < length + @pointer_size
}

// Adds the distance to each pointer of the page. Addresses wrap, so a move down is a large
// distance.
pub fn Layout.relocate(self, edit page: [u8], distance: u64) {
  require @fits(page.size)

  add_to_part(@low_bytes, edit page[..@crossing_size()], distance)
  for start in @starts {
    at = Int(start)
    if at + @pointer_size > page.size {
      add_to_part([], edit page[at..], distance)
    } else if @pointer_size == 8 {
      page.store_le64(at, page.load_le64(at) +% distance)
    } else {
      page.store_le32(at, page.load_le32(at) +% u32.wrap(distance))
    }
  }
}

// Adjusts some neighboring bytes of a pointer, given the original value of all the bytes below
// them.
fn add_to_part(below: [u8], edit part: [u8], distance: u64) {
  require below.size < 8, below.size + part.size <= 8

  sum = (below.load_le64_padded() | (part.load_le64_padded() <<% (8 * below.size))) +% distance
  for i in 0..part.size { part[i] = u8.wrap(sum >> (8 * (below.size + i))) }
}
