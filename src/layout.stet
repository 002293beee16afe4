// Where the pointers of one page lie, and how to adjust them.
//
// A page is moved without reading or writing any other. That takes care where a pointer crosses a
// boundary, because its high bytes need the carry out of its low bytes, and those are on a page
// that may or may not have been moved yet. So the second page's layout keeps a copy of the low
// bytes as they were before any move, which give the carry at any address, and each page writes
// only its own part of the pointer.
must not panic

part layout_rules

import ./geometry { PointerSize, max_page_size }

// What a page needs to know to leave null pointers as they are. Neither page of a crossing pointer
// has all of its bytes, so each is told whether it's null.
//
// Only `crosses_in` is part of the page's own program, and `Layout.restart` sets it. The others
// come from the table's header and from the next page, and `Layout.keep_nulls` sets them.
pub data Nulls { are_kept: Bool = false, crosses_in: Bool = false, crosses_out: Bool = false }

pub type Layout {
  pub readonly pointer_size: PointerSize,
  // The original low bytes of the pointer that crosses into this page, or none of them.
  pub readonly low_bytes: List<u8> = [],
  // The offsets of the pointers that start in this page, in order. The last may cross out of it.
  pub readonly starts: List<u16> = [],
  // The first offset that's past all the pointers so far.
  pub readonly end: Size = 0,
  pub readonly nulls: Nulls = Nulls {},
}
  claim @low_bytes.size < @pointer_size
  // No two pointers share a byte.
  claim every start in @starts { @crossing_size() <= start and start + @pointer_size <= @end }
  claim every i in 0..@starts.size, j in 0..i { @starts[j] + @pointer_size <= @starts[i] }
  claim @crossing_size() <= @end
  claim @end == if @starts.last() is some(start) { start + @pointer_size } else { @crossing_size() }
  claim @starts.size <= @end < max_page_size + @pointer_size

pub fn Layout.new(pointer_size: PointerSize) -> Layout { Layout { pointer_size } }

// Forgets all the pointers, to describe another page.
pub fn Layout.restart(edit self, low_bytes: [u8], null_crosses_in: Bool = false) {
  require low_bytes.size < @pointer_size

  @low_bytes.clear()
  @low_bytes.extend(low_bytes)
  @starts.clear()
  @nulls = Nulls { crosses_in: null_crosses_in }
  @end = if low_bytes.is_empty() { 0 } else { @pointer_size - low_bytes.size }
}

// Has moves of this page leave its nulls as they are.
pub fn Layout.keep_nulls(edit self, null_crosses_out: Bool) {
  @nulls.are_kept = true
  @nulls.crosses_out = null_crosses_out
}

// Adds a pointer after all the others.
pub fn Layout.add(edit self, start: Int) {
  require @end <= start < max_page_size

  @starts.push(u16(start))
  @end = start + @pointer_size
}

// Returns how many bytes at the start of the page belong to a pointer from the page before.
pub fn Layout.crossing_size(self) -> Int {
  if @low_bytes.is_empty() { 0 } else { @pointer_size - @low_bytes.size }
}

// Returns how many bytes of the last pointer are in a page of this length, or 0 if it doesn't cross
// out of that page.
pub fn Layout.low_size_before(self, length: Size) -> Int {
  if @end > length { length - (@end - @pointer_size) } else { 0 }
}

// Returns true if the crossing pointer ends in a page of this length, and the others start in it.
pub fn Layout.fits(self, length: Size) -> Bool {
  @crossing_size() <= length and @end < length + @pointer_size
}

// Returns how far a pointer goes when its page is moved by a distance.
pub fn travel(stays_null: Bool, distance: u64) -> u64 {
  claim result == if stays_null { 0 } else { distance }

  distance *% u64(Int(not stays_null))  // A branch would be mispredicted where nulls are scattered.
}

// Returns true if the pointer that starts here is a null that's kept.
pub inline fn Layout.stays_null(self, page: [u8], start: Size) -> Bool {
  if not @nulls.are_kept { return false }
  if start + @pointer_size > page.size { return @nulls.crosses_out }
  holds(page, start, @pointer_size, 0)
}

// Returns false if a page at this distance contradicts what it's told of the pointer that crosses
// in: that it's null, or that it isn't.
pub fn Layout.fits_nulls(self, page: [u8], distance: u64) -> Bool {
  require @fits(page.size)

  if not @nulls.are_kept or @low_bytes.is_empty() { return true }
  @crossing_holds(page, travel(@nulls.crosses_in, distance), 0) == @nulls.crosses_in
}

// Returns true if nulls are kept, and a move would make a new one, which no later move could tell
// from the others. A crossing pointer is judged by its second page, which knows all of its bytes.
pub fn Layout.makes_null(self, page: [u8], from: u64, to: u64) -> Bool {
  require @fits(page.size)

  if not @nulls.are_kept { return false }
  doomed = from -% to
  if not @low_bytes.is_empty() and not @nulls.crosses_in and @crossing_holds(page, from, doomed) {
    return true
  }

  @starts.any(start => @becomes_null(page, start, doomed))
}

// Returns true if a pointer that's all in this page has the doomed value, and isn't null already.
inline fn Layout.becomes_null(self, page: [u8], start: Size, doomed: u64) -> Bool {
  start + @pointer_size <= page.size
    and holds(page, start, @pointer_size, doomed)
    and not @stays_null(page, start)
}

// Returns true if the pointer that crosses into a page at this distance has the value.
pub fn Layout.crossing_holds(self, page: [u8], distance: u64, value: u64) -> Bool {
  require @fits(page.size), not @low_bytes.is_empty()

  low_size = @low_bytes.size
  low_bytes_at(@low_bytes, distance)[..low_size] == value.le_bytes()[..low_size]
    and page[..@crossing_size()] == value.le_bytes()[low_size..@pointer_size]
}

// Returns true if a whole pointer has the value, as far as its size goes.
inline fn holds(page: [u8], start: Size, pointer_size: PointerSize, value: u64) -> Bool {
  require start + pointer_size <= page.size

  if pointer_size == 8 {
    page.load_le64(start) == value
  } else {
    page.load_le32(start) == u32.wrap(value)
  }
}

// Adjusts each pointer of a page that stands at one distance from where it was packed, so that it
// stands at another. Addresses wrap, so a move down is a large distance.
pub fn Layout.relocate(self, edit page: [u8], from: u64, to: u64) {
  require @fits(page.size)

  // Each pointer ends up with the bytes of its whole value plus the distance, whatever that value
  // has on other pages. So the two pages of a crossing pointer agree, in either order.
  claim every start in @starts {
    is_adjusted(
      [],
      old page,
      page,
      start,
      min(start + @pointer_size, page.size),
      travel(@stays_null(old page, start), to -% from),
    )
  }

  claim is_adjusted(
    low_bytes_at(@low_bytes, travel(@nulls.crosses_in, from))[..@low_bytes.size],
    old page,
    page,
    0,
    @crossing_size(),
    travel(@nulls.crosses_in, to -% from),
  )

  // No other byte changes.
  claim every at in @crossing_size()..page.size {
    page[at] == (old page)[at] or any start in @starts { start <= at < start + @pointer_size }
  }

  claim if from == to { page == old page }

  if from == to { return }
  distance = to -% from
  below = low_bytes_at(@low_bytes, travel(@nulls.crosses_in, from))
  add_to_part(
    below[..@low_bytes.size],
    edit page,
    0,
    @crossing_size(),
    travel(@nulls.crosses_in, distance),
  )

  // This makes two copies of the loop, so that a table that doesn't keep nulls pays nothing.
  if @nulls.are_kept {
    @add_to_starts(edit page, distance, true)
  } else {
    @add_to_starts(edit page, distance, false)
  }
}

inline fn Layout.add_to_starts(self, edit page: [u8], distance: u64, keeps_null: Bool) {
  require @fits(page.size), keeps_null == @nulls.are_kept
  claim every start in @starts {
    is_adjusted(
      [],
      old page,
      page,
      start,
      min(start + @pointer_size, page.size),
      travel(@stays_null(old page, start), distance),
    )
  }

  claim every at in 0..page.size {
    page[at] == (old page)[at] or any start in @starts { start <= at < start + @pointer_size }
  }

  for i, start in @starts {
    invariant every j in 0..i {
      is_adjusted(
        [],
        old page,
        page,
        @starts[j],
        min(@starts[j] + @pointer_size, page.size),
        travel(@stays_null(old page, @starts[j]), distance),
      )
    }

    invariant every at in 0..page.size {
      page[at] == (old page)[at] or any j in 0..i { @starts[j] <= at < @starts[j] + @pointer_size }
    }

    stays_null = keeps_null and @stays_null(page, start)
    add_to_pointer(edit page, start, @pointer_size, travel(stays_null, distance))
  }
}

// Returns what `relocate` makes of a page, or none if a move back couldn't undo that.
pub fn Layout.relocated(self, page: [u8], from: u64, to: u64) -> List<u8>? {
  if not @fits(page.size) or not @fits_nulls(page, from) or @makes_null(page, from, to) {
    return none
  }

  var moved = copy page
  @relocate(edit moved, from, to)
  moved
}

// The result begins with what a pointer's original low bytes become when it's moved by a distance.
pub fn low_bytes_at(original: [u8], distance: u64) -> [u8; 8] {
  (original.load_le64_padded() +% distance).le_bytes()
}

inline fn add_to_pointer(edit page: [u8], start: Size, pointer_size: PointerSize, distance: u64) {
  require start < page.size
  claim is_adjusted([], old page, page, start, min(start + pointer_size, page.size), distance)
  claim every at in 0..page.size {
    start <= at < start + pointer_size or page[at] == (old page)[at]
  }

  if start + pointer_size > page.size {
    add_to_part([], edit page, start, page.size, distance)
  } else if pointer_size == 8 {
    page.store_le64(start, page.load_le64(start) +% distance)
  } else {
    page.store_le32(start, page.load_le32(start) +% u32.wrap(distance))
  }
}

// Adjusts some neighboring bytes of a pointer, given the original value of all the bytes below
// them.
fn add_to_part(below: [u8], edit page: [u8], start: Size, end: Size, distance: u64) {
  require start <= end <= page.size, below.size < 8, below.size + end - start <= 8
  claim is_adjusted(below, old page, page, start, end, distance)
  claim every at in 0..page.size { start <= at < end or page[at] == (old page)[at] }

  known = below.load_le64_padded() | (page[start..end].load_le64_padded() <<% (8 * below.size))
  sum = known +% distance
  prove is_part_of(known, 0, below, 0, below.size) by { cases below.size }
  prove is_part_of(known, below.size, page, start, end)
  for at in start..end {
    invariant is_part_of(sum, below.size, page, start, at)

    page[at] = u8.wrap(sum >> (8 * (below.size + at - start)))
  }

  // Carries only go up, so the bytes that are on a later page make no difference.
  prove every pointer: u64 {
    if agree(pointer, known, below.size + end - start) {
      agree(pointer +% distance, sum, below.size + end - start)
    }
  }
}

// Takes any pointer whose lowest bytes are `below` and then those of `before` from start to end.
// The same part of `after` has to have the matching bytes of that pointer plus the distance.
pub spec fn is_adjusted(
  below: [u8],
  before: [u8],
  after: [u8],
  start: Int,
  end: Int,
  distance: u64,
) -> Bool {
  every pointer: u64 {
    if is_part_of(pointer, 0, below, 0, below.size)
        and is_part_of(pointer, below.size, before, start, end) {
      is_part_of(pointer +% distance, below.size, after, start, end)
    }
  }
}

// Whether the bytes from start to end are the pointer's, from its byte number `first` on.
pub spec fn is_part_of(pointer: u64, first: Int, bytes: [u8], start: Int, end: Int) -> Bool {
  0 <= start <= end <= bytes.size
    and 0 <= first
    and first + end - start <= 8
    and every at in start..end { bytes[at] == byte_of(pointer, first + at - start) }
}
