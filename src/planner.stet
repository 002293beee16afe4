// Chooses the shortest program for a page, by dynamic programming.
//
// The pointers are visited from last to first, and each learns the cheapest way to describe the
// rest of the page if an operation starts there. Trying every end for that operation would take
// quadratic time. But a longer operation never takes fewer bytes, so an end is only worth trying if
// it leaves a cheaper rest than every nearer end does. Each pointer links to the next such end, and
// those chains are short, since one operation's few bytes bound what a chain can gain.
import ./geometry { PointerSize }
import ./layout { Layout }
import ./program { Operation, UnitShift }

// The gaps before the page's pointers from `start` to `end` follow a pattern. Its steps are
// numbered from `first_step`, and the first of those gaps is its step `phase`.
pub data Match { start: Size, end: Size, first_step: u16, length: Size, phase: Size }

// A cost is this much for each byte, and 1 for each use of a pattern. No page has so many uses, so
// they only break ties, and each use in the cheapest program saves a byte.
const byte_cost = 1 << 14
const step_cost = 2 * byte_cost + 1  // A step's number takes two bytes.

type Kind = single | run | stride | bitmap | pattern

// What's known about the pointers from one index to the end of the page.
data Suffix {
  cost: i32,
  kind: Kind,       // the first operation of the cheapest program
  end: i32,         // the index after that operation's last pointer
  cheaper: i32,     // the next index with a lower cost
  bitmap_key: i32,  // what a bitmap that ends before this index leads to, in bytes of the page
  next_end: i32,    // the next index that may be a better end for a bitmap
}

// Returns the page's program. The matches may overlap, but their starts and their ends are both in
// order.
pub fn plan(layout: Layout, matches: [Match] = []) -> List<u8> {
  gaps = gaps_of(layout)
  unit_shift = largest_unit(gaps)
  suffixes = solve(layout, gaps, unit_shift, matches)

  var operations = List<u8>(), bits = List<u8>(), at = 0
  while at < gaps.size {
    end = Int(suffixes[at].end)
    tail: program.Tail = match suffixes[at].kind {
      :single => :single
      :run => :run(end - at - 1)
      :stride => :stride(end - at - 1, gaps[at + 1])
      :bitmap => {
        fill_bitmap(layout.starts[at..end], layout.pointer_size, edit bits)
        :bitmap(bits)
      }
      :pattern => :pattern(end - at - 1, step_before(at + 1, matches))
    }

    Operation { gap: gaps[at], tail }.write(unit_shift, edit operations)
    at = end
  }

  program.assemble(layout.low_bytes, unit_shift, operations, layout.nulls.crosses_in)
}

// Returns the gap before each pointer that starts in the page.
pub fn gaps_of(layout: Layout) -> List<u16> {
  List.filled_by(layout.starts.size, i => {
    free = if i == 0 { layout.crossing_size() } else { layout.starts[i - 1] + layout.pointer_size }
    u16(layout.starts[i] - free)
  })
}

// Returns true if a run or a stride gives these gaps in no more bytes than a pattern could.
pub fn is_even(gaps: [u16]) -> Bool {
  gaps.all(gap => gap == gaps[0] and varint_size(gap) * byte_cost < step_cost)
}

// Returns the number of the step that gives the gap before a pointer. As in `best_tail`, that's
// from the last match to start there or earlier, which reaches furthest.
fn step_before(pointer: Size, matches: [Match]) -> u16 {
  found = matches[matches.partition_point(each => each.start <= pointer) - 1]
  u16(found.first_step + (found.phase + pointer - found.start) % found.length)
}

fn largest_unit(gaps: [u16]) -> UnitShift {
  var all_bits = u16(8)
  for gap in gaps { all_bits |= gap }
  all_bits.trailing_zeros()
}

// Returns a suffix for each pointer that's worth starting at, and an empty one after them all.
fn solve(layout: Layout, gaps: [u16], unit_shift: UnitShift, matches: [Match]) -> List<Suffix> {
  var search = Search(layout, gaps, unit_shift, matches)

  // These are the last two indexes that were given a suffix.
  var next = gaps.size, after_next = gaps.size + 1
  while next > 0 {
    search.link_bitmap_end(next, after_next)
    search.drop_later_matches(next)
    tail = search.best_tail(next)
    start = search.earliest_start(next, tail)
    search.set_suffix(start, next, tail)
    (next, after_next) = (start, next)
  }

  take search.suffixes
}

// In these methods, `next` is the earliest index that has a suffix. The operation that's being
// chosen starts with the pointer before it. They're inline because they run for each pointer.
type Search {
  starts: [u16],
  gaps: [u16],
  pointer_size: PointerSize,
  unit_shift: UnitShift,
  span_shift: Int,  // One byte of a bitmap spans eight slots, or 1 << span_shift bytes of the page.
  suffixes: List<Suffix>,
  // These say how far each kind of tail can reach. A pattern goes by the last of the matches.
  matches: [Match],
  stride_reach: Int,
  bitmap_reach: Int,
}

inline fn Search.new(
  layout: Layout,
  gaps: [u16],
  unit_shift: UnitShift,
  matches: [Match],
) -> Search {
  count = gaps.size
  nowhere = i32(count + 1)
  empty = Suffix {
    cost: 0,
    kind: :single,
    end: 0,
    cheaper: nowhere,
    bitmap_key: 0,
    next_end: nowhere,
  }

  Search {
    starts: layout.starts[..count],
    gaps,
    pointer_size: layout.pointer_size,
    unit_shift,
    span_shift: 3 + layout.pointer_size.trailing_zeros(),
    suffixes: List.filled(count + 1, empty),
    matches,
    stride_reach: count,
    bitmap_reach: count,
  }
}

// Puts `next` at the head of the chain of ends for a bitmap, and passes over those that it beats.
inline fn Search.link_bitmap_end(edit self, next: Int, after_next: Int) {
  rest_size = @suffixes[next].cost / byte_cost
  @suffixes[next].bitmap_key = i32(@starts[next - 1]) + (rest_size << @span_shift)
  var end = after_next
  while end <= @gaps.size and ends_bitmap_as_well(@suffixes[next], @suffixes[end], @span_shift) {
    end = @suffixes[end].next_end
  }

  @suffixes[next].next_end = i32(end)
}

// Forgets the matches that start too late to give the gap before `next`.
inline fn Search.drop_later_matches(edit self, next: Int) {
  while @matches.last() is some(last) and last.start > next {
    @matches = @matches[..@matches.size - 1]
  }
}

// Updates the reaches for tails that have the gap before a pointer. A stride stops where the gaps
// change, and a bitmap at a gap that isn't a whole number of slots.
inline fn Search.pass_gap(edit self, at: Int) {
  if at + 1 < @gaps.size and @gaps[at + 1] != @gaps[at] { @stride_reach = at + 1 }
  if @gaps[at] & (@pointer_size - 1) != 0 { @bitmap_reach = at }
}

// Tries each kind of tail. Of two that cost the same, the one that's tried first wins.
inline fn Search.best_tail(edit self, next: Int) -> BestTail {
  var best = BestTail { cost: i32.max_value(), kind: :single, end: next }
  if @matches.last() is some(last) { @try_repeats(edit best, next, last.end, :pattern, step_cost) }
  best.consider(@suffixes[next].cost, :single, next)
  if next == @gaps.size { return best }

  @pass_gap(next)
  gap = Int(@gaps[next])
  if gap == 0 {
    @try_repeats(edit best, next, @stride_reach, :run, 0)
  } else {
    gap_cost = varint_size(gap >> @unit_shift) * byte_cost
    @try_repeats(edit best, next, @stride_reach, :stride, gap_cost)
  }

  @try_bitmaps(edit best, next)
  best
}

// Tries a tail that holds a count of pointers and costs `extra` more, at each end up to `reach`.
inline fn Search.try_repeats(
  self,
  edit best: BestTail,
  next: Int,
  reach: Int,
  kind: Kind,
  extra: Int,
) {
  var end = Int(@suffixes[next].cheaper)
  while end <= reach {
    best.consider(tag_size(end - next) * byte_cost + extra + @suffixes[end].cost, kind, end)
    end = @suffixes[end].cheaper
  }
}

inline fn Search.try_bitmaps(self, edit best: BestTail, next: Int) {
  var end = Int(@suffixes[next].next_end)
  while end <= @bitmap_reach {
    size = (Int(@starts[end - 1] - @starts[next - 1]) + (1 << @span_shift) - 1) >> @span_shift
    best.consider((tag_size(size) + size) * byte_cost + @suffixes[end].cost, :bitmap, end)
    end = @suffixes[end].next_end
  }
}

// Returns the earliest pointer from which an operation with this tail costs no more.
//
// One more pointer never makes the best tail cheaper. So while this one can take in earlier
// pointers for nothing, it's the best for them too, and only the first needs a suffix.
inline fn Search.earliest_start(edit self, next: Int, tail: BestTail) -> Int {
  var at = next - 1
  if tail.kind is :single | :bitmap { return at }

  is_pattern = tail.kind is :pattern
  match_start = if is_pattern { @matches[@matches.size - 1].start } else { 0 }
  first_gap = max(max(1, match_start), tail.end - most_for_tag(tail.end - next))
  head_size = @head_size(at)
  while at >= first_gap and @head_size(at - 1) == head_size {
    if not is_pattern and @gaps[at] != @gaps[at + 1] { break }
    @pass_gap(at)
    at -= 1
  }

  at
}

// Records the operation that starts at a pointer, and links it to the next cheaper suffix.
inline fn Search.set_suffix(edit self, start: Int, next: Int, tail: BestTail) {
  cost = tail.cost + @head_size(start) * byte_cost
  var cheaper = next
  while cheaper <= @gaps.size and @suffixes[cheaper].cost >= cost {
    cheaper = @suffixes[cheaper].cheaper
  }

  edit suffix = @suffixes[start]
  (suffix.cost, suffix.cheaper) = (i32(cost), i32(cheaper))
  (suffix.kind, suffix.end) = (tail.kind, i32(tail.end))
}

// Returns the size of the number that begins an operation, if it starts at this pointer.
inline fn Search.head_size(self, at: Int) -> Int {
  varint_size((Int(@gaps[at]) >> @unit_shift) * 2)
}

// Whether a bitmap that ends before the nearer suffix is sure to cost no more in all, wherever it
// starts. Keys that are less than a bitmap's byte apart may come to the same number of bytes.
fn ends_bitmap_as_well(nearer: Suffix, further: Suffix, span_shift: Int) -> Bool {
  margin = if further.cost % byte_cost < nearer.cost % byte_cost { 1 << span_shift } else { 0 }
  further.bitmap_key >= nearer.bitmap_key + margin
}

// The best tail so far for an operation. Its cost includes the rest of the page.
data BestTail { cost: Int, kind: Kind, end: Int }

inline fn BestTail.consider(edit self, cost: Int, kind: Kind, end: Int) {
  if cost < @cost { self = BestTail { cost, kind, end } }
}

// No number in a program needs more than three bytes.
fn varint_size(n: Int) -> Int { 1 + Int(n >= 1 << 7) + Int(n >= 1 << 14) }

fn tag_size(count: Int) -> Int { varint_size((count - 1) * 4) }

// Returns the largest count whose tag is no larger than this one's.
fn most_for_tag(count: Int) -> Int { (1 << (7 * tag_size(count))) / 4 }

// Sets a bit for each pointer but the first.
fn fill_bitmap(starts: [u16], pointer_size: Int, edit bits: List<u8>) {
  slot_shift = pointer_size.trailing_zeros()
  bits.clear()
  for start in starts[1..] {
    slot = (Int(start - starts[0]) >> slot_shift) - 1
    while bits.size <= slot / 8 { bits.push(0) }
    bits[slot / 8] |= u8(1) << (slot % 8)
  }
}
