import leb128
import random
import ./dictionary { Dictionary }
import ./program { operations_size, pattern_uses }
import ./samples

fn layout_with(pointer_size: PointerSize, gaps: [Int], low_bytes: [u8] = []) -> Layout {
  var layout = Layout(pointer_size)
  layout.restart(low_bytes)
  for gap in gaps {
    if layout.end + gap < 65536 { layout.add(layout.end + gap) }
  }

  layout
}

// Returns a page with stretches of several textures, so that each kind of operation has its place.
fn mixed_gaps(seed: u64, pointer_size: Int) -> List<Int> {
  var rng = random.new(seed), gaps = List<Int>()
  is_aligned = rng.below(3) > 0
  for _ in 0..rng.below(6) {
    length = 1 + rng.below(if rng.below(3) == 0 { 70 } else { 8 })
    spread = [1, 2, 4, 12, 200][rng.below(5)]
    unit = if is_aligned or rng.below(2) == 0 { pointer_size } else { 1 + rng.below(4) }
    same = rng.below(spread) * unit
    is_even = rng.below(3) == 0
    for _ in 0..length {
      gaps.push(if is_even { same } else { rng.below(spread) * unit })
    }
  }

  gaps
}

fn written_size(n: Int) -> Int {
  var out = List<u8>()
  leb128.put(edit out, u64(n))
  out.size
}

// Tries every operation on every range of pointers, in every unit. Returns the fewest bytes that
// the operations can take, and the fewest uses of patterns with which they can.
fn cheapest(layout: Layout, matches: [Match] = []) -> (Int, Int) {
  size = layout.pointer_size
  starts = layout.starts.map(start => Int(start))
  gaps = List.filled_by(starts.size, i => {
    starts[i] - if i == 0 { layout.crossing_size() } else { starts[i - 1] + size }
  })

  var fewest = (Int.max_value(), 0)
  for unit in [1, 2, 4, 8] {
    if gaps.any(gap => gap % unit != 0) { continue }
    var best = List.filled(gaps.size + 1, (1 << 30, 0))
    best[0] = (0, 0)
    for first in 0..gaps.size {
      head = best[first].0 + written_size(gaps[first] / unit * 2 + 1)
      used = best[first].1
      best[first + 1] = min(best[first + 1], (head, used))
      var is_even = true, is_aligned = true
      for last in first + 1..gaps.size {
        edit through_last = best[last + 1]
        is_even = is_even and gaps[last] == gaps[first + 1]
        is_aligned = is_aligned and gaps[last] % size == 0
        counted = head + written_size((last - first - 1) * 4)
        if is_even {
          stride = if gaps[last] == 0 { 0 } else { written_size(gaps[last] / unit) }
          through_last = min(through_last, (counted + stride, used))
        }

        if matches.any(each => each.start <= first + 1 and last < each.end) {
          through_last = min(through_last, (counted + 2, used + 1))
        }

        if is_aligned {
          bytes = ((starts[last] - starts[first]) / size).ceil_div(8)
          through_last = min(through_last, (head + written_size((bytes - 1) * 4) + bytes, used))
        }
      }
    }

    fewest = min(fewest, best[gaps.size])
  }

  fewest
}

fn expect_round_trip(layout: Layout, planned: [u8], steps: [dictionary.Step] = []) {
  var decoded = Layout(layout.pointer_size)
  program.decode(planned, steps, 65536, edit decoded)
  expect decoded == layout
}

test "each texture gets its own kind of operation" {
  expect plan(layout_with(8, [])) == [3]
  expect plan(layout_with(8, [16, 80])) == [2 * 8 + 3, 4, 20]
  expect plan(layout_with(8, [0].repeat(10))) == [2 * 8 + 3, 1, 8 * 4]
  expect plan(layout_with(8, [40].repeat(10))) == [3 * 8 + 3, 11, 8 * 4 + 1, 5]
  expect plan(layout_with(8, [0, 0, 8, 0, 16, 0])) == [3 * 8 + 3, 1, 2, 0b1100_1101]
}

test "a plan describes its page, and no plan is shorter" (
  seed: u64,
  pointer_size: PointerSize,
  is_crossed: Bool,
) {
  low_bytes: List<u8> = if is_crossed { [1, 2, 3] } else { [] }
  layout = layout_with(pointer_size, mixed_gaps(seed, pointer_size), low_bytes)
  planned = plan(layout)
  expect_round_trip(layout, planned)
  expect (operations_size(planned), 0) == cheapest(layout)
}

test "no plan is shorter for an array whose length is near where a count needs another byte" {
  set_time_limit(120s)
  length = each(32, 33, 34, 35, 66, 67, 4097, 4098, 4099)
  record: List<Int> = each([0], [4], [0, 3])
  layout = layout_with(4, [300, 1] + record.repeat(length).first_items(length).list() + [7])
  matches = samples.longest_matches(gaps_of(layout), [[0, 3]]).filter(each => each.start <= 2)
  planned = plan(layout, matches)
  expect (operations_size(planned), pattern_uses(planned).size) == cheapest(layout, matches)
}

test "the largest page, when it's full or nearly empty" {
  full = layout_with(4, [0].repeat(16384))
  expect operations_size(plan(full)) == 4
  expect_round_trip(full, plan(full))

  lonely = layout_with(8, [65535])
  expect operations_size(plan(lonely)) == 3
  expect_round_trip(lonely, plan(lonely))
}

test "a pattern is used where it's shorter than a bitmap, and not on a tie" {
  for (records, expected_uses) in [(4, 0), (6, 1), (50, 1)] {
    layout = layout_with(8, [0, 8].repeat(records))
    matches = [Match { start: 0, end: records * 2, first_step: 0, length: 2, phase: 0 }]
    expect pattern_uses(plan(layout, matches)).size == expected_uses
  }
}

test "with patterns, a plan is still the cheapest, and each use saves a byte" (seed: u64) {
  var rng = random.new(seed), gaps = List<Int>(), matches = List<Match>()
  var patterns = Dictionary()
  for _ in 0..1 + rng.below(4) {
    for _ in 0..rng.below(4) { gaps.push(rng.below(4) * 8) }
    unit = [1, 8, 8][rng.below(3)]
    cycle = List.filled_by(2 + rng.below(4), _ => u16(rng.below(4) * unit))
    (start, phase) = (gaps.size, rng.below(cycle.size))
    for i in 0..1 + rng.below(45) { gaps.push(cycle[(phase + i) % cycle.size]) }
    first_step = patterns.add(cycle)
    matches.push(Match { start, end: gaps.size, first_step, length: cycle.size, phase })
  }

  layout = layout_with(8, gaps)
  planned = plan(layout, matches)
  expect_round_trip(layout, planned, patterns.steps)
  expect (operations_size(planned), pattern_uses(planned).size) == cheapest(layout, matches)
  expect operations_size(planned) + min(pattern_uses(planned).size, 1) <= cheapest(layout).0
}

test "with matches that overlap, a plan is still the cheapest" (seed: u64) {
  var rng = random.new(seed), gaps = List<Int>(), patterns = Dictionary()
  unit = [1, 8, 100][rng.below(3)]
  for _ in 0..1 + rng.below(4) {
    cycle = List.filled_by(2 + rng.below(4), _ => u16(rng.below(3) * unit))
    for i in 0..rng.below(30) { gaps.push(cycle[i % cycle.size]) }
    _ = patterns.add(cycle)
  }

  layout = layout_with(8, gaps)
  matches = samples.longest_matches(gaps_of(layout), patterns.patterns)
  planned = plan(layout, matches)
  expect_round_trip(layout, planned, patterns.steps)
  expect (operations_size(planned), pattern_uses(planned).size) == cheapest(layout, matches)
}

test "the same holds in a dense page, where patterns and bitmaps often tie" (
  seed: u64,
  pointer_size: PointerSize,
) {
  var rng = random.new(seed), matches = List<Match>(), start = 0
  layout = layout_with(pointer_size, List.filled_by(120, _ => rng.below(3) * pointer_size))
  while start < 100 {
    end = min(start + 4 + rng.below(28), 120)
    matches.push(Match { start, end, first_step: 0, length: 2, phase: 0 })
    start = end + rng.below(12)
  }

  planned = plan(layout, matches)
  expect (operations_size(planned), pattern_uses(planned).size) == cheapest(layout, matches)
}
