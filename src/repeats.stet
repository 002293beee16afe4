// Finds arrays of records, as stretches in which the gaps between pointers repeat.
import parallel
import ./dictionary { max_pattern_length }

// The search stops at every `probe_spacing`th gap, and looks for the next `probe_size` gaps again.
const probe_spacing = 8
const probe_size = 4

// Fewer repeated gaps than this are likely to be chance.
const min_repeated = 8

// The gaps from `start` to `end` follow a pattern, and the first is its step number `phase`.
pub data Stretch { start: Size, end: Size, pattern: Size, phase: Size }

// The stretches are in order, and don't overlap.
pub data Repeats { patterns: List<List<u16>>, stretches: List<Stretch> }

data Period { start: Size, end: Size, length: Size }

// Blocks of gaps are searched on all cores. Where one ends inside an array, that costs an
// operation.
pub fn find(gaps: [u16], block_size: Size = 1 << 20) -> Repeats {
  require block_size > 0

  blocks = parallel.filled_by(gaps.size.ceil_div(block_size), number => {
    periods_from(number * block_size, gaps.first_items((number + 1) * block_size))
  })

  var numbers = Map<List<u16>, Size>(), stretches = List<Stretch>()
  for period in blocks.flatten() {
    (pattern, phase) = smallest_rotation(gaps[period.start..period.start + period.length])
    new_number = numbers.size
    number = numbers.get_or_insert(pattern, new_number)
    stretches.push(Stretch { start: period.start, end: period.end, pattern: number, phase })
  }

  Repeats { patterns: numbers.keys(), stretches }
}

fn periods_from(start: Size, gaps: [u16]) -> List<Period> {
  var periods = List<Period>(), covered = start, probe = start
  while probe + probe_size < gaps.size {
    period = longest_period(gaps, probe, covered) else {
      probe += probe_spacing
      continue
    }

    // What's passed over doesn't count as covered, since it may be the beginning of a record.
    if is_promising(gaps[period.start..period.end], period.length) {
      periods.push(period)
      covered = period.end
    }

    probe = period.end
  }

  periods
}

// A period of one is a run or a stride. And pointers that are packed closely, at random, are full
// of brief repeats, which a few bytes of bitmap describe as well as a pattern would.
fn is_promising(stretch: [u16], length: Size) -> Bool {
  if length == 1 { return false }
  stretch.size >= 64 or stretch.count(gap => gap != 0) >= 8
}

// Of the periods that repeat around the probe, returns the shortest one that reaches furthest. So a
// record that holds an array wins over that array. It starts no earlier than `covered`.
fn longest_period(gaps: [u16], probe: Size, covered: Size) -> Period? {
  var best: Period? = none, best_end = probe
  for length in 1..=min(max_pattern_length, gaps.size - probe - probe_size) {
    if gaps[probe..probe + probe_size] != gaps[probe + length..probe + length + probe_size] {
      continue
    }

    // A multiple of the best period stops where that one did, so there's no need to follow it.
    if best_end == gaps.size { break }
    if best_end - length >= probe and gaps[best_end] != gaps[best_end - length] { continue }

    end = probe + length + gaps[probe..].common_prefix(gaps[probe + length..]).size
    start = probe - gaps[covered..probe].common_suffix(gaps[covered..probe + length]).size
    if end > best_end and end - start - length >= max(length, min_repeated) {
      best = Period { start, end, length }
      best_end = end
    }
  }

  best
}

// Arrays of one record type may be entered at different fields, and this gives them one pattern.
// Returns that, and the step of it that the cycle begins with.
fn smallest_rotation(cycle: [u16]) -> (List<u16>, Size) {
  twice = cycle.repeat(2)
  var best = 0
  for at in 1..cycle.size {
    if twice[at..at + cycle.size] < twice[best..best + cycle.size] { best = at }
  }

  (twice[best..best + cycle.size].list(), (cycle.size - best) % cycle.size)
}
