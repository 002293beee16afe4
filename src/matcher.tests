import random
import ./samples

// Returns how far the planner can go from each gap, by the match that it would take, or else by a
// run or a stride that's no larger. A step takes two bytes, and a gap from 2^14 up may take three.
fn reaches(matches: [Match], gaps: [u16]) -> List<Int> {
  List.filled_by(gaps.size, at => {
    even = gaps[at..].find_where(gap => gap != gaps[at] or gap >= 1 << 14) else gaps.size - at
    max(at + even, matches.last_where(each => each.start <= at)?.end else 0)
  })
}

test "the matches fit, and reach as far as trying every step does" (seed: u64) {
  var rng = random.new(seed), patterns = Dictionary(), gaps = List<u16>()
  unit = [1, 1, 1 << 13][rng.below(3)]
  for _ in 0..rng.below(8) {
    cycle = List.filled_by(2 + rng.below(6), _ => u16(rng.below(3) * unit))
    _ = patterns.add(cycle)
    for i in 0..rng.below(20) { gaps.push(cycle[i % cycle.size]) }
    for _ in 0..rng.below(4) { gaps.push(u16(rng.below(4) * unit)) }
  }

  (removed, left_out) = (rng.below(10), rng.below(10))
  var matcher = Matcher(patterns), others = List<List<u16>>()
  for number, cycle in patterns.patterns {
    if number == removed { matcher.remove(number) }
    if number != removed and number != left_out { others.push(cycle) }
  }

  found = matcher.matches(gaps, without: left_out)
  expect reaches(found, gaps) == reaches(samples.longest_matches(gaps, others), gaps)
  expect found.map(each => each.start).is_sorted() and found.map(each => each.end).is_sorted()
  for each in found {
    pattern = matcher.pattern_of(each.first_step)
    expect pattern != removed and pattern != left_out
    for at in each.start..each.end {
      expect gaps[at] == patterns.patterns[pattern][(each.phase + at - each.start) % each.length]
    }
  }
}

test "a stand-in gives the same gaps, and is found if any step does" (seed: u64) {
  var rng = random.new(seed), patterns = Dictionary()
  for _ in 0..4 {
    _ = patterns.add(List.filled_by(2 + rng.below(4), _ => u16(rng.below(2))))
  }

  matcher = Matcher(patterns)
  (count, without) = (1 + rng.below(12), rng.below(4))
  steps = List.filled_by(patterns.steps.size, step => u16(step))
  others = steps.filter(step => matcher.pattern_of(step) != without)
  for step in steps {
    gaps = gaps_from(patterns, step, count)
    fitting = others.filter(other => gaps_from(patterns, other, count) == gaps)
    found = matcher.stand_in(step, count, without)
    expect if found is some(other) { fitting.has(other) } else { fitting.is_empty() }
  }
}

fn gaps_from(patterns: Dictionary, first: u16, count: Int) -> List<u16> {
  var gaps = List<u16>(), step = patterns.steps[first]
  for _ in 0..count {
    gaps.push(step.gap)
    step = patterns.steps[step.next]
  }

  gaps
}
