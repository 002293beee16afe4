import random
import ./samples

// Returns where the match that the planner would take from each gap ends.
fn reaches(matches: [Match], gap_count: Size) -> List<Int> {
  List.filled_by(gap_count, at => max(at, matches.last_where(each => each.start <= at)?.end else 0))
}

test "the matches fit, and reach as far as trying every step does" (seed: u64) {
  var rng = random.new(seed), patterns = Dictionary(), gaps = List<u16>()
  for _ in 0..rng.below(8) {
    cycle = List.filled_by(2 + rng.below(6), _ => u16(rng.below(3)))
    _ = patterns.add(cycle)
    for i in 0..rng.below(20) { gaps.push(cycle[i % cycle.size]) }
    for _ in 0..rng.below(4) { gaps.push(u16(rng.below(4))) }
  }

  (forbidden, restored) = (rng.below(10), rng.below(10))
  var matcher = Matcher(patterns), others = List<List<u16>>()
  for number, cycle in patterns.patterns {
    if number == forbidden or number == restored { matcher.forbid(number) }
    if number == forbidden { continue }
    if number == restored { matcher.allow(number) }
    others.push(cycle)
  }

  found = matcher.matches(gaps)
  expect reaches(found, gaps.size) == reaches(samples.longest_matches(gaps, others), gaps.size)
  expect found.map(each => each.start).is_sorted() and found.map(each => each.end).is_sorted()
  for each in found {
    pattern = matcher.pattern_of(each.first_step)
    expect pattern != forbidden
    for at in each.start..each.end {
      expect gaps[at] == patterns.patterns[pattern][(each.phase + at - each.start) % each.length]
    }
  }
}
