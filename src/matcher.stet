// Finds everywhere that a dictionary's patterns fit a page's gaps, whether or not they repeat
// there.
import ./dictionary { Dictionary }
import ./planner { Match }
import ./program { Count }
import ./series { Series }

pub type Matcher {
  patterns: [List<u16>],
  first_steps: [u16],
  owners: List<Size>,  // For each step, its pattern.
  forward: Series,
  backward: Series,  // This has each pattern reversed.
}

pub fn Matcher.new(known: Dictionary) -> Matcher {
  var owners = List<Size>()
  for pattern, gaps in known.patterns { owners.grow_by(gaps.size, pattern) }

  Matcher {
    patterns: known.patterns,
    first_steps: known.first_steps,
    owners,
    forward: Series(known.patterns),
    backward: Series(known.patterns.map(gaps => gaps.reversed())),
  }
}

pub fn Matcher.pattern_of(self, step: u16) -> Size { @owners[step] }

// Returns a step that gives the same first `count` gaps as this one, and isn't of the pattern
// `without`.
pub fn Matcher.stand_in(self, step: u16, count: Count, without: Size) -> u16? {
  if @owners[step] != without { return step }
  (cycle, phase) = (@patterns[without], Int(step) - @first_steps[without])
  gaps = cycle.repeat(count / cycle.size + 2)
  fit = try @forward.longest(gaps[phase..phase + count], without)
  if fit.count == count { u16(Int(@first_steps[fit.pattern]) + fit.phase) } else { none }
}

// Stops finding a pattern.
pub fn Matcher.remove(edit self, pattern: Size) {
  @forward.remove(pattern)
  @backward.remove(pattern)
}

// Returns matches for the planner. From each gap, one of them goes as far as any pattern but
// `without` can, unless a run or a stride does as well.
pub fn Matcher.matches(self, gaps: [u16], without: Size? = none) -> List<Match> {
  reversed = gaps.reversed()
  var found = List<Match>(), at = gaps.size - 1
  while at >= 0 {
    end = at + (@forward.longest(gaps[at..], without)?.count else 0)
    gap = gaps[at]
    if end == at or planner.is_even(gaps[at..end]) {
      // No pattern does any better from the equal gaps before this one.
      while at >= 0 and gaps[at] == gap { at -= 1 }
      continue
    }

    // Many patterns may fit as far as that. Taking the one that begins earliest saves a search at
    // each gap on the way there.
    back = @backward.longest(reversed[gaps.size - end..], without) else panic("one ends there")
    (first_step, length) = (@first_steps[back.pattern], @patterns[back.pattern].size)
    phase = (-back.phase - back.count).floor_mod(length)
    found.push(Match { start: end - back.count, end, first_step, length, phase })
    at = end - back.count - 1
  }

  found.reverse()
  found
}
