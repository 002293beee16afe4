// Finds everywhere that a dictionary's patterns fit a page's gaps, whether or not they repeat
// there.
//
// From each step, a pattern gives an endless series of gaps. The steps are sorted by those, so the
// one that fits a page furthest is next to where the page's own gaps would be sorted.
import ./dictionary { Dictionary, Step }
import ./planner { Match }

pub type Matcher {
  steps: [Step],
  spans: List<Span>,   // For each pattern, its steps.
  owners: List<Size>,  // For each step, its pattern.
  sorted: List<u16> = [],
}

data Span { first_step: u16, length: Size }

pub fn Matcher.new(patterns: Dictionary) -> Matcher {
  var spans = List<Span>(), owners = List<Size>()
  for pattern, gaps in patterns.patterns {
    spans.push(Span { first_step: u16(owners.size), length: gaps.size })
    owners.grow_by(gaps.size, pattern)
  }

  var matcher = Matcher { steps: patterns.steps, spans, owners }
  for pattern in 0..patterns.patterns.size { matcher.allow(pattern) }
  matcher
}

pub fn Matcher.pattern_of(self, step: u16) -> Size { @owners[step] }

// Stops finding a pattern.
pub fn Matcher.forbid(edit self, pattern: Size) {
  Span { first_step, length } = @spans[pattern]
  for step in Int(first_step)..first_step + length {
    _ = @sorted.remove(@sorted.find(u16(step)) else panic("the pattern was allowed"))
  }
}

// Undoes `forbid`.
pub fn Matcher.allow(edit self, pattern: Size) {
  Span { first_step, length } = @spans[pattern]
  for step in Int(first_step)..first_step + length {
    @sorted.insert(@sorted.partition_point(other => @is_before(other, u16(step))), u16(step))
  }
}

// Two cycles that agree for as long as both their lengths together agree forever.
fn Matcher.is_before(self, first: u16, second: u16) -> Bool {
  var a = @steps[first], b = @steps[second]
  for _ in 0..2 * dictionary.max_pattern_length {
    if a.gap != b.gap { return a.gap < b.gap }
    (a, b) = (@steps[a.next], @steps[b.next])
  }

  false
}

// Returns matches for the planner. From each gap, one of them goes as far as any pattern can.
pub fn Matcher.matches(self, gaps: [u16]) -> List<Match> {
  var found = List<Match>()
  for at in reverse 0..gaps.size {
    // If the longest match from the next gap fits this one too, no other can be longer.
    if edit found.last() is some(latest) and latest.start == at + 1 {
      phase = (if latest.phase == 0 { latest.length } else { latest.phase }) - 1
      if @steps[latest.first_step + phase].gap == gaps[at] {
        (latest.start, latest.phase) = (at, phase)
        continue
      }
    }

    if @longest_from(gaps, at) is some(longest) { found.push(longest) }
  }

  found.reverse()
  found
}

fn Matcher.longest_from(self, gaps: [u16], start: Size) -> Match? {
  rest = gaps[start..]
  place = @sorted.partition_point(step => {
    (count, next_gap) = @follow(step, rest)
    count < rest.size and next_gap < rest[count]
  })

  var longest: Match? = none
  for step in @sorted[max(place - 1, 0)..].first_items(2) {
    end = start + @follow(step, rest).0
    if end > (longest?.end else start) {
      Span { first_step, length } = @spans[@owners[step]]
      longest = Match { start, end, first_step, length, phase: step - first_step }
    }
  }

  longest
}

// Returns how many of the gaps a pattern gives from this step on, and the gap that it gives next.
fn Matcher.follow(self, first: u16, gaps: [u16]) -> (Size, u16) {
  var step = @steps[first], count = 0
  while count < gaps.size and gaps[count] == step.gap {
    step = @steps[step.next]
    count += 1
  }

  (count, step.gap)
}
