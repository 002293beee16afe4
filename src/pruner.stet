// Drops the patterns that don't pay for their definitions, and plans the pages with the rest.
//
// Here a page may use any pattern wherever it fits, so one is only kept if it saves bytes over all
// that the others could do in its place.
import parallel
import ./chooser { Choice, Page }
import ./dictionary { Dictionary }
import ./matcher { Matcher }
import ./planner
import ./program

// A few pages usually show that a pattern pays, so they're planned this many at a time.
const batch_size = 4

// Dropping one pattern changes what the others save, so this goes on until none is dropped.
pub fn prune(pages: [Page], take candidates: Dictionary) -> Choice {
  var patterns = candidates
  loop {
    var pruner = Pruner(pages, patterns)
    kept = pruner.drop_patterns()
    if kept.patterns.size == patterns.patterns.size {
      return Choice { dictionary: kept, programs: take pruner.programs }
    }

    patterns = kept
  }
}

type Pruner {
  pages: [Page],
  patterns: [List<u16>],
  matcher: Matcher,
  // For each pattern, the pages that use it or have done.
  users: List<Set<Size>>,
  programs: List<List<u8>>,
  // For each page, a size that its program can't go below, whichever patterns are dropped.
  least_sizes: List<Size>,
}

fn Pruner.new(pages: [Page], candidates: Dictionary) -> Pruner {
  matcher = Matcher(candidates)
  plans = parallel.map(pages, page => {
    matches = matcher.matches(planner.gaps_of(page.layout))
    (planner.plan(page.layout, matches), planner.plan(page.layout, matches, fee: 0).size)
  })

  var pruner = Pruner {
    pages,
    patterns: candidates.patterns,
    matcher,
    users: List.filled(candidates.patterns.size, Set<Size>()),
    programs: List.filled(pages.size, List<u8>()),
    least_sizes: plans.map(((_, least_size)) => least_size),
  }

  for number, plan in take plans { pruner.keep(number, take plan.0) }
  pruner
}

// Returns the patterns that are left. Where a long one and a short one can do each other's work,
// the short one should stay, so the longest are tried first.
fn Pruner.drop_patterns(edit self) -> Dictionary {
  var is_dropped = List.filled(@patterns.size, false), kept = Dictionary()
  for pattern in @patterns.sorted_indexes((a, b) => a.size > b.size) {
    is_dropped[pattern] = @try_dropping(pattern)
  }

  for pattern, gaps in @patterns {
    if not is_dropped[pattern] { _ = kept.add(gaps) }
  }

  kept
}

fn Pruner.try_dropping(edit self, pattern: Size) -> Bool {
  users = @users[pattern].keys()
  @matcher.forbid(pattern)

  // This is a lower bound, which is exact once all the users have been planned again.
  var saved_bytes = users.sum(number => @least_sizes[number] - @programs[number].size)
  var without_it = List<List<u8>>()
  for batch in users.chunks(batch_size) {
    for i, planned in take @replan(batch) {
      saved_bytes += planned.size - @least_sizes[batch[i]]
      without_it.push(planned)
    }

    if saved_bytes > dictionary.definition_size(@patterns[pattern]) {
      @matcher.allow(pattern)
      return false
    }
  }

  for i, planned in take without_it { @keep(users[i], planned) }
  true
}

fn Pruner.replan(self, numbers: [Size]) -> List<List<u8>> {
  parallel.map(numbers, number => {
    layout = @pages[number].layout
    planner.plan(layout, @matcher.matches(planner.gaps_of(layout)))
  })
}

fn Pruner.keep(edit self, number: Size, take planned: List<u8>) {
  steps = program.pattern_steps(planned) catch _ { panic("the planner writes whole programs") }
  for step in steps { @users[@matcher.pattern_of(step)].add(number) }
  @programs[number] = planned
}
