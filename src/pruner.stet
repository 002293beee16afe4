// Drops the patterns that don't pay for their definitions, and plans the pages with the rest.
//
// Here a page may use any pattern wherever it fits, so one is only kept if it saves bytes over all
// that the others could do in its place.
import parallel
import ./chooser { Choice, Page }
import ./dictionary { Dictionary }
import ./matcher { Matcher }
import ./planner
import ./program

// Dropping one pattern changes what the others save, so this goes on until none is dropped.
pub fn prune(pages: [Page], take candidates: Dictionary) -> Choice {
  var patterns = candidates
  loop {
    var pruner = Pruner(pages, patterns)
    kept = pruner.drop_patterns()
    if kept.patterns.size == patterns.patterns.size {
      return Choice { dictionary: kept, programs: take pruner.programs }
    }

    patterns = kept
  }
}

type Pruner {
  pages: [Page],
  patterns: [List<u16>],
  matcher: Matcher,
  // For each pattern, the pages that use it or have done.
  users: List<Set<Size>>,
  programs: List<List<u8>>,
}

fn Pruner.new(pages: [Page], candidates: Dictionary) -> Pruner {
  var pruner = Pruner {
    pages,
    patterns: candidates.patterns,
    matcher: Matcher(candidates),
    users: List.filled(candidates.patterns.size, Set<Size>()),
    programs: List.filled(pages.size, List<u8>()),
  }

  numbers: List<Size> = List.filled_by(pages.size, number => number)
  for number, planned in take pruner.replan(numbers) { pruner.keep(number, planned) }
  pruner
}

// Returns the patterns that are left. Where a long one and a short one can do each other's work,
// the short one should stay, so the longest are tried first.
fn Pruner.drop_patterns(edit self) -> Dictionary {
  var is_dropped = List.filled(@patterns.size, false), kept = Dictionary()
  for pattern in @patterns.sorted_indexes((a, b) => a.size > b.size) {
    is_dropped[pattern] = @try_dropping(pattern)
  }

  for pattern, gaps in @patterns {
    if not is_dropped[pattern] { _ = kept.add(gaps) }
  }

  kept
}

fn Pruner.try_dropping(edit self, pattern: Size) -> Bool {
  users = @users[pattern].keys()
  var saved_bytes = 0, without_it = List<List<u8>>()
  for batch in chooser.batches(users) {
    for i, planned in take @replan(batch, without: pattern) {
      saved_bytes += planned.size - @programs[batch[i]].size
      without_it.push(planned)
    }

    // No program gets shorter without the pattern, so the other pages can only add to this.
    if saved_bytes > dictionary.definition_size(@patterns[pattern]) { return false }
  }

  @matcher.remove(pattern)
  for i, planned in take without_it { @keep(users[i], planned) }
  true
}

fn Pruner.replan(self, numbers: [Size], without: Size? = none) -> List<List<u8>> {
  parallel.map(numbers, number => {
    layout = @pages[number].layout
    planner.plan(layout, @matcher.matches(planner.gaps_of(layout), without))
  })
}

fn Pruner.keep(edit self, number: Size, take planned: List<u8>) {
  steps = program.pattern_steps(planned) catch _ { panic("the planner writes whole programs") }
  for step in steps { @users[@matcher.pattern_of(step)].add(number) }
  @programs[number] = planned
}
