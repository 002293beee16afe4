// Drops the patterns that don't pay for their definitions, and plans the pages with the rest.
//
// Here a page may use any pattern wherever it fits, so one is only kept if it saves bytes over all
// that the others could do in its place.
import parallel
import ./chooser { Choice, Page }
import ./dictionary { Dictionary }
import ./matcher { Matcher }
import ./planner
import ./program { PatternUse }

// Dropping one pattern changes what the others save, so this goes on until none is dropped.
pub fn prune(pages: [Page], take candidates: Dictionary) -> Choice {
  var patterns = candidates
  loop {
    var pruner = Pruner(pages, patterns)
    kept = pruner.drop_patterns()
    if kept.patterns.size == patterns.patterns.size {
      return Choice { dictionary: kept, programs: take pruner.programs }
    }

    patterns = kept
  }
}

type Pruner {
  pages: [Page],
  patterns: [List<u16>],
  matcher: Matcher,
  // For each pattern, the pages that use it or have done.
  users: List<Set<Size>>,
  programs: List<List<u8>>,
}

fn Pruner.new(pages: [Page], candidates: Dictionary) -> Pruner {
  var pruner = Pruner {
    pages,
    patterns: candidates.patterns,
    matcher: Matcher(candidates),
    users: List.filled(candidates.patterns.size, Set<Size>()),
    programs: List.filled(pages.size, List<u8>()),
  }

  programs = parallel.filled_by(pages.size, number => pruner.plan(number))
  for number, planned in take programs { pruner.keep(number, planned) }
  pruner
}

// Returns the patterns that are left. Where a long one and a short one can do each other's work,
// the short one should stay, so the longest are tried first.
fn Pruner.drop_patterns(edit self) -> Dictionary {
  var is_dropped = List.filled(@patterns.size, false), kept = Dictionary()
  for pattern in @patterns.sorted_indexes((a, b) => a.size > b.size) {
    is_dropped[pattern] = @try_dropping(pattern)
  }

  for pattern, gaps in @patterns {
    if not is_dropped[pattern] { _ = kept.add(gaps) }
  }

  kept
}

fn Pruner.try_dropping(edit self, pattern: Size) -> Bool {
  users = @users[pattern].keys()
  var saved_bytes = 0, without_it = List<List<u8>>()
  for batch in chooser.batches(users) {
    for i, planned in take parallel.map(batch, number => @plan_without(pattern, number)) {
      saved_bytes += planned.size - @programs[batch[i]].size
      without_it.push(planned)
    }

    // No program gets shorter without the pattern, so the other pages can only add to this.
    if saved_bytes > dictionary.definition_size(@patterns[pattern]) { return false }
  }

  @matcher.remove(pattern)
  for i, planned in take without_it { @keep(users[i], planned) }
  true
}

fn Pruner.plan(self, number: Size, without: Size? = none) -> List<u8> {
  layout = @pages[number].layout
  planner.plan(layout, @matcher.matches(planner.gaps_of(layout), without))
}

// Where patterns are much alike, others can usually take over each use, and that needs no new plan.
fn Pruner.plan_without(self, pattern: Size, number: Size) -> List<u8> {
  with_steps(@programs[number], use => @matcher.stand_in(use.step, use.count, without: pattern))
    else @plan(number, without: pattern)
}

fn Pruner.keep(edit self, number: Size, take planned: List<u8>) {
  for use in uses_in(planned) { @users[@matcher.pattern_of(use.step)].add(number) }
  @programs[number] = planned
}

// Returns a program with a new step for each use of a pattern, or none if one of them has none.
fn with_steps(planned: [u8], new_step: fn(PatternUse) -> u16?) -> List<u8>? {
  var changed = copy planned
  for use in uses_in(planned) { changed.store_le16(use.offset, try new_step(use)) }
  changed
}

fn uses_in(planned: [u8]) -> List<PatternUse> {
  program.pattern_uses(planned) catch _ { panic("the planner writes whole programs") }
}
