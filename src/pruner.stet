// Drops the patterns that don't pay for their definitions, and plans the layouts with the rest.
//
// Here a layout may use any pattern wherever it fits, so one is only kept if it saves bytes over
// all that the others could do in its place.
import parallel
import ./batches
import ./dictionary { Dictionary }
import ./encoding { Encoding, SharedLayout }
import ./matcher { Matcher }
import ./planner
import ./program { PatternUse }

pub fn prune(layouts: [SharedLayout], candidates: Dictionary) -> Encoding {
  var pruner = Pruner(layouts, candidates)

  // Where a long one and a short one can do each other's work, the short one should stay, so the
  // longest are tried first.
  var left = candidates.patterns.sorted_indexes((a, b) => a.size > b.size)

  // Dropping one pattern changes what the others save, so this goes on until none is dropped.
  loop {
    count = left.size
    left.retain(pattern => not pruner.try_dropping(pattern))
    if left.size == count { return pruner.encoding_with(Set.of(left)) }
  }
}

type Pruner {
  layouts: [SharedLayout],
  patterns: [List<u16>],
  matcher: Matcher,
  // For each pattern, the layouts that use it or have done.
  users: List<Set<Size>>,
  // For each pattern, the sizes that some of those layouts' programs had without it. Others may
  // have been dropped since, but that makes no program shorter.
  sizes_without: List<Map<Size, Size>>,
  programs: List<List<u8>>,
}

fn Pruner.new(layouts: [SharedLayout], candidates: Dictionary) -> Pruner {
  var pruner = Pruner {
    layouts,
    patterns: candidates.patterns,
    matcher: Matcher(candidates),
    users: List.filled(candidates.patterns.size, Set<Size>()),
    sizes_without: List.filled(candidates.patterns.size, Map<Size, Size>()),
    programs: List.filled(layouts.size, List<u8>()),
  }

  programs = parallel.filled_by(layouts.size, number => pruner.plan(number))
  for number, planned in take programs { pruner.keep(number, planned) }
  pruner
}

// No program gets shorter without the pattern, so it pays as soon as some of its layouts show that.
fn Pruner.try_dropping(edit self, pattern: Size) -> Bool {
  cost = dictionary.definition_size(@patterns[pattern])
  var saved_bytes = @sizes_without[pattern].keys().sum(number => @known_saving(pattern, number))
  if saved_bytes > cost { return false }

  // The layouts that haven't been tried yet have the most to add.
  users = @users[pattern].keys().sorted_by(number => @sizes_without[pattern].has(number))
  var without_it = List<List<u8>>()
  for batch in batches.split(users) {
    for i, planned in take parallel.map(batch, number => @plan_without(pattern, number)) {
      saved_bytes -= @known_saving(pattern, batch[i])
      @sizes_without[pattern][batch[i]] = planned.size
      saved_bytes += @known_saving(pattern, batch[i])
      without_it.push(planned)
    }

    if saved_bytes > cost { return false }
  }

  @matcher.remove(pattern)
  (@users[pattern], @sizes_without[pattern]) = (Set(), Map())
  for i, planned in take without_it { @keep(users[i], planned) }
  true
}

// Returns the least that a pattern is known to save on a layout.
fn Pruner.known_saving(self, pattern: Size, number: Size) -> Size {
  size_without = @sizes_without[pattern].get(number) else return 0
  max(size_without - @programs[number].size, 0)
}

fn Pruner.plan(self, number: Size, without: Size? = none) -> List<u8> {
  layout = @layouts[number].layout
  planner.plan(layout, @matcher.matches(planner.gaps_of(layout), without))
}

// Where patterns are much alike, others can usually take over each use, and that needs no new plan.
fn Pruner.plan_without(self, pattern: Size, number: Size) -> List<u8> {
  with_steps(@programs[number], use => @matcher.stand_in(use.step, use.count, without: pattern))
    else @plan(number, without: pattern)
}

fn Pruner.keep(edit self, number: Size, take planned: List<u8>) {
  for use in uses_in(planned) { @users[@matcher.pattern_of(use.step)].add(number) }
  @programs[number] = planned
}

// Numbers the steps again, for a dictionary that has only the patterns that are left.
fn Pruner.encoding_with(self, left: Set<Int>) -> Encoding {
  var kept = Dictionary(), new_steps = List<u16?>()
  for pattern, gaps in @patterns {
    first: u16? = if left.has(pattern) { kept.add(gaps) } else { none }
    for phase in 0..gaps.size { new_steps.push(first.map(step => u16(step + phase))) }
  }

  programs = parallel.map(@programs, planned => {
    with_steps(planned, use => new_steps[use.step]) else panic("no layout uses a dropped pattern")
  })

  Encoding { dictionary: kept, programs }
}

// Returns a program with a new step for each use of a pattern, or none if one of them has none.
fn with_steps(planned: [u8], new_step: fn(PatternUse) -> u16?) -> List<u8>? {
  var changed = copy planned
  for use in uses_in(planned) { changed.store_le16(use.offset, try new_step(use)) }
  changed
}

fn uses_in(planned: [u8]) -> List<PatternUse> {
  program.pattern_uses(planned) catch _ { panic("the planner writes whole programs") }
}
