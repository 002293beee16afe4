// Decides which of the patterns that were found are worth their place in the table.
//
// Nothing is estimated. A pattern is judged by planning its layouts with and without it, and
// comparing the difference with the size of its definition. Patterns are added one at a time while
// they pay in the stretches where they were found, so the table is never larger than one with none.
// One can take over another's work, so the pruner then drops those that no longer pay.
import parallel
import ./batches
import ./dictionary { Dictionary }
import ./encoding { Encoding, SharedLayout }
import ./planner { Match }
import ./pruner
import ./repeats { Repeats, Stretch }

pub fn choose(layouts: [SharedLayout], found: Repeats) -> Encoding {
  plain = parallel.map(layouts, shared => planner.plan(shared.layout))
  var chooser = Chooser(layouts, found, plain)
  candidates = chooser.add_patterns()
  if not candidates.patterns.is_empty() { return pruner.prune(layouts, candidates) }
  Encoding { dictionary: candidates, programs: plain }
}

type Chooser {
  layouts: [SharedLayout],
  found: read Repeats,
  // For each layout, the stretches that it has a part of.
  stretches: List<[Stretch]>,
  // For each pattern, the layouts that could use it.
  users: List<List<Size>>,
  is_added: List<Bool>,
  // For each layout, the size of its program with the patterns that have been added, if that's
  // known.
  sizes: List<Size?>,
}

fn Chooser.new(layouts: [SharedLayout], found: Repeats, plain: [List<u8>]) -> Chooser {
  var users = List.filled(found.patterns.size, List<Size>())
  var stretches = List<[Stretch]>()
  for number, shared in layouts {
    stretches.push(stretches_in(shared, found.stretches))
    for stretch in stretches[number] {
      if users[stretch.pattern].last() != number { users[stretch.pattern].push(number) }
    }
  }

  sizes: List<Size?> = plain.map(program => program.size)
  Chooser { layouts, found, stretches, is_added: List.filled(users.size, false), users, sizes }
}

// Tries the patterns that cover the most pointers first, since the dictionary may fill up.
fn Chooser.add_patterns(edit self) -> Dictionary {
  var coverage = List.filled(@users.size, 0)
  for stretch in @found.stretches { coverage[stretch.pattern] += stretch.end - stretch.start }

  var added = Dictionary()
  for pattern in coverage.sorted_indexes((a, b) => a > b) {
    gaps = @found.patterns[pattern]
    if added.steps.size + gaps.size <= dictionary.max_steps and @try_adding(pattern) {
      _ = added.add(gaps)
    }
  }

  added
}

fn Chooser.try_adding(edit self, pattern: Size) -> Bool {
  var saved_bytes = 0, with_it = List<Size>()
  for batch in batches.split(@users[pattern]) {
    planned = parallel.map(batch, number => {
      (@sizes[number] else @planned_size(number), @planned_size(number, pattern))
    })

    for i, (before, after) in planned {
      @sizes[batch[i]] = before
      saved_bytes += before - after
      with_it.push(after)
    }

    // No program gets longer with the pattern, so the other layouts can only add to this.
    if saved_bytes > dictionary.definition_size(@found.patterns[pattern]) {
      @is_added[pattern] = true
      for i, number in @users[pattern] { @sizes[number] = with_it.get(i) }
      return true
    }
  }

  false
}

// Plans a layout with the patterns that have been added, and perhaps one more.
fn Chooser.planned_size(self, number: Size, extra: Size? = none) -> Size {
  planner.plan(@layouts[number].layout, @matches_in(number, extra)).size
}

fn Chooser.matches_in(self, number: Size, extra: Size?) -> List<Match> {
  shared = @layouts[number]
  @stretches[number].filter_map(stretch => {
    if not @is_added[stretch.pattern] and stretch.pattern != extra { return none }
    length = @found.patterns[stretch.pattern].size
    start = max(stretch.start, shared.first_pointer)
    Match {
      start: start - shared.first_pointer,
      end: min(stretch.end - shared.first_pointer, shared.layout.starts.size),
      first_step: 0,  // Only the program's size matters here, and any step takes two bytes.
      length,
      phase: (stretch.phase + start - stretch.start) % length,
    }
  })
}

fn stretches_in(shared: SharedLayout, stretches: [Stretch]) -> [Stretch] {
  end_pointer = shared.first_pointer + shared.layout.starts.size
  rest = stretches[stretches.partition_point(stretch => stretch.end <= shared.first_pointer)..]
  rest[..rest.partition_point(stretch => stretch.start < end_pointer)]
}
