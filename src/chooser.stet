// Decides which of the patterns that were found are worth their place in the table.
//
// Nothing is estimated. A pattern is judged by planning its pages with and without it, and
// comparing the difference with the size of its definition. Patterns are added one at a time while
// they pay in the stretches where they were found, so the table is never larger than one with none.
// One can take over another's work, so the pruner then drops those that no longer pay.
import parallel
import ./dictionary { Dictionary }
import ./layout { Layout }
import ./planner { Match }
import ./pruner
import ./repeats { Repeats, Stretch }

// A few pages usually show that a pattern pays, so this many are planned at first.
const first_batch_size = 4

// A page's layout, and the place of its first pointer among all of the image's.
pub data Page { layout: Layout, first_pointer: Size }

// There's a program for each page.
pub data Choice { dictionary: Dictionary, programs: List<List<u8>> }

pub fn choose(pages: [Page], found: Repeats) -> Choice {
  plain = parallel.map(pages, page => planner.plan(page.layout))
  var chooser = Chooser(pages, found, plain)
  candidates = chooser.add_patterns()
  if not candidates.patterns.is_empty() { return pruner.prune(pages, candidates) }
  Choice { dictionary: candidates, programs: plain }
}

type Chooser {
  pages: [Page],
  found: read Repeats,
  // For each page, the stretches that it has a part of.
  stretches: List<[Stretch]>,
  // For each pattern, the pages that could use it.
  users: List<List<Size>>,
  is_added: List<Bool>,
  // For each page, the size of its program with the patterns that have been added, if that's known.
  sizes: List<Size?>,
}

fn Chooser.new(pages: [Page], found: Repeats, plain: [List<u8>]) -> Chooser {
  var users = List.filled(found.patterns.size, List<Size>())
  var stretches = List<[Stretch]>()
  for number, page in pages {
    stretches.push(stretches_in(page, found.stretches))
    for stretch in stretches[number] {
      if users[stretch.pattern].last() != number { users[stretch.pattern].push(number) }
    }
  }

  sizes: List<Size?> = plain.map(program => program.size)
  Chooser { pages, found, stretches, is_added: List.filled(users.size, false), users, sizes }
}

// Tries the patterns that cover the most pointers first, since the dictionary may fill up.
fn Chooser.add_patterns(edit self) -> Dictionary {
  var coverage = List.filled(@users.size, 0)
  for stretch in @found.stretches { coverage[stretch.pattern] += stretch.end - stretch.start }

  var added = Dictionary()
  for pattern in coverage.sorted_indexes((a, b) => a > b) {
    gaps = @found.patterns[pattern]
    if added.steps.size + gaps.size <= dictionary.max_steps and @try_adding(pattern) {
      _ = added.add(gaps)
    }
  }

  added
}

fn Chooser.try_adding(edit self, pattern: Size) -> Bool {
  var saved_bytes = 0, with_it = List<Size>()
  for batch in batches(@users[pattern]) {
    planned = parallel.map(batch, number => {
      (@sizes[number] else @planned_size(number), @planned_size(number, pattern))
    })

    for i, (before, after) in planned {
      @sizes[batch[i]] = before
      saved_bytes += before - after
      with_it.push(after)
    }

    // No program gets longer with the pattern, so the other pages can only add to this.
    if saved_bytes > dictionary.definition_size(@found.patterns[pattern]) {
      @is_added[pattern] = true
      for i, number in @users[pattern] { @sizes[number] = with_it.get(i) }
      return true
    }
  }

  false
}

// Splits some pages into batches to be planned on all cores. Later ones are larger.
pub fn batches(numbers: [Size]) -> List<[Size]> {
  var parts = List<[Size]>(), done = 0
  while done < numbers.size {
    part = numbers[done..].first_items(first_batch_size * (1 + done / 16))
    parts.push(part)
    done += part.size
  }

  parts
}

// Plans a page with the patterns that have been added, and perhaps one more.
fn Chooser.planned_size(self, number: Size, extra: Size? = none) -> Size {
  planner.plan(@pages[number].layout, @matches_in(number, extra)).size
}

fn Chooser.matches_in(self, number: Size, extra: Size?) -> List<Match> {
  page = @pages[number]
  @stretches[number].filter_map(stretch => {
    if not @is_added[stretch.pattern] and stretch.pattern != extra { return none }
    length = @found.patterns[stretch.pattern].size
    start = max(stretch.start, page.first_pointer)
    Match {
      start: start - page.first_pointer,
      end: min(stretch.end - page.first_pointer, page.layout.starts.size),
      first_step: 0,  // Only the program's size matters here, and any step takes two bytes.
      length,
      phase: (stretch.phase + start - stretch.start) % length,
    }
  })
}

fn stretches_in(page: Page, stretches: [Stretch]) -> [Stretch] {
  end_pointer = page.first_pointer + page.layout.starts.size
  rest = stretches[stretches.partition_point(stretch => stretch.end <= page.first_pointer)..]
  rest[..rest.partition_point(stretch => stretch.start < end_pointer)]
}
