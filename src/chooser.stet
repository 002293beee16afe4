// Decides which of the patterns that were found are worth their place in the table.
//
// Nothing is estimated. A pattern is judged by planning its pages with and without it, and
// comparing the difference with the size of its definition. Patterns are added one at a time while
// they pay in the stretches where they were found, so the table is never larger than one with none.
// One can take over another's work, so the pruner then drops those that no longer pay.
import parallel
import ./dictionary { Dictionary }
import ./layout { Layout }
import ./planner { Match }
import ./pruner
import ./repeats { Repeats, Stretch }

// A page's layout, and the place of its first pointer among all of the image's.
pub data Page { layout: Layout, first_pointer: Size }

// There's a program for each page.
pub data Choice { dictionary: Dictionary, programs: List<List<u8>> }

pub fn choose(pages: [Page], found: Repeats) -> Choice {
  var chooser = Chooser(pages, found)
  candidates = chooser.add_patterns()
  if not candidates.patterns.is_empty() { return pruner.prune(pages, candidates) }
  Choice { dictionary: candidates, programs: take chooser.programs }
}

type Chooser {
  pages: [Page],
  found: read Repeats,
  // For each page, the stretches that it has a part of.
  stretches: List<[Stretch]>,
  // For each pattern, the pages that could use it.
  users: List<List<Size>>,
  is_added: List<Bool>,
  programs: List<List<u8>>,
}

fn Chooser.new(pages: [Page], found: Repeats) -> Chooser {
  var users = List.filled(found.patterns.size, List<Size>())
  var stretches = List<[Stretch]>()
  for number, page in pages {
    stretches.push(stretches_in(page, found.stretches))
    for stretch in stretches[number] {
      if users[stretch.pattern].last() != number { users[stretch.pattern].push(number) }
    }
  }

  programs = parallel.map(pages, page => planner.plan(page.layout))
  Chooser { pages, found, stretches, is_added: List.filled(users.size, false), users, programs }
}

// Tries the patterns that cover the most pointers first, since the dictionary may fill up.
fn Chooser.add_patterns(edit self) -> Dictionary {
  var coverage = List.filled(@users.size, 0)
  for stretch in @found.stretches { coverage[stretch.pattern] += stretch.end - stretch.start }

  var added = Dictionary()
  for pattern in coverage.sorted_indexes((a, b) => a > b) {
    gaps = @found.patterns[pattern]
    if added.steps.size + gaps.size <= dictionary.max_steps and @try_adding(pattern) {
      _ = added.add(gaps)
    }
  }

  added
}

fn Chooser.try_adding(edit self, pattern: Size) -> Bool {
  @is_added[pattern] = true
  users = @users[pattern]
  with_it = @replan(users)
  saved_bytes = users.sum(number => @programs[number].size) - with_it.sum(program => program.size)
  pays = saved_bytes > dictionary.definition_size(@found.patterns[pattern])
  if pays {
    for i, program in take with_it { @programs[users[i]] = program }
  }

  @is_added[pattern] = pays
  pays
}

// Plans some pages with the patterns that have been added.
fn Chooser.replan(self, numbers: [Size]) -> List<List<u8>> {
  parallel.map(numbers, number => planner.plan(@pages[number].layout, @matches_in(number)))
}

fn Chooser.matches_in(self, number: Size) -> List<Match> {
  page = @pages[number]
  @stretches[number].filter_map(stretch => {
    if not @is_added[stretch.pattern] { return none }
    length = @found.patterns[stretch.pattern].size
    start = max(stretch.start, page.first_pointer)
    Match {
      start: start - page.first_pointer,
      end: min(stretch.end - page.first_pointer, page.layout.starts.size),
      first_step: 0,  // Only the program's size matters here, and any step takes two bytes.
      length,
      phase: (stretch.phase + start - stretch.start) % length,
    }
  })
}

fn stretches_in(page: Page, stretches: [Stretch]) -> [Stretch] {
  end_pointer = page.first_pointer + page.layout.starts.size
  rest = stretches[stretches.partition_point(stretch => stretch.end <= page.first_pointer)..]
  rest[..rest.partition_point(stretch => stretch.start < end_pointer)]
}
