// Decides which of the patterns that were found are worth their place in the table.
//
// Nothing is estimated. A pattern is judged by planning its pages with and without it, and
// comparing the difference with the size of its definition. Patterns are added one at a time while
// they pay, so the table is never larger than one with none. A later pattern can take over an
// earlier one's work, so those that no longer pay are then dropped.
import parallel
import ./dictionary { Dictionary }
import ./layout { Layout }
import ./planner { Match }
import ./repeats { Repeats, Stretch }

// A page's layout, and the place of its first pointer among all of the image's.
pub data Page { layout: Layout, first_pointer: Size }

// There's a program for each page.
pub data Choice { dictionary: Dictionary, programs: List<List<u8>> }

pub fn choose(pages: [Page], found: Repeats) -> Choice {
  var chooser = Chooser(pages, found)
  var chosen = chooser.add_patterns()
  chooser.drop_patterns(edit chosen)
  chooser.finish(chosen)
}

type Chooser {
  pages: [Page],
  found: read Repeats,
  // For each page, the stretches that it has a part of.
  stretches: List<[Stretch]>,
  // For each pattern, the pages that could use it.
  users: List<List<Size>>,
  // For each pattern that's in use, its first step. That has a fixed size in a program, so 0 stands
  // in for it until the dictionary is known.
  first_steps: List<u16?>,
  programs: List<List<u8>>,
}

fn Chooser.new(pages: [Page], found: Repeats) -> Chooser {
  var users = List.filled(found.patterns.size, List<Size>())
  var stretches = List<[Stretch]>()
  for number, page in pages {
    stretches.push(stretches_in(page, found.stretches))
    for stretch in stretches[number] {
      if users[stretch.pattern].last() != number { users[stretch.pattern].push(number) }
    }
  }

  programs = parallel.map(pages, page => planner.plan(page.layout))
  Chooser { pages, found, stretches, first_steps: List.filled(users.size, none), users, programs }
}

// Tries the patterns that cover the most pointers first, since the dictionary may fill up.
fn Chooser.add_patterns(edit self) -> List<Size> {
  var coverage = List.filled(@users.size, 0)
  for stretch in @found.stretches { coverage[stretch.pattern] += stretch.end - stretch.start }

  var chosen = List<Size>(), step_count = 0
  for pattern in coverage.sorted_indexes((a, b) => a > b) {
    length = @found.patterns[pattern].size
    if step_count + length <= dictionary.max_steps and @try_adding(pattern) {
      chosen.push(pattern)
      step_count += length
    }
  }

  chosen
}

// Dropping one pattern changes what the others save, so this goes on until none is dropped.
fn Chooser.drop_patterns(edit self, edit chosen: List<Size>) {
  loop {
    count_before = chosen.size
    chosen.retain(pattern => not @try_dropping(pattern))
    if chosen.size == count_before { return }
  }
}

fn Chooser.try_adding(edit self, pattern: Size) -> Bool {
  @first_steps[pattern] = 0
  with_it = @replan(@users[pattern])
  pays = @pays(pattern, -@growth(@users[pattern], with_it))
  if pays { @keep(pattern, with_it) } else { @first_steps[pattern] = none }
  pays
}

fn Chooser.try_dropping(edit self, pattern: Size) -> Bool {
  @first_steps[pattern] = none
  without_it = @replan(@users[pattern])
  pays = @pays(pattern, @growth(@users[pattern], without_it))
  if pays { @first_steps[pattern] = 0 } else { @keep(pattern, without_it) }
  not pays
}

fn Chooser.pays(self, pattern: Size, saved_bytes: Int) -> Bool {
  saved_bytes > dictionary.definition_size(@found.patterns[pattern])
}

// Returns how many more bytes these pages would take with other programs.
fn Chooser.growth(self, numbers: [Size], programs: [List<u8>]) -> Int {
  programs.sum(program => program.size) - numbers.sum(number => @programs[number].size)
}

fn Chooser.keep(edit self, pattern: Size, take programs: List<List<u8>>) {
  for i, program in take programs { @programs[@users[pattern][i]] = program }
}

// Numbers the steps, and writes those numbers into the programs.
fn Chooser.finish(edit self, chosen: [Size]) -> Choice {
  var patterns = Dictionary(), numbers = Set<Size>()
  for pattern in chosen {
    @first_steps[pattern] = patterns.add(@found.patterns[pattern])
    numbers.extend(@users[pattern])
  }

  users = numbers.keys()
  for i, program in take @replan(users) { @programs[users[i]] = program }
  Choice { dictionary: patterns, programs: replace(edit @programs, []) }
}

// Plans some pages with the patterns that are in use.
fn Chooser.replan(self, numbers: [Size]) -> List<List<u8>> {
  parallel.map(numbers, number => planner.plan(@pages[number].layout, @matches_in(number)))
}

fn Chooser.matches_in(self, number: Size) -> List<Match> {
  page = @pages[number]
  @stretches[number].filter_map(stretch => {
    first_step = try @first_steps[stretch.pattern]
    length = @found.patterns[stretch.pattern].size
    start = max(stretch.start, page.first_pointer)
    Match {
      start: start - page.first_pointer,
      end: min(stretch.end - page.first_pointer, page.layout.starts.size),
      first_step,
      length,
      phase: (stretch.phase + start - stretch.start) % length,
    }
  })
}

fn stretches_in(page: Page, stretches: [Stretch]) -> [Stretch] {
  end_pointer = page.first_pointer + page.layout.starts.size
  rest = stretches[stretches.partition_point(stretch => stretch.end <= page.first_pointer)..]
  rest[..rest.partition_point(stretch => stretch.start < end_pointer)]
}
