import random
import ./layout { Layout }
import ./program
import ./samples

// Each list of gaps is a layout of its own.
fn layouts_of(gaps_by_page: [List<u16>]) -> List<SharedLayout> {
  var layouts = List<SharedLayout>(), first_pointer = 0
  for gaps in gaps_by_page {
    var layout = Layout(8)
    for gap in gaps { layout.add(layout.end + gap) }
    layouts.push(SharedLayout { layout, first_pointer })
    first_pointer += gaps.size
  }

  layouts
}

fn total_size(encoded: Encoding) -> Int {
  var bytes = List<u8>()
  encoded.dictionary.write(edit bytes)
  bytes.size + encoded.programs.flatten().size
}

// Returns the size with exactly these patterns, whether they pay or not.
fn size_with(layouts: [SharedLayout], patterns: [List<u16>]) -> Int {
  var kept = Dictionary()
  for gaps in patterns { _ = kept.add(gaps) }
  programs = layouts.map(shared => {
    planner.plan(shared.layout, samples.longest_matches(planner.gaps_of(shared.layout), patterns))
  })

  total_size(Encoding { dictionary: kept, programs })
}

test "a pattern has to save more than its definition takes" {
  // A bitmap of n of these records takes 3n/8 bytes. The pattern takes 2, and 3 to define.
  record: List<u16> = [0, 8]
  for (records, pattern_count) in [(13, 0), (14, 1)] {
    gaps = record.repeat(records)
    found = repeats.find(gaps)
    expect found.patterns == [record]
    expect choose(layouts_of([gaps]), found).dictionary.patterns.size == pattern_count
  }
}

test "small savings on several pages add up" {
  record: List<u16> = [0, 8]
  gaps_by_page = [record.repeat(8)].repeat(4)
  encoded = choose(layouts_of(gaps_by_page), repeats.find(gaps_by_page.flatten()))
  expect encoded.dictionary.patterns == [record]
}

test "a pattern is dropped once a later one has taken its saving" {
  // The first pays only by also shrinking the program's header, and the second does that without
  // it.
  first: List<u16> = [0, 8]
  second: List<u16> = [1, 2]
  gaps = first.repeat(13) + second.repeat(5)
  layouts = layouts_of([gaps])
  found = repeats.find(gaps)
  expect size_with(layouts, [first]) < size_with(layouts, [])
  expect choose(layouts, found).dictionary.patterns == [second]
}

test "the table would be larger without any one of its patterns, or without all" (seed: u64) {
  var rng = random.new(seed)
  records = List.filled_by(4, _ => List.filled_by(2 + rng.below(3), _ => u16(rng.below(3) * 8)))
  gaps_by_page = List.filled_by(1 + rng.below(3), _ => {
    List.filled_by(rng.below(5), _ => records[rng.below(4)].repeat(1 + rng.below(16))).flatten()
  })

  layouts = layouts_of(gaps_by_page)
  found = repeats.find(gaps_by_page.flatten())
  encoded = choose(layouts, found)
  chosen = encoded.dictionary.patterns
  for pattern in chosen {
    expect size_with(layouts, chosen.filter(other => other != pattern)) > total_size(encoded)
    expect size_with(layouts, []) > total_size(encoded)
  }

  for number, shared in layouts {
    var decoded = Layout(8)
    program.decode(encoded.programs[number], encoded.dictionary.steps, 65536, edit decoded)
    expect decoded == shared.layout
  }
}

test "when the dictionary is full, other records do without a pattern" {
  set_time_limit(120s)
  var rng = random.new(1)
  gaps_by_page = List.filled_by(258, _ => List.filled_by(256, _ => u16(rng.below(32))).repeat(3))
  layouts = layouts_of(gaps_by_page)
  encoded = choose(layouts, repeats.find(gaps_by_page.flatten()))
  expect encoded.dictionary.steps.size == dictionary.max_steps
  for number, shared in layouts {
    var decoded = Layout(8)
    program.decode(encoded.programs[number], encoded.dictionary.steps, 65536, edit decoded)
    expect decoded == shared.layout
  }
}
