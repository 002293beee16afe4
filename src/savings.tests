// Tests that a pattern is used only where it saves bytes. They know nothing of the chooser: they
// read the table that was written, write it again with less use of patterns, and compare sizes.
import random
import ./dictionary { Dictionary }
import ./geometry { Geometry }
import ./layout { Layout }
import ./planner { Match }
import ./program { operations_size }
import ./samples { Sample, placed }
import ./table_file { Table }

// The gaps before a page's pointers from `start` to `end` come from a pattern.
data Use { start: Size, end: Size, pattern: List<u16>, phase: Size }

data Page { layout: Layout, pattern_uses: List<Use> }

fn pages_of(table: Table) -> List<Page> {
  steps = table.dictionary.patterns.flat_map(gaps => List.filled_by(gaps.size, i => (gaps, i)))
  List.filled_by(table.geometry.page_count(), page => {
    var layout = Layout(table.geometry.pointer_size), pattern_uses = List<Use>()
    table.decode_page(page, edit layout)

    var reader = program.Reader(table.program_of(page)), end = 0
    while reader.next() is some(operation) {
      start = end + 1
      end = start + match operation.tail {
        :single => 0
        :run(count) | :stride(count, _) | :pattern(count, _) => count
        :bitmap(bits) => bits.sum(byte => byte.count_ones())
      }

      if operation.tail is :pattern(_, step) {
        (pattern, phase) = steps[step]
        pattern_uses.push(Use { start, end, pattern, phase })
      }
    }

    Page { layout, pattern_uses }
  })
}

// Plans a page again. It may use each of the patterns where it did before.
fn replanned(page: Page, patterns: [List<u16>]) -> List<u8> {
  matches = page.pattern_uses.filter_map(use => {
    first_step = u16(patterns[..try patterns.find(use.pattern)].sum(gaps => gaps.size))
    Match { start: use.start, end: use.end, first_step, length: use.pattern.size, phase: use.phase }
  })

  planner.plan(page.layout, matches)
}

// Plans a page again. It may use each of the patterns wherever it fits.
fn replanned_freely(page: Page, patterns: [List<u16>]) -> List<u8> {
  planner.plan(page.layout, samples.longest_matches(planner.gaps_of(page.layout), patterns))
}

// Writes the sample's table again with only these patterns, and returns the file's size.
fn size_with(sample: Sample, pages: [Page], patterns: [List<u16>], freely: Bool = false) -> Size {
  var kept = Dictionary(), programs = List<u8>(), offsets = Map<List<u8>, Size>()
  for gaps in patterns { _ = kept.add(gaps) }

  var entry_points = List<Size?>()
  for page in pages {
    planned = if freely { replanned_freely(page, patterns) } else { replanned(page, patterns) }
    if page.layout.end > 0 and not offsets.has(planned) {
      offsets[planned] = programs.size
      programs.extend(planned)
    }

    entry_points.push(offsets.get(planned))
  }

  geometry = sample.geometry
  bytes = table_file.write(table_file.Contents {
    geometry,
    base: 0,
    dictionary: kept,
    entry_points,
    programs,
  })

  expect samples.is_table_of(bytes, sample)
  bytes.size
}

// Returns the pages of the sample's table.
fn expect_patterns_save(sample: Sample) -> List<Page> {
  bytes = sample.pack(has_checksums: false)
  table = table_file.read(bytes)
  (pages, patterns) = (pages_of(table), table.dictionary.patterns)
  if patterns.is_empty() {
    expect size_with(sample, pages, []) == bytes.size
    return pages
  }

  expect size_with(sample, pages, []) > bytes.size
  for pattern in patterns {
    others = patterns.filter(other => other != pattern)
    expect size_with(sample, pages, others) > bytes.size
    expect size_with(sample, pages, others, freely: true) > bytes.size
  }

  for number, page in pages {
    for use in page.pattern_uses {
      without = Page { ..page, pattern_uses: page.pattern_uses.filter(other => other != use) }
      expect operations_size(replanned(without, patterns))
        > operations_size(table.program_of(number))
    }
  }

  pages
}

// Returns short arrays of a few record types, so that many patterns only just pay, or just don't.
fn marginal(seed: u64) -> Sample {
  var rng = random.new(seed), gaps = List<Int>()
  header_size = rng.below(8)
  pointer_size = [4, 8][rng.below(2)]
  records = List.filled_by(4, _ => {
    unit = [1, pointer_size, pointer_size, 64][rng.below(4)]
    List.filled_by(2 + rng.below(3), _ => rng.below(4) * unit)
  })

  for _ in 0..1 + rng.below(8) { gaps.extend(records[rng.below(4)].repeat(1 + rng.below(16))) }
  gaps[0] += header_size
  (offsets, end) = placed(gaps, pointer_size)
  Sample(Geometry { image_size: end, page_size: 32 << rng.below(8), pointer_size }, offsets)
}

// Returns arrays of record types that may hold arrays of each other.
fn nested(seed: u64) -> Sample {
  var rng = random.new(seed), gaps = List<Int>(), records = List<List<Int>>()
  pointer_size = [4, 8][rng.below(2)]
  unit = [1, pointer_size, 64][rng.below(3)]
  for i in 0..4 {
    inner = if i == 0 {
      []
    } else {
      records[rng.below(i)].repeat(rng.below(12)).first_items(60).list()
    }

    records.push(inner + List.filled_by(1 + rng.below(3), _ => rng.below(4) * unit))
  }

  for _ in 0..1 + rng.below(6) {
    record = records[rng.below(4)]
    gaps.extend(record.repeat(2 + rng.below(1 + 80 / record.size)))
  }

  (offsets, end) = placed(gaps, pointer_size)
  Sample(Geometry { image_size: end, page_size: 256 << rng.below(8), pointer_size }, offsets)
}

// Returns arrays of one record with a field missing between them. The arrays have only a few
// lengths, which repeat, so that there are many patterns that are much alike.
fn alike(seed: u64) -> Sample {
  var rng = random.new(seed), gaps = List<Int>()
  record = List.filled_by(1 + rng.below(2), _ => rng.below(3) * 3)
  for _ in 0..12 + rng.below(24) {
    gaps.extend((record.repeat(2 + rng.below(6)) + [11]).repeat(1 + rng.below(5)))
  }

  (offsets, end) = placed(gaps, 8)
  Sample(Geometry { image_size: end, page_size: 256 << rng.below(4), pointer_size: 8 }, offsets)
}

test "the file is larger without any one pattern or use of one, and without all" (seed: u64) {
  _ = expect_patterns_save(samples.generated(seed))
  for i in 0..20 { _ = expect_patterns_save(marginal(seed *% 20 +% u64(i))) }
}

test "the same holds where one pattern could do another's work" (seed: u64) {
  for i in 0..5 { _ = expect_patterns_save(nested(seed *% 5 +% u64(i))) }
}

test "the same holds among many patterns that are much alike" (seed: u64) {
  _ = expect_patterns_save(alike(seed))
}

test "the samples use patterns after a crossing pointer, with pointers of both sizes" {
  pages = List.filled_by(30, seed => expect_patterns_save(marginal(u64(seed)))).flatten()
  for pointer_size in [4, 8] {
    expect pages.any(page => {
      page.layout.pointer_size == pointer_size
        and page.layout.crossing_size() > 0
        and page.pattern_uses.any(use => use.pattern.any(gap => gap % pointer_size != 0))
    })
  }
}

test "two arrays in one page, at each length near where their patterns begin to pay" {
  records: List<List<Int>> = [[0, 8], [1, 2], [0, 128], [4, 0, 200]]
  (first, second) = (records[each(0..4)], records[each(0..4)])
  pointer_size = each(4, 8)
  for first_count in 4..20 {
    for second_count in 4..20 {
      (offsets, end) = placed(first.repeat(first_count) + second.repeat(second_count), pointer_size)
      geometry = Geometry { image_size: end, page_size: 16384, pointer_size }
      _ = expect_patterns_save(Sample { geometry, image: List.filled(end, u8(0)), offsets })
    }
  }
}

test "a long pattern isn't kept where a short one that the table has would do" {
  // There's an array of pairs, and then two records that each hold a hundred such pairs.
  pair: List<Int> = [1, 2]
  (offsets, end) = placed(pair.repeat(1000) + [9] + (pair.repeat(100) + [5]).repeat(2), 8)
  bytes = Sample(Geometry { image_size: end, page_size: 65536, pointer_size: 8 }, offsets).pack()
  expect bytes.size == 62
  expect table_file.read(bytes).dictionary.patterns == [[1, 2]]
}
