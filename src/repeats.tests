import random

fn times(gaps: [u16], count: Int) -> List<u16> { gaps.repeat(count) }

test "arrays that begin at different fields share a pattern" {
  repeats = find(times([7], 1) + times([16, 0, 8], 10) + [99, 98] + times([8, 16, 0], 10))
  expect repeats.patterns == [[0, 8, 16]]
  expect repeats.stretches == [
    Stretch { start: 1, end: 31, pattern: 0, phase: 2 },
    Stretch { start: 33, end: 63, pattern: 0, phase: 1 },
  ]
}

test "runs, strides and gaps that never repeat have no pattern" {
  expect find([]).patterns.is_empty()
  expect find(times([0], 100) + times([24], 100)).patterns.is_empty()
  expect find(List.filled_by(500, i => u16(i))).patterns.is_empty()
}

test "a record that holds an array is one pattern" {
  record = times([0], 20) + times([8, 16], 12) + [40]
  repeats = find(record.repeat(5))
  expect repeats.patterns == [record]
  expect repeats.stretches == [Stretch { start: 0, end: 225, pattern: 0, phase: 0 }]
}

test "the longest record is found" {
  record = List.filled_by(max_pattern_length, i => u16(i))
  expect find(record.repeat(2)).patterns == [record]
}

test "every stretch follows its pattern" (seed: u64, block_size: u8) {
  var rng = random.new(seed), gaps = List<u16>()
  for _ in 0..rng.below(8) {
    gaps.extend(List.filled_by(1 + rng.below(12), _ => u16(rng.below(3))).repeat(1 + rng.below(9)))
  }

  repeats = find(gaps, block_size: Int(block_size) + 1)
  var covered = 0
  for stretch in repeats.stretches {
    expect covered <= stretch.start < stretch.end
    covered = stretch.end
    pattern = repeats.patterns[stretch.pattern]
    for i, gap in gaps[stretch.start..stretch.end] {
      expect gap == pattern[(stretch.phase + i) % pattern.size]
    }
  }
}
