// The record patterns that all of a table's pages can use.
//
// A pattern is a cycle of gaps, with a step for each pointer in a record. The steps of all the
// patterns are numbered in one series, so one number says both which pattern a page uses and how
// far into a record the page begins.
must not panic

import cursor
import leb128

pub const max_pattern_length = 256  // The length, less one, is written in a byte.
pub const max_steps = 1 << 16       // A step's number is written in two.

// No two pointers of a page are this far apart, so it stands for any larger gap too.
pub const max_gap: u16 = 65535

pub data Step { gap: u16, next: u16 }

pub type Dictionary {
  pub readonly patterns: List<List<u16>> = [],
  pub readonly first_steps: List<u16> = [],  // For each pattern, the number of its first step.
  pub readonly steps: List<Step> = [],
}
  claim @first_steps.size == @patterns.size
  claim 2 * @patterns.size <= @steps.size <= max_steps
  claim every gaps in @patterns { 2 <= gaps.size <= max_pattern_length }

pub type Invalid {}

pub fn Dictionary.new() -> Dictionary { Dictionary {} }

// Returns the number of the pattern's first step.
pub fn Dictionary.add(edit self, gaps: [u16]) -> u16 {
  require 2 <= gaps.size <= max_pattern_length, @steps.size + gaps.size <= max_steps

  first = @steps.size
  for i, gap in gaps {
    @steps.push(Step { gap, next: u16(first + (i + 1) % gaps.size) })
  }

  @patterns.push(gaps.list())
  @first_steps.push(u16(first))
  u16(first)
}

pub fn Dictionary.write(self, edit out: List<u8>) {
  out.put_le16(u16(@patterns.size))
  for gaps in @patterns { write_pattern(gaps, edit out) }
}

// Returns how many bytes a pattern adds to the table.
pub fn definition_size(gaps: [u16]) -> Size {
  require 2 <= gaps.size <= max_pattern_length

  var out = List<u8>()
  write_pattern(gaps, edit out)
  out.size
}

fn write_pattern(gaps: [u16], edit out: List<u8>) {
  require 2 <= gaps.size <= max_pattern_length

  out.push(u8(gaps.size - 1))
  for gap in gaps { leb128.put(edit out, gap) }
}

pub fn read(edit input: cursor.Cursor) -> Dictionary {
  var dictionary = Dictionary()
  for _ in 0..input.le16() {
    length = Int(input.u8()) + 1
    var gaps = List<u16>()
    for _ in 0..length { gaps.push(u16.of(input.varint()) else fail Invalid {}) }
    if length < 2 or dictionary.steps.size + length > max_steps { fail Invalid {} }
    _ = dictionary.add(gaps)
  }

  dictionary
}
