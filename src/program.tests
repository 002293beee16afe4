import random

// Returns the size of the operations in the program at the start of the bytes.
pub fn operations_size(bytes: [u8]) -> Int {
  var at = 0
  Int((leb128.read(bytes, edit at) else panic("a program has a header")) / 8)
}

fn starts_of(program: [u8], limit: Amount = 4096) -> List<u16> {
  var layout = Layout(8)
  decode(program, [Step { gap: 0, next: 1 }, Step { gap: 24, next: 0 }], limit, edit layout)
  layout.starts
}

fn sample() -> List<u8> {
  var operations = List<u8>()
  Operation { gap: 16, tail: :single }.write(3, edit operations)
  Operation { gap: 8, tail: :run(2) }.write(3, edit operations)
  Operation { gap: 0, tail: :stride(2, 24) }.write(3, edit operations)
  Operation { gap: 512, tail: :bitmap([0b101, 0b1]) }.write(3, edit operations)
  assemble([], 3, operations)
}

test "each kind of operation, worked by hand" {
  expect sample() == [11 * 8 + 3, 4, 3, 4, 1, 5, 3, 0x81, 1, 6, 0b101, 0b1]
  expect starts_of(sample()) == [16, 32, 40, 48, 56, 88, 120, 640, 648, 664, 712]
}

test "a pattern can start and stop in the middle of a record" {
  var operations = List<u8>()
  Operation { gap: 8, tail: :pattern(3, 1) }.write(3, edit operations)
  expect operations == [3, 2 * 4 + 3, 1, 0]
  expect starts_of(assemble([], 3, operations)) == [8, 40, 48, 80]

  operations[2] = 2  // There's no such step.
  expect starts_of(assemble([], 3, operations)) fails Malformed {}
}

test "the first gap counts from the end of a crossing pointer" {
  program = assemble([0xaa, 0xbb, 0xcc], 0, [2 * 2])
  expect program == [1 * 8 + 4, 3, 0xaa, 0xbb, 0xcc, 4]

  var layout = Layout(8)
  decode(program, [], 16, edit layout)
  expect layout.low_bytes == [0xaa, 0xbb, 0xcc] and layout.starts == [7]
}

test "a crossing null is marked, and its low bytes are left out" {
  program = assemble([0, 0, 0], 0, [2 * 2], null_crosses_in: true)
  expect program == [1 * 8 + 4, 0x83, 4]

  var layout = Layout(8)
  decode(program, [], 16, edit layout)
  expect layout.low_bytes == [0, 0, 0] and layout.nulls.crosses_in and layout.starts == [7]

  decode(assemble([0, 0, 0], 0, [2 * 2]), [], 16, edit layout)
  expect not layout.nulls.crosses_in
}

test "a page with no pointers takes one byte" {
  expect assemble([], 0, []) == [0]
  expect starts_of([0, 0xff]).is_empty()
}

test "a program that's cut short is refused" {
  program = sample()
  for size in 0..program.size { expect starts_of(program[..size]) fails Malformed {} }

  // Here the header is right, and an operation runs past the end that it gives.
  cut_operations: List<List<u8>> = [[0x80], [1], [1, 1], [1, 6, 0xff]]
  for operations in cut_operations {
    expect starts_of(assemble([], 0, operations) + [0, 0]) fails Malformed {}
  }
}

test "a pointer past the limit is refused" {
  expect starts_of(sample(), limit: 713) succeeds
  expect starts_of(sample(), limit: 712) fails Malformed {}
}

test "a crossing pointer needs bytes on both sides" {
  expect starts_of([4, 0]) fails Malformed {}
  expect starts_of([4, 8, 1, 2, 3, 4, 5, 6, 7, 8]) fails Malformed {}
  expect starts_of([4, each(0x80, 0x88, 0xff)]) fails Malformed {}
}

test "a bitmap that's padded far past its page is refused" {
  var operations = List<u8>()
  Operation { gap: 0, tail: :bitmap([u8(1)] + List.filled(65535, u8(0))) }.write(0, edit operations)
  expect starts_of(assemble([], 0, operations)) fails Malformed {}
}

// Any number of pages can share a program, so one that's longer than its page would let a small
// table take hours to read.
test "a program that's accepted is no longer than the bytes that it describes" (seed: u64) {
  var rng = random.new(seed), operations = List<u8>(), ends_in_pointers = true
  for _ in 0..1 + rng.below(4) {
    count = 1 + rng.below(40)
    bits = List.filled_by(count, i => if i < rng.below(2 * count) { u8(rng.below(256)) } else { 0 })
      + List.filled([0, 0, 1, 5000][rng.below(4)], u8(0))
    tail: Tail = match rng.below(5) {
      0 => :single
      1 => :run(count)
      2 => :stride(count, rng.below(200))
      3 => :pattern(count, 0)
      else => :bitmap(bits)
    }

    if tail is :bitmap([.., 0]) { ends_in_pointers = false }
    Operation { gap: rng.below(200), tail }.write(0, edit operations)
  }

  starts = starts_of(assemble([], 0, operations), limit: 65536) catch _ {
    expect not ends_in_pointers
    return
  }

  expect operations.size <= starts[starts.size - 1] + 8
}
