// A page's layout as a short program. FORMAT.md describes the bytes.
//
// Pointers are placed by their gaps. A gap is the number of bytes between the end of one pointer
// and the start of the next, so no program can make two pointers overlap.
must not panic

import leb128
import ./dictionary { Step }
import ./geometry { max_page_size }
import ./layout { Layout, Nulls }

// A gap, or a count of pointers or bytes, in one page.
pub type Amount = Int where 0 <= it <= max_page_size
pub type Count = Int where 1 <= it <= max_page_size

// A program's gaps are written in units of 1, 2, 4 or 8 bytes, and this is the unit's logarithm.
pub type UnitShift = Int where 0 <= it <= 3

// An operation places one pointer after a gap, and then those of its tail.
pub data Operation { gap: Amount, tail: Tail }

pub type Tail =
  | single                             // no more pointers
  | run(count: Count)                  // pointers with no gaps between them
  | stride(count: Count, gap: Amount)  // pointers with the same gap before each
  | bitmap(bits: [u8])                 // a bit for each pointer-sized slot that follows
  | pattern(count: Count, step: u16)   // pointers whose gaps come from the dictionary

pub type Malformed {}

// This is added to the count of a crossing pointer's low bytes if it's a null that's kept. The
// bytes are then left out.
const null_mark: u8 = 0x80
const null_bytes: [u8] = [0; 8]

// Writing

// Puts a header before the operations, which were written with the same unit.
pub fn assemble(
  low_bytes: [u8],
  unit_shift: UnitShift,
  operations: [u8],
  null_crosses_in: Bool = false,
) -> List<u8> {
  require low_bytes.size < 8

  var program = List<u8>()
  has_crossing = not low_bytes.is_empty()
  leb128.put(edit program, u64(operations.size * 8 + Int(has_crossing) * 4 + unit_shift))
  if has_crossing and null_crosses_in {
    program.push(u8(low_bytes.size) + null_mark)
  } else if has_crossing {
    program.push(u8(low_bytes.size))
    program.extend(low_bytes)
  }

  program.extend(operations)
  program
}

pub fn Operation.write(self, unit_shift: UnitShift, edit out: List<u8>) {
  require @tail is not :bitmap([])

  leb128.put(edit out, u64((@gap >> unit_shift) * 2 + Int(@tail is not :single)))
  match @tail {
    :single => {}
    :run(count) => write_tag(0, count, edit out)
    :stride(count, gap) => {
      write_tag(1, count, edit out)
      leb128.put(edit out, u64(gap >> unit_shift))
    }
    :bitmap(bits) => {
      write_tag(2, bits.size, edit out)
      out.extend(bits)
    }
    :pattern(count, step) => {
      write_tag(3, count, edit out)
      out.put_le16(step)
    }
  }
}

fn write_tag(kind: u8, count: Size, edit out: List<u8>) {
  require count >= 1

  leb128.put(edit out, u64((count - 1) * 4 + kind))
}

// Reading

pub type Reader {
  pub readonly low_bytes: [u8],
  pub readonly null_crosses_in: Bool,
  unit_shift: UnitShift,
  operations: [u8],
  at: Int = 0,
}

// Starts on the program at the beginning of the bytes, which may go on past its end.
pub fn Reader.new(bytes: [u8]) -> Reader {
  var at = 0
  header = leb128.read(bytes, edit at) else fail Malformed {}
  var low_bytes = bytes[..0], null_crosses_in = false
  if header & 4 != 0 {
    marked_size = bytes.get(at) else fail Malformed {}
    low_size = marked_size & ~null_mark
    if low_size == 0 { fail Malformed {} }
    at += 1
    null_crosses_in = marked_size >= null_mark
    low_bytes = if null_crosses_in {
      null_bytes.slice(0, low_size) else fail Malformed {}
    } else {
      take_bytes(bytes, edit at, low_size)
    }
  }

  operations = take_bytes(bytes, edit at, Int(header >> 3))
  Reader { low_bytes, null_crosses_in, unit_shift: Int(header & 3), operations }
}

// Returns none at the end of the program.
pub inline fn Reader.next(edit self) -> Operation? {
  if @at == @operations.size { return none }
  head = @number()
  gap = gap_of(head >> 1, @unit_shift)
  if head & 1 == 0 { return Operation { gap, tail: :single } }

  tag = @number()
  count = Count.of((tag >> 2) + 1) else fail Malformed {}
  tail: Tail = match tag & 3 {
    0 => :run(count)
    1 => :stride(count, gap_of(@number(), @unit_shift))
    2 => :bitmap(take_bytes(@operations, edit @at, count))
    else => :pattern(count, take_bytes(@operations, edit @at, 2).load_le16(0))
  }

  // Otherwise padding could make a page take any time to decode.
  if tail is :bitmap([.., 0]) { fail Malformed {} }
  Operation { gap, tail }
}

inline fn Reader.number(edit self) -> u64 {
  leb128.read(@operations, edit @at) else fail Malformed {}
}

fn gap_of(units: u64, unit_shift: UnitShift) -> Amount {
  if units > max_page_size >> unit_shift { fail Malformed {} }
  Int(units) << unit_shift
}

fn take_bytes(bytes: [u8], edit at: Int, size: Int) -> [u8] {
  if size < 0 or at < 0 or at > bytes.size - size { fail Malformed {} }
  at += size
  bytes[at - size..at]
}

// An operation that places `count` pointers by a pattern. Its step is written at `offset`.
pub data PatternUse { step: u16, count: Count, offset: Int }

// Takes one program, with nothing after it.
pub fn pattern_uses(bytes: [u8]) -> List<PatternUse> {
  var reader = Reader(bytes), found = List<PatternUse>()
  while reader.next() is some(operation) {
    if operation.tail is :pattern(count, step) {
      bytes_left = reader.operations.size - reader.at
      found.push(PatternUse { step, count, offset: bytes.size - bytes_left - 2 })
    }
  }

  found
}

// Replaces the layout with the one that a program describes. Fails unless each of its pointers
// starts before `limit`.
pub fn decode(bytes: [u8], steps: [Step], limit: Amount, edit layout: Layout) {
  claim layout.pointer_size == old layout.pointer_size
  claim if succeeds { stays_before(layout, limit) }
  claim if succeeds { layout.low_bytes == Reader(bytes).low_bytes }
  claim if succeeds {
    layout.nulls == Nulls { crosses_in: Reader(bytes).null_crosses_in }
  }

  var reader = Reader(bytes)
  if reader.low_bytes.size >= layout.pointer_size { fail Malformed {} }
  layout.restart(reader.low_bytes, reader.null_crosses_in)
  while reader.next() is some(operation) {
    place(operation.gap, limit, edit layout)
    match operation.tail {
      :single => {}
      :run(count) => for _ in 0..count { place(0, limit, edit layout) }
      :stride(count, gap) => for _ in 0..count { place(gap, limit, edit layout) }
      :bitmap(bits) => place_bitmap(bits, limit, edit layout)
      :pattern(count, step) => place_pattern(steps, step, count, limit, edit layout)
    }
  }
}

// Whether all the pointers that start in the page do so before the limit.
pub spec fn stays_before(layout: Layout, limit: Int) -> Bool {
  layout.end == layout.crossing_size() or layout.end - layout.pointer_size < limit
}

inline fn place(gap: Size, limit: Amount, edit layout: Layout) {
  start = layout.end + gap
  if start >= limit { fail Malformed {} }
  layout.add(start)
}

fn place_bitmap(bits: [u8], limit: Amount, edit layout: Layout) {
  claim layout.pointer_size == old layout.pointer_size, layout.low_bytes == old layout.low_bytes
  claim layout.nulls == old layout.nulls
  claim if stays_before(old layout, limit) { stays_before(layout, limit) }

  var next_slot = 0
  for at in 0..bits.size by 8 {
    var word = bits[at..].load_le64_padded()
    while word != 0 {
      slot = at * 8 + word.trailing_zeros()
      place((slot - next_slot) * layout.pointer_size, limit, edit layout)
      next_slot = slot + 1
      word &= word - 1
    }
  }
}

fn place_pattern(steps: [Step], first_step: u16, count: Count, limit: Amount, edit layout: Layout) {
  claim layout.pointer_size == old layout.pointer_size, layout.low_bytes == old layout.low_bytes
  claim layout.nulls == old layout.nulls
  claim if stays_before(old layout, limit) { stays_before(layout, limit) }

  var number = first_step
  for _ in 0..count {
    step = steps.get(number) else fail Malformed {}
    place(step.gap, limit, edit layout)
    number = step.next
  }
}
