// The table as a file: a header, the patterns, an entry point for each page, and the pages'
// programs. FORMAT.md describes the bytes.
must not panic

import crc
import cursor
import leb128
import ./dictionary { Dictionary }
import ./geometry { Geometry, PageSize, PointerSize }
import ./layout { Layout }
import ./program

const magic = "RELO"
const version: u8 = 1

type EntrySize = Int where 1 <= it <= 8

pub type Unreadable = not_a_table | unknown_version(u8) | damaged

Unreadable is Shown {
  fn text(self) -> LogLine {
    match self {
      :not_a_table => "it isn't a relocation table"
      :unknown_version(number) => "the table has version {number}, which this program can't read"
      :damaged => "the table is damaged"
    }
  }
}

// All that goes into a table. Each entry point is an offset in `programs`.
pub data Contents {
  geometry: Geometry,
  base: u64,
  dictionary: Dictionary = Dictionary(),
  entry_points: List<Size>,
  checksums: List<u32>? = none,
  programs: List<u8>,
}

pub fn write(contents: Contents) -> List<u8> {
  geometry = contents.geometry
  entry_size = max(1, contents.programs.size.bit_width().ceil_div(8))

  var out = copy magic.bytes
  out.extend([
    version,
    u8(geometry.pointer_size),
    u8(geometry.page_size.trailing_zeros()),
    u8(entry_size),
    u8(Int(contents.checksums is not none)),
  ])

  leb128.put(edit out, u64(geometry.image_size))
  leb128.put(edit out, contents.base)
  contents.dictionary.write(edit out)
  for entry_point in contents.entry_points { out.extend(u64(entry_point).le_bytes()[..entry_size]) }
  if contents.checksums is some(checksums) {
    for checksum in checksums { out.put_le32(checksum) }
  }

  out.extend(contents.programs)
  out.put_le32(crc.crc32c(0, out))
  out
}

// A table that's ready to use. A page's program is only decoded when that page is asked for.
pub type Table {
  pub readonly geometry: Geometry,
  pub readonly base: u64,
  pub readonly dictionary: Dictionary,
  file_size: Size,
  entry_size: EntrySize,
  index: [u8],
  checksums: [u8],  // This is empty if the table has none.
  programs: [u8],
}
  claim @index.size == @geometry.page_count() * @entry_size

pub fn read(bytes: [u8]) -> Table fails Unreadable {
  if not bytes.starts_with(magic) { fail :not_a_table }
  if bytes.size < magic.size + 5 { fail :damaged }
  if bytes[magic.size] != version { fail :unknown_version(bytes[magic.size]) }
  body = bytes[..bytes.size - 4]
  if crc.crc32c(0, body) != bytes.load_le32(body.size) { fail :damaged }

  read_fields(body[magic.size + 1..], bytes.size) catch _ { fail :damaged }
}

fn read_fields(bytes: [u8], file_size: Size) -> Table {
  var input = cursor.new(bytes)
  pointer_size = PointerSize.of(input.u8()) else fail Unreadable.damaged
  page_shift = input.u8()
  if page_shift > 16 { fail Unreadable.damaged }
  page_size = PageSize.of(1 << Int(page_shift)) else fail Unreadable.damaged
  entry_size = EntrySize.of(input.u8()) else fail Unreadable.damaged
  has_checksums = input.u8()
  if has_checksums > 1 { fail Unreadable.damaged }
  geometry = Geometry { image_size: input.varint_size(), page_size, pointer_size }
  base = input.varint()
  patterns = dictionary.read(edit input)
  index = input.bytes(geometry.page_count() * entry_size)
  checksums = input.bytes(geometry.page_count() * 4 * has_checksums)
  Table {
    geometry,
    base,
    dictionary: patterns,
    file_size,
    entry_size,
    index,
    checksums,
    programs: input.rest,
  }
}

pub data Sizes { total: Size, index: Size, checksums: Size, programs: Size }

pub fn Table.sizes(self) -> Sizes {
  Sizes {
    total: @file_size,
    index: @index.size,
    checksums: @checksums.size,
    programs: @programs.size,
  }
}

pub fn page_checksum(bytes: [u8]) -> u32 { crc.crc32c(0, bytes) }

// Returns true if the table's checksum shows that these aren't the bytes that the page was packed
// with.
pub fn Table.has_changed(self, page: Size, bytes: [u8]) -> Bool {
  @checksums.le32(page * 4) is some(original) and original != page_checksum(bytes)
}

// Replaces the layout with a page's. Each of its pointers lies inside the image.
pub fn Table.decode_page(self, page: Size, edit layout: Layout) fails Unreadable {
  require page < @geometry.page_count()
  claim layout.pointer_size == old layout.pointer_size
  claim if succeeds { layout.fits(@geometry.page_length(page)) }
  claim if succeeds { layout.end <= @geometry.bytes_from(page) }

  length = @geometry.page_length(page)
  room = @geometry.bytes_from(page)
  limit = max(0, min(length, room - layout.pointer_size + 1))
  program.decode(@program_of(page), @dictionary.steps, limit, edit layout) catch _ { fail :damaged }

  if layout.crossing_size() > length or (page == 0 and layout.crossing_size() > 0) { fail :damaged }
}

// Returns the bytes from a page's entry point on.
pub fn Table.program_of(self, page: Size) -> [u8] fails Unreadable {
  require page < @geometry.page_count()

  entry_point = @index[page * @entry_size..(page + 1) * @entry_size].load_le64_padded()
  if entry_point >= @programs.size { fail :damaged }
  @programs[Int(entry_point)..]
}
