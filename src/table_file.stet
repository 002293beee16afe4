// The table as a file: a header, the patterns, an entry point for each page, and the pages'
// programs. FORMAT.md describes the bytes.
must not panic

import crc
import cursor
import leb128
import ./dictionary { Dictionary }
import ./geometry { Geometry, PageSize, PointerSize }
import ./layout { Layout }
import ./pages { Pages }
import ./program

const magic = "RELO"
const version: u8 = 1

// These are the bits of the header's flags.
const checksums_flag: u8 = 1
const nulls_flag: u8 = 2

// A group has a word with a bit for each of its pages that has an entry, and then a word that
// counts the entries of all the groups before it. So a page with no pointers takes two bits.
const group_pages = 64
const group_size = 16

// This is the program of a page that has no entry.
const empty_program: [u8] = [0]

type EntrySize = Int where 1 <= it <= 8

pub type Unreadable = not_a_table | unknown_version(u8) | damaged

Unreadable is Shown {
  fn text(self) -> LogLine {
    match self {
      :not_a_table => "it isn't a relocation table"
      :unknown_version(number) => "the table has version {number}, which this program can't read"
      :damaged => "the table is damaged"
    }
  }
}

// All that goes into a table. Each page has an offset in `programs`, or none if it has no pointers.
// There's a checksum for each page that has some.
pub data Contents {
  geometry: Geometry,
  base: u64,
  dictionary: Dictionary = Dictionary(),
  entry_points: List<Size?>,
  checksums: List<u32>? = none,
  keeps_null: Bool = false,
  programs: List<u8>,
}

pub fn write(contents: Contents) -> List<u8> {
  geometry = contents.geometry
  entry_size = max(1, contents.programs.size.bit_width().ceil_div(8))

  var out = copy magic.bytes
  out.extend([
    version,
    u8(geometry.pointer_size),
    u8(geometry.page_size.trailing_zeros()),
    u8(entry_size),
    u8(
      Int(contents.checksums is not none) * checksums_flag + Int(contents.keeps_null) * nulls_flag
    ),
  ])

  leb128.put(edit out, u64(geometry.image_size))
  leb128.put(edit out, contents.base)
  contents.dictionary.write(edit out)
  write_index(contents.entry_points, entry_size, edit out)
  if contents.checksums is some(checksums) {
    for checksum in checksums { out.put_le32(checksum) }
  }

  out.extend(contents.programs)
  out.put_le32(crc.crc32c(0, out))
  out
}

fn write_index(entry_points: [Size?], entry_size: EntrySize, edit out: List<u8>) {
  present = entry_points.filter_map(entry_point => entry_point)
  leb128.put(edit out, u64(present.size))

  var earlier_count = 0
  for first in 0..entry_points.size by group_pages {
    var has_entry = u64(0)
    for page in first..min(first + group_pages, entry_points.size) {
      if entry_points[page] is not none { has_entry |= u64(1) << (page - first) }
    }

    out.put_le64(has_entry)
    out.put_le64(u64(earlier_count))
    earlier_count += has_entry.count_ones()
  }

  for entry_point in present { out.extend(u64(entry_point).le_bytes()[..entry_size]) }
}

// A table that's ready to use. A page's program is only decoded when that page is asked for.
pub type Table {
  pub readonly geometry: Geometry,
  pub readonly base: u64,
  pub readonly dictionary: Dictionary,
  pub readonly has_checksums: Bool,
  pub readonly keeps_null: Bool,
  file_size: Size,
  entry_size: EntrySize,
  entry_count: Size,
  groups: [u8],
  entries: [u8],
  checksums: [u8],  // This is empty if the table has none.
  programs: [u8],
}
  claim @groups.size == @geometry.page_count().ceil_div(group_pages) * group_size
  claim @entries.size == @entry_count * @entry_size

pub fn read(bytes: [u8]) -> Table fails Unreadable {
  if not bytes.starts_with(magic) { fail :not_a_table }
  if bytes.size < magic.size + 5 { fail :damaged }
  if bytes[magic.size] != version { fail :unknown_version(bytes[magic.size]) }
  body = bytes[..bytes.size - 4]
  if crc.crc32c(0, body) != bytes.load_le32(body.size) { fail :damaged }

  read_fields(body[magic.size + 1..], bytes.size) catch _ { fail :damaged }
}

fn read_fields(bytes: [u8], file_size: Size) -> Table {
  var input = cursor.new(bytes)
  pointer_size = PointerSize.of(input.u8()) else fail Unreadable.damaged
  page_shift = input.u8()
  if page_shift > 16 { fail Unreadable.damaged }
  page_size = PageSize.of(1 << Int(page_shift)) else fail Unreadable.damaged
  entry_size = EntrySize.of(input.u8()) else fail Unreadable.damaged
  flags = input.u8()
  if flags > checksums_flag + nulls_flag { fail Unreadable.damaged }
  has_checksums = flags & checksums_flag != 0
  geometry = Geometry { image_size: input.varint_size(), page_size, pointer_size }
  base = input.varint()
  patterns = dictionary.read(edit input)
  entry_count = input.varint_size()
  groups = input.bytes(geometry.page_count().ceil_div(group_pages) * group_size)
  if not is_index_whole(groups, geometry.page_count(), entry_count) { fail Unreadable.damaged }
  entries = input.bytes(entry_count * entry_size)
  checksums = input.bytes(entry_count * 4 * Int(has_checksums))
  Table {
    geometry,
    base,
    dictionary: patterns,
    has_checksums,
    keeps_null: flags & nulls_flag != 0,
    file_size,
    entry_size,
    entry_count,
    groups,
    entries,
    checksums,
    programs: input.rest,
  }
}

// Returns true if the bits and the counts agree, so that each entry belongs to exactly one page.
// Otherwise a page would lose its pointers, or take another's.
fn is_index_whole(groups: [u8], page_count: Size, entry_count: Size) -> Bool {
  require groups.size == page_count.ceil_div(group_pages) * group_size

  var earlier_count = u64(0)
  for group in 0..page_count.ceil_div(group_pages) {
    has_entry = groups.load_le64(group * group_size)
    if has_entry.bit_width() > page_count - group * group_pages { return false }
    if groups.load_le64(group * group_size + 8) != earlier_count { return false }
    earlier_count += u64(has_entry.count_ones())
  }

  earlier_count == entry_count
}

pub data Sizes { total: Size, index: Size, checksums: Size, programs: Size }

pub fn Table.sizes(self) -> Sizes {
  Sizes {
    total: @file_size,
    index: @groups.size + @entries.size,
    checksums: @checksums.size,
    programs: @programs.size,
  }
}

// Returns how far the pointers move when the packed image goes to an address. Addresses wrap.
pub fn Table.distance_to(self, address: u64) -> u64 { address -% @base }

pub fn page_checksum(bytes: [u8]) -> u32 { crc.crc32c(0, bytes) }

// Returns the checksum of the bytes that a page was packed with, if the table has one.
pub fn Table.checksum_of(self, page: Size) -> u32? fails Unreadable {
  require page < @geometry.page_count()

  number = try @entry_number(page)
  @checksums.le32(number * 4)
}

// Returns a page's layout, or none if it's damaged or there's no such page. Claims use this to say
// what a table holds. Code uses `decode_page`, which needn't allocate.
pub fn Table.layout_of(self, page: Int) -> Layout? {
  claim if result is some(layout) { @is_sound(page, layout) }
  claim never panics
  claim terminates

  if not (0 <= page < @geometry.page_count()) { return none }
  var layout = Layout(@geometry.pointer_size)
  @fill_layout(page, edit layout) catch _ { return none }
  layout
}

// Whether a pointer starts at this offset in the image.
pub spec fn Table.has_pointer(self, offset: Int) -> Bool {
  offset >= 0
    and @layout_of(offset / @geometry.page_size) is some(layout)
    and any start in layout.starts { start == offset % @geometry.page_size }
}

pub proof fn start_is_pointer(table: Table, page: Int, start: Int) {
  require table.layout_of(page) is some(layout) and any each in layout.starts { each == start }
  claim table.has_pointer(page * table.geometry.page_size + start)
}

// Replaces the layout with a page's.
pub fn Table.decode_page(self, page: Size, edit layout: Layout) fails Unreadable {
  require page < @geometry.page_count(), layout.pointer_size == @geometry.pointer_size
  claim layout.pointer_size == old layout.pointer_size
  claim if succeeds { layout.fits(@geometry.page_length(page)) }
  claim if succeeds { layout.end <= @geometry.bytes_from(page) }

  // Nothing is left over from the page that was decoded before.
  claim if succeeds { @layout_of(page) == layout } else { @layout_of(page) is none }

  layout.restart([])  // So `fill_layout` gets the same arguments as in `layout_of`.
  @fill_layout(page, edit layout)
}

// Decoding a page checks it against the next. This checks the first of each range against the page
// before, which isn't going to be decoded.
pub fn Table.check_start(self, chosen: Pages) fails Unreadable {
  claim succeeds == @can_start(chosen)

  var layout = Layout(@geometry.pointer_size)
  for range in chosen.ranges {
    if 0 < range.first < @geometry.page_count() { @decode_page(range.first - 1, edit layout) }
  }
}

// Whether the page before each range of chosen pages can be decoded.
pub spec fn Table.can_start(self, chosen: Pages) -> Bool {
  every range in chosen.ranges {
    if 0 < range.first < @geometry.page_count() { @layout_of(range.first - 1) is not none }
  }
}

// Each of the page's pointers lies inside the image, and the next page has the rest of a pointer
// just if one crosses out of this page. The two pages agree on whether it's null.
pub spec fn Table.is_sound(self, page: Int, layout: Layout) -> Bool {
  0 <= page < @geometry.page_count()
    and layout.pointer_size == @geometry.pointer_size
    and layout.fits(@geometry.page_length(page))
    and layout.end <= @geometry.bytes_from(page)
    and (page > 0 or layout.low_bytes.size == 0)
    and @low_bytes_of(page) is some(own)
    and own == layout.low_bytes
    and @low_bytes_of(page + 1) is some(next)
    and next.size == layout.low_size_before(@geometry.page_length(page))
    and layout.nulls.are_kept == @keeps_null
    and layout.nulls.crosses_in == @null_crosses_into(page)
    and layout.nulls.crosses_out == @null_crosses_into(page + 1)
}

fn Table.fill_layout(self, page: Size, edit layout: Layout) fails Unreadable {
  require page < @geometry.page_count(), layout.pointer_size == @geometry.pointer_size
  claim layout.pointer_size == old layout.pointer_size
  claim if succeeds { @is_sound(page, layout) }

  length = @geometry.page_length(page)
  room = @geometry.bytes_from(page)
  limit = max(0, min(length, room - layout.pointer_size + 1))
  program.decode(@program_of(page), @dictionary.steps, limit, edit layout) catch _ { fail :damaged }

  if layout.crossing_size() > length or (page == 0 and layout.crossing_size() > 0) { fail :damaged }
  if @low_bytes_of(page + 1)?.size != layout.low_size_before(length) { fail :damaged }
  if layout.nulls.crosses_in and not @keeps_null { fail :damaged }
  if @keeps_null {
    layout.keep_nulls(null_crosses_out: @null_crosses_into(page + 1))
  }
}

// Returns the original low bytes of the pointer that crosses into a page, without decoding the
// rest of its program. They're empty past the end of the image, and none if the page is damaged.
pub fn Table.low_bytes_of(self, page: Size) -> [u8]? {
  if page >= @geometry.page_count() { return [] }
  reader = program.Reader(@program_of(page)) catch _ { return none }
  if reader.null_crosses_in and not @keeps_null { return none }
  reader.low_bytes
}

// Returns true if the table keeps nulls, and says that one crosses into the page.
pub fn Table.null_crosses_into(self, page: Size) -> Bool {
  if not @keeps_null or page >= @geometry.page_count() { return false }
  (program.Reader(@program_of(page)) catch _ { return false }).null_crosses_in
}

// Returns the bytes from a page's entry point on.
pub fn Table.program_of(self, page: Size) -> [u8] fails Unreadable {
  require page < @geometry.page_count()

  number = @entry_number(page) else return empty_program
  entry_point = @entries[number * @entry_size..(number + 1) * @entry_size].load_le64_padded()
  if entry_point >= @programs.size { fail :damaged }
  @programs[Int(entry_point)..]
}

// Returns none if the page has no pointers.
fn Table.entry_number(self, page: Size) -> Size? fails Unreadable {
  require page < @geometry.page_count()
  claim if succeeds and result is some(number) { number < @entry_count }

  at = page / group_pages * group_size
  has_entry = @groups.load_le64(at)
  bit = u64(1) << (page % group_pages)
  if has_entry & bit == 0 { return none }

  earlier_count = Size.of(@groups.load_le64(at + 8)) else fail :damaged
  number = earlier_count + (has_entry & (bit - 1)).count_ones()
  if number >= @entry_count { fail :damaged }
  number
}
