// Where a page stands. These three terms go from the truth to what the commands act on.
// - A page *stands at* an address if it holds just what moving the packed page there would give it.
//   A command can't know that, since it doesn't have the packed page.
// - It *passes for* an address if all that the table recorded of it agrees. The test is to move it
//   back, so a page passes wherever it stands, and elsewhere if its checksum fits by accident.
// - It's *accepted at* an address that it passes for, unless it also passes for the base and would
//   hold other bytes at that address. Then it's taken to be the packed page.
//
// Here an address is given as its distance from the table's base.
must not panic

import ./layout { Layout, is_part_of, low_bytes_at, moves_add_up, travel }
import ./table_file { Table, page_checksum }

// Decides where the pages of an image stand, one at a time, for both `move` and `check`. Its
// methods are inline, since with small pages the calls would add a tenth to the time.
pub type Judge {
  pub readonly table: read Table,
  // The page that's being judged, and what the table recorded of it.
  pub readonly page: Size = 0,
  pub readonly layout: Layout,
  pub readonly checksum: u32? = none,
  scratch: List<u8> = [],  // This is only kept to save allocating.
}
  claim @layout.pointer_size == @table.geometry.pointer_size

pub fn Judge.new(table: Table) -> Judge {
  Judge { table, layout: Layout(table.geometry.pointer_size) }
}

pub inline fn Judge.turn_to(edit self, page: Size) {
  require page < @table.geometry.page_count()

  @page = page
  @checksum = @table.checksum_of(page)
  @table.decode_page(page, edit @layout)
}

// Whether the judge has turned to a page that has as many bytes as these.
pub spec fn Judge.is_ready_for(self, bytes: [u8]) -> Bool {
  @page < @table.geometry.page_count()
    and @table.layout_of(@page) == @layout
    and @table.checksum_of(@page) returns checksum
    and checksum == @checksum
    and @layout.fits(bytes.size)
}

// Returns true if the page is accepted at a distance. The checksum is the slow test, so a caller
// that has just seen it fit can say so.
pub inline fn Judge.accepts(
  edit self,
  bytes: [u8],
  distance: u64,
  has_seen_fit: Bool = false,
) -> Bool {
  proved require @is_ready_for(bytes)
  proved require if has_seen_fit { checksum_fits(@layout, @checksum, bytes, distance) }
  claim result == is_accepted_at(@table, @page, bytes, distance)

  @edges_fit(bytes, distance)
    and (has_seen_fit or @restores_checksum(bytes, distance))
    and not @is_only_at_base(bytes, distance)
}

// Returns true if the page would have its checksum once it was moved back, or if there's none.
pub inline fn Judge.restores_checksum(edit self, bytes: [u8], distance: u64) -> Bool {
  proved require @layout.fits(bytes.size)
  claim result == checksum_fits(@layout, @checksum, bytes, distance)

  original = @checksum else return true
  if not @layout.fits_nulls(bytes, distance) { return false }
  if distance == 0 { return page_checksum(bytes) == original }
  @scratch.clear()
  @scratch.extend(bytes)
  @layout.relocate(edit @scratch, distance, 0)

  // A pointer that's only null once it's moved back didn't come from a null, which would have
  // stayed.
  page_checksum(@scratch) == original and not @layout.makes_null(bytes, distance, 0)
}

// Returns true if the pointers that cross into and out of the page are as the table recorded.
inline fn Judge.edges_fit(self, bytes: [u8], distance: u64) -> Bool {
  proved require @is_ready_for(bytes)

  fits_low_bytes(@table, @page, @layout, bytes, distance) and @layout.fits_nulls(bytes, distance)
}

// Returns true if the page passes for the base, and would hold other bytes at a distance.
inline fn Judge.is_only_at_base(self, bytes: [u8], distance: u64) -> Bool {
  proved require @is_ready_for(bytes)

  distance != 0
    and @checksum == page_checksum(bytes)
    and @edges_fit(bytes, 0)
    and @layout.relocated(bytes, 0, distance) != bytes
}

// The next page takes its carry from the saved low bytes of a pointer that crosses into it. Returns
// true if they give the ones that are on this page, or if no pointer crosses out of it.
inline fn fits_low_bytes(
  table: Table,
  page: Size,
  layout: Layout,
  bytes: [u8],
  distance: u64,
) -> Bool {
  require page < table.geometry.page_count(), layout.fits(bytes.size)

  low_size = layout.low_size_before(bytes.size)
  if low_size == 0 { return true }
  saved = table.low_bytes_of(page + 1) else return false
  expected = low_bytes_at(saved, travel(layout.nulls.crosses_out, distance))
  saved.size == low_size and expected[..low_size] == bytes[bytes.size - low_size..]
}

// The terms that the claims use

// Whether a page holds just what moving the packed one by a distance would give it. The table has
// to have been made from that packed page.
pub spec fn stands_at(table: Table, page: Int, packed: [u8], bytes: [u8], distance: u64) -> Bool {
  passes_for(table, page, packed, 0)
    and table.layout_of(page) is some(layout)
    and layout.relocated(packed, 0, distance) == bytes
}

// Whether all that the table records of a page agrees with its standing at a distance.
pub spec fn passes_for(table: Table, page: Int, bytes: [u8], distance: u64) -> Bool {
  table.layout_of(page) is some(layout)
    and layout.fits(bytes.size)
    and table.checksum_of(page) returns checksum
    and checksum_fits(layout, checksum, bytes, distance)
    and layout.fits_nulls(bytes, distance)
    and fits_low_bytes(table, page, layout, bytes, distance)
}

// Whether a page would have the checksum once it was moved back, if there is one.
pub spec fn checksum_fits(layout: Layout, checksum: u32?, bytes: [u8], distance: u64) -> Bool {
  original = checksum else return true
  layout.relocated(bytes, distance, 0) is some(packed) and page_checksum(packed) == original
}

// Whether a page passes for an address, and if it passes for the base too, is the same at both.
pub spec fn is_accepted_at(table: Table, page: Int, bytes: [u8], distance: u64) -> Bool {
  passes_for(table, page, bytes, distance)
    and (table.checksum_of(page) returns none
      or not passes_for(table, page, bytes, 0)
      or stands_at(table, page, bytes, bytes, distance))
}

// A page always passes the test for an address that it stands at.
pub proof fn standing_is_noticed(
  table: Table,
  page: Int,
  packed: [u8],
  bytes: [u8],
  distance: u64,
) {
  require stands_at(table, page, packed, bytes, distance)
  claim passes_for(table, page, bytes, distance)

  layout = table.layout_of(page) else return
  moves_add_up(layout, packed, bytes, 0, distance, 0)
  prove layout.relocated(bytes, distance, 0) == packed
  low_size = layout.low_size_before(bytes.size)
  if low_size == 0 { return }
  saved = table.low_bytes_of(page + 1) else return
  start = bytes.size - low_size
  pointer = saved.load_le64_padded()
  prove layout.starts.last() is some(last) and last == start
  prove is_part_of(pointer, 0, packed, start, packed.size)
  prove is_part_of(
    pointer +% travel(layout.nulls.crosses_out, distance),
    0,
    bytes,
    start,
    bytes.size,
  )
}
