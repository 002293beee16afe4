// Where a page stands. These three terms go from the truth to what the commands act on.
// - A page *stands at* an address if it holds just what moving the packed page there would give it.
//   A command can't know that, since it doesn't have the packed page.
// - It *passes for* an address if all that the table recorded of it agrees. The test is to move it
//   back, so a page passes wherever it stands, and elsewhere if its checksum fits by accident.
// - It's *accepted at* an address that it passes for, unless it also passes for the base and would
//   hold other bytes at that address. Then it's taken to be the packed page.
//
// Here an address is given as its distance from the table's base.
must not panic

import ./layout { Layout, is_part_of, low_bytes_at, moves_add_up, travel }
import ./table_file { Table, page_checksum }

// Whether all that the table records of a page agrees with its standing at a distance.
pub spec fn passes_for(table: Table, page: Int, bytes: [u8], distance: u64) -> Bool {
  table.layout_of(page) is some(layout)
    and layout.fits(bytes.size)
    and table.checksum_of(page) returns checksum
    and checksum_fits(layout, checksum, bytes, distance)
    and fits_low_bytes(table, page, layout, bytes, distance)
}

// Returns true if the page would have the checksum once it was moved back, or if there's none.
// `scratch` only saves allocating.
pub fn restores_checksum(
  layout: Layout,
  checksum: u32?,
  bytes: [u8],
  distance: u64,
  edit scratch: List<u8>,
) -> Bool {
  require layout.fits(bytes.size)
  claim result == checksum_fits(layout, checksum, bytes, distance)

  original = checksum else return true
  if not layout.fits_nulls(bytes, distance) { return false }
  if distance == 0 { return page_checksum(bytes) == original }
  scratch.clear()
  scratch.extend(bytes)
  layout.relocate(edit scratch, distance, 0)

  // A pointer that's only null once it's moved back didn't come from a null, which would have
  // stayed.
  page_checksum(scratch) == original and not layout.makes_null(bytes, distance, 0)
}

pub spec fn checksum_fits(layout: Layout, checksum: u32?, bytes: [u8], distance: u64) -> Bool {
  original = checksum else return true
  layout.relocated(bytes, distance, 0) is some(packed) and page_checksum(packed) == original
}

// The next page takes its carry from the saved low bytes of a pointer that crosses into it. Returns
// true if they give the ones that are on this page, or if no pointer crosses out of it.
pub fn fits_low_bytes(
  table: Table,
  page: Size,
  layout: Layout,
  bytes: [u8],
  distance: u64,
) -> Bool {
  require page < table.geometry.page_count(), layout.fits(bytes.size)

  low_size = layout.low_size_before(bytes.size)
  if low_size == 0 { return true }
  saved = table.low_bytes_of(page + 1) else return false
  expected = low_bytes_at(saved, travel(layout.nulls.crosses_out, distance))
  saved.size == low_size and expected[..low_size] == bytes[bytes.size - low_size..]
}

// Returns true if a page passes for the base, and would hold other bytes at a distance. Then it's
// taken to be the packed page, and doesn't count as standing there, whatever else agrees.
pub fn is_only_at_base(
  table: Table,
  page: Size,
  layout: Layout,
  checksum: u32?,
  bytes: [u8],
  distance: u64,
) -> Bool {
  require page < table.geometry.page_count(), layout.fits(bytes.size)

  distance != 0
    and checksum == page_checksum(bytes)
    and layout.fits_nulls(bytes, 0)
    and fits_low_bytes(table, page, layout, bytes, 0)
    and layout.relocated(bytes, 0, distance) != bytes
}

// Whether a page passes for an address, and if it passes for the base too, is the same at both.
pub spec fn is_accepted_at(table: Table, page: Int, bytes: [u8], distance: u64) -> Bool {
  passes_for(table, page, bytes, distance)
    and (table.checksum_of(page) returns none
      or not passes_for(table, page, bytes, 0)
      or stands_at(table, page, bytes, bytes, distance))
}

// Whether a page holds just what moving the packed one by a distance would give it. The table has
// to have been made from that packed page.
pub spec fn stands_at(table: Table, page: Int, packed: [u8], bytes: [u8], distance: u64) -> Bool {
  passes_for(table, page, packed, 0)
    and table.layout_of(page) is some(layout)
    and layout.relocated(packed, 0, distance) == bytes
}

// A page always passes the test for an address that it stands at.
pub proof fn standing_is_noticed(
  table: Table,
  page: Int,
  packed: [u8],
  bytes: [u8],
  distance: u64,
) {
  require stands_at(table, page, packed, bytes, distance)
  claim passes_for(table, page, bytes, distance)

  layout = table.layout_of(page) else return
  moves_add_up(layout, packed, bytes, 0, distance, 0)
  prove layout.relocated(bytes, distance, 0) == packed
  low_size = layout.low_size_before(bytes.size)
  if low_size == 0 { return }
  saved = table.low_bytes_of(page + 1) else return
  start = bytes.size - low_size
  pointer = saved.load_le64_padded()
  prove layout.starts.last() is some(last) and last == start
  prove is_part_of(pointer, 0, packed, start, packed.size)
  prove is_part_of(
    pointer +% travel(layout.nulls.crosses_out, distance),
    0,
    bytes,
    start,
    bytes.size,
  )
}
