// Where a page stands. It stands at an address if it holds just what moving the packed page there
// would give it, so the test is to move it back, and compare it with what the table recorded.
//
// Here an address is given as its distance from the table's base.
must not panic

import ./layout { Layout, low_bytes_at }
import ./table_file { Table, page_checksum }

// Whether all that the table records of a page agrees with its standing at a distance.
pub spec fn seems_to_stand(table: Table, page: Int, bytes: [u8], distance: u64) -> Bool {
  table.layout_of(page) is some(layout)
    and layout.fits(bytes.size)
    and table.checksum_of(page) returns checksum
    and checksum_fits(layout, checksum, bytes, distance)
    and fits_low_bytes(table, page, layout, bytes, distance)
}

// Returns true if the page would have the checksum once it was moved back, or if there's none.
// `scratch` only saves allocating.
pub fn fits_checksum(
  layout: Layout,
  checksum: u32?,
  bytes: [u8],
  distance: u64,
  edit scratch: List<u8>,
) -> Bool {
  require layout.fits(bytes.size)
  claim result == checksum_fits(layout, checksum, bytes, distance)

  original = checksum else return true
  if distance == 0 { return page_checksum(bytes) == original }
  scratch.clear()
  scratch.extend(bytes)
  layout.relocate(edit scratch, distance, 0)
  page_checksum(scratch) == original
}

pub spec fn checksum_fits(layout: Layout, checksum: u32?, bytes: [u8], distance: u64) -> Bool {
  original = checksum else return true
  layout.relocated(bytes, distance, 0) is some(packed) and page_checksum(packed) == original
}

// The next page takes its carry from the saved low bytes of a pointer that crosses into it. Returns
// true if they give the ones that are on this page, or if no pointer crosses out of it.
pub fn fits_low_bytes(
  table: Table,
  page: Size,
  layout: Layout,
  bytes: [u8],
  distance: u64,
) -> Bool {
  require page < table.geometry.page_count(), layout.fits(bytes.size)

  low_size = layout.low_size_before(bytes.size)
  if low_size == 0 { return true }
  saved = table.low_bytes_of(page + 1) else return false
  saved.size == low_size
    and low_bytes_at(saved, distance)[..low_size] == bytes[bytes.size - low_size..]
}
