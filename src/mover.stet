// Moves an image's pages to a new address, each on its own.
must not panic

part mover_rules

import ./layout { Layout, is_adjusted, is_part_of }
import ./pages { Pages, covers }
import ./table_file { Table, page_checksum }

pub type Mover {
  pub readonly table: Table,
  pub readonly chosen: Pages,
  pub readonly distance: u64,
  // These are for the page that's being moved, and are only kept to save allocating.
  layout: Layout,
  unmoved: List<u8> = [],
}
  claim @layout.pointer_size == @table.geometry.pointer_size

pub data PageChanged { page: Size }

PageChanged is Shown {
  fn text(self) -> LogLine {
    "page {@page} has been moved already, or isn't from the image that the table was made for"
  }
}

pub data ChecksumKept { page: Size }

ChecksumKept is Shown {
  fn text(self) -> LogLine {
    "page {@page} would keep its checksum, so use another address, or pack with --no-checksums"
  }
}

pub fn Mover.new(table: Table, address: u64, take chosen: Pages) -> Mover {
  claim succeeds == can_start(table, old chosen)
  claim if succeeds {
    identical(result.table, table) and result.chosen == old chosen
  }

  claim if succeeds { table.base +% result.distance == address }

  // Decoding a page checks it against the next. This checks the first of each range against the
  // page before, which isn't going to be moved.
  var layout = Layout(table.geometry.pointer_size)
  for range in chosen.ranges {
    if 0 < range.first < table.geometry.page_count() {
      table.decode_page(range.first - 1, edit layout)
    }
  }

  Mover { table, chosen, distance: address -% table.base, layout }
}

// Whether the page before each range of chosen pages can be decoded.
pub spec fn can_start(table: Table, chosen: Pages) -> Bool {
  every range in chosen.ranges {
    if 0 < range.first < table.geometry.page_count() {
      table.layout_of(range.first - 1) is not none
    }
  }
}

// Adjusts the chosen pages among some whole ones, which begin at an offset in the image.
pub fn Mover.move_chunk(edit self, offset: Size, edit chunk: [u8]) {
  require @table.geometry.is_page_edge(offset), @table.geometry.is_page_edge(offset + chunk.size)
  claim identical(@table, old @table), @chosen == old @chosen, @distance == old @distance
  claim if succeeds {
    is_move(@table, @chosen, @distance, offset, old chunk, chunk)
  }

  claim if fails { is_refused(@table, @chosen, @distance, offset, old chunk) }

  page_size = @table.geometry.page_size
  first_page = offset / page_size
  for i in 0..chunk.size.ceil_div(page_size) {
    invariant identical(@table, old @table), @chosen == old @chosen, @distance == old @distance
    invariant every j in 0..i {
      outcome(@table, @chosen, @distance, first_page + j, page_in(old chunk, j, @table))
        == page_in(chunk, j, @table)
    }

    invariant every at in i * page_size..chunk.size { chunk[at] == (old chunk)[at] }

    spec before = chunk
    prove page_in(chunk, i, @table) == page_in(old chunk, i, @table)
    if @chosen.has(first_page + i) {
      @move_page(first_page + i, edit chunk[i * page_size..min((i + 1) * page_size, chunk.size)])
    }

    prove every j in 0..i { page_in(chunk, j, @table) == page_in(before, j, @table) }
  }
}

// Whether each chosen page has been moved once, and the others left alone, among some pages that
// begin at an offset in the image.
pub spec fn is_move(
  table: Table,
  chosen: Pages,
  distance: u64,
  offset: Int,
  before: [u8],
  after: [u8],
) -> Bool {
  first_page = offset / table.geometry.page_size
  after.size == before.size and every i in 0..before.size.ceil_div(table.geometry.page_size) {
    outcome(table, chosen, distance, first_page + i, page_in(before, i, table))
      == page_in(after, i, table)
  }
}

// Whether one of the chosen pages among them can't be moved.
pub spec fn is_refused(
  table: Table,
  chosen: Pages,
  distance: u64,
  offset: Int,
  before: [u8],
) -> Bool {
  first_page = offset / table.geometry.page_size
  any i in 0..before.size.ceil_div(table.geometry.page_size) {
    outcome(table, chosen, distance, first_page + i, page_in(before, i, table)) is none
  }
}

// The bytes of a page, counted from the start of some whole pages.
pub spec fn page_in(bytes: [u8], number: Int, table: Table) -> [u8] {
  start = number * table.geometry.page_size
  if 0 <= start <= bytes.size {
    bytes[start..min(start + table.geometry.page_size, bytes.size)]
  } else {
    []
  }
}

// What a move makes of a page, whether it's chosen or not. It's none if the page is refused.
pub spec fn outcome(table: Table, chosen: Pages, distance: u64, page: Int, before: [u8]) -> [u8]? {
  if covers(chosen.ranges, page) { moved_page(table, page, before, distance) } else { before }
}

// What a page becomes when it's moved, or none if it's refused. That depends on no other page's
// bytes, and on no earlier move.
pub spec fn moved_page(table: Table, page: Int, before: [u8], distance: u64) -> [u8]? {
  opaque

  layout = try table.layout_of(page)
  after = try layout.relocated(before, 0, distance)
  if layout.end > before.size {
    if table.low_bytes_of(page + 1) != before[layout.end - layout.pointer_size..] { return none }
  }

  if table.checksum_of(page) returns some(checksum) {
    if page_checksum(before) != checksum { return none }
    if page_checksum(after) == checksum and after != before { return none }
  }

  after
}

// Adjusts the bytes of one page. If it fails, they're as they were.
fn Mover.move_page(edit self, page: Size, edit bytes: [u8]) {
  require page < @table.geometry.page_count()
  require bytes.size == @table.geometry.page_length(page)
  claim identical(@table, old @table), @chosen == old @chosen, @distance == old @distance
  claim succeeds == (moved_page(@table, page, old bytes, @distance) is not none)
  claim if succeeds { moved_page(@table, page, old bytes, @distance) == bytes }
  claim if fails { bytes == old bytes }

  checksum = @table.checksum_of(page)
  if checksum is some(original) and page_checksum(bytes) != original { fail PageChanged { page } }
  @table.decode_page(page, edit @layout)

  // The next page takes its carry from the saved low bytes, so they have to be the ones here.
  if @layout.end > bytes.size
      and @table.low_bytes_of(page + 1) != bytes[@layout.end - @layout.pointer_size..] {
    fail PageChanged { page }
  }

  original = checksum else return @layout.relocate(edit bytes, 0, @distance)
  @unmoved.clear()
  @unmoved.extend(bytes)
  @layout.relocate(edit bytes, 0, @distance)

  // No 32-bit checksum can change for every distance. A page that kept its own would look unmoved,
  // and could be moved again.
  if page_checksum(bytes) == original and bytes != @unmoved {
    bytes.copy_from(@unmoved)
    fail ChecksumKept { page }
  }
}
