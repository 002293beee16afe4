// Moves an image's pages to a new address, each on its own.
must not panic

part mover_rules

import ./layout {
  Layout, crossing_is, is_adjusted, is_part_of, is_same, low_bytes_at, moves_add_up, travel,
  value_of_bytes,
}
import ./pages { Pages, covers }
import ./standing {
  checksum_fits, restores_checksum, fits_low_bytes, is_only_at_base, passes_for,
  standing_is_noticed, stands_at,
}
import ./table_file { Table, page_checksum }

// Where the chosen pages may stand now, and where they're going, as distances from the table's
// base.
pub data Route { from: List<u64>, to: u64 }

pub type Mover {
  pub readonly table: Table,
  pub readonly chosen: Pages,
  pub readonly route: Route,
  // These are for the page that's being moved, and are only kept to save allocating.
  layout: Layout,
  unmoved: List<u8> = [],
  scratch: List<u8> = [],
}
  claim @layout.pointer_size == @table.geometry.pointer_size

pub data PageChanged { page: Size }

PageChanged is Shown {
  fn text(self) -> LogLine {
    "page {@page} has been moved already, or isn't from the image that the table was made for"
  }
}

pub data PageElsewhere { page: Size }

PageElsewhere is Shown {
  fn text(self) -> LogLine {
    "page {@page} doesn't stand at an address that it may be moved from, so try reloc check"
  }
}

pub data Ambiguous { page: Size }

Ambiguous is Shown {
  fn text(self) -> LogLine {
    "the checksum of page {@page} fits two addresses that give different results"
  }
}

pub data ChecksumKept { page: Size }

ChecksumKept is Shown {
  fn text(self) -> LogLine {
    "page {@page} would keep its checksum, so use another address, or pack with --no-checksums"
  }
}

pub data WouldBeNull { page: Size }

WouldBeNull is Shown {
  fn text(self) -> LogLine {
    "a pointer on page {@page} would become null, so use another address, or pack without --keep-null"
  }
}

pub fn Mover.new(table: Table, take route: Route, take chosen: Pages) -> Mover {
  claim succeeds == table.can_start(old chosen)
  claim if succeeds {
    identical(result.table, table) and result.route == old route and result.chosen == old chosen
  }

  table.check_start(chosen)
  Mover { table, chosen, route, layout: Layout(table.geometry.pointer_size) }
}

// Adjusts the chosen pages among some whole ones, which begin at an offset in the image.
pub fn Mover.move_chunk(edit self, offset: Size, edit chunk: [u8]) {
  require @table.geometry.is_page_edge(offset), @table.geometry.is_page_edge(offset + chunk.size)
  claim identical(@table, old @table), @chosen == old @chosen, @route == old @route
  claim if succeeds { is_move(@table, @chosen, @route, offset, old chunk, chunk) }
  claim if fails { is_refused(@table, @chosen, @route, offset, old chunk) }

  page_size = @table.geometry.page_size
  first_page = offset / page_size
  for i in 0..chunk.size.ceil_div(page_size) {
    invariant every j in 0..i {
      outcome(@table, @chosen, @route, first_page + j, page_in(old chunk, j, @table))
        == page_in(chunk, j, @table)
    }

    invariant every at in i * page_size..chunk.size { chunk[at] == (old chunk)[at] }

    prove page_in(chunk, i, @table) == page_in(old chunk, i, @table)
    if @chosen.has(first_page + i) {
      @move_page(first_page + i, edit chunk[i * page_size..min((i + 1) * page_size, chunk.size)])
    }
  }
}

// Whether each chosen page has been moved once, and the others left alone, among some pages that
// begin at an offset in the image.
pub spec fn is_move(
  table: Table,
  chosen: Pages,
  route: Route,
  offset: Int,
  before: [u8],
  after: [u8],
) -> Bool {
  first_page = offset / table.geometry.page_size
  after.size == before.size and every i in 0..before.size.ceil_div(table.geometry.page_size) {
    outcome(table, chosen, route, first_page + i, page_in(before, i, table))
      == page_in(after, i, table)
  }
}

// Whether one of the chosen pages among them can't be moved.
pub spec fn is_refused(
  table: Table,
  chosen: Pages,
  route: Route,
  offset: Int,
  before: [u8],
) -> Bool {
  first_page = offset / table.geometry.page_size
  any i in 0..before.size.ceil_div(table.geometry.page_size) {
    outcome(table, chosen, route, first_page + i, page_in(before, i, table)) is none
  }
}

// The bytes of a page, counted from the start of some whole pages.
pub spec fn page_in(bytes: [u8], number: Int, table: Table) -> [u8] {
  start = number * table.geometry.page_size
  if 0 <= start <= bytes.size {
    bytes[start..min(start + table.geometry.page_size, bytes.size)]
  } else {
    []
  }
}

// What a move makes of a page, whether it's chosen or not. It's none if the page is refused.
pub spec fn outcome(table: Table, chosen: Pages, route: Route, page: Int, before: [u8]) -> [u8]? {
  if covers(chosen.ranges, page) { moved_page(table, page, before, route) } else { before }
}

// What a page becomes when it's moved, or none if it's refused. That depends on no other page's
// bytes, and on no earlier move.
pub spec fn moved_page(table: Table, page: Int, before: [u8], route: Route) -> [u8]? {
  opaque

  layout = try table.layout_of(page)
  if not layout.fits(before.size) { return none }
  checksum = table.checksum_of(page) catch _ { return none }
  from = try first_fit(layout, checksum, before, route.from)
  after = try layout.relocated(before, from, route.to)
  if not fits_low_bytes(table, page, layout, before, from) { return none }
  if is_only_at_base(table, page, layout, checksum, before, from) { return none }
  if could_become_other(layout, checksum, before, route.from, route.to, after) { return none }
  if checksum is not none and after != before {
    if could_become_other(layout, checksum, after, route.from, route.to, after) { return none }
    if could_become_other(layout, checksum, after, [0], route.to, after) { return none }
  }

  after
}

spec fn first_fit(layout: Layout, checksum: u32?, bytes: [u8], origins: [u64]) -> u64? {
  origins.first_where(from => checksum_fits(layout, checksum, bytes, from))
}

// Whether a page's checksum fits one of some distances, from which it wouldn't become `expected`.
pub spec fn could_become_other(
  layout: Layout,
  checksum: u32?,
  bytes: [u8],
  origins: [u64],
  to: u64,
  expected: List<u8>?,
) -> Bool {
  any from in origins {
    checksum_fits(layout, checksum, bytes, from) and layout.relocated(bytes, from, to) != expected
  }
}

// Adjusts the bytes of one page. If it fails, they're as they were.
fn Mover.move_page(edit self, page: Size, edit bytes: [u8]) {
  require page < @table.geometry.page_count()
  require bytes.size == @table.geometry.page_length(page)
  claim identical(@table, old @table), @chosen == old @chosen, @route == old @route
  claim succeeds == (moved_page(@table, page, old bytes, @route) is not none)
  claim if succeeds { moved_page(@table, page, old bytes, @route) == bytes }
  claim if fails { bytes == old bytes }

  checksum = @table.checksum_of(page)
  @table.decode_page(page, edit @layout)
  found = find_origin(page, @layout, checksum, bytes, @route, edit @scratch)
  if found is not some(from)
      or not fits_low_bytes(@table, page, @layout, bytes, from)
      or not @layout.fits_nulls(bytes, from)
      or is_only_at_base(@table, page, @layout, checksum, bytes, from) {
    if @route.from == [0] { fail PageChanged { page } }
    fail PageElsewhere { page }
  }

  if @layout.makes_null(bytes, from, @route.to) { fail WouldBeNull { page } }
  if checksum is none { return @layout.relocate(edit bytes, from, @route.to) }
  @unmoved.clear()
  @unmoved.extend(bytes)
  @layout.relocate(edit bytes, from, @route.to)
  if bytes == @unmoved { return }

  // No 32-bit checksum can change for every distance. A page that still seemed to stand where this
  // move takes pages from, or at the base, could be moved again.
  if looks_unmoved(@layout, checksum, bytes, @route.from, @route.to, edit @scratch)
      or (not @route.from.has(0)
        and looks_unmoved(@layout, checksum, bytes, [0], @route.to, edit @scratch)) {
    bytes.copy_from(@unmoved)
    fail ChecksumKept { page }
  }
}

// Returns the first of the route's origins that the page's checksum fits. Fails if it fits another
// that would give a different result.
fn find_origin(
  page: Size,
  layout: Layout,
  checksum: u32?,
  bytes: [u8],
  route: Route,
  edit scratch: List<u8>,
) -> u64? {
  require layout.fits(bytes.size)

  spec first_found = first_fit(layout, checksum, bytes, route.from)
  claim if succeeds { result == first_found }
  claim fails
    == (first_found is some(first)
      and could_become_other(
        layout,
        checksum,
        bytes,
        route.from,
        route.to,
        layout.relocated(bytes, first, route.to),
      ))

  var found: u64? = none
  for i, from in route.from {
    invariant found == first_fit(layout, checksum, bytes, route.from[..i])
    invariant if found is some(first) {
      not could_become_other(
        layout,
        checksum,
        bytes,
        route.from[..i],
        route.to,
        layout.relocated(bytes, first, route.to),
      )
    }

    if found == from or not restores_checksum(layout, checksum, bytes, from, edit scratch) {
      continue
    }

    if found is not some(first) {
      found = from
    } else if layout.relocated(bytes, from, route.to) != layout.relocated(bytes, first, route.to) {
      fail Ambiguous { page }
    }
  }

  found
}

// Returns true if a page that has reached `to` would be changed by a move from one of the origins.
fn looks_unmoved(
  layout: Layout,
  checksum: u32?,
  bytes: [u8],
  origins: [u64],
  to: u64,
  edit scratch: List<u8>,
) -> Bool {
  require layout.fits(bytes.size), checksum is not none
  claim result == could_become_other(layout, checksum, bytes, origins, to, bytes)

  for from in origins {
    if from != to
        and restores_checksum(layout, checksum, bytes, from, edit scratch)
        and layout.relocated(bytes, from, to) != bytes {
      return true
    }
  }

  false
}
