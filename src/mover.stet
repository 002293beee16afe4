// Moves an image's pages to a new address, each on its own.
must not panic

part mover_rules

import ./layout {
  Layout, crossing_is, is_adjusted, is_part_of, is_same, low_bytes_at, moves_add_up, travel,
  value_of_bytes,
}
import ./pages { Pages, covers }
import ./standing {
  Judge, checksum_fits, is_accepted_at, passes_for, standing_is_noticed, stands_at,
}
import ./table_file { Table, page_checksum }

// Where the chosen pages may stand now, and where they're going, as distances from the table's
// base.
pub data Route { from: List<u64>, to: u64 }

pub type Mover {
  pub readonly table: Table,
  pub readonly chosen: Pages,
  pub readonly route: Route,
  judge: Judge,
  unmoved: List<u8> = [],  // This is only kept to save allocating.
}
  claim identical(@judge.table, @table)

pub data PageChanged { page: Size }

PageChanged is Shown {
  fn text(self) -> LogLine {
    "page {@page} has been moved already, or isn't from the image that the table was made for"
  }
}

pub data PageElsewhere { page: Size }

PageElsewhere is Shown {
  fn text(self) -> LogLine {
    "page {@page} doesn't stand at an address that it may be moved from, so try reloc check"
  }
}

pub data Ambiguous { page: Size }

Ambiguous is Shown {
  fn text(self) -> LogLine {
    "the checksum of page {@page} fits two addresses that give different results"
  }
}

pub data ChecksumKept { page: Size }

ChecksumKept is Shown {
  fn text(self) -> LogLine {
    "page {@page} would keep its checksum, so use another address, or pack with --no-checksums"
  }
}

pub data WouldBeNull { page: Size }

WouldBeNull is Shown {
  fn text(self) -> LogLine {
    "a pointer on page {@page} would become null, so use another address, or pack without --keep-null"
  }
}

pub fn Mover.new(table: Table, take route: Route, take chosen: Pages) -> Mover {
  claim succeeds == table.can_start(old chosen)
  claim if succeeds {
    identical(result.table, table) and result.route == old route and result.chosen == old chosen
  }

  table.check_start(chosen)
  Mover { table, chosen, route, judge: Judge(table) }
}

// Adjusts the chosen pages among some whole ones, which begin at an offset in the image.
pub fn Mover.move_chunk(edit self, offset: Size, edit chunk: [u8]) {
  require @table.geometry.is_page_edge(offset), @table.geometry.is_page_edge(offset + chunk.size)
  claim identical(@table, old @table), @chosen == old @chosen, @route == old @route
  claim if succeeds { is_move(@table, @chosen, @route, offset, old chunk, chunk) }
  claim if fails { is_refused(@table, @chosen, @route, offset, old chunk) }

  page_size = @table.geometry.page_size
  first_page = offset / page_size
  for i in 0..chunk.size.ceil_div(page_size) {
    invariant every j in 0..i {
      outcome(@table, @chosen, @route, first_page + j, page_in(old chunk, j, @table))
        == page_in(chunk, j, @table)
    }

    invariant every at in i * page_size..chunk.size { chunk[at] == (old chunk)[at] }

    prove page_in(chunk, i, @table) == page_in(old chunk, i, @table)
    if @chosen.has(first_page + i) {
      @move_page(first_page + i, edit chunk[i * page_size..min((i + 1) * page_size, chunk.size)])
    }
  }
}

// Whether each chosen page has been moved once, and the others left alone, among some pages that
// begin at an offset in the image.
pub spec fn is_move(
  table: Table,
  chosen: Pages,
  route: Route,
  offset: Int,
  before: [u8],
  after: [u8],
) -> Bool {
  first_page = offset / table.geometry.page_size
  after.size == before.size and every i in 0..before.size.ceil_div(table.geometry.page_size) {
    outcome(table, chosen, route, first_page + i, page_in(before, i, table))
      == page_in(after, i, table)
  }
}

// Whether one of the chosen pages among them can't be moved.
pub spec fn is_refused(
  table: Table,
  chosen: Pages,
  route: Route,
  offset: Int,
  before: [u8],
) -> Bool {
  first_page = offset / table.geometry.page_size
  any i in 0..before.size.ceil_div(table.geometry.page_size) {
    outcome(table, chosen, route, first_page + i, page_in(before, i, table)) is none
  }
}

// The bytes of a page, counted from the start of some whole pages.
pub spec fn page_in(bytes: [u8], number: Int, table: Table) -> [u8] {
  start = number * table.geometry.page_size
  if 0 <= start <= bytes.size {
    bytes[start..min(start + table.geometry.page_size, bytes.size)]
  } else {
    []
  }
}

// What a move makes of a page, whether it's chosen or not. It's none if the page is refused.
pub spec fn outcome(table: Table, chosen: Pages, route: Route, page: Int, before: [u8]) -> [u8]? {
  if covers(chosen.ranges, page) { moved_page(table, page, before, route) } else { before }
}

// What a page becomes when it's moved, or none if it's refused. That depends on no other page's
// bytes, and on no earlier move.
pub spec fn moved_page(table: Table, page: Int, before: [u8], route: Route) -> [u8]? {
  opaque

  layout = try table.layout_of(page)
  if not layout.fits(before.size) { return none }
  checksum = table.checksum_of(page) catch _ { return none }
  from = try first_fit(layout, checksum, before, route.from)
  after = try layout.relocated(before, from, route.to)
  if not is_accepted_at(table, page, before, from) { return none }
  if could_become_other(layout, checksum, before, route.from, route.to, after) { return none }
  if checksum is not none and after != before {
    if could_become_other(layout, checksum, after, route.from, route.to, after) { return none }
    if could_become_other(layout, checksum, after, [0], route.to, after) { return none }
  }

  after
}

spec fn first_fit(layout: Layout, checksum: u32?, bytes: [u8], origins: [u64]) -> u64? {
  origins.first_where(from => checksum_fits(layout, checksum, bytes, from))
}

// Whether a page's checksum fits one of some distances, from which it wouldn't become `expected`.
pub spec fn could_become_other(
  layout: Layout,
  checksum: u32?,
  bytes: [u8],
  origins: [u64],
  to: u64,
  expected: List<u8>?,
) -> Bool {
  any from in origins {
    checksum_fits(layout, checksum, bytes, from) and layout.relocated(bytes, from, to) != expected
  }
}

// Adjusts the bytes of one page. If it fails, they're as they were. The steps below are inline,
// since with small pages the calls would show in the time.
fn Mover.move_page(edit self, page: Size, edit bytes: [u8]) {
  require page < @table.geometry.page_count()
  require bytes.size == @table.geometry.page_length(page)
  claim identical(@table, old @table), @chosen == old @chosen, @route == old @route
  claim succeeds == (moved_page(@table, page, old bytes, @route) is not none)
  claim if succeeds { moved_page(@table, page, old bytes, @route) == bytes }
  claim if fails { bytes == old bytes }

  @judge.turn_to(page)
  from = find_origin(edit @judge, bytes, @route)
  if @judge.layout.makes_null(bytes, from, @route.to) { fail WouldBeNull { page } }
  if @judge.checksum is none { return @judge.layout.relocate(edit bytes, from, @route.to) }

  @unmoved.clear()
  @unmoved.extend(bytes)
  @judge.layout.relocate(edit bytes, from, @route.to)
  if bytes != @unmoved and could_move_again(edit @judge, bytes, @route) {
    bytes.copy_from(@unmoved)
    fail ChecksumKept { page }
  }
}

// Returns the origin that the page is moved from, or fails with the reason that there's none.
inline fn find_origin(edit judge: Judge, bytes: [u8], route: Route) -> u64 {
  proved require judge.is_ready_for(bytes)

  if sole_fit(edit judge, bytes, route) is some(from)
      and judge.accepts(bytes, from, has_seen_fit: true) {
    return from
  }

  // Someone who named no address but the base has most likely run the move before.
  if route.from == [0] { fail PageChanged { page: judge.page } }
  fail PageElsewhere { page: judge.page }
}

// Returns the first of the route's origins that the page's checksum fits. Fails if it fits another
// that would give a different result.
inline fn sole_fit(edit judge: Judge, bytes: [u8], route: Route) -> u64? {
  spec layout = (old judge).layout
  spec checksum = (old judge).checksum
  proved require judge.layout.fits(bytes.size)

  spec first_found = first_fit(layout, checksum, bytes, route.from)
  claim if succeeds { result == first_found }
  claim fails
    == (first_found is some(first)
      and could_become_other(
        layout,
        checksum,
        bytes,
        route.from,
        route.to,
        layout.relocated(bytes, first, route.to),
      ))

  var found: u64? = none
  for i, from in route.from {
    invariant found == first_fit(layout, checksum, bytes, route.from[..i])
    invariant if found is some(first) {
      not could_become_other(
        layout,
        checksum,
        bytes,
        route.from[..i],
        route.to,
        layout.relocated(bytes, first, route.to),
      )
    }

    if found == from or not judge.restores_checksum(bytes, from) { continue }
    if found is not some(first) {
      found = from
    } else if judge.layout.relocated(bytes, from, route.to)
        != judge.layout.relocated(bytes, first, route.to) {
      fail Ambiguous { page: judge.page }
    }
  }

  found
}

// No 32-bit checksum can change for every distance. Returns true if that of a page which has been
// moved still fits one of the route's origins, or the base, so that another move would change it.
inline fn could_move_again(edit judge: Judge, bytes: [u8], route: Route) -> Bool {
  proved require judge.layout.fits(bytes.size), judge.checksum is not none
  claim result
    == (could_become_other(judge.layout, judge.checksum, bytes, route.from, route.to, bytes)
      or could_become_other(judge.layout, judge.checksum, bytes, [0], route.to, bytes))

  looks_unmoved(edit judge, bytes, route.from, route.to)
    or (not route.from.has(0) and looks_unmoved(edit judge, bytes, [0], route.to))
}

// Returns true if a page that has reached `to` would be changed by a move from one of the origins.
inline fn looks_unmoved(edit judge: Judge, bytes: [u8], origins: [u64], to: u64) -> Bool {
  proved require judge.layout.fits(bytes.size), judge.checksum is not none
  claim result == could_become_other(judge.layout, judge.checksum, bytes, origins, to, bytes)

  for from in origins {
    if from != to
        and judge.restores_checksum(bytes, from)
        and judge.layout.relocated(bytes, from, to) != bytes {
      return true
    }
  }

  false
}
