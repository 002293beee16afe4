// What a move does to a whole image. `Mover.move_chunk` is proved to meet `is_move`, and these
// proofs follow from that, for any table that can be read. They're grouped by the rule of NOTES.md
// that they're for. The rules that are left out here aren't about what a move does to an image.
part of mover

// Rule 1: Every pointer is adjusted exactly once.

// A pointer gets its old value plus the distance, once the one or two pages that it's on are moved
// from one address. If the table keeps nulls, a null stays as it is, and no other becomes one.
pub proof fn each_pointer_is_adjusted(
  table: Table,
  chosen: Pages,
  route: Route,
  before: [u8],
  after: [u8],
  offset: Size,
  from: u64,
) {
  spec size = table.geometry.pointer_size
  spec distance = if table.keeps_null and is_null(before, offset, size) {
    0
  } else {
    route.to -% from
  }

  spec page_size = table.geometry.page_size

  require before.size == table.geometry.image_size
  require is_move(table, chosen, route, 0, before, after)
  require every each in route.from { each == from }
  require table.has_pointer(offset)
  require covers(chosen.ranges, offset / page_size)
  require covers(chosen.ranges, (offset + size - 1) / page_size)

  claim offset + size <= before.size
  claim if size == 8 {
    after.load_le64(offset) == before.load_le64(offset) +% distance
  }

  claim if size == 4 {
    after.load_le32(offset) == before.load_le32(offset) +% u32.wrap(distance)
  }

  claim if table.keeps_null {
    is_null(after, offset, size) == is_null(before, offset, size)
  }

  page = offset / page_size
  start = offset % page_size
  pointer = before[offset..offset + size].load_le64_padded()
  page_is_moved(table, chosen, route, before, after, page)
  low_size = min(size, page_size - start)
  null_is_zero(pointer, before, offset, size)
  low_part_is_adjusted(
    table,
    page,
    page_in(before, page, table),
    page_in(after, page, table),
    route,
    start,
    pointer,
    from,
  )
  if low_size < size {
    prove (offset + size - 1) / page_size == page + 1
    page_is_moved(table, chosen, route, before, after, page + 1)
    high_part_is_adjusted(
      table,
      page + 1,
      page_in(before, page + 1, table),
      page_in(after, page + 1, table),
      route,
      low_size,
      pointer,
      from,
    )
  }

  // Each page has its own part of the same sum, so together they have all of it.
  prove is_part_of(pointer +% distance, 0, after, offset, offset + size)
  value_of_bytes(pointer, before, offset, size)
  value_of_bytes(pointer +% distance, after, offset, size)
}

// Rule 2: No other byte changes.

// A byte only changes if it's on a chosen page, and is part of a pointer.
pub proof fn no_other_byte_changes(
  table: Table,
  chosen: Pages,
  route: Route,
  before: [u8],
  after: [u8],
  at: Size,
) {
  require before.size == table.geometry.image_size
  require table.can_start(chosen), is_move(table, chosen, route, 0, before, after)
  require at < before.size, after[at] != before[at]
  claim covers(chosen.ranges, at / table.geometry.page_size)
  claim any offset in at - table.geometry.pointer_size + 1..=at { table.has_pointer(offset) }

  page_size = table.geometry.page_size
  page = at / page_size
  page_is_moved(table, chosen, route, before, after, page)
  changed_byte_is_in_layout(
    table,
    page,
    page_in(before, page, table),
    page_in(after, page, table),
    route,
    at % page_size,
  )
  layout = table.layout_of(page) else return
  if layout.starts.first_where(start => start <= at % page_size < start + layout.pointer_size)
      is some(start) {
    table_file.start_is_pointer(table, page, start)
    return
  }

  // The byte is the end of a pointer, which the page before has to know of.
  page_is_moved(table, chosen, route, before, after, page - 1)

  // Either it was moved too, or `Mover.new` decoded it.
  prove table.layout_of(page - 1) is not none
  previous = table.layout_of(page - 1) else return
  table_file.start_is_pointer(table, page - 1, previous.end - previous.pointer_size)
}

// Rule 3: However pages reach an address, they hold what one move gives.

// However the pages are shared out among separate moves, and in whatever order those run, the last
// image is the one that moving them together gives.
pub proof fn order_makes_no_difference(
  table: Table,
  chosen: Pages,
  route: Route,
  steps: [Pages],
  images: [List<u8>],
  together: [u8],
) {
  require is_series(table, route, steps, images)
  require every page: Size {
    times_chosen(steps, page) == Int(covers(chosen.ranges, page))
  }

  require is_move(table, chosen, route, 0, images[0], together)
  claim images[steps.size] == together

  last = images[steps.size]
  page_size = table.geometry.page_size

  prove every at in 0..together.size { last[at] == together[at] } by {
    page = at / page_size
    page_after_steps(table, route, steps, images, steps.size, page)
  }
}

// If pages can be moved together, none is refused because others were moved first.
pub proof fn order_causes_no_refusal(
  table: Table,
  chosen: Pages,
  route: Route,
  steps: [Pages],
  images: [List<u8>],
  next: Pages,
) {
  require is_series(table, route, steps, images)
  require every page: Size {
    if covers(next.ranges, page) {
      covers(chosen.ranges, page) and times_chosen(steps, page) == 0
    }
  }

  require not is_refused(table, chosen, route, 0, images[0])
  claim not is_refused(table, next, route, 0, images[steps.size])

  last = images[steps.size]
  series_keeps_size(table, route, steps, images, steps.size)
  prove every page in 0..last.size.ceil_div(table.geometry.page_size) {
    outcome(table, next, route, page, page_in(last, page, table)) is not none
  } by {
    page_after_steps(table, route, steps, images, steps.size, page)
  }
}

// A page that stands at one of the route's origins ends up as one move of the packed page leaves
// it, whatever the other pages hold. So that stays true through any series of moves.
pub proof fn any_way_there_gives_the_same(
  table: Table,
  page: Size,
  packed: [u8],
  before: [u8],
  after: [u8],
  route: Route,
  from: u64,
) {
  require stands_at(table, page, packed, before, from), route.from.has(from)
  require moved_page(table, page, before, route) == after
  claim stands_at(table, page, packed, after, route.to)
  claim if from == route.to { after == before }
  claim if moved_page(table, page, packed, Route { from: [0], to: route.to }) is some(direct) {
    direct == after
  }

  layout = table.layout_of(page) else return
  standing_is_noticed(table, page, packed, before, from)
  moves_add_up(layout, packed, before, 0, from, route.to)
}

// Whether each step moves its pages of one image, and gives the next.
pub spec fn is_series(table: Table, route: Route, steps: [Pages], images: [List<u8>]) -> Bool {
  images.size == steps.size + 1
    and every i, step in steps { is_move(table, step, route, 0, images[i], images[i + 1]) }
}

pub spec fn times_chosen(steps: [Pages], page: Int) -> Int {
  steps.count(step => covers(step.ranges, page))
}

// Rule 6: No page is moved twice.

// With a checksum, any move that's run again on its own result is refused or changes nothing.
pub proof fn running_again_changes_nothing(
  table: Table,
  page: Size,
  before: [u8],
  after: [u8],
  route: Route,
) {
  require page < table.geometry.page_count(), table.checksum_of(page) returns some(_)
  require moved_page(table, page, before, route) == after
  claim if moved_page(table, page, after, route) is some(again) { again == after }
}

// With a checksum, a move from the base refuses a page that any move has changed, unless that
// brought back the packed page.
pub proof fn moved_page_is_not_at_base(
  table: Table,
  page: Size,
  packed: [u8],
  before: [u8],
  after: [u8],
  route: Route,
) {
  require page < table.geometry.page_count(), table.checksum_of(page) returns some(_)
  require moved_page(table, page, before, route) == after, after != before
  require stands_at(table, page, packed, after, route.to), after != packed
  claim every next: Route {
    if next.from == [0] { moved_page(table, page, after, next) is none }
  }

  layout = table.layout_of(page) else return
  moves_add_up(layout, packed, after, 0, route.to, 0)
  prove layout.relocated(after, route.to, 0) == packed
  again = layout.relocated(after, 0, route.to) else return
  moves_add_up(layout, after, again, 0, route.to, 0)
  prove again != after
  prove not checksum_fits(layout, table.checksum_of(page), after, 0)
}

// Rule 7: A move never guesses.

// Whichever origin the checksum fits, the result is the same.
pub proof fn no_move_guesses(table: Table, page: Size, before: [u8], after: [u8], route: Route) {
  require moved_page(table, page, before, route) == after
  claim any from in route.from { passes_for(table, page, before, from) }
  claim table.layout_of(page) is some(layout)
    and table.checksum_of(page) returns checksum
    and every from in route.from {
      if checksum_fits(layout, checksum, before, from) {
        layout.relocated(before, from, route.to) == after
      }
    }
}

// Rule 8: A packed page is never moved from where it would hold other bytes. `Survey.group_of`
// claims the same of `check`.

// With a checksum, a page that's still as it was packed is only moved from an address where it
// would hold the same bytes. So no choice of origins can spoil it, whatever its checksum fits.
pub proof fn packed_page_is_never_spoiled(
  table: Table,
  page: Size,
  packed: [u8],
  after: [u8],
  route: Route,
) {
  require page < table.geometry.page_count(), table.checksum_of(page) returns some(_)
  require passes_for(table, page, packed, 0), moved_page(table, page, packed, route) == after
  claim any from in route.from { stands_at(table, page, packed, packed, from) }
  claim stands_at(table, page, packed, after, route.to)

  layout = table.layout_of(page) else return
  from = first_fit(layout, table.checksum_of(page), packed, route.from) else return
  prove stands_at(table, page, packed, packed, from)
  any_way_there_gives_the_same(table, page, packed, packed, after, route, from)
}

// Rules 6 to 8 could be kept by refusing every page, so this says that they aren't.

// A page that stands at an origin is only refused if a checksum collides: seen from an origin or
// from the base, the page or its result has the packed page's checksum, and isn't that page.
pub proof fn only_a_collision_refuses(
  table: Table,
  page: Size,
  packed: [u8],
  before: [u8],
  after: [u8],
  route: Route,
  from: u64,
) {
  require stands_at(table, page, packed, before, from), route.from.has(from)
  require stands_at(table, page, packed, after, route.to)
  require table.layout_of(page) is some(layout)
    and table.checksum_of(page) returns checksum
    and not could_become_other(layout, checksum, before, route.from, 0, packed)
    and (checksum is none
      or (not could_become_other(layout, checksum, before, [0], 0, packed)
        and not could_become_other(layout, checksum, after, route.from, 0, packed)
        and not could_become_other(layout, checksum, after, [0], 0, packed)))
  claim moved_page(table, page, before, route) == after

  layout = table.layout_of(page) else return
  checksum = table.checksum_of(page)
  standing_is_noticed(table, page, packed, before, from)
  same_page_same_result(layout, checksum, before, route.from, route.to, packed, after)
  if checksum is not none {
    same_page_same_result(layout, checksum, after, route.from, route.to, packed, after)
    same_page_same_result(layout, checksum, after, [0], route.to, packed, after)
  }

  first = first_fit(layout, checksum, before, route.from) else return
  moves_add_up(layout, before, packed, first, 0, first)
  standing_is_noticed(table, page, packed, before, first)
}

// Rule 9: No move changes a null. That none makes a new one is in `each_pointer_is_adjusted`.

// If the table keeps nulls, no move changes one, whichever pages it takes and wherever they stand.
// One that crosses a boundary has to have been null when it was packed.
pub proof fn no_null_changes(
  table: Table,
  chosen: Pages,
  route: Route,
  before: [u8],
  after: [u8],
  offset: Size,
) {
  spec size = table.geometry.pointer_size
  spec page_size = table.geometry.page_size

  require before.size == table.geometry.image_size
  require is_move(table, chosen, route, 0, before, after)
  require table.keeps_null, table.has_pointer(offset), is_null(before, offset, size)
  require offset % page_size + size <= page_size or table.null_crosses_into(offset / page_size + 1)

  claim is_null(after, offset, size)

  page = offset / page_size
  start = offset % page_size
  low_size = min(size, page_size - start)
  page_is_moved(table, chosen, route, before, after, page)
  if covers(chosen.ranges, page) {
    low_part_stays_null(
      table,
      page,
      page_in(before, page, table),
      page_in(after, page, table),
      route,
      start,
    )
  }

  prove is_part_of(0, 0, page_in(after, page, table), start, start + low_size)
  if low_size == size { return }
  page_is_moved(table, chosen, route, before, after, page + 1)
  if covers(chosen.ranges, page + 1) {
    high_part_stays_null(
      table,
      page + 1,
      page_in(before, page + 1, table),
      page_in(after, page + 1, table),
      route,
      low_size,
    )
  }
}

pub spec fn is_null(image: [u8], offset: Int, size: Int) -> Bool {
  0 <= offset
    and offset + size <= image.size
    and every at in offset..offset + size { image[at] == 0 }
}

// Helpers

proof fn null_is_zero(pointer: u64, image: [u8], offset: Size, size: Int) {
  require size == 4 or size == 8, is_part_of(pointer, 0, image, offset, offset + size)
  claim is_null(image, offset, size) == is_same(pointer, 0, size)

  value_of_bytes(pointer, image, offset, size)
}

proof fn same_page_same_result(
  layout: Layout,
  checksum: u32?,
  bytes: [u8],
  origins: [u64],
  to: u64,
  packed: [u8],
  after: [u8],
) {
  require layout.fits(bytes.size), layout.relocated(packed, 0, to) == after
  require not could_become_other(layout, checksum, bytes, origins, 0, packed)
  claim not could_become_other(layout, checksum, bytes, origins, to, after)

  prove every from in origins {
    if checksum_fits(layout, checksum, bytes, from) { layout.relocated(bytes, from, to) == after }
  } by {
    if checksum_fits(layout, checksum, bytes, from) {
      moves_add_up(layout, bytes, packed, from, 0, to)
    }
  }
}

proof fn page_is_moved(
  table: Table,
  chosen: Pages,
  route: Route,
  before: [u8],
  after: [u8],
  page: Int,
) {
  spec page_start = page * table.geometry.page_size

  require before.size == table.geometry.image_size
  require is_move(table, chosen, route, 0, before, after)
  require 0 <= page_start < before.size

  claim 0 <= page < table.geometry.page_count()
  claim outcome(table, chosen, route, page, page_in(before, page, table))
    == page_in(after, page, table)
}

proof fn low_part_is_adjusted(
  table: Table,
  page: Size,
  before: [u8],
  after: [u8],
  route: Route,
  start: Size,
  pointer: u64,
  from: u64,
) {
  spec size = table.geometry.pointer_size
  spec end = min(start + size, before.size)
  spec crosses = start + size > before.size
  spec stays = if crosses {
    table.null_crosses_into(page + 1)
  } else {
    table.keeps_null and is_same(pointer, 0, size)
  }

  spec moved = pointer +% travel(stays, route.to -% from)

  require table.layout_of(page) is some(layout) and any each in layout.starts { each == start }
  require moved_page(table, page, before, route) == after
  require every each in route.from { each == from }
  require is_part_of(pointer, 0, before, start, end)

  claim is_part_of(moved, 0, after, start, end)
  claim if table.keeps_null and not crosses and not stays { not is_same(moved, 0, size) }
  claim if crosses {
    table.low_bytes_of(page + 1) is some(low)
      and low.size == before.size - start
      and is_part_of(pointer, 0, low_bytes_at(low, travel(stays, from)), 0, low.size)
  }

  layout = table.layout_of(page) else return
  if not crosses { value_of_bytes(pointer, before, start, size) }
  prove layout.stays_null(before, start) == stays
}

proof fn high_part_is_adjusted(
  table: Table,
  page: Size,
  before: [u8],
  after: [u8],
  route: Route,
  low_size: Int,
  pointer: u64,
  from: u64,
) {
  spec size = table.geometry.pointer_size
  spec stays = table.null_crosses_into(page)
  spec moved = pointer +% travel(stays, route.to -% from)

  require moved_page(table, page, before, route) == after
  require every each in route.from { each == from }
  require table.low_bytes_of(page) is some(low)
    and low.size == low_size > 0
    and is_part_of(pointer, 0, low_bytes_at(low, travel(stays, from)), 0, low_size)
  require is_part_of(pointer, low_size, before, 0, size - low_size)

  claim is_part_of(moved, low_size, after, 0, size - low_size)
  claim stays == (table.keeps_null and is_same(pointer, 0, size))
  claim if table.keeps_null and not stays { not is_same(moved, 0, size) }

  layout = table.layout_of(page) else return
  crossing_is(layout, before, travel(stays, from), pointer, 0)
  crossing_is(layout, before, travel(stays, from), pointer, from -% route.to)
}

// Each page leaves its part of a null as it is, whatever address it's moved from.
proof fn low_part_stays_null(
  table: Table,
  page: Size,
  before: [u8],
  after: [u8],
  route: Route,
  start: Size,
) {
  spec size = table.geometry.pointer_size
  spec end = min(start + size, before.size)

  require moved_page(table, page, before, route) == after, table.keeps_null
  require table.layout_of(page) is some(layout) and any each in layout.starts { each == start }
  require is_part_of(0, 0, before, start, end)
  require start + size <= before.size or table.null_crosses_into(page + 1)

  claim is_part_of(0, 0, after, start, end)

  layout = table.layout_of(page) else return
  if start + size <= before.size { value_of_bytes(0, before, start, size) }
  prove layout.stays_null(before, start)
}

proof fn high_part_stays_null(
  table: Table,
  page: Size,
  before: [u8],
  after: [u8],
  route: Route,
  low_size: Int,
) {
  require moved_page(table, page, before, route) == after, table.null_crosses_into(page)
  require table.low_bytes_of(page) is some(low) and low.size == low_size > 0
  claim is_part_of(0, low_size, after, 0, table.geometry.pointer_size - low_size)

  layout = table.layout_of(page) else return
  prove layout.crossing_holds(before, 0, 0)
  prove is_part_of(0, 0, low_bytes_at(layout.low_bytes, 0)[..low_size], 0, low_size)
  prove is_part_of(0, low_size, before, 0, layout.crossing_size())
}

proof fn changed_byte_is_in_layout(
  table: Table,
  page: Int,
  before: [u8],
  after: [u8],
  route: Route,
  at: Int,
) {
  require moved_page(table, page, before, route) == after
  require 0 <= at < min(before.size, after.size), after[at] != before[at]
  claim table.layout_of(page) is some(layout)
    and (at < layout.crossing_size()
      or any start in layout.starts { start <= at < start + layout.pointer_size })
}

proof fn series_keeps_size(
  table: Table,
  route: Route,
  steps: [Pages],
  images: [List<u8>],
  done: Int,
) {
  require is_series(table, route, steps, images), 0 <= done <= steps.size
  claim images[done].size == images[0].size

  if done > 0 { series_keeps_size(table, route, steps, images, done - 1) }
}

proof fn page_after_steps(
  table: Table,
  route: Route,
  steps: [Pages],
  images: [List<u8>],
  done: Int,
  page: Int,
) {
  require is_series(table, route, steps, images), 0 <= done <= steps.size
  require 0 <= page < images[0].size.ceil_div(table.geometry.page_size)

  spec times = times_chosen(steps[..done], page)
  spec before = page_in(images[0], page, table)
  spec after = page_in(images[done], page, table)
  claim if times == 0 { after == before }
  claim if times == 1 { moved_page(table, page, before, route) == after }

  if done == 0 { return }
  series_keeps_size(table, route, steps, images, done - 1)
  page_after_steps(table, route, steps, images, done - 1, page)
  prove outcome(table, steps[done - 1], route, page, page_in(images[done - 1], page, table))
    == after
}
