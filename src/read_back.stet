// Checks a new table against what it was made from. The planner, the search for patterns and the
// code that writes a table aren't proved, so each table is read back before it's saved.
import ./layout { Layout }
import ./pointers { Pointers }
import ./table_file { Table }

// The last bytes of a whole page. They include the low bytes of any pointer that crosses out of it.
pub type PageEnd = [u8; 8]

pub fn end_of(page: [u8]) -> PageEnd {
  require page.size >= 8

  page.load_le64(page.size - 8).le_bytes()
}

// Counts the zeros that a page begins with, as far as a pointer that crosses into it could reach.
pub fn leading_zeros_of(page: [u8]) -> u8 { u8(page.load_le64_padded().trailing_zeros() / 8) }

// Whether the table has this base, exactly these pointers, and the image's own low bytes for each
// one that crosses a boundary.
pub spec fn describes(table: Table, listed: Pointers, base: u64, page_ends: [PageEnd]) -> Bool {
  table.geometry == listed.geometry
    and table.base == base
    and every offset: Size { table.has_pointer(offset) == listed.offsets.has(offset) }
    and every page in 1..table.geometry.page_count() { has_low_bytes(table, page, page_ends) }
}

spec fn has_low_bytes(table: Table, page: Size, page_ends: [PageEnd]) -> Bool {
  table.low_bytes_of(page) is some(low)
    and page_ends.get(page - 1) is some(end)
    and end.ends_with(low)
}

// Whether the table keeps nulls just if it was asked to, and then marks just the crossing pointers
// that are null.
pub spec fn marks_nulls(table: Table, keeps_null: Bool, leading_zeros: [u8]) -> Bool {
  table.keeps_null == keeps_null and every page in 0..table.geometry.page_count() {
    if keeps_null { has_right_mark(table, page, leading_zeros) }
  }
}

fn has_right_mark(table: Table, page: Size, leading_zeros: [u8]) -> Bool {
  low = table.low_bytes_of(page) else return false
  zeros = leading_zeros.get(page) else return false
  is_null = not low.is_empty()
    and low.all(byte => byte == 0)
    and low.size + zeros >= table.geometry.pointer_size
  table.null_crosses_into(page) == is_null
}

pub fn matches(
  bytes: [u8],
  listed: Pointers,
  base: u64,
  page_ends: [PageEnd],
  keeps_null: Bool = false,
  leading_zeros: [u8] = [],
) -> Bool {
  claim if result { describes(table_file.read(bytes), listed, base, page_ends) }
  claim if result {
    marks_nulls(table_file.read(bytes), keeps_null, leading_zeros)
  }

  table = table_file.read(bytes) catch _ { return false }
  if table.geometry != listed.geometry or table.base != base { return false }
  if table.keeps_null != keeps_null { return false }

  var layout = Layout(table.geometry.pointer_size), seen = 0
  for page in 0..table.geometry.page_count() {
    invariant 0 <= seen <= listed.offsets.size
    invariant every earlier in 1..page { has_low_bytes(table, earlier, page_ends) }
    invariant every earlier in 0..page {
      if keeps_null { has_right_mark(table, earlier, leading_zeros) }
    }

    invariant every i in 0..seen { table.has_pointer(listed.offsets[i]) }
    invariant every offset: Size {
      if offset / table.geometry.page_size < page and table.has_pointer(offset) {
        listed.offsets.has(offset)
      }
    }

    table.decode_page(page, edit layout) catch _ { return false }
    if page > 0 and not page_ends[page - 1].ends_with(layout.low_bytes) { return false }
    if keeps_null and not has_right_mark(table, page, leading_zeros) { return false }
    if layout.starts.size > listed.offsets.size - seen { return false }
    page_start = page * table.geometry.page_size
    for i, start in layout.starts {
      if listed.offsets[seen + i] != page_start + start { return false }
    }

    prove every i, start in layout.starts { listed.offsets[seen + i] == page_start + start }
    prove every start in layout.starts { table.has_pointer(page_start + start) } by {
      table_file.start_is_pointer(table, page, start)
    }

    seen += layout.starts.size
  }

  seen == listed.offsets.size
}
