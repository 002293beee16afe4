// Checks a new table against what it was made from. The planner, the search for patterns and the
// code that writes a table aren't proved, so each table is read back before it's saved.
import ./layout { Layout }
import ./pointers { Pointers }
import ./table_file { Table }

// What a new table has to agree with.
pub data Source {
  listed: read Pointers,
  base: u64,
  keeps_null: Bool,
  edges: [Edges],  // For each page.
}

// As much of a page's two ends as it takes to check a pointer that crosses one, which has at most
// seven of its bytes on either side.
pub data Edges { leading_zeros: u8, last_bytes: [u8; 7] }

pub fn edges_of(page: [u8]) -> Edges {
  var last_bytes: [u8; 7] = [0; 7]

  // Only the last page can be shorter, and no pointer crosses out of that.
  if page.size >= 7 {
    for i in 0..7 { last_bytes[i] = page[page.size - 7 + i] }  // `copy_from` is slower for so few.
  }

  Edges { leading_zeros: u8(page.load_le64_padded().trailing_zeros() / 8), last_bytes }
}

// Whether the table has this base, exactly these pointers, and the image's own low bytes for each
// one that crosses a boundary.
pub spec fn describes(table: Table, listed: Pointers, base: u64, edges: [Edges]) -> Bool {
  table.geometry == listed.geometry
    and table.base == base
    and every offset: Size { table.has_pointer(offset) == listed.offsets.has(offset) }
    and every page in 1..table.geometry.page_count() { has_low_bytes(table, page, edges) }
}

spec fn has_low_bytes(table: Table, page: Size, edges: [Edges]) -> Bool {
  table.low_bytes_of(page) is some(low)
    and edges.get(page - 1) is some(before)
    and before.last_bytes.ends_with(low)
}

// Whether the table keeps nulls just if it was asked to, and then marks just the crossing pointers
// that are null.
pub spec fn marks_nulls(table: Table, keeps_null: Bool, edges: [Edges]) -> Bool {
  table.keeps_null == keeps_null and every page in 0..table.geometry.page_count() {
    if keeps_null { has_right_mark(table, page, edges) }
  }
}

// This judges for itself whether the pointer is null, so that it shares no mistake with the packer.
fn has_right_mark(table: Table, page: Size, edges: [Edges]) -> Bool {
  low = table.low_bytes_of(page) else return false
  zeros = edges.get(page)?.leading_zeros else return false
  is_null = not low.is_empty()
    and low.all(byte => byte == 0)
    and low.size + zeros >= table.geometry.pointer_size
  table.null_crosses_into(page) == is_null
}

pub fn matches(bytes: [u8], source: Source) -> Bool {
  claim if result {
    describes(table_file.read(bytes), source.listed, source.base, source.edges)
  }

  claim if result {
    marks_nulls(table_file.read(bytes), source.keeps_null, source.edges)
  }

  Source { listed, base, keeps_null, edges } = source
  table = table_file.read(bytes) catch _ { return false }
  if table.geometry != listed.geometry or table.base != base { return false }
  if table.keeps_null != keeps_null { return false }

  var layout = Layout(table.geometry.pointer_size), seen = 0
  for page in 0..table.geometry.page_count() {
    invariant 0 <= seen <= listed.offsets.size
    invariant every earlier in 1..page { has_low_bytes(table, earlier, edges) }
    invariant every earlier in 0..page {
      if keeps_null { has_right_mark(table, earlier, edges) }
    }

    invariant every i in 0..seen { table.has_pointer(listed.offsets[i]) }
    invariant every offset: Size {
      if offset / table.geometry.page_size < page and table.has_pointer(offset) {
        listed.offsets.has(offset)
      }
    }

    table.decode_page(page, edit layout) catch _ { return false }
    if page > 0 and not edges[page - 1].last_bytes.ends_with(layout.low_bytes) { return false }
    if keeps_null and not has_right_mark(table, page, edges) { return false }
    if layout.starts.size > listed.offsets.size - seen { return false }
    page_start = page * table.geometry.page_size
    for i, start in layout.starts {
      if listed.offsets[seen + i] != page_start + start { return false }
    }

    prove every i, start in layout.starts { listed.offsets[seen + i] == page_start + start }
    prove every start in layout.starts { table.has_pointer(page_start + start) } by {
      table_file.start_is_pointer(table, page, start)
    }

    seen += layout.starts.size
  }

  seen == listed.offsets.size
}
