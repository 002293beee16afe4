// Checks a new table against what it was made from. The planner, the search for patterns and the
// code that writes a table aren't proved, so each table is read back before it's saved.
import ./layout { Layout }
import ./pointers { Pointers }
import ./table_file

// The last bytes of a whole page. They include the low bytes of any pointer that crosses out of it.
pub type PageEnd = [u8; 8]

pub fn end_of(page: [u8]) -> PageEnd {
  require page.size >= 8

  page.load_le64(page.size - 8).le_bytes()
}

// Returns true if the table has this base, exactly these pointers, and the image's own low bytes
// for each one that crosses a boundary.
pub fn matches(bytes: [u8], listed: Pointers, base: u64, page_ends: [PageEnd]) -> Bool {
  table = table_file.read(bytes) catch _ { return false }
  if table.geometry != listed.geometry or table.base != base { return false }

  var layout = Layout(table.geometry.pointer_size), seen = 0
  for page in 0..table.geometry.page_count() {
    table.decode_page(page, edit layout) catch _ { return false }
    if page > 0 and not page_ends[page - 1].ends_with(layout.low_bytes) { return false }
    if layout.starts.size > listed.offsets.size - seen { return false }
    page_start = page * table.geometry.page_size
    for i, start in layout.starts {
      if listed.offsets[seen + i] != page_start + start { return false }
    }

    seen += layout.starts.size
  }

  seen == listed.offsets.size
}
