// Moves an image's pages to a new address, each on its own.
must not panic

import ./layout { Layout }
import ./table_file { Table }

pub type Mover { table: Table, distance: u64, layout: Layout }

pub fn Mover.new(table: Table, address: u64) -> Mover {
  Mover { table, distance: address -% table.base, layout: Layout(table.geometry.pointer_size) }
}

// Adjusts the bytes of one page. If it fails, they're as they were.
pub fn Mover.move_page(edit self, page: Size, edit bytes: [u8]) {
  require page < @table.geometry.page_count()
  require bytes.size == @table.geometry.page_length(page)

  @table.decode_page(page, edit @layout)
  @layout.relocate(edit bytes, @distance)
}
