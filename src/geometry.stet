// The sizes of an image, its pages and its pointers.
must not panic

pub const max_page_size = 1 << 16  // An offset in a page has to fit in a u16.

pub type PointerSize = Int where it == 4 or it == 8, "must be 4 or 8"

// A page is at least as large as a pointer, so that a pointer touches at most two pages.
pub type PageSize = Int
  where 8 <= it <= max_page_size and it.is_power_of_two(), "must be a power of two from 8 to 65536"

pub data Geometry { image_size: Size, page_size: PageSize, pointer_size: PointerSize }

// The last page may be short.
pub fn Geometry.page_count(self) -> Size { @image_size.ceil_div(@page_size) }

pub fn Geometry.page_length(self, page: Size) -> Size {
  require page < @page_count()

  min(@page_size, @bytes_from(page))
}

// Returns the number of bytes from the start of a page to the end of the image.
pub fn Geometry.bytes_from(self, page: Size) -> Size {
  require page < @page_count()

  @image_size - page * @page_size
}

// Returns true if a page begins or ends at the offset.
pub fn Geometry.is_page_edge(self, offset: Int) -> Bool {
  offset == @image_size or (0 <= offset < @image_size and offset % @page_size == 0)
}

// Returns true if a pointer could hold the address of each byte of an image that began there.
pub fn Geometry.fits_at(self, address: u64) -> Bool {
  claim result == (address + @image_size <= if @pointer_size == 4 { 1 << 32 } else { 1 << 64 })

  i128(address) + @image_size <= i128(1) << (8 * @pointer_size)
}

pub fn can_hold(pointer_size: PointerSize, address: u64) -> Bool {
  pointer_size == 8 or address <= u32.max_value()
}

test "a short last page counts" {
  expect Geometry { image_size: 0, page_size: 16, pointer_size: 8 }.page_count() == 0
  expect Geometry { image_size: 32, page_size: 16, pointer_size: 8 }.page_count() == 2
  expect Geometry { image_size: 33, page_size: 16, pointer_size: 8 }.page_count() == 3
}
