// Builds the table for an image, which it's shown a page at a time.
import ./chooser
import ./encoding { SharedLayout }
import ./layout { Layout }
import ./pointers { Pointers }
import ./read_back
import ./repeats
import ./table_file

pub type Packer {
  pointers: Pointers,
  next_pointer: Size = 0,
  low_bytes: List<u8> = [],  // Those of the pointer that crosses into the next page, if one does.
  layout: Layout,  // This is for the page that's being added, and is only kept to save allocating.
  // A long array of records repeats a few layouts, and each is planned and stored only once. So
  // they hold just what goes into a program, and `keep_nulls` isn't called even with --keep-null.
  // Pages share a program whether or not a null crosses out of them.
  layout_numbers: Map<Layout, Size> = Map(),
  first_pointers: List<Size> = [],  // For each layout, where it was first seen.
  page_layouts: List<Size?> = [],   // A page with no pointers has none.
  checksums: List<u32>?,
  keeps_null: Bool,
  // For each page. They're only for checking the table, so they're kept whatever the layouts say.
  edges: List<read_back.Edges> = [],
}

pub fn Packer.new(take pointers: Pointers, has_checksums: Bool, keeps_null: Bool) -> Packer {
  checksums: List<u32>? = if has_checksums { [] } else { none }
  Packer { layout: Layout(pointers.geometry.pointer_size), pointers, checksums, keeps_null }
}

// Takes the bytes of the next page.
pub fn Packer.add_page(edit self, bytes: [u8]) {
  require @page_layouts.size < @pointers.geometry.page_count()
  require bytes.size == @pointers.geometry.page_length(@page_layouts.size)

  @edges.push(read_back.edges_of(bytes))
  @layout.restart(@low_bytes, @keeps_null and @null_crosses_into(bytes))

  page_start = @page_layouts.size * @pointers.geometry.page_size
  for offset in @pointers.offsets[@next_pointer..] {
    if offset >= page_start + bytes.size { break }
    @layout.add(offset - page_start)
  }

  if @layout.end == 0 { return @page_layouts.push(none) }

  if edit @checksums is some(checksums) { checksums.push(table_file.page_checksum(bytes)) }
  new_number = @layout_numbers.size
  @page_layouts.push(@layout_numbers.get_or_insert(@layout, new_number))
  if @layout_numbers.size > new_number { @first_pointers.push(@next_pointer) }
  @next_pointer += @layout.starts.size

  @low_bytes.clear()
  if @layout.end > bytes.size {
    @low_bytes.extend(bytes[@layout.end - @layout.pointer_size..])
  }
}

fn Packer.null_crosses_into(self, page: [u8]) -> Bool {
  not @low_bytes.is_empty()
    and @low_bytes.all(byte => byte == 0)
    and page[..@pointers.geometry.pointer_size - @low_bytes.size].all(byte => byte == 0)
}

// Returns the table, for an image that was built to be loaded at `base`.
pub fn Packer.finish(take self, base: u64) -> List<u8> {
  require @page_layouts.size == @pointers.geometry.page_count()

  // This holds because of the check at the end.
  claim read_back.describes(table_file.read(result), old @pointers, base, old @edges)
  claim read_back.marks_nulls(table_file.read(result), old @keeps_null, old @edges)

  var layouts = List<SharedLayout>()
  for layout, number in @layout_numbers {
    layouts.push(SharedLayout { layout, first_pointer: @first_pointers[number] })
  }

  chosen = chooser.choose(layouts, repeats.find(@pointers.gaps()))
  var programs = List<u8>(), program_offsets = List<Size>()
  for program in chosen.programs {
    program_offsets.push(programs.size)
    programs.extend(program)
  }

  entry_points = @page_layouts.map(layout => layout.map(number => program_offsets[number]))
  bytes = table_file.write(table_file.Contents {
    geometry: @pointers.geometry,
    base,
    dictionary: chosen.dictionary,
    entry_points,
    checksums: @checksums,
    keeps_null: @keeps_null,
    programs,
  })

  source = read_back.Source { listed: @pointers, base, keeps_null: @keeps_null, edges: @edges }
  if not read_back.matches(bytes, source) {
    panic("the table doesn't match the list and the image")
  }

  bytes
}
