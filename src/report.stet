// What a table holds, for people to read.
import ./dictionary { max_gap }
import ./layout { Layout }
import ./numbers { Address }
import ./program { Operation }
import ./table_file { Table }

pub fn summary(table: Table) -> Text {
  shape = table.geometry
  var layout = Layout(shape.pointer_size), pointer_count = 0, crossing_count = 0
  for page in 0..shape.page_count() {
    table.decode_page(page, edit layout)
    pointer_count += layout.starts.size
    crossing_count += Int(layout.crossing_size() > 0)
  }

  sizes = table.sizes()
  base = Address { value: table.base }
  pages = shape.page_count().with_noun("page", "pages")
  var text = "image     {shape.image_size} bytes at {base}, in {pages} of {shape.page_size}\n"
  text.add("pointers  {pointer_count} of {shape.pointer_size} bytes, ")
  text.add("with {crossing_count} across a page boundary\n")
  if table.keeps_null { text.add("nulls     left as they are\n") }
  text.add("table     {sizes.total} bytes: {sizes.index} of entry points, ")
  text.add("{sizes.checksums} of checksums and {sizes.programs} of programs\n")

  for pattern, gaps in table.dictionary.patterns {
    first_step = Int(table.dictionary.first_steps[pattern])
    steps = "steps {first_step}-{first_step + gaps.size - 1}"
    text.add("pattern   {steps}: {describe_record(gaps, shape.pointer_size)}\n")
  }

  text
}

fn describe_record(gaps: [u16], pointer_size: Int) -> Text {
  size = gaps.sum(gap => gap + pointer_size)
  or_more = if gaps.has(max_gap) { " or more" } else { "" }
  shown_gaps = gaps.map(gap => if gap == max_gap { "{gap}+" } else { "{gap}" }).join(", ")
  "a record of {size} bytes{or_more}, with the gaps [{shown_gaps}]"
}

// Returns a page's program, with a line for each operation.
pub fn page_program(table: Table, page: Size) -> Text {
  lines = program_lines(table.program_of(page)) catch _ { fail table_file.Unreadable.damaged }
  "page {page}\n{lines}"
}

fn program_lines(bytes: [u8]) -> Text {
  var reader = program.Reader(bytes), text = ""
  low_size = reader.low_bytes.size
  if low_size > 0 {
    text.add("  the end of a pointer, which has {low_size} of its bytes on the page before\n")
  }

  while reader.next() is some(operation) {
    text.add("  gap {operation.gap}: {describe(operation)}\n")
  }

  text
}

// The counts include the operation's first pointer.
fn describe(operation: Operation) -> Text {
  match operation.tail {
    :single => "one pointer"
    :run(count) => "a run of {count + 1}"
    :stride(count, gap) => "a stride of {count + 1}, with gaps of {gap}"
    :bitmap(bits) => "a bitmap of {bits.sum(byte => byte.count_ones()) + 1}"
    :pattern(count, step) => "a pattern of {count + 1}, from step {step}"
  }
}
