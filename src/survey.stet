// Sorts an image's pages by the address that each stands at.
import ./numbers { Address }
import ./pages { Pages }
import ./standing { Judge, is_accepted_at, passes_for, stands_at }
import ./table_file { Table }

pub type Survey {
  table: Table,
  addresses: List<Address>,  // in the order that they're tried
  // The pages that are counted under each address, and then those that stand at none.
  groups: List<Pages>,
  judge: Judge,
}
  claim identical(@judge.table, @table)

// It will try each of the addresses, and then the table's base.
pub fn Survey.new(table: Table, addresses: [Address]) -> Survey {
  require table.has_checksums

  tried = addresses + [Address { value: table.base }]
  groups = List.filled(tried.size + 1, Pages.empty())
  Survey { table, addresses: tried, groups, judge: Judge(table) }
}

// Counts some whole pages, which begin at an offset in the image, after all the pages so far.
pub fn Survey.add_chunk(edit self, offset: Size, chunk: [u8]) {
  for i, bytes in chunk.chunks(@table.geometry.page_size) {
    page = offset / @table.geometry.page_size + i
    if @group_of(page, bytes) is some(group) { @groups[group].append(page) }
  }
}

// Returns none if the page has no part of a pointer.
fn Survey.group_of(edit self, page: Size, bytes: [u8]) -> Size? {
  require page < @table.geometry.page_count()
  require bytes.size == @table.geometry.page_length(page)
  claim identical(@table, old @table), @addresses == old @addresses
  claim if succeeds {
    @table.layout_of(page) is some(layout) and (result is none) == (layout.end == 0)
  }

  // It's the first address that the page is accepted at, or one past the last.
  claim if succeeds and result is some(group) {
    group <= @addresses.size and every i, address in @addresses {
      if i <= group {
        is_accepted_at(@table, page, bytes, @table.distance_to(address.value)) == (i == group)
      }
    }
  }

  // A page that's still as it was packed is only counted where it would hold the same bytes.
  // That's rule 8 of NOTES.md.
  claim if succeeds and result is some(group) and @addresses.get(group) is some(address) {
    if @table.checksum_of(page) returns some(_) and passes_for(@table, page, bytes, 0) {
      stands_at(@table, page, bytes, bytes, @table.distance_to(address.value))
    }
  }

  @judge.turn_to(page)
  if @judge.layout.end == 0 { return none }

  for i, address in @addresses {
    if @judge.accepts(bytes, @table.distance_to(address.value)) { return i }
  }

  @addresses.size
}

pub fn Survey.is_all_at_first(self) -> Bool { @groups[1..].all(group => group.ranges.is_empty()) }

// Returns a line for each group that has pages.
pub fn Survey.report(self) -> Text {
  var text = ""
  for i, group in @groups {
    if group.ranges.is_empty() { continue }
    name = if @addresses.get(i) is some(address) { "{address}" } else { "unknown" }
    text.add("{name}: {group}\n")
  }

  text
}
