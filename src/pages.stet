// A choice of pages, as in "0,4-7,0x20".
import ./numbers

// Both ends are included.
pub data Range { first: Size, last: Size } where first <= last

// The ranges are in order and don't overlap, so a page that was named twice is here once.
pub type Pages { pub readonly ranges: List<Range> }

pub fn Pages.all(page_count: Size) -> Pages {
  Pages { ranges: if page_count == 0 { [] } else { [Range { first: 0, last: page_count - 1 }] } }
}

pub fn Pages.has(self, page: Size) -> Bool {
  at = @ranges.partition_point(range => range.last < page)
  at < @ranges.size and @ranges[at].first <= page
}

pub Pages is Shown {
  fn text(self) -> Text { @ranges.map(range => "{range.first}-{range.last}").join(",") }
}

pub Pages is FromText {
  misfit = "must be page numbers and ranges, such as 0,4-7"

  fn read(text: Str) -> Pages? {
    var named = List<Range>()
    for part in text.split(',') { named.push(try parse_range(part)) }
    Pages { ranges: merged(named) }
  }
}

fn parse_range(text: Str) -> Range? {
  (first_text, last_text) = text.cut('-')
  first = try Size.of(try numbers.parse(first_text))
  last = try Size.of(try numbers.parse(last_text else first_text))
  if first <= last { Range { first, last } } else { none }
}

fn merged(named: [Range]) -> List<Range> {
  var ranges = List<Range>()
  for range in named.sorted_by(each => each.first) {
    if edit ranges.last() is some(previous) and range.first <= previous.last + 1 {
      previous = Range { first: previous.first, last: max(previous.last, range.last) }
    } else {
      ranges.push(range)
    }
  }

  ranges
}
