// A choice of pages, as in "0,4-7,0x20".
import ./numbers

// Both ends are included.
pub data Range { first: Size, last: Size } where first <= last

pub type Pages { pub readonly ranges: List<Range> }
  // A page that was named twice is here once.
  claim are_in_order(@ranges)

spec fn are_in_order(ranges: [Range]) -> Bool {
  every i in 0..ranges.size, j in 0..i { ranges[j].last < ranges[i].first }
}

pub spec fn covers(ranges: [Range], page: Int) -> Bool {
  any range in ranges { range.first <= page <= range.last }
}

pub fn Pages.empty() -> Pages { Pages { ranges: [] } }

pub fn Pages.all(page_count: Size) -> Pages {
  claim every page: Size { covers(result.ranges, page) == (page < page_count) }

  Pages { ranges: if page_count == 0 { [] } else { [Range { first: 0, last: page_count - 1 }] } }
}

pub spec fn is_named(choices: [Pages], page: Int) -> Bool {
  any choice in choices { covers(choice.ranges, page) }
}

pub fn Pages.union(choices: [Pages]) -> Pages {
  claim every page: Size { covers(result.ranges, page) == is_named(choices, page) }

  var named = List<Range>()
  for choice in choices { named.extend(choice.ranges) }

  Pages { ranges: merged(named) }
}

pub fn Pages.has(self, page: Size) -> Bool {
  claim result == covers(@ranges, page)

  at = @ranges.partition_point(range => range.last < page)
  at < @ranges.size and @ranges[at].first <= page
}

// Adds a page that comes after all the others.
pub fn Pages.append(edit self, page: Size) {
  require @ranges.last() is not some(range) or range.last < page

  if edit @ranges.last() is some(previous) and previous.last + 1 == page {
    previous = Range { first: previous.first, last: page }
  } else {
    @ranges.push(Range { first: page, last: page })
  }
}

pub Pages is Shown {
  fn text(self) -> Text {
    var text = ""
    for range in @ranges {
      if not text.is_empty() { text.push(',') }
      text.add_int(range.first)
      if range.first < range.last { text.add("-{range.last}") }
    }

    text
  }
}

pub Pages is FromText {
  misfit = "must be page numbers and ranges, such as 0,4-7"

  fn read(text: Str) -> Pages? {
    var named = List<Range>()
    for part in text.split(',') { named.push(try parse_range(part)) }
    Pages { ranges: merged(named) }
  }
}

fn parse_range(text: Str) -> Range? {
  (first_text, last_text) = text.cut('-')
  first = try Size.of(try numbers.parse(first_text))
  last = try Size.of(try numbers.parse(last_text else first_text))
  if first <= last { Range { first, last } } else { none }
}

fn merged(named: [Range]) -> List<Range> {
  claim are_in_order(result)
  claim every page: Size { covers(result, page) == covers(named, page) }

  var ranges = List<Range>()
  sorted = named.sorted_by(each => each.first)
  for i, range in sorted {
    invariant every kept in ranges, j in i..sorted.size { kept.first <= sorted[j].first }
    invariant every page: Size { covers(ranges, page) == covers(sorted[..i], page) }

    if edit ranges.last() is some(previous) and range.first <= previous.last + 1 {
      previous = Range { first: previous.first, last: max(previous.last, range.last) }
    } else {
      ranges.push(range)
    }
  }

  ranges
}
