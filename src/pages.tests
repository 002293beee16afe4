test "ranges are sorted and joined" { expect Pages.read("9,0x2-4,3,5,0")?.text() == "0,2-5,9" }

test "consecutive pages become a range as they're added" {
  var pages = Pages.empty()
  for page in [0, 1, 3, 5, 6, 7] { pages.append(page) }
  expect pages.text() == "0-1,3,5-7"
}

test "what isn't a list of pages is refused" {
  expect Pages.read(each("", "1,", "3-2", "-1", "1-", "1-2-3", "x", "0xffffffffffffffff")) is none
}

type Page = Int where 0 <= it < 20

test "each page that's named is chosen exactly once" (named: List<(Page, Page)>) {
  ends = named.map(((a, b)) => (min(a, b), max(a, b))) + [(7, 7)]
  text = ends.map(((first, last)) => "{first}-{last}").join(",")
  pages = Pages.read(text) else panic("the text is well formed")
  for page in 0..=20 {
    is_named = ends.any(((first, last)) => first <= page <= last)
    expect pages.has(page) == is_named
    expect pages.ranges.count(range => range.first <= page <= range.last) == Int(is_named)
  }
}
