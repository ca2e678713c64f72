import ./tests/helpers { in_columns, proportional_pixels, readme_pixels }

test "the buttons are at the edges, and the rest is centered between them" {
  expect Pager { total: :exactly(90), widths: proportional_pixels, room: 240 }.layout(41) == Row {
    previous: Button { target: 40, x: 0, width: 60 },
    items: [
      Item { label: :link(1), x: 70, width: 17 },
      Item { label: :gap(2, 40), x: 91, width: 14 },
      Item { label: :current(41), x: 109, width: 29 },
      Item { label: :gap(42, 89), x: 142, width: 14 },
      Item { label: :link(90), x: 160, width: 29 },
    ],
    next: Button { target: 42, x: 200, width: 40 },
    width: 240,
  }
}

test "separators and a least link width count toward positions and rooms" {
  widths = Widths { ..readme_pixels, thousands_separator: 3, min_link: 32 }
  row = Pager { total: :exactly(12_500), widths, room: 480 }.layout(1000)
  expect "{row}" == "< 1 … 999 [1000] 1001 … 1100 … 12500 >"
  expect row.items.first() == Item { label: :link(1), x: 81, width: 32 }
  expect row.items.last() == Item { label: :link(12_500), x: 364, width: 55 }
  expect least_room(widths, 12_500) == 163 and seeking_room(widths, 12_500) == 389
}

test "a marker with no width is still an item" {
  widths = Widths { ..terminal_widths, gap: 0, spacing: 0 }
  row = Pager { total: :exactly(5000), widths, room: 20 }.layout(2347)
  expect "{row}" == "< 1 … [2347] 2348 … 5000 >"
  expect row.items.map(item => item.x) == [2, 3, 3, 9, 13, 13]
}

test "a button with nowhere to go keeps its place" {
  pager = in_columns(:exactly(1000), 40)
  expect pager.layout(1).previous == Button { target: none, x: 0, width: 1 }
  expect pager.layout(1000).next == Button { target: none, x: 39, width: 1 }
}

test "with too little room, the row overflows by the same amount on every page" {
  page = each(1, 99, 1000)
  row = in_columns(:exactly(1000), 0).layout(page)
  expect row.width == "< [1000] >".size and row.width == least_room(terminal_widths, 1000)
  expect row.items.any(item => item.label == :current(page))
}

test "with an unknown total, a row that overflows grows with the current page" {
  (page, width) = each((9, 7), (10, 8), (100, 9))
  row = in_columns(:unknown, 0).layout(page)
  expect "{row}" == "< [{page}] >" and row.width == width
}

test "a row stays inside a room that holds the list's widest page" {
  // That's page 444, at 44 wide. Page 4444 would be wider than 1000, but it isn't in the list.
  narrow_zero = Widths { ..proportional_pixels, digits: [8, 5, 8, 8, 10, 8, 8, 7, 9, 8] }
  pager = Pager { total: :exactly(1000), widths: narrow_zero, room: 60 + 4 + 44 + 4 + 40 }
  expect pager.layout(each(1, 444, 1000)).width == pager.room
}

test "a row that can't account for the pages on both sides shows the current page alone" {
  expect "{in_columns(:exactly(5000), 13).layout(2347)}" == "< [2347] >"
  expect "{in_columns(:exactly(5000), 14).layout(2347)}" == "< … [2347] … >"
}

test "a short list takes only the width that it needs" {
  row = in_columns(:exactly(3), 80).layout(each(1..=3))
  expect row.width == "< 1 [2] 3 >".size and row.items[0].x == 2
}

test "every page is shown if they all fit, even where a marker wouldn't" {
  pager = Pager { total: :exactly(7), widths: Widths { ..terminal_widths, gap: 9 }, room: 19 }
  expect "{pager.layout(4)}" == "< 1 2 3 [4] 5 6 7 >"
}

test "a page that isn't in the list is refused" {
  number = each(Int.min_value(), -1, 0, 91, Int.max_value())
  expect in_columns(:exactly(90), 40).layout(number) fails NoSuchPage { .. }
  expect in_columns(:exactly(90), 40).layout(500) fails NoSuchPage { number: 500 }
  expect in_columns(:unknown, 40).layout(max_page + 1) fails NoSuchPage { .. }
}

test "an empty list has one page" {
  expect "{in_columns(:exactly(0), 40).layout(1)}" == "< [1] >"
  expect in_columns(:exactly(0), 40).layout(2) fails NoSuchPage { number: 2 }
}

test "an empty list needs the room for its one page" {
  pages = each(0, 1)
  expect least_room(terminal_widths, pages) == "< [1] >".size
}

test "with an unknown total, only the next button goes past the known pages" {
  row = in_columns(each(Total.unknown, Total.at_least(2)), 40).layout(4)
  expect "{row}" == "< 1 2 3 [4] … >" and row.next.target == 5
  expect "{in_columns(:at_least(6), 40).layout(4)}" == "< 1 2 3 [4] 5 6 … >"
}

test "a total of at least 0 pages says no more than an unknown one" {
  row = in_columns(each(Total.at_least(0), Total.unknown), 30).layout(12)
  expect "{row}" == "< 1 … 5 6 7 8 9 10 11 [12] … >"
}

test "nothing comes after the highest page number" {
  row = in_columns(:unknown, 26).layout(max_page)
  expect "{row}" == "< 1 … [9007199254740991] >" and row.next.target is none
}

test "a failure names the number that caused it" {
  expect "{NoSuchPage { number: 91 }}" == "there's no page 91"
  expect "{SearchTooLong { max_rows: 8 }}"
    == "counting the clicks takes more than max_rows (8) rows"
}
