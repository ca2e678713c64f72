// What a reader would notice when the buttons that lead nowhere are left out.

import pagelinks {
  Button, Item, NoSuchPage, Pager, SearchTooLong, Total, Width, Widths, max_page, terminal_widths,
}
import ./helpers { in_columns, readme_pixels }

fn omitting(total: Total = :exactly(5000), room: Width = 30) -> Pager {
  Pager { ..in_columns(total, room), omits_dead_buttons: true }
}

const phone = Pager {
  total: :exactly(5000),
  widths: readme_pixels,
  room: 375,
  omits_dead_buttons: true,
}

test "on page 1, links get the previous button's room" {
  row = omitting().layout(1)
  expect "{row}" == "[1] 2 3 4 … 10 … 100 … 5000 >" and row.width == 30 and row.items[0].x == 0
  expect row.previous == Button { target: none, x: 0, width: 0, is_left_out: true }
  expect row.next == Button { target: 2, x: 29, width: 1 }
  expect "{in_columns().layout(1)}" == "< [1] 2 3 … 10 … 100 … 5000 >"
}

test "on the last page, links get the next button's room" {
  row = omitting().layout(5000)
  expect "{row}" == "< 1 … 4900 … 4998 4999 [5000]" and row.width == 30
  expect row.items[0].x == 2 and row.items.last()?.x == 23
  expect row.previous == Button { target: 4999, x: 0, width: 1 }
  expect row.next == Button { target: none, x: 30, width: 0, is_left_out: true }
  expect "{in_columns().layout(5000)}" == "< 1 … 4900 … 4999 [5000] >"
}

test "a page whose buttons both lead somewhere has the same row either way" {
  expect "{omitting().layout(2)}" == "< 1 [2] 3 … 10 … 100 … 5000 >"
  page = each(2, 2347, 4999)
  expect omitting().layout(page) == in_columns().layout(page)
}

test "a page that isn't in the list is still refused" {
  expect omitting().layout(0) fails NoSuchPage { number: 0 }
  expect omitting().layout(5001) fails NoSuchPage { number: 5001 }
}

test "the items are centered between the row's edge and the button that remains" {
  first = phone.layout(1)
  expect "{first}" == "[1] 2 3 … 10 … 100 … 1000 … 5000 >"
  expect first.items[0].x == 11 and first.next.x == 335

  last = phone.layout(5000)
  expect "{last}" == "< 1 … 4900 … 4990 … 4999 [5000]" and last.items[0].x == 86
}

test "a seeking row spends the freed room in its own order" {
  expect "{Pager { ..phone, is_seeking: true }.layout(1)}" == "[1] 2 3 … 10 … 100 … 3000 … 5000 >"
}

test "a seeking row's last page gives the next button's room to a neighbor" {
  expect "{Pager { ..omitting(), is_seeking: true }.layout(5000)}"
    == "< 1 … 3000 … 4998 4999 [5000]"
  expect "{Pager { ..in_columns(), is_seeking: true }.layout(5000)}" == "< 1 … 3000 … 4999 [5000] >"
}

test "the next button stays while the list may continue" {
  expect "{omitting(:at_least(1000)).layout(1)}" == "[1] 2 3 … 10 … 100 … 1000 … >"
  expect "{omitting(:at_least(1000)).layout(1000)}" == "< 1 … 990 … 998 999 [1000] … >"

  row = omitting(:unknown).layout(1)
  expect "{row}" == "[1] … >" and row.items[0].x == 11
}

test "the highest page number has no next button" {
  expect "{omitting(:unknown, 40).layout(max_page)}" == "< 1 … [9007199254740991]"
}

test "a list of one page has neither button" {
  row = omitting(:exactly(each(0, 1)), each(0, 30)).layout(1)
  expect "{row}" == "[1]" and row.previous.is_left_out and row.next.is_left_out
  expect row.width == 3 and row.items[0].x == 0
}

test "a button with no width is only left out if it's dead and the caller asks" {
  widths = Widths { ..terminal_widths, previous: 0, next: 0 }
  expect "{Pager { ..in_columns(:exactly(2)), widths }.layout(1)}" == "< [1] 2 >"
  expect "{Pager { ..omitting(:exactly(2)), widths }.layout(1)}" == "[1] 2 >"
}

test "a short list's next button is in the same place on page 1 as on page 2" {
  (first, second) = (omitting(:exactly(3)).layout(1), omitting(:exactly(3)).layout(2))
  expect "{first}" == "[1] 2 3 >" and first.items[0].x == 1
  expect first.next.x == 10 and second.next.x == 10
}

test "the next button doesn't move in a list whose pages only all fit without a button" {
  pager = omitting(:exactly(9), 22)
  expect "{pager.layout(1)}" == "[1] 2 3 4 5 6 7 8 9 >" and pager.layout(1).next.x == 21
  expect "{pager.layout(2)}" == "< 1 [2] 3 4 5 6 … 9 >" and pager.layout(2).next.x == 21
}

test "the next button doesn't move in a row that overflows" {
  pager = omitting(room: each(0, 8, 9))
  expect pager.layout(1).next.x == 9 and pager.layout(2).next.x == 9
}

test "page 1 overflows its room rather than move the next button" {
  (page, text) = each((1, "[1] … 5000 >"), (2, "< [2] >"))
  row = Pager { ..phone, room: 150 }.layout(page)
  expect "{row}" == text and row.width == 152 and row.next.x == 112
}

test "a short list gives back a button's room wherever that moves no other button" {
  expect omitting(:exactly(3)).layout(3).width == "< 1 2 [3]".size
  expect omitting(:exactly(2)).layout(each(1, 2)).width == "[1] 2 >".size
}

test "each page of a list of two is as wide as its own button makes it" {
  (page, text, width) = each((1, "[1] 2 >", 88), (2, "< 1 [2]", 108))
  row = Pager { ..phone, total: :exactly(2) }.layout(page)
  expect "{row}" == text and row.width == width
}

test "a row doesn't overflow for a button that it leaves out, unless another would move" {
  expect omitting(room: each(0, 8)).layout(5000).width == "< [5000]".size
  expect omitting(:unknown, each(0, 5)).layout(1).width == "[1] >".size
}

type ZeroToSix = Int where 0 <= it <= 6

// The model keeps the dead button, but gives it no width, and adds its spacing to the room.
test "a row is laid out as if the button had never been part of it" (
  previous: ZeroToSix,
  next: ZeroToSix,
  gap: ZeroToSix,
  spacing: ZeroToSix,
  is_seeking: Bool,
) {
  widths = Widths { ..terminal_widths, previous, next, gap, spacing }
  ends: List<(Total, Int)> = [
    (:exactly(1), 1),
    (:exactly(2), 1),
    (:exactly(2), 2),
    (:exactly(3), 3),
    (:exactly(12), 12),
    (:exactly(5000), 5000),
    (:at_least(12), 1),
    (:unknown, 1),
    (:unknown, max_page),
  ]

  for (total, page) in ends {
    var bare = widths, left = 0, right = 0
    if page == 1 {
      bare.previous = 0
      left = spacing
    }

    if total == :exactly(page) or page == max_page {
      bare.next = 0
      right = spacing
    }

    for room in 0..=60 {
      row = Pager { total, widths, room, is_seeking, omits_dead_buttons: true }.layout(page)
      model = Pager { total, widths: bare, room: left + room + right, is_seeking }.layout(page)
      expect row.items == model.items.map(item => Item { ..item, x: item.x - left })
      expect row.width == model.width - left - right
    }
  }
}

test "clicks are counted on the rows without dead buttons" {
  expect phone.clicks(1, 1000) == 1 and phone.clicks(1, 4) == 2
  kept = Pager { ..phone, omits_dead_buttons: false }
  expect kept.clicks(1, 1000) == 404 and kept.clicks(1, 4) == 1
}

test "counting clicks has the same limit and failures" {
  expect phone.clicks(1, 1000, max_rows: 1) == 1
  expect phone.clicks(1, 1000, max_rows: 0) fails SearchTooLong { max_rows: 0 }
  expect phone.clicks(1, 5001) fails NoSuchPage { number: 5001 }
}

test "the halving links don't depend on the buttons" {
  page = each(1, 2300, 5000)
  expect omitting().halving_links(page) == in_columns().halving_links(page)
}
