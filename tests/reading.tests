// What a reader would notice, apart from the rules that are proved: whether the room is well spent.

import pagelinks { Pager, Row, Widths, max_page, terminal_widths }
import ./helpers { proportional_pixels }

const with_commas = Widths { ..proportional_pixels, thousands_separator: 3, min_link: 28 }

fn shown_pages(row: Row) -> List<Int> {
  row.items.filter_map(item => if item.label is :link(page) | :current(page) {
    Int(page)
  } else {
    none
  })
}

test "on every page of a long list, the room is full of ends, neighbors and round pages" {
  (widths, room) =
    each((terminal_widths, 40), (terminal_widths, 100), (with_commas, 480), (with_commas, 1200))
  pager = Pager { total: :exactly(4321), widths, room }
  for current in 1..=4321 {
    row = pager.layout(current)
    expect row.previous.x == 0 and row.next.x == room - widths.next

    pages = shown_pages(row)
    expect pages.first() == 1 and pages.last() == 4321
    expect pages.has(max(current - 1, 1)) and pages.has(min(current + 1, 4321))

    current_at = pages.find(current) else panic("the current page is shown")
    for at in 1..pages.size - 1 {
      is_neighbor = pages[at] - current == at - current_at
      fills_single_gap = pages[at + 1] - pages[at - 1] == 2
      expect is_neighbor or fills_single_gap or pages[at] % 5 == 0
    }

    taken = widths.previous
      + widths.spacing
      + row.items.sum(item => item.width + widths.spacing)
      + widths.next
    expect 0 <= room - taken < widths.widest_link(4321) + widths.spacing
  }
}

test "any of thousands of pages is a few clicks away, and more room means fewer" {
  (room, most_clicks) = each((60, 20), (80, 14), (120, 10))
  pager = Pager { total: :exactly(5000), widths: terminal_widths, room }
  for from in [1, 2347, 5000] {
    for to in 1..=5000 by 227 { expect pager.clicks(from, to) <= most_clicks }
  }
}

test "the largest widths and page numbers don't overflow" {
  most = 2_147_483_647
  widths = Widths {
    digits: [most; 10],
    thousands_separator: most,
    padding: most,
    min_link: most,
    current_extra: most,
    gap: most,
    previous: most,
    next: most,
    spacing: most,
  }

  row = Pager { total: :exactly(max_page), widths, room: most }.layout(max_page)
  expect row.width == 27 * most and row.items.size == 1
}
