// Tries many sets of widths, to see that no end, neighbor or jump is left out where it would fit.

import pagelinks { Pager, Total, Widths, terminal_widths }
import ./helpers { OneToSix, with_digits }

// The width of a row that shows these pages, with a marker wherever any are skipped.
fn width_with(pager: Pager, pages: Set<Int>) -> Int {
  widths = pager.widths
  marker = widths.gap + widths.spacing
  var width = widths.previous + widths.spacing + widths.current_extra + widths.next, before = 0
  for page in pages.keys().sorted() {
    if page > before + 1 { width += marker }
    width += widths.link(page) + widths.spacing
    before = page
  }

  if pager.total == :exactly(before) { width } else { width + marker }
}

// The ends, the nearest hidden page on each side, and the jumps, worked out as NOTES.md words them.
fn wanted_pages(shown: Set<Int>, current: Int, last: Int) -> List<Int> {
  var wanted: List<Int> = [1, last]
  for step in [1, -1] {
    var neighbor = current
    while shown.has(neighbor) { neighbor += step }
    wanted.push(neighbor)
    for stride in [5, 10, 20, 50, 100, 200, 500, 1000, 2000] {
      var jump = current + 2 * step
      while jump % stride != 0 { jump += step }
      wanted.push(jump)
    }
  }

  wanted.filter(page => 1 <= page <= last)
}

fn left_out_needlessly(pager: Pager, current: Int, last: Int) -> List<Int> {
  var shown = Set.of([current])
  for item in pager.layout(current).items {
    if item.label is :link(page) { shown.add(Int(page)) }
  }

  wanted_pages(shown, current, last).filter(page => {
    not shown.has(page) and width_with(pager, shown.union(Set.of([page]))) <= pager.room
  })
}

test "nothing that fits is left out, however wide the marker is" {
  widths = Widths { ..terminal_widths, gap: each(0, 1, 3, 7) }
  last = each(9, 22, 102)
  total = each(Total.exactly(last), Total.at_least(last))
  for room in 0..=50 {
    for current in 1..=last {
      expect left_out_needlessly(Pager { total, widths, room }, current, last) == []
    }
  }
}

type PageUpTo3000 = Int where 1 <= it <= 3000

test "nothing that fits is left out with uneven widths" (
  digits: [OneToSix; 10],
  gap: OneToSix,
  spacing: OneToSix,
  one: PageUpTo3000,
  other: PageUpTo3000,
) {
  widths = Widths { ..with_digits(digits), gap: gap * 3, spacing: spacing - 1 }
  (current, last) = (min(one, other), max(one, other))
  for total in [Total.exactly(last), Total.at_least(last)] {
    for room in 0..=250 {
      expect left_out_needlessly(Pager { total, widths, room }, current, last) == []
    }
  }
}

// These markers are as wide as `...`, so they're wider than some links.
fn with_three_dots(last: Int, room: Int) -> Pager {
  Pager { total: :exactly(last), widths: Widths { ..terminal_widths, gap: 3 }, room }
}

test "room that the last page frees goes to page 1, and not to a neighbor or to waste" {
  expect "{with_three_dots(22, 17).layout(21)}" == "< 1 … [21] 22 >"
  expect "{with_three_dots(9, 15).layout(8)}" == "< 1 … [8] 9 >"
}

test "room that a single page frees goes to a neighbor that was refused" {
  expect "{with_three_dots(12, 28).layout(1)}" == "< [1] 2 3 4 5 … 10 11 12 >"
}

test "an end or a neighbor isn't refused for a marker that the row wouldn't need" {
  expect "{with_three_dots(99, 19).layout(3)}" == "< 1 2 [3] … 99 >"
  expect "{with_three_dots(99, 20).layout(97)}" == "< 1 … [97] 98 99 >"
  expect "{with_three_dots(99, 23).layout(4)}" == "< 1 2 3 [4] 5 … 99 >"
}

test "the current page doesn't stand alone where links would fit in place of a marker" {
  pager = Pager { total: :exactly(99), widths: Widths { ..terminal_widths, gap: 5 }, room: 17 }
  expect "{pager.layout(3)}" == "< 1 2 [3] … >"
}
