// What a reader who's looking for a far page would notice.

import pagelinks {
  HalvingLinks, NoSuchPage, Page, Pager, Row, SearchTooLong, Total, Width, Widths, max_page,
  seeking_room, terminal_widths,
}
import ./halving_model { modeled_halvings }
import ./helpers { OneToSix, in_columns, readme_pixels, with_digits }

fn seeking(total: Total = :exactly(5000), room: Width = 30) -> Pager {
  Pager { ..in_columns(total, room), is_seeking: true }
}

test "a page has a halving link on each side that has pages left to search" {
  pager = Pager { ..in_columns(room: each(0, 30, 200)), is_seeking: each(false, true) }
  expect pager.halving_links(1) == HalvingLinks { back: none, forward: 3000 }
  expect pager.halving_links(2300) == HalvingLinks { back: 2250, forward: 2400 }
  expect pager.halving_links(2347) == HalvingLinks { back: 2346, forward: 2348 }
  expect pager.halving_links(5000) == HalvingLinks { back: 3000, forward: none }
}

test "the shortest and the longest lists are halved too" {
  expect in_columns(:exactly(each(0, 1, 2))).halving_links(1)
    == HalvingLinks { back: none, forward: none }
  expect in_columns(:exactly(max_page)).halving_links(1)
    == HalvingLinks { back: none, forward: 5_000_000_000_000_000 }
}

test "without an exact total, halving stops at the last known page" {
  expect in_columns(:at_least(1000)).halving_links(500) == HalvingLinks { back: 300, forward: 700 }
  expect in_columns(each(Total.unknown, Total.at_least(1000))).halving_links(2347)
    == HalvingLinks { back: 1000, forward: none }
}

test "a page that isn't in the list has no halving links" {
  expect in_columns().halving_links(0) fails NoSuchPage { number: 0 }
  expect in_columns().halving_links(5001) fails NoSuchPage { number: 5001 }
  expect in_columns(:unknown).halving_links(max_page + 1) fails NoSuchPage { .. }
}

test "every page has the halving links that splitting the whole list gives it" {
  last = each(each(1..=130), 999, 1000, 1001, 5000, 12_345)
  for at, modeled in modeled_halvings(last) {
    links = in_columns(:exactly(last)).halving_links(at + 1)
    expect links.back == modeled.back and links.forward == modeled.forward
  }
}

test "each row on the way down to a page halves what's left, and the buttons stay still" {
  (page, expected) = each(
    (1, "< [1] 2 … 100 … 3000 … 5000 >"),
    (3000, "< 1 … 2000 … [3000] … 4000 … >"),
    (2000, "< 1 … 1000 … [2000] … 2500 … >"),
    (2500, "< 1 … 2200 … [2500] … 2700 … >"),
  )

  row = seeking().layout(page)
  expect "{row}" == expected and row.next.x == 29
}

test "a caller who doesn't ask for seeking gets reading rows" {
  expect "{in_columns().layout(2500)}" == "< 1 … [2500] 2501 … 5000 >"
  expect in_columns().clicks(1, 2500) == 2401
}

test "the room goes to page 1, the halving links, the last page and then the bounds" {
  (room, expected) = each(
    (14, "< … [2500] … >"),
    (23, "< 1 … [2500] … 2700 … >"),
    (29, "< 1 … [2500] … 2700 … 5000 >"),
    (43, "< 1 … 2200 … [2500] … 2700 … 3000 … 5000 >"),
    (60, "< 1 … 2000 … 2200 … 2499 [2500] 2501 … 2700 … 3000 … 5000 >"),
  )

  expect "{seeking(room: room).layout(2500)}" == expected
}

test "a halving link that a button reaches waits for its turn as a neighbor" {
  expect "{seeking().layout(2347)}" == "< 1 … [2347] … 2350 … 5000 >"
  expect "{Pager { ..seeking(), widths: readme_pixels, room: 375 }.layout(2347)}"
    == "< 1 … [2347] 2348 … 2350 … 5000 >"
}

test "without an exact total, a seeking row halves the pages that are known" {
  expect "{seeking(:at_least(1000)).layout(500)}" == "< 1 … 300 … [500] … 700 … >"
  expect "{seeking(:at_least(1000)).layout(1200)}" == "< 1 … 1000 … 1199 [1200] … >"
  expect "{seeking(:unknown).layout(2347)}" == "< 1 … 1000 … 2346 [2347] … >"
  expect "{seeking(:unknown).layout(1)}" == "< [1] … >"
}

test "a seeking row shrinks to a short list, and overflows a room that's too small" {
  row = seeking(:exactly(7)).layout(4)
  expect "{row}" == "< 1 2 3 [4] 5 6 7 >" and row.width == 19
  expect seeking(room: 0).layout(2500) == in_columns(room: 0).layout(2500)
}

test "clicks are counted on the pager's own kind of row" {
  expect seeking().clicks(1, 2500) == 3
  expect seeking().clicks(1, 2347) == 10
  expect seeking().clicks(2347, 3862) == 12
  expect seeking().clicks(1, 5001) fails NoSuchPage { number: 5001 }
  expect seeking().clicks(1, 2347, max_rows: 10) fails SearchTooLong { max_rows: 10 }
}

test "the seeking room holds page 1, the current page and both halving links" {
  (pages, columns, wide) = each((0, 21, 272), (1, 21, 272), (5000, 30, 344), (1_000_000, 39, 416))
  expect seeking_room(terminal_widths, pages) == columns
    and seeking_room(readme_pixels, pages) == wide
}

// Returns the most clicks that it takes to get from one page to another that has a row here.
fn most_clicks(rows: [Row], from: Int) -> Int {
  var seen = Set.of([from]), frontier: List<Int> = [from], clicks = 0
  while seen.size < rows.size {
    expect not frontier.is_empty()
    var found = List<Int>()
    for page in frontier {
      for target in rows[page - 1].targets() {
        if target <= rows.size and seen.add(Int(target)) { found.push(target) }
      }
    }

    frontier = found
    clicks += 1
  }

  clicks
}

fn first_rows(pager: Pager, count: Int) -> List<Row> {
  var rows = List<Row>()
  for page in 1..=count { rows.push(pager.layout(page)) }
  rows
}

test "none of 5,000 pages is more than 14 clicks from page 1" {
  expect most_clicks(first_rows(seeking(), 5000), 1) == 14
}

type PageUpTo1200 = Int where 1 <= it <= 1200

test "with the seeking room, pages are 4 clicks apart for each digit, plus one" (
  digits: [OneToSix; 10],
  gap: OneToSix,
  extra: OneToSix,
  one: PageUpTo1200,
  other: PageUpTo1200,
  is_exact: Bool,
) {
  widths = Widths { ..with_digits(digits), gap: gap * gap - 1 }
  (from, last) = (min(one, other), max(one, other))
  total = if is_exact { Total.exactly(last) } else { Total.at_least(last) }
  pager = Pager { total, widths, room: seeking_room(widths, last) + extra - 1, is_seeking: true }
  expect most_clicks(first_rows(pager, last), from) <= 4 * "{last}".size + 1
}

test "halving links lead to any page of the longest lists" (one: Page, other: Page) {
  goal = min(one, other)
  last = each(max(one, other), max_page)
  pager = seeking(:exactly(last), seeking_room(terminal_widths, last))
  var page: Page = 1, clicks = 0
  while page != goal {
    links = pager.halving_links(page)
    toward_goal = if goal == last { last } else if goal < page { links.back } else { links.forward }
    next = toward_goal else panic("the goal is on this side")
    expect pager.layout(page).targets().has(next)
    page = next
    clicks += 1
    expect clicks <= 4 * "{last}".size
  }
}
