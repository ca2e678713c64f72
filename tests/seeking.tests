// What a reader who's looking for a far page would notice.

import pagelinks { HalvingLinks, NoSuchPage, Pager, Total, Width, max_page, terminal_widths }
import ./halving_model { modeled_halvings }

fn reading(total: Total = :exactly(5000), room: Width = 30) -> Pager {
  Pager { total, widths: terminal_widths, room }
}

test "a page has a halving link on each side that has pages left to search" {
  pager = reading(room: each(0, 30, 200))
  expect pager.halving_links(1) == HalvingLinks { back: none, forward: 3000 }
  expect pager.halving_links(2300) == HalvingLinks { back: 2250, forward: 2400 }
  expect pager.halving_links(2347) == HalvingLinks { back: 2346, forward: 2348 }
  expect pager.halving_links(5000) == HalvingLinks { back: 3000, forward: none }
}

test "the shortest and the longest lists are halved too" {
  expect reading(:exactly(each(0, 1, 2))).halving_links(1)
    == HalvingLinks { back: none, forward: none }
  expect reading(:exactly(max_page)).halving_links(1)
    == HalvingLinks { back: none, forward: 5_000_000_000_000_000 }
}

test "without an exact total, halving stops at the last known page" {
  expect reading(:at_least(1000)).halving_links(500) == HalvingLinks { back: 300, forward: 700 }
  expect reading(each(Total.unknown, Total.at_least(1000))).halving_links(2347)
    == HalvingLinks { back: 1000, forward: none }
}

test "a page that isn't in the list has no halving links" {
  expect reading().halving_links(0) fails NoSuchPage { number: 0 }
  expect reading().halving_links(5001) fails NoSuchPage { number: 5001 }
  expect reading(:unknown).halving_links(max_page + 1) fails NoSuchPage { .. }
}

test "every page has the halving links that splitting the whole list gives it" {
  last = each(each(1..=130), 999, 1000, 1001, 5000, 12_345)
  for at, modeled in modeled_halvings(last) {
    links = reading(:exactly(last)).halving_links(at + 1)
    expect links.back == modeled.back and links.forward == modeled.forward
  }
}
