import pagelinks {
  NoSuchPage, Pager, SearchTooLong, Total, Width, Widths, max_page, terminal_widths,
}
import ./helpers { OneToSix, in_columns, with_digits }

test "a click can be on a link or on a button" {
  pager = in_columns(:exactly(5000), 80)
  expect pager.clicks(7, 7) == 0
  expect pager.clicks(1, 5000) == 1
  expect pager.clicks(1, 1999) == 2  // This overshoots to 2000, and goes back.
  expect pager.clicks(1999, 1) == 1
}

test "more room may cost more clicks" {
  expect in_columns(:exactly(5000), 44).clicks(1, 2550) == 42
  expect in_columns(:exactly(5000), 45).clicks(1, 2550) == 66
}

test "past the known pages, each page takes a click" {
  expect in_columns(:unknown, 80).clicks(1, max_page) == max_page - 1
  expect in_columns(:at_least(500), 80).clicks(1, 510) == 11
  expect in_columns(:unknown, 80).clicks(max_page, 1) == 1
}

test "the way back from past the known pages is shorter than the way there" {
  pager = in_columns(:at_least(500), 40)
  expect pager.clicks(620, 77) == 7 and pager.clicks(77, 620) == 121
}

test "both pages have to be in the list" {
  pager = in_columns(:exactly(90), 40)
  expect pager.clicks(0, 5) fails NoSuchPage { number: 0 }
  expect pager.clicks(5, 91) fails NoSuchPage { number: 91 }
}

test "if neither page is in the list, the failure names the first" {
  expect in_columns(:exactly(5000)).clicks(5001, 0) fails NoSuchPage { number: 5001 }
}

test "a search gives up where its caller says" {
  huge = in_columns(:exactly(max_page), 200)
  expect huge.clicks(1, 123_456_789_012, max_rows: 1000) fails SearchTooLong { max_rows: 1000 }
  expect huge.clicks(1, max_page, max_rows: 1) == 1
}

// The model is Floyd and Warshall's table of shortest paths, read from the rows that a caller gets.
fn clicks_table(pager: Pager, last: Int) -> List<List<Int>> {
  unreachable = 1_000_000
  var best = List.filled(last + 2, List.filled(last + 2, unreachable))
  for from in 1..=last {
    row = pager.layout(from)
    for item in row.items {
      if item.label is :link(to) { best[from][to] = 1 }
    }

    if row.previous.target is some(to) { best[from][to] = 1 }
    if row.next.target is some(to) { best[from][to] = 1 }
    best[from][from] = 0
  }

  for via in 1..=last {
    for from in 1..=last {
      for to in 1..=last {
        best[from][to] = min(best[from][to], best[from][via] + best[via][to])
      }
    }
  }

  best
}

test "every count in a small list is the shortest path" {
  // Where the list may continue, the model goes on to page 90, in case overshooting would help.
  (total, last) = each((Total.exactly(45), 45), (Total.at_least(25), 90), (Total.unknown, 90))
  widths = Widths { ..terminal_widths, gap: each(1, 3) }
  room = each(0, 13, 16, 21, 26, 31, 38, 50, 200)
  pager = Pager { total, widths, room, is_seeking: each(false, true) }
  best = clicks_table(pager, last)
  for from in 1..=45 {
    for to in 1..=45 { expect pager.clicks(from, to) == best[from][to] }
  }
}

test "every count is the shortest path where dead buttons are left out" {
  (total, last) = each((Total.exactly(45), 45), (Total.at_least(25), 90))
  widths = Widths { ..terminal_widths, previous: 6, next: 4 }
  room = each(0, 21, 29, 39)
  pager = Pager { total, widths, room, is_seeking: each(false, true), omits_dead_buttons: true }
  best = clicks_table(pager, last)
  for from in 1..=45 {
    for to in 1..=45 { expect pager.clicks(from, to) == best[from][to] }
  }
}

type PageUpTo60 = Int where 1 <= it <= 60

test "every count is the shortest path with uneven widths" (
  digits: [OneToSix; 10],
  gap: OneToSix,
  room: u8,
  from: PageUpTo60,
) {
  widths = Widths { ..with_digits(digits), gap }
  pager = Pager { total: :exactly(60), widths, room }
  best = clicks_table(pager, 60)
  for to in 1..=60 { expect pager.clicks(from, to) == best[from][to] }
}

// The model for long lists is Bellman and Ford's: shorten each count until none gets shorter. Item
// `page - 1` of the result is the count for that page.
fn clicks_from(pager: Pager, from: Int, last: Int) -> List<Int> {
  var steps = List<(Int, Int)>()
  for page in 1..=last {
    row = pager.layout(page)
    for item in row.items {
      if item.label is :link(to) { steps.push((page, to)) }
    }

    if row.previous.target is some(to) { steps.push((page, to)) }
    if row.next.target is some(to) and to <= last { steps.push((page, to)) }
  }

  unreachable = 1_000_000
  var best = List.filled(last, unreachable), is_settled = false
  best[from - 1] = 0
  while not is_settled {
    is_settled = true
    for (page, to) in steps {
      if best[page - 1] + 1 < best[to - 1] {
        best[to - 1] = best[page - 1] + 1
        is_settled = false
      }
    }
  }

  best
}

test "counts are the shortest path where jumps go by hundreds and thousands" {
  (total, last, from) = each(
    (Total.exactly(12_345), 12_345, 6789),
    (Total.at_least(2100), 2400, 77),
    (Total.unknown, 2400, 2347),
  )

  pager = in_columns(total, each(40, 110))
  best = clicks_from(pager, from, last)
  hardest = (best.find_max_by(clicks => clicks) else panic("a list has a page")) + 1
  for to in [1, 99, 101, 555, 1000, 1499, 2001, 2101, last - 1, hardest] {
    expect pager.clicks(from, to) == best[to - 1]
  }
}

test "max_rows allows exactly that many rows" {
  // The second click may be on any of the 8 pages that this row links to, which makes 9 rows.
  pager = in_columns(:exactly(5000), 40)
  expect "{pager.layout(1)}" == "< [1] 2 3 4 5 … 10 … 100 … 1000 … 5000 >"
  expect pager.clicks(1, 999, max_rows: 9) == 2
  expect pager.clicks(1, 999, max_rows: 8) fails SearchTooLong { max_rows: 8 }
  expect pager.clicks(1, 1000, max_rows: 1) == 1
  expect pager.clicks(1, 1000, max_rows: 0) fails SearchTooLong { max_rows: 0 }
}

test "no rows are needed where no link could beat the buttons" {
  to = each(6, 7, 8)
  expect in_columns(:exactly(5000), 40).clicks(7, to, max_rows: 0) == (to - 7).abs()
  expect in_columns(:unknown, 40).clicks(7, 5000, max_rows: 0) == 4993
}

test "a page that isn't in the list is reported before the limit is" {
  expect in_columns(:exactly(90), 40).clicks(5, 91, max_rows: 0) fails NoSuchPage { number: 91 }
}

test "a search needs a row for each page that's nearer than its goal" {
  pager = Pager { ..in_columns(:exactly(400), each(0, 24, 40, 70)), is_seeking: each(false, true) }
  from = each(1, 234)
  best = clicks_from(pager, from, 400)
  for to in 3..=400 by 19 {
    // The search stops a click short of the way by buttons, which it knows already.
    depth = min(best[to - 1], (to - from).abs() - 1)
    rows = best.count(clicks => clicks < depth)
    expect pager.clicks(from, to, max_rows: rows) == best[to - 1]
    expect pager.clicks(from, to, max_rows: rows - 1) fails SearchTooLong { .. }
  }
}
