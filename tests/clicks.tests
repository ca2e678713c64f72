import pagelinks {
  NoSuchPage, Pager, SearchTooLong, Total, Width, Widths, max_page, terminal_widths,
}

fn in_columns(total: Total, room: Width) -> Pager { Pager { total, widths: terminal_widths, room } }

test "a click can be on a link or on a button" {
  pager = in_columns(:exactly(5000), 80)
  expect pager.clicks(7, 7) == 0
  expect pager.clicks(1, 5000) == 1
  expect pager.clicks(1, 1999) == 2  // This overshoots to 2000, and goes back.
  expect pager.clicks(1999, 1) == 1
}

test "past the known pages, each page takes a click" {
  expect in_columns(:unknown, 80).clicks(1, max_page) == max_page - 1
  expect in_columns(:at_least(500), 80).clicks(1, 510) == 11
  expect in_columns(:unknown, 80).clicks(max_page, 1) == 1
}

test "both pages have to be in the list" {
  pager = in_columns(:exactly(90), 40)
  expect pager.clicks(0, 5) fails NoSuchPage { number: 0 }
  expect pager.clicks(5, 91) fails NoSuchPage { number: 91 }
}

test "a search gives up where its caller says" {
  huge = in_columns(:exactly(max_page), 200)
  expect huge.clicks(1, 123_456_789_012, max_rows: 1000) fails SearchTooLong { max_rows: 1000 }
  expect huge.clicks(1, max_page, max_rows: 1) == 1
}

// The model is Floyd and Warshall's table of shortest paths, read from the rows that a caller gets.
fn clicks_table(pager: Pager, last: Int) -> List<List<Int>> {
  unreachable = 1_000_000
  var best = List.filled(last + 2, List.filled(last + 2, unreachable))
  for from in 1..=last {
    row = pager.layout(from)
    for item in row.items {
      if item.label is :link(to) { best[from][to] = 1 }
    }

    if row.previous.target is some(to) { best[from][to] = 1 }
    if row.next.target is some(to) { best[from][to] = 1 }
    best[from][from] = 0
  }

  for via in 1..=last {
    for from in 1..=last {
      for to in 1..=last {
        best[from][to] = min(best[from][to], best[from][via] + best[via][to])
      }
    }
  }

  best
}

test "every count in a small list is the shortest path" {
  // Where the list may continue, the model goes on to page 90, in case overshooting would help.
  (total, last) = each((Total.exactly(45), 45), (Total.at_least(25), 90), (Total.unknown, 90))
  widths = Widths { ..terminal_widths, gap: each(1, 3) }
  pager = Pager { total, widths, room: each(0, 13, 16, 21, 26, 31, 38, 50, 200) }
  best = clicks_table(pager, last)
  for from in 1..=45 {
    for to in 1..=45 { expect pager.clicks(from, to) == best[from][to] }
  }
}

type Small = Int where 1 <= it <= 6
type SmallPage = Int where 1 <= it <= 60

test "uneven widths give the shortest path too" (
  digits: [Small; 10],
  gap: Small,
  room: u8,
  from: SmallPage,
) {
  var widths = Widths { ..terminal_widths, gap }
  for digit, width in digits { widths.digits[digit] = width }
  pager = Pager { total: :exactly(60), widths, room }
  best = clicks_table(pager, 60)
  for to in 1..=60 { expect pager.clicks(from, to) == best[from][to] }
}
