import ./tests/helpers { with_digits }

const proportional = Widths { ..terminal_widths, digits: [9, 5, 8, 8, 10, 8, 8, 7, 9, 8] }

test "a link is as wide as its own digits" {
  expect proportional.link(1) == 5
  expect proportional.link(407) == 10 + 9 + 7
  expect terminal_widths.link(max_page) == 16
}

test "padding is added before the least width applies" {
  widths = Widths { ..terminal_widths, digits: [8; 10], padding: 12, min_link: 32 }
  expect widths.link(9) == 32 and widths.link(99) == 32 and widths.link(100) == 36
}

test "separators go where a formatter puts them" (page: Page) {
  expect Widths { ..terminal_widths, thousands_separator: 1 }.link(page) == page.with_commas().size
}

test "the widest link is to a page that's in the list" {
  expect proportional.widest_link(399) == proportional.link(344)
  expect proportional.widest_link(1000) == proportional.link(1000)
  expect proportional.widest_link(max_page) == proportional.link(4_444_444_444_444_444)
}

type OneToNine = Int where 1 <= it <= 9

test "the widest link is the one that trying every page finds" (
  digits: [OneToNine; 10],
  comma: OneToNine,
) {
  widths = Widths { ..with_digits(digits), thousands_separator: comma - 1 }
  var widest = 0
  for last in 1..=11_000 {
    widest = max(widest, widths.link(last))
    expect widths.widest_link(last) == widest
  }
}
