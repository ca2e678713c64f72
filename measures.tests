const proportional = Widths { ..terminal_widths, digits: [9, 5, 8, 8, 10, 8, 8, 7, 9, 8] }

test "a link is as wide as its own digits" {
  expect proportional.link(1) == 5
  expect proportional.link(407) == 10 + 9 + 7
  expect terminal_widths.link(max_page) == 16
}

test "padding is added before the least width applies" {
  widths = Widths { ..terminal_widths, digits: [8; 10], padding: 12, min_link: 32 }
  expect widths.link(9) == 32 and widths.link(99) == 32 and widths.link(100) == 36
}

test "separators go where a formatter puts them" (page: Page) {
  expect Widths { ..terminal_widths, thousands_separator: 1 }.link(page) == page.with_commas().size
}

test "the widest link has the widest digit in every place" {
  expect proportional.widest_link(999) == proportional.link(444)
  expect proportional.widest_link(1000) == proportional.link(4444)
}
