import ./measures { max_page }

test "a midpoint is the roundest page, then the nearest to halfway, and then the lower" {
  expect midpoint(99, 199) == 100
  expect midpoint(1, 5000) == 3000
  expect midpoint(2000, 2500) == 2200
  expect midpoint(100, 200) == 150
  expect midpoint(max_page - 2, max_page) == max_page - 1
}

test "there's no midpoint without a page between" {
  page = each(1, 10, max_page - 1)
  expect midpoint(page, page) is none and midpoint(page, page + 1) is none
}

test "a page's bounds are the pair that it's the midpoint of" {
  expect bounds_of(3000, 5000) == Bounds { lower: 1, upper: 5000 }
  expect bounds_of(2500, 5000) == Bounds { lower: 2000, upper: 3000 }
  expect bounds_of(2347, 5000) == Bounds { lower: 2345, upper: 2350 }
}

test "the two ends are their own bounds" {
  last_known = each(1, 2, 5000, max_page)
  expect bounds_of(each(1, last_known), last_known) == Bounds { lower: 1, upper: last_known }
}
