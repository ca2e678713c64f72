import ./measures { max_page }

test "powers of ten come first, starting from the middle one" {
  expect strides(5) == []
  expect strides(100) == [10, 5, 50, 20]
  expect strides(5000) == [100, 10, 1000, 50, 5, 500, 200, 20, 2000]
  expect strides(1_000_000)[..5] == [1000, 100, 10_000, 10, 100_000]
}

test "every stride that's shorter than the list is ranked once" {
  pages = min(10.pow(each(0..=16)), max_page)
  var expected = List<Int>()
  for zeros in 0..16 {
    for digit in [1, 2, 5] { expected.push(digit * 10.pow(zeros)) }
  }

  expect strides(pages).sorted() == expected.filter(stride => 5 <= stride < pages)
}

test "a jump stays where it is until a button would get there" {
  current = each(2302..=2398)
  expect jump_back(current, 100) == 2300 and jump_forward(current, 100) == 2400
  expect jump_back(2301, 100) == 2200 and jump_forward(2399, 100) == 2500
}
