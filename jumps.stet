// Round page numbers at increasing distances from the reader.

import ./measures { Page, max_digits }

// A jump leads to a multiple of its stride, which is one of 5, 10, 20, 50, 100 and so on.
pub type Stride = Page

// Returns the strides that are shorter than a list of so many pages, most useful first. Powers of
// ten come before the rest, since with those a reader can reach a page a digit at a time.
pub fn strides(pages: Page) -> List<Stride> {
  claim every stride: Stride { result.has(stride) == (is_round(stride) and stride < pages) }

  var ranked = List<Stride>()
  for shortest in shortest_strides { ranked.append(middle_first(tenfold(shortest, pages))) }
  ranked
}

const shortest_strides: [Stride; 3] = [10, 5, 20]

// Returns the nearest multiple of `stride` that's further on than the next button goes.
pub fn jump_forward(current: Page, stride: Stride) -> Int {
  claim result % stride == 0 and current + 1 < result <= current + 1 + stride

  ((current + 1) / stride + 1) * stride
}

// Returns the nearest multiple of `stride` that's further back than the previous button goes.
pub fn jump_back(current: Page, stride: Stride) -> Int {
  claim result % stride == 0 and current - 1 - stride <= result < current - 1

  (current - 2).floor_div(stride) * stride
}

fn tenfold(shortest: Stride, limit: Page) -> List<Stride> {
  claim result.size <= max_digits
  claim every stride: Stride {
    result.has(stride) == (is_tenfold(stride, shortest) and stride < limit)
  }

  var series = List<Stride>(), stride: Int = shortest
  while stride < limit {
    invariant stride >= 10.power(series.size) and series.size <= max_digits
    invariant every other: Stride {
      (is_tenfold(other, shortest) and other < limit)
        == (series.has(other) or (is_tenfold(other, stride) and other < limit))
    }

    series.push(stride)
    stride *= 10
  }

  series
}

// Reorders rising strides so that the first few are spread over all the distances. If there's room
// for just one jump in 10,000 pages, a stride of 100 saves far more clicks than 10 or 1,000 would.
fn middle_first(rising: [Stride]) -> List<Stride> {
  require rising.size <= max_digits
  claim result.size < 2 * max_digits
  claim every stride in result { rising.has(stride) }
  claim every i in 0..rising.size { result.has(rising[i]) }

  var spread = List<Stride>(), parts = 1
  while parts <= rising.size {
    invariant every cut in 1..parts { has_stride_at_cut(spread, rising, cut, parts) }

    // Each pass cuts the series into twice as many parts, and takes the strides at the new cuts.
    parts *= 2
    prove every cut in 1..parts {
      if cut % 2 == 0 { has_stride_at_cut(spread, rising, cut, parts) }
    } by {
      doubling_keeps_a_cut(rising.size, cut / 2, parts / 2)
      prove has_stride_at_cut(spread, rising, cut / 2, parts / 2)
    }

    for cut in 1..parts by 2 {
      invariant cut % 2 == 1 and spread.size < parts / 2 + cut / 2
      invariant every other in 1..parts {
        if other < cut or other % 2 == 0 { has_stride_at_cut(spread, rising, other, parts) }
      }

      spread.push_unique(rising[(cut * rising.size - 1) / parts])
    }
  }

  // With more parts than strides, every stride is at some cut.
  prove every i in 0..rising.size { spread.has(rising[i]) } by {
    prove has_stride_at_cut(spread, rising, i * parts / rising.size + 1, parts)
  }

  spread
}

pub spec fn is_jump(page: Page, current: Page) -> Bool {
  any stride: Stride {
    is_round(stride) and is_nearest_multiple(page, stride, current)
  }
}

// Of the multiples of `stride` that are at least two pages away, this is the nearest on its side.
pub spec fn is_nearest_multiple(page: Page, stride: Stride, current: Page) -> Bool {
  page % stride == 0 and 2 <= (page - current).abs() < 2 + stride
}

// Whether a number is one of 5, 10, 20, 50, 100, 200 and so on.
pub spec fn is_round(number: Int) -> Bool {
  is_tenfold(number, 5) or is_tenfold(number, 10) or is_tenfold(number, 20)
}

// Whether a number is `base`, with any number of zeros after it.
spec fn is_tenfold(number: Int, base: Int) -> Bool {
  decreases number - base

  if 0 < base < number { is_tenfold(number, base * 10) } else { number == base }
}

spec fn has_stride_at_cut(spread: [Stride], rising: [Stride], cut: Int, parts: Int) -> Bool {
  parts > 0 and rising.get((cut * rising.size - 1) / parts) is some(stride) and spread.has(stride)
}

pub proof fn nearest_multiple_is_a_jump(page: Page, stride: Stride, current: Page) {
  require is_nearest_multiple(page, stride, current)
  claim stride <= page
  claim page == jump_forward(current, stride) or page == jump_back(current, stride)
}

proof fn doubling_keeps_a_cut(size: Int, cut: Int, parts: Int) {
  require size > 0, cut > 0, parts > 0
  claim (2 * cut * size - 1) / (2 * parts) == (cut * size - 1) / parts
}
