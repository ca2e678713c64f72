// Round page numbers at increasing distances from the reader.

import ./measures { Page, max_digits }

// A jump leads to a multiple of its stride, which is one of 5, 10, 20, 50, 100 and so on.
pub type Stride = Page

// Returns the strides that are shorter than a list of so many pages, most useful first. Powers of
// ten come before the rest, since with those a reader can reach a page a digit at a time.
pub fn strides(pages: Page) -> List<Stride> {
  var ranked = List<Stride>()
  for shortest in shortest_strides { ranked.append(middle_first(tenfold(shortest, pages))) }
  ranked
}

const shortest_strides: [Stride; 3] = [10, 5, 20]

// Returns the nearest multiple of `stride` that's further on than the next button goes.
pub fn jump_forward(current: Page, stride: Stride) -> Int {
  claim result % stride == 0 and current + 1 < result <= current + 1 + stride

  ((current + 1) / stride + 1) * stride
}

// Returns the nearest multiple of `stride` that's further back than the previous button goes.
pub fn jump_back(current: Page, stride: Stride) -> Int {
  claim result % stride == 0 and current - 1 - stride <= result < current - 1

  (current - 2).floor_div(stride) * stride
}

fn tenfold(shortest: Stride, limit: Page) -> List<Stride> {
  claim result.size <= max_digits

  var series = List<Stride>(), stride: Int = shortest
  while stride < limit {
    series.push(stride)
    stride *= 10
  }

  series
}

// Reorders rising strides so that the first few are spread over all the distances. If there's room
// for just one jump in 10,000 pages, a stride of 100 saves far more clicks than 10 or 1,000 would.
fn middle_first(rising: [Stride]) -> List<Stride> {
  require rising.size <= max_digits

  var spread = List<Stride>(), parts = 1
  while parts <= rising.size {
    // Each pass cuts the series into twice as many parts, and takes the strides at the new cuts.
    parts *= 2
    for cut in 1..parts by 2 { spread.push_unique(rising[(cut * rising.size - 1) / parts]) }
  }

  spread
}
