// A slow model of halving, which follows the words of NOTES.md and tries every page.

fn trailing_zeros(page: Int) -> Int {
  var zeros = 0
  while page % 10.pow(zeros + 1) == 0 { zeros += 1 }
  zeros
}

fn slow_midpoint(lower: Int, upper: Int) -> Int? {
  between = List.filled_by(max(upper - lower - 1, 0), i => lower + 1 + i)
  try between.min_by(page => (-trailing_zeros(page), (2 * page - lower - upper).abs(), page))
}

pub data Halving { lower: Int, upper: Int, back: Int?, forward: Int? }

fn halving_within(page: Int, lower: Int, upper: Int) -> Halving {
  Halving { lower, upper, back: slow_midpoint(lower, page), forward: slow_midpoint(page, upper) }
}

// Splits the whole list. Item `page - 1` of the result has that page's bounds and halving links.
pub fn modeled_halvings(last: Int) -> List<Halving> {
  var found = Map.of_pairs([(1, halving_within(1, 1, last)), (last, halving_within(last, 1, last))])
  var stretches: List<(Int, Int)> = [(1, last)]
  while stretches.pop() is some((lower, upper)) {
    page = slow_midpoint(lower, upper) else continue
    found[page] = halving_within(page, lower, upper)
    stretches.extend([(lower, page), (page, upper)])
  }

  List.filled_by(last, i => found.get(i + 1) else panic("every inner page is a midpoint"))
}
