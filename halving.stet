// Splits a list in two at a round page, and each part again, until every page has had its turn.

part proofs/halving

import ./measures { Page, digit_count, max_digits }

// Returns the roundest page between two others. Of several, it's the nearest to halfway, and on a
// tie the lower.
pub fn midpoint(lower: Page, upper: Page) -> Page? {
  claim if result is some(page) {
    lower < page < upper and is_midpoint(page, lower, upper)
  } else {
    upper - lower < 2
  }

  if upper - lower < 2 { return none }

  // Some multiple of the unit is between the two pages, so the one that's nearest to halfway is.
  zeros = most_zeros(lower, upper)
  unit = 10.pow(zeros)
  page = (lower + upper + unit - 1) / (2 * unit) * unit
  proof nearest_roundest_page_is_the_midpoint(page, lower, upper, zeros)
  page
}

// How many zeros a page number ends in.
type ZeroCount = Int where 0 <= it < max_digits

// Returns the most trailing zeros that a page between these two has.
fn most_zeros(lower: Page, upper: Page) -> ZeroCount {
  proved require upper - lower >= 2
  claim round_pages(lower, upper, result) > 0 and round_pages(lower, upper, result + 1) == 0

  var zeros = 0, low: Int = lower, high = upper - 1
  while low / 10 < high / 10 {
    invariant 0 <= zeros < max_digits and 0 <= low < high
    invariant low == lower / 10.power(zeros) and high == (upper - 1) / 10.power(zeros)
    decreases high

    zeros += 1
    low /= 10
    high /= 10
  }

  proof dropping_one_more_digit(lower, zeros)
  zeros
}

// The two pages that a page is the midpoint of. For either end of the list, they're its two ends.
pub data Bounds { lower: Page, upper: Page }

// Returns a page's bounds among the known pages. It takes at most four passes for each digit.
pub fn bounds_of(page: Page, last_known: Page) -> Bounds {
  claim result == bounds_within(page, 1, last_known)
  claim if 1 < page < last_known {
    is_midpoint(page, result.lower, result.upper) and result.upper <= last_known
  } else {
    result.lower == 1 and result.upper == last_known
  }

  var lower: Page = 1, upper = last_known
  while lower < page < upper and midpoint(lower, upper) is some(middle) and middle != page {
    invariant bounds_within(page, lower, upper) == bounds_within(page, 1, last_known)
    invariant if 1 < page < last_known {
      lower < page < upper <= last_known
    } else {
      lower == 1 and upper == last_known
    }

    decreases upper - lower

    if page < middle { upper = middle } else { lower = middle }
  }

  Bounds { lower, upper }
}

// The pages that about halve what's left to search, on each side of the current one.
pub data HalvingLinks {
  // The midpoint of the page and its lower bound, if any page is between them.
  back: Page?,
  // The midpoint of the page and its upper bound, if any page is between them.
  forward: Page?,
}

pub fn Bounds.links_from(self, page: Page) -> HalvingLinks {
  HalvingLinks { back: midpoint(@lower, page), forward: midpoint(page, @upper) }
}

// The page outranks every other that's between the two.
pub spec fn is_midpoint(page: Int, lower: Int, upper: Int) -> Bool {
  opaque

  lower < page < upper
    and every other in lower + 1..upper { other == page or outranks(page, other, lower + upper) }
}

// The rounder page wins, then the one that's nearer to halfway, and then the lower.
spec fn outranks(page: Int, other: Int, twice_halfway: Int) -> Bool {
  (distance, other_distance) = ((2 * page - twice_halfway).abs(), (2 * other - twice_halfway).abs())
  if trailing_zeros(page) != trailing_zeros(other) {
    trailing_zeros(page) > trailing_zeros(other)
  } else {
    distance < other_distance or (distance == other_distance and page < other)
  }
}

spec fn trailing_zeros(number: Int) -> Int {
  claim result >= 0

  if number > 0 and number % 10 == 0 { trailing_zeros(number / 10) + 1 } else { 0 }
}

// Splits a stretch at its midpoint, and then the part that has the page, until the page's turn.
pub spec fn bounds_within(page: Page, lower: Page, upper: Page) -> Bounds {
  decreases upper - lower
  claim lower <= result.lower <= max(lower, page) and min(page, upper) <= result.upper <= upper

  middle = midpoint(lower, upper) else return Bounds { lower, upper }
  if lower < page < middle { return bounds_within(page, lower, middle) }
  if middle < page < upper { return bounds_within(page, middle, upper) }
  Bounds { lower, upper }
}

// How many splits of a stretch come before the page's own.
pub spec fn depth_within(page: Page, lower: Page, upper: Page) -> Int {
  decreases upper - lower
  claim result >= 0

  middle = midpoint(lower, upper) else return 0
  if lower < page < middle { return depth_within(page, lower, middle) + 1 }
  if middle < page < upper { return depth_within(page, middle, upper) + 1 }
  0
}

pub spec fn halving_links_of(page: Page, last_known: Page) -> HalvingLinks {
  bounds = bounds_within(page, 1, last_known)
  HalvingLinks { back: midpoint(bounds.lower, page), forward: midpoint(page, bounds.upper) }
}

// Whether `other` is one of this page's halving links or bounds.
pub spec fn is_halving_link_or_bound(other: Page, page: Page, last_known: Page) -> Bool {
  (links, bounds) = (halving_links_of(page, last_known), bounds_within(page, 1, last_known))
  links.back == other or links.forward == other or bounds.lower == other or bounds.upper == other
}
