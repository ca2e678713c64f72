// Splits a list in two at a round page, and each part again, until every page has had its turn.

import ./measures { Page }

// Returns the roundest page between two others. Of several, it's the nearest to halfway, and on a
// tie the lower.
pub fn midpoint(lower: Page, upper: Page) -> Page? {
  if upper - lower < 2 { return none }

  // Some multiple of the unit is between the two pages, so the one that's nearest to halfway is.
  unit = roundest_unit(lower, upper)
  (lower + upper + unit - 1) / (2 * unit) * unit
}

// Returns the highest power of ten that has a multiple between the two pages.
fn roundest_unit(lower: Page, upper: Page) -> Page {
  var unit = 1, below = lower, last = upper - 1
  while below / 10 < last / 10 {
    unit *= 10
    below /= 10
    last /= 10
  }

  unit
}

// The two pages that a page is the midpoint of. For either end of the list, they're its two ends.
pub data Bounds { lower: Page, upper: Page }

// Returns a page's bounds in a list of `last` pages. It takes at most four passes for each digit.
pub fn bounds_of(page: Page, last: Page) -> Bounds {
  var lower: Page = 1, upper = last
  while lower < page < upper and midpoint(lower, upper) is some(middle) and middle != page {
    if page < middle { upper = middle } else { lower = middle }
  }

  Bounds { lower, upper }
}

// The pages that about halve what's left to search, on each side of the current one.
pub data HalvingLinks {
  // The midpoint of the page and its lower bound, if any page is between them.
  back: Page?,
  // The midpoint of the page and its upper bound, if any page is between them.
  forward: Page?,
}

pub fn Bounds.links_from(self, page: Page) -> HalvingLinks {
  HalvingLinks { back: midpoint(@lower, page), forward: midpoint(page, @upper) }
}
