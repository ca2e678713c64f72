// Counts clicks by a breadth-first search over the pager's own rows.

part of pagelinks

// A search for the fewest clicks would have had to lay out more rows than its caller allowed.
pub data SearchTooLong { max_rows: Size }

SearchTooLong is Shown {
  fn text(self) -> Text {
    "counting the clicks takes more than max_rows ({@max_rows}) rows"
  }
}

// Returns the fewest clicks, on links or buttons, that take a reader from one page to another.
//
// It lays out the row of each page that's fewer clicks away, which may be most of the list. If the
// list may be huge, or the pages come from a stranger, limit that work with `max_rows`.
export fn Pager.clicks(self, from: Int, to: Int, max_rows: Size? = none) -> Int
    fails NoSuchPage | SearchTooLong {
  start = @total.checked_page(from)
  goal = @total.checked_page(to)

  // Only the next button goes past the pages that are known, so that stretch needs no search.
  edge = min(goal, @total.place_of(start).furthest)
  @search(start, edge, max_rows) + (goal - edge)
}

fn Pager.search(self, start: Page, goal: Page, max_rows: Size?) -> Size {
  by_buttons = (goal - start).abs()
  var seen = Set.of([start]), frontier: List<Page> = [start]
  for clicks in 1..by_buttons {
    if max_rows is some(limit) and seen.size > limit { fail SearchTooLong { max_rows: limit } }
    frontier = @explore(frontier, edit seen)
    if seen.has(goal) { return clicks }
  }

  by_buttons
}

// Adds the pages that are one click from the frontier to `seen`, and returns those that are new.
fn Pager.explore(self, frontier: [Page], edit seen: Set<Page>) -> List<Page> {
  var found = List<Page>()
  for page in frontier {
    for target in @row_at(page).targets() {
      if seen.add(target) { found.push(target) }
    }
  }

  found
}
