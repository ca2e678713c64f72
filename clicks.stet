// Counts clicks by a breadth-first search over the pager's own rows.

part of pagelinks

// A search for the fewest clicks would have had to lay out more rows than its caller allowed.
pub data SearchTooLong { max_rows: Size }

SearchTooLong is Shown {
  fn text(self) -> Text {
    "counting the clicks takes more than max_rows ({@max_rows}) rows"
  }
}

// Returns the fewest clicks, on links or buttons, that take a reader from one page to another.
//
// It lays out the row of each page that's fewer clicks away, which may be most of the list. If the
// list may be huge, or the pages come from a stranger, limit that work with `max_rows`.
export fn Pager.clicks(self, from: Int, to: Int, max_rows: Size? = none) -> Int
    fails NoSuchPage | SearchTooLong {
  claim if succeeds { @is_fewest(from, to, result) }
  claim (fails NoSuchPage) == not (@total.allows(from) and @total.allows(to))

  start = @total.checked_page(from)
  goal = @total.checked_page(to)

  // Only the next button goes past the pages that are known, so that stretch needs no search.
  edge = min(goal, @total.place_of(start).furthest)
  to_edge = @search(start, edge, max_rows)
  proof if edge < goal { past_the_known_pages(self, start, edge, to_edge, goal) }
  to_edge + (goal - edge)
}

fn Pager.search(self, start: Page, goal: Page, max_rows: Size?) -> Size {
  proved require @total.allows(start) and @total.allows(goal)
  claim if succeeds {
    @is_fewest(start, goal, result) and result <= (goal - start).abs()
  }

  by_buttons = (goal - start).abs()
  var seen = Set.of([start]), frontier: List<Page> = [start]
  for clicks in 1..by_buttons {
    invariant every page: Page { seen.has(page) == @is_within(start, page, clicks - 1) }
    invariant every page: Page { frontier.has(page) == @is_fewest(start, page, clicks - 1) }
    invariant by_buttons == 0 or not seen.has(goal)

    if max_rows is some(limit) and seen.size > limit { fail SearchTooLong { max_rows: limit } }
    proof one_click_further(self, start, frontier, clicks)
    frontier = @explore(frontier, edit seen)
    if seen.has(goal) { return clicks }
  }

  proof buttons_get_there(self, start, goal)
  by_buttons
}

// Adds the pages that are one click from the frontier to `seen`, and returns those that are new.
fn Pager.explore(self, frontier: [Page], edit seen: Set<Page>) -> List<Page> {
  proved require every page in frontier { @total.allows(page) }
  claim every target: Page {
    seen.has(target)
      == ((old seen).has(target) or any page in frontier { @is_one_click(page, target) })
  }

  claim every target: Page {
    result.has(target) == (seen.has(target) and not (old seen).has(target))
  }

  var found = List<Page>()
  for at, page in frontier {
    invariant every other: Page {
      seen.has(other)
        == ((old seen).has(other) or any i in 0..at { @is_one_click(frontier[i], other) })
    }

    invariant every other: Page {
      found.has(other) == (seen.has(other) and not (old seen).has(other))
    }

    spec before = seen
    targets = @targets_of(page)
    for done, target in targets {
      invariant every other: Page {
        seen.has(other) == (before.has(other) or targets[..done].has(other))
      }

      invariant every other: Page {
        found.has(other) == (seen.has(other) and not (old seen).has(other))
      }

      if seen.add(target) { found.push(target) }
    }
  }

  found
}

fn Pager.targets_of(self, page: Page) -> List<Page> {
  proved require @total.allows(page)
  claim every target: Page { result.has(target) == @is_one_click(page, target) }

  @row_at(page).targets()
}

// A button or a link leads from one page to the other.
pub spec fn Pager.is_one_click(self, from: Page, to: Page) -> Bool {
  opaque

  @total.allows(to) and ((to - from).abs() == 1 or @links_to(from, to))
}

spec fn Pager.links_to(self, from: Page, to: Page) -> Bool {
  @row_at(from) returns _ and if @row_at(from) returns shown { shown.labels().has(:link(to)) }
}

// A reader can get from one page to the other in this many clicks, or in fewer.
pub spec fn Pager.is_within(self, from: Page, to: Page, clicks: Int) -> Bool {
  if clicks <= 0 { return clicks == 0 and to == from }
  @is_within(from, to, clicks - 1) or any before: Page {
    @is_within(from, before, clicks - 1) and @is_one_click(before, to)
  }
}

pub spec fn Pager.is_fewest(self, from: Page, to: Page, clicks: Int) -> Bool {
  @is_within(from, to, clicks) and not @is_within(from, to, clicks - 1)
}
