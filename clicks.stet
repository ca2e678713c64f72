// Counts clicks by a breadth-first search over the pager's own rows.

part of pagelinks

// A search for the fewest clicks would have had to lay out more rows than its caller allowed.
pub data SearchTooLong { max_rows: Size }

SearchTooLong is Shown {
  fn text(self) -> Text {
    "counting the clicks takes more than max_rows ({@max_rows}) rows"
  }
}

// Returns the fewest clicks, on links or buttons, that take a reader from one page to another.
//
// It lays out the row of each page that's fewer clicks away, which may be most of the list. If the
// list may be huge, or the pages come from a stranger, limit that work with `max_rows`.
export fn Pager.clicks(self, from: Int, to: Int, max_rows: Size? = none) -> Int
    fails NoSuchPage | SearchTooLong {
  claim if succeeds { @is_fewest(from, to, result) }
  claim (fails NoSuchPage) == not (@total.allows(from) and @total.allows(to))
  claim if @total.allows(from) and @total.allows(to) {
    (fails SearchTooLong) == (max_rows is some(limit) and @rows_needed(from, to) > limit)
  }

  claim if succeeds and @has_room_to_seek() and max(from, to) <= @total.known_pages() {
    result <= 4 * measures.digit_count(@total.known_pages()) + 1
  }

  claim if fails NoSuchPage(failure) {
    failure.number == if @total.allows(from) { to } else { from }
  }

  claim if fails SearchTooLong(failure) { max_rows == failure.max_rows }
  claim if max_rows is some(limit) { Pager.row_at.calls.size <= limit }

  start = @total.checked_page(from)
  goal = @total.checked_page(to)

  // Only the next button goes past the pages that are known, so that stretch needs no search.
  edge = min(goal, @total.place_of(start).last_known)
  proof fewest_clicks_by_way_of_the_edge(self, start, edge, goal)
  proof if @has_room_to_seek() and max(start, goal) <= @total.known_pages() {
    seeking_takes_few_clicks(self, start, goal)
  }

  @search(start, edge, max_rows) + (goal - edge)
}

fn Pager.search(self, start: Page, goal: Page, max_rows: Size?) -> Size {
  spec depth = min(@fewest_clicks(start, goal), (goal - start).abs() - 1)

  proved require @total.allows(start) and @total.allows(goal)
  claim if succeeds {
    result == @fewest_clicks(start, goal) and result <= (goal - start).abs()
  }

  claim fails == (max_rows is some(limit) and @pages_within(start, depth - 1) > limit)
  claim if max_rows is some(limit) { Pager.row_at.calls.size <= limit }

  proof fewest_clicks_is_the_least(self, start, goal)
  proof pages_within_grows(self, start, -1, depth - 1)
  by_buttons = (goal - start).abs()
  var seen = Set.of([start]), frontier: List<Page> = [start]
  for clicks in 1..by_buttons {
    invariant every page: Page { seen.has(page) == @is_within(start, page, clicks - 1) }
    invariant every page: Page { frontier.has(page) == @is_fewest(start, page, clicks - 1) }
    invariant by_buttons == 0 or not seen.has(goal)
    invariant Pager.row_at.calls.size == seen.size - frontier.size
    invariant if max_rows is some(limit) { seen.size - frontier.size <= limit }
    invariant seen.size - frontier.size == @pages_within(start, clicks - 2)

    proof pages_within_is_a_size(self, start, clicks - 1, seen)
    proof pages_within_grows(self, start, clicks - 1, depth - 1)
    if max_rows is some(limit) and seen.size > limit { fail SearchTooLong { max_rows: limit } }
    proof one_click_further(self, start, frontier, clicks)
    frontier = @explore(frontier, edit seen)
    if seen.has(goal) { return clicks }
  }

  proof buttons_get_there(self, start, goal)
  by_buttons
}

// Adds the pages that are one click from the frontier to `seen`, and returns those that are new.
fn Pager.explore(self, frontier: [Page], edit seen: Set<Page>) -> List<Page> {
  proved require every page in frontier { @total.allows(page) }
  claim every target: Page {
    seen.has(target)
      == ((old seen).has(target) or any page in frontier { @is_one_click(page, target) })
  }

  claim every target: Page {
    result.has(target) == (seen.has(target) and not (old seen).has(target))
  }

  claim seen.size == old seen.size + result.size and Pager.row_at.calls.size == frontier.size

  var found = List<Page>()
  for at, page in frontier {
    invariant every other: Page {
      seen.has(other)
        == ((old seen).has(other) or any i in 0..at { @is_one_click(frontier[i], other) })
    }

    spec before = seen
    targets = @targets_of(page)
    for done, target in targets {
      invariant every other: Page {
        seen.has(other) == (before.has(other) or targets[..done].has(other))
      }

      invariant every other: Page {
        found.has(other) == (seen.has(other) and not (old seen).has(other))
      }

      if seen.add(target) { found.push(target) }
    }
  }

  found
}

fn Pager.targets_of(self, page: Page) -> List<Page> {
  proved require @total.allows(page)
  claim every target: Page { result.has(target) == @is_one_click(page, target) }
  claim Pager.row_at.calls.size == 1

  @row_at(page).targets()
}

// The rows are for seeking, and have the seeking room for the pages that the total gives. No row
// panics or runs forever, so the last part only supposes that there's the memory for one.
pub spec fn Pager.has_room_to_seek(self) -> Bool {
  last_known = @total.known_pages()
  @is_seeking
    and @room >= seeking_room(@widths, last_known)
    and every page in 1..=last_known { @row_at(page) returns _ }
}

// A button or a link leads from one page to the other.
pub spec fn Pager.is_one_click(self, from: Page, to: Page) -> Bool {
  opaque

  @total.allows(to) and ((to - from).abs() == 1 or @links_to(from, to))
}

pub spec fn Pager.links_to(self, from: Page, to: Page) -> Bool {
  @row_at(from) returns _ and if @row_at(from) returns shown { shown.labels().has(:link(to)) }
}

// A reader can get from one page to the other in this many clicks, or in fewer.
pub spec fn Pager.is_within(self, from: Page, to: Page, clicks: Int) -> Bool {
  if clicks <= 0 { return clicks == 0 and to == from }
  @is_within(from, to, clicks - 1) or any before: Page {
    @is_within(from, before, clicks - 1) and @is_one_click(before, to)
  }
}

pub spec fn Pager.is_fewest(self, from: Page, to: Page, clicks: Int) -> Bool {
  @is_within(from, to, clicks) and not @is_within(from, to, clicks - 1)
}

// The buttons take a click for each page, so no count above that has to be tried.
pub spec fn Pager.fewest_clicks(self, from: Page, to: Page) -> Int {
  opaque

  by_buttons = (to - from).abs()
  range_list(0, by_buttons).find_where(clicks => @is_within(from, to, clicks)) else by_buttons
}

// The search needs the row of each page that's nearer than its goal, but stops a click short of the
// way by buttons. If `to` isn't known to exist, the goal is the last page that is.
pub spec fn Pager.rows_needed(self, from: Page, to: Page) -> Int {
  goal = min(to, @total.place_of(from).last_known)
  depth = min(@fewest_clicks(from, goal), (goal - from).abs() - 1)
  @pages_within(from, depth - 1)
}

spec fn Pager.pages_within(self, from: Page, clicks: Int) -> Int {
  opaque

  range_list(1, max_page + 1)
    .count(number => Page.of(number) is some(page) and @is_within(from, page, clicks))
}
