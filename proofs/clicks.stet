// Lemmas for the claims in clicks.stet.

part of pagelinks

// Only the frontier's rows can lead to a new page.
proof fn one_click_further(pager: Pager, start: Page, frontier: [Page], clicks: Int) {
  require clicks >= 1, pager.total.allows(start)
  require every page: Page {
    frontier.has(page) == pager.is_fewest(start, page, clicks - 1)
  }

  claim every page in frontier { pager.total.allows(page) }

  claim every target: Page {
    pager.is_within(start, target, clicks)
      == (pager.is_within(start, target, clicks - 1)
        or any page in frontier { pager.is_one_click(page, target) })
  }
}

proof fn buttons_get_there(pager: Pager, from: Page, to: Page) {
  require pager.total.allows(from), pager.total.allows(to)
  decreases (to - from).abs()
  claim pager.is_within(from, to, (to - from).abs())

  if to != from {
    before = if from < to { to - 1 } else { to + 1 }
    buttons_get_there(pager, from, before)
  }
}

// Each page after the last known one is a click further away than the page before it.
proof fn past_the_known_pages(pager: Pager, start: Page, edge: Page, to_edge: Int, goal: Page) {
  require edge == pager.total.place_of(start).last_known, edge <= goal, pager.total.allows(goal)
  require pager.is_fewest(start, edge, to_edge)
  decreases goal
  claim pager.is_fewest(start, goal, to_edge + (goal - edge))

  if edge < goal {
    past_the_known_pages(pager, start, edge, to_edge, goal - 1)
    no_unknown_page_is_skipped(pager, start, goal - 1, to_edge + (goal - edge) - 1)
  }
}

proof fn no_unknown_page_is_skipped(pager: Pager, start: Page, page: Page, clicks: Int) {
  require page >= pager.total.place_of(start).last_known,
    not pager.is_within(start, page, clicks - 1)
  claim every later: Page {
    if later > page { not pager.is_within(start, later, clicks) }
  }

  if clicks > 0 { no_unknown_page_is_skipped(pager, start, page, clicks - 1) }

  // No click leaps over this page, since links only lead to pages that are known.
  prove every from: Page {
    every to: Page {
      if from < page < to { not pager.is_one_click(from, to) }
    }
  }
}

proof fn fewest_clicks_is_the_least(pager: Pager, from: Page, to: Page) {
  spec fewest = pager.fewest_clicks(from, to)

  require pager.total.allows(from), pager.total.allows(to)

  claim 0 <= fewest <= (to - from).abs()
  claim every clicks: Int { pager.is_within(from, to, clicks) == (clicks >= fewest) }

  buttons_get_there(pager, from, to)
}

proof fn fewest_clicks_by_way_of_the_edge(pager: Pager, start: Page, edge: Page, goal: Page) {
  require pager.total.allows(start), pager.total.allows(goal)
  require edge == min(goal, pager.total.place_of(start).last_known)
  claim pager.is_fewest(start, goal, pager.fewest_clicks(start, edge) + (goal - edge))

  fewest_clicks_is_the_least(pager, start, edge)
  if edge < goal {
    past_the_known_pages(pager, start, edge, pager.fewest_clicks(start, edge), goal)
  }
}

proof fn pages_within_grows(pager: Pager, from: Page, few: Int, many: Int) {
  claim if few <= many {
    pager.pages_within(from, few) <= pager.pages_within(from, many)
  }

  claim if few < 0 { pager.pages_within(from, few) == 0 }
  claim if many < 0 { pager.pages_within(from, many) == 0 }

  if few <= many {
    prove every page: Page {
      if pager.is_within(from, page, few) { pager.is_within(from, page, many) }
    }
  }
}

proof fn pages_within_is_a_size(pager: Pager, from: Page, clicks: Int, pages: Set<Page>) {
  require every page: Page { pages.has(page) == pager.is_within(from, page, clicks) }
  claim pager.pages_within(from, clicks) == pages.size

  unfold pager.pages_within(from, clicks)
  distinct_pages_are_counted_once(pages.keys())
}

proof fn distinct_pages_are_counted_once(pages: [Page]) {
  require pages.all_distinct(page => page)
  claim range_list(1, max_page + 1)
      .count(number => Page.of(number) is some(page) and pages.has(page))
    == pages.size

  if pages.last() is some(last) {
    rest = pages[..pages.size - 1]
    distinct_pages_are_counted_once(rest)
    count_differs_at(
      range_list(1, max_page + 1),
      last - 1,
      number => Page.of(number) is some(page) and pages.has(page),
      number => Page.of(number) is some(page) and rest.has(page),
    )
  }
}
