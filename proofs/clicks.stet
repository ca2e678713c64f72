// Lemmas for the claims in clicks.stet.

part of pagelinks

// Only the frontier's rows can lead to a new page.
proof fn one_click_further(pager: Pager, start: Page, frontier: [Page], clicks: Int) {
  require clicks >= 1, pager.total.allows(start)
  require every page: Page {
    frontier.has(page) == pager.is_fewest(start, page, clicks - 1)
  }

  claim every page in frontier { pager.total.allows(page) } by {
    clicks_stay_in_the_list(pager, start, page, clicks - 1)
  }

  claim every target: Page {
    pager.is_within(start, target, clicks)
      == (pager.is_within(start, target, clicks - 1)
        or any page in frontier { pager.is_one_click(page, target) })
  }
}

proof fn clicks_stay_in_the_list(pager: Pager, from: Page, to: Page, clicks: Int) {
  require pager.total.allows(from), pager.is_within(from, to, clicks)
  claim pager.total.allows(to)

  if clicks > 0 and pager.is_within(from, to, clicks - 1) {
    clicks_stay_in_the_list(pager, from, to, clicks - 1)
  }
}

proof fn buttons_get_there(pager: Pager, from: Page, to: Page) {
  require pager.total.allows(from), pager.total.allows(to)
  decreases (to - from).abs()
  claim pager.is_within(from, to, (to - from).abs())

  if to != from {
    before = if from < to { to - 1 } else { to + 1 }
    buttons_get_there(pager, from, before)
    prove pager.is_one_click(before, to)
  }
}

// Each page after the last known one is a click further away than the page before it.
proof fn past_the_known_pages(pager: Pager, start: Page, edge: Page, to_edge: Int, goal: Page) {
  require edge == pager.total.place_of(start).furthest, edge <= goal, pager.total.allows(goal)
  require pager.is_fewest(start, edge, to_edge)
  decreases goal
  claim pager.is_fewest(start, goal, to_edge + (goal - edge))

  if edge < goal {
    past_the_known_pages(pager, start, edge, to_edge, goal - 1)
    prove pager.is_one_click(goal - 1, goal)
    no_unknown_page_is_skipped(pager, start, goal - 1, to_edge + (goal - edge) - 1)
  }
}

proof fn no_unknown_page_is_skipped(pager: Pager, start: Page, page: Page, clicks: Int) {
  require page >= pager.total.place_of(start).furthest, not pager.is_within(start, page, clicks - 1)
  claim every later: Page {
    if later > page { not pager.is_within(start, later, clicks) }
  }

  if clicks > 0 { no_unknown_page_is_skipped(pager, start, page, clicks - 1) }
  prove every from: Page {
    every to: Page {
      if from < page < to { not pager.is_one_click(from, to) }
    }
  }
}
