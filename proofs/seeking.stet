// Why seeking rows take few clicks: a reader can go to page 1, and then follow the halving links.

part of pagelinks

proof fn seeking_takes_few_clicks(pager: Pager, from: Page, to: Page) {
  spec last_known = pager.total.known_pages()

  require pager.has_room_to_seek(), from <= last_known, to <= last_known

  claim pager.fewest_clicks(from, to) <= 4 * measures.digit_count(last_known) + 1

  fewest_clicks_is_the_least(pager, from, to)
  seeking_room_holds_the_way_down(pager, from)
  seeking_room_holds_the_way_down(pager, 1)

  // The first click is on page 1, whose row has the last page and the whole list's midpoint.
  prove pager.is_within(from, 1, 1)
  if to == last_known { prove pager.is_within(from, to, 2) }
  if 1 < to < last_known and midpoint(1, last_known) is some(middle) {
    halving_links_get_there(pager, from, to, 1, middle, last_known, 2)
    four_splits_settle_each_digit(to, last_known)
  }
}

// The reader is on the midpoint of a stretch that the splitting comes to, and `to` is inside it.
proof fn halving_links_get_there(
  pager: Pager,
  from: Page,
  to: Page,
  lower: Page,
  middle: Page,
  upper: Page,
  clicks: Int,
) {
  spec last_known = pager.total.known_pages()

  require pager.has_room_to_seek(),
    lower < to < upper <= last_known,
    midpoint(lower, upper) == middle
  require every page in lower + 1..upper {
    bounds_within(page, 1, last_known) == bounds_within(page, lower, upper)
  }

  require clicks >= 0, pager.is_within(from, middle, clicks)
  decreases upper - lower

  claim pager.is_within(from, to, clicks + depth_within(to, lower, upper))

  seeking_room_holds_the_way_down(pager, middle)
  if to < middle and midpoint(lower, middle) is some(back) {
    halving_links_get_there(pager, from, to, lower, back, middle, clicks + 1)
  }

  if to > middle and midpoint(middle, upper) is some(forward) {
    halving_links_get_there(pager, from, to, middle, forward, upper, clicks + 1)
  }
}

proof fn seeking_room_holds_the_way_down(pager: Pager, page: Page) {
  spec last_known = pager.total.known_pages()
  spec links = halving.halving_links_of(page, last_known)

  require pager.has_room_to_seek(), page <= last_known

  claim page == 1 or pager.is_one_click(page, 1)
  claim if links.back is some(back) { pager.is_one_click(page, back) }
  claim if links.forward is some(forward) { pager.is_one_click(page, forward) }
  claim if page == 1 and last_known > 1 { pager.is_one_click(page, last_known) }

  prove pager.row_at(page) returns _
  if pager.row_at(page) returns shown {
    prove label.is_shown(shown.labels(), 1)
    prove choice.is_in_reach(shown.labels(), links.back, page)
    prove choice.is_in_reach(shown.labels(), links.forward, page)
    prove if page == 1 { label.is_shown(shown.labels(), last_known) }
  }
}
