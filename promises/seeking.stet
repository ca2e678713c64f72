// What a seeking row spends its room on first.

part of proved

// The seeking room holds page 1 and both halving links. Room for one more link and its marker
// brings the last known page, then the upper bound, and then the lower.
pub proof fn seeking_row_spends_its_room_in_order(pager: Pager, current: Page) {
  spec widths = pager.widths
  spec last_known = last_known_page(pager.total, current)
  spec bounds = bounds_within(current, 1, last_known)
  spec spare = pager.room + freed_room(pager, current) - seeking_room(widths, last_known)
  spec step = widths.widest_of_all_links(last_known) + widths.gap + 2 * widths.spacing

  require pager.is_seeking

  claim if pager.layout(current) returns row and pager.halving_links(current) returns links {
    (if spare >= -2 * step { is_shown(row.labels(), 1) })
      and (if spare >= -step { is_in_reach(row.labels(), links.forward, current) })
      and (if spare >= 0 { is_in_reach(row.labels(), links.back, current) })
      and (if spare >= step { is_shown(row.labels(), last_known) })
      and (if spare >= 2 * step { is_in_reach(row.labels(), bounds.upper, current) })
      and if spare >= 3 * step { is_in_reach(row.labels(), bounds.lower, current) }
  }
}

// `seeking_row_spends_its_room_in_order` would hold of any row if `seeking_room` could be larger
// than it has to be.
pub proof fn seeking_room_is_what_its_row_needs(widths: Widths, pages: PageCount) {
  spec widest = widths.widest_of_all_links(last_known_page(:exactly(pages), 1))
  spec items = widths.link(1) + widest + (widest + widths.current_extra) + widest + 4 * widths.gap

  claim seeking_room(widths, pages) == widths.previous + items + widths.next + 9 * widths.spacing
}

pub proof fn no_halving_link_or_bound_is_hidden_that_would_fit(
  pager: Pager,
  current: Page,
  page: Page,
) {
  require pager.is_seeking,
    is_halving_link_or_bound(page, current, last_known_page(pager.total, current))

  claim if pager.layout(current) returns row { not hides_needlessly(row, page, pager) }

  if pager.layout(current) returns row {
    prove page <= last_known_page(pager.total, current)
    items_fit_as_labels_do(row, page, pager)
  }
}
