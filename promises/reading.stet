// What a reading row spends its room on first.

part of proved

// If the room would hold `< 1 … [57] … 99 >`, nothing in a reading row takes it from the two ends.
pub proof fn ends_come_first(pager: Pager, current: Page) {
  require not pager.is_seeking
  require room_after_ends(pager, current) >= 0

  claim if pager.layout(current) returns row {
    is_shown(row.labels(), 1) and is_shown(row.labels(), last_known_page(pager.total, current))
  }
}

// With room for the ends and two more links, the pages on each side of the current one are shown.
pub proof fn nearest_neighbors_come_next(pager: Pager, current: Page, page: Page) {
  spec last_known = last_known_page(pager.total, current)
  spec link = pager.widths.widest_of_all_links(last_known) + pager.widths.spacing

  require not pager.is_seeking
  require room_after_ends(pager, current) >= 2 * link
  require page <= last_known, (page - current).abs() == 1

  claim if pager.layout(current) returns row { is_shown(row.labels(), page) }
}

// After the ends, each stride gets its two jumps in turn, with two more neighbors for every three
// strides. The order of `strides` is only tested.
pub proof fn jumps_and_neighbors_take_turns(pager: Pager, current: Page, rank: Size, page: Page) {
  spec last_known = last_known_page(pager.total, current)
  spec link = pager.widths.widest_of_all_links(last_known) + pager.widths.spacing
  spec marker = pager.widths.gap + pager.widths.spacing
  spec neighbors = rank / 3 + 1

  require not pager.is_seeking
  require room_after_ends(pager, current) >= 2 * neighbors * link + 2 * (rank + 1) * (link + marker)
  require page <= last_known

  claim if pager.layout(current) returns row
      and strides(last_known) returns ranked
      and rank < ranked.size {
    if (page - current).abs() <= neighbors or is_nearest_multiple(page, ranked[rank], current) {
      is_shown(row.labels(), page)
    }
  }

  if pager.layout(current) returns row {
    place = Place { current, last_known, may_continue: pager.total is not :exactly(_) }
    room = room_for_labels(buttons_of(row), pager.widths, pager.room)
    each_stride_gets_its_turn(row.labels(), place, pager.widths, room, rank, page)
  }
}

// The room that's left by the buttons, the current page, the two ends and the markers beside them.
pub spec fn room_after_ends(pager: Pager, current: Page) -> Int {
  widths = pager.widths
  last_known = last_known_page(pager.total, current)
  place = Place { current, last_known, may_continue: pager.total is not :exactly(_) }
  taken = widths.previous + widths.spacing + room_for_ends(place, widths) + widths.next
  pager.room + freed_room(pager, current) - taken
}
