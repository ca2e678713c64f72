// The package's rules, stated about the rows that a caller gets. This file is only here for its
// proofs. `layout` itself claims that it returns a row for every page of the list.

import ./choice { each_stride_gets_its_turn, is_in_reach, is_next_neighbor, room_for_ends }
import ./halving { bounds_within, is_halving_link_or_bound }
import ./jumps { is_jump, is_nearest_multiple, strides }
import ./label {
  Label, is_shown, is_shown_if_it_fits, markers_are_apart, room_beside, room_used,
  unbroken_labels_increase,
}
import ./measures { room_for_links }
import ./pagelinks { Button, Page, PageCount, Pager, Row, Total, Widths, least_room, seeking_room }
import ./row { buttons_of, room_for_labels }
import ./strip { Place }

pub proof fn current_page_is_always_shown(pager: Pager, current: Page) {
  claim if pager.layout(current) returns row {
    (any item in row.items { item.label == :current(current) }) and every item in row.items {
      if item.label is :current(page) { page == current }
    }
  }
}

// The rules below read labels through these two methods, which the code uses too.
pub proof fn labels_stand_for_their_own_pages(page: Page, last: Page) {
  claim Label.link(page).first_page() == page and Label.link(page).last_page() == page
  claim Label.current(page).first_page() == page and Label.current(page).last_page() == page
  claim Label.gap(page, last).first_page() == page and Label.gap(page, last).last_page() == last
  claim Label.gap(page, none).first_page() == page and Label.gap(page, none).last_page() >= last
}

// This covers the pages that markers hide, as well as those that are shown.
pub proof fn pages_strictly_increase(pager: Pager, current: Page) {
  claim if pager.layout(current) returns row {
    every j in 0..row.items.size {
      every i in 0..j {
        row.items[i].label.last_page() < row.items[j].label.first_page()
      }
    }
  }

  if pager.layout(current) returns row {
    prove every j in 0..row.items.size {
      every i in 0..j {
        row.items[i].label.last_page() < row.items[j].label.first_page()
      }
    } by {
      // Each label starts just after the one before it.
      unbroken_labels_increase(row.labels(), i, j)
    }
  }
}

// The link is wider than its marker, and swapping them would overflow the room.
pub proof fn no_marker_hides_one_page_that_would_fit(pager: Pager, current: Page) {
  claim if pager.layout(current) returns row {
    every item in row.items {
      if item.label is :gap(first, last) and last == first {
        extra = pager.widths.link(first) - item.width
        extra > 0 and packed_width(row, pager.widths.spacing) + extra > pager.room
      }
    }
  }

  if pager.layout(current) returns row {
    prove row.items.sum(item => item.width + pager.widths.spacing)
      == room_used(row.labels(), pager.widths)
  }
}

// A marker that saved no room would hide pages for nothing, and might crowd out other links.
pub proof fn every_marker_saves_room(pager: Pager, current: Page) {
  spec widths = pager.widths

  claim if pager.layout(current) returns row {
    every item in row.items {
      if item.label is :gap(first, some(last)) {
        item.width + widths.spacing < room_for_links(first, last, widths)
      }
    }
  }
}

// A button is left out just if the caller asks for that and it leads to no page.
pub proof fn only_dead_buttons_are_left_out(pager: Pager, current: Page) {
  claim if pager.layout(current) returns row {
    row.previous.is_left_out == (pager.omits_dead_buttons and not pager.total.allows(current - 1))
      and row.next.is_left_out == (pager.omits_dead_buttons and not pager.total.allows(current + 1))
  }
}

// A reader is never offered a button that does nothing, and is never stranded for lack of one.
pub proof fn drawn_buttons_are_those_that_lead_somewhere(pager: Pager, current: Page) {
  require pager.omits_dead_buttons

  claim if pager.layout(current) returns row {
    every button in [row.previous, row.next] {
      if button.target is some(page) {
        not button.is_left_out and pager.total.allows(page)
      } else {
        button.is_left_out
      }
    }
  }
}

pub proof fn row_with_two_live_buttons_is_the_same_either_way(pager: Pager, current: Page) {
  spec keeping = Pager { ..pager, omits_dead_buttons: false }

  require pager.total.allows(current - 1), pager.total.allows(current + 1)

  claim if pager.layout(current) returns row and keeping.layout(current) returns kept {
    row == kept
  }
}

// Each button is in the same place on every page that has it.
pub proof fn buttons_never_move(pager: Pager, one: Page, other: Page) {
  require pager.total is :exactly(_)

  claim if pager.layout(one) returns a and pager.layout(other) returns b {
    is_unmoved(a.previous, b.previous) and is_unmoved(a.next, b.next)
  }
}

pub proof fn everything_has_its_measured_width(pager: Pager, current: Page) {
  spec widths = pager.widths

  claim if pager.layout(current) returns row {
    row.previous.width == (if row.previous.is_left_out { 0 } else { widths.previous })
      and row.next.width == (if row.next.is_left_out { 0 } else { widths.next })
      and every item in row.items {
        item.width == match item.label {
          :link(page) => widths.link(page)
          :current(page) => widths.link(page) + widths.current_extra
          :gap(_, _) => widths.gap
        }
      }
  }
}

pub proof fn everything_fits(pager: Pager, current: Page) {
  claim if pager.layout(current) returns row {
    row.is_spaced_by(pager.widths.spacing)
      and row.width
        <= max(pager.room, least_room(pager.widths, last_known_page(pager.total, current)))
  }
}

// The rule above would hold of any row if `least_room` could be larger than it has to be.
pub proof fn least_room_is_what_the_widest_page_needs(widths: Widths, pages: PageCount) {
  spec last_known = last_known_page(:exactly(pages), 1)

  claim if least_room(widths, pages) returns room {
    (every page in 1..=last_known { room_for_one_page(page, widths) <= room })
      and any page in 1..=last_known { room_for_one_page(page, widths) == room }
  }
}

// A short list shows every page and shrinks to them. Any other row takes all of its room. A row
// that shrinks or overflows gives back the room of a button that's left out, unless the other would
// move.
pub proof fn row_fills_its_room_unless_every_page_fits(pager: Pager, current: Page) {
  spec widths = pager.widths
  spec last_known = last_known_page(pager.total, current)
  spec freed = freed_room(pager, current)
  spec keeps_next_still = pager.total is :exactly(_) and current == 1 and last_known >= 3
  spec given_back = if keeps_next_still { 0 } else { freed }
  spec room = max(pager.room, least_room(widths, last_known) - given_back)
  spec with_every_page = widths.previous
    + widths.spacing
    + room_for_links(1, last_known, widths)
    + widths.current_extra
    + widths.next

  claim if pager.layout(current) returns row {
    if pager.total is :exactly(_) and with_every_page - freed <= room {
      row.width == min(room, with_every_page - given_back)
        and every page in 1..=last_known { is_shown(row.labels(), page) }
    } else {
      row.width == room
    }
  }
}

pub proof fn items_are_centered(pager: Pager, current: Page) {
  claim if pager.layout(current) returns row { row.is_centered(pager.widths.spacing) }
}

pub proof fn links_lead_to_known_pages(pager: Pager, current: Page) {
  claim if pager.layout(current) returns row {
    every item in row.items {
      if item.label is :link(page) { page <= last_known_page(pager.total, current) }
    }
  }
}

pub proof fn buttons_move_by_one_page(pager: Pager, current: Page) {
  claim if pager.layout(current) returns row {
    if row.previous.target is some(page) { page == current - 1 } else { current == 1 }
  }

  claim if pager.layout(current) returns row {
    (row.next.target is not none) == pager.total.allows(current + 1)
      and if row.next.target is some(page) { page == current + 1 }
  }
}

// Every page is shown or under a marker, unless no such row fits, when the current page stands
// alone.
pub proof fn skipped_pages_are_marked(pager: Pager, current: Page) {
  claim if pager.layout(current) returns row {
    (every item in row.items { item.label.first_page() <= item.label.last_page() })
      and every i in 1..row.items.size {
        row.items[i].label.first_page() == row.items[i - 1].label.last_page() + 1
      }
  }

  claim if pager.layout(current) returns row {
    end: Page? = if is_complete(pager.total, current) {
      last_known_page(pager.total, current)
    } else {
      none
    }

    sides = room_beside(current, 1, end, pager.widths)
    is_cramped =
      row.items.size == 1 and packed_width(row, pager.widths.spacing) + sides > pager.room
    first = row.items[0].label.first_page()
    last = row.items[row.items.size - 1].label.last_page()
    is_cramped or (first == 1 and not pager.total.allows(last + 1))
  }
}

// A marker never suggests pages that the list can't have, or an end that isn't known.
pub proof fn markers_say_only_what_is_known(pager: Pager, current: Page) {
  claim if pager.layout(current) returns row {
    every item in row.items {
      match item.label {
        :gap(_, some(last)) => last <= last_known_page(pager.total, current)
        :gap(_, none) => not is_complete(pager.total, current)
        :link(_) | :current(_) => true
      }
    }
  }
}

pub proof fn markers_are_never_side_by_side(pager: Pager, current: Page) {
  claim if pager.layout(current) returns row { markers_are_apart(row.labels()) }
}

pub proof fn no_end_is_hidden_that_would_fit(pager: Pager, current: Page) {
  claim if pager.layout(current) returns row {
    not hides_needlessly(row, 1, pager)
      and not hides_needlessly(row, last_known_page(pager.total, current), pager)
  }

  if pager.layout(current) returns row {
    items_fit_as_labels_do(row, 1, pager)
    items_fit_as_labels_do(row, last_known_page(pager.total, current), pager)
  }
}

// The run of pages around the current one couldn't be any longer, on either side.
pub proof fn no_neighbor_is_hidden_that_would_fit(pager: Pager, current: Page, page: Page) {
  require page <= last_known_page(pager.total, current)

  claim if pager.layout(current) returns row and is_next_neighbor(page, row.labels(), current) {
    not hides_needlessly(row, page, pager)
  }

  if pager.layout(current) returns row { items_fit_as_labels_do(row, page, pager) }
}

pub proof fn no_jump_is_hidden_that_would_fit(pager: Pager, current: Page, page: Page) {
  require page <= last_known_page(pager.total, current), is_jump(page, current)

  claim if pager.layout(current) returns row { not hides_needlessly(row, page, pager) }

  if pager.layout(current) returns row { items_fit_as_labels_do(row, page, pager) }
}

// If the room would hold `< 1 … [57] … 99 >`, nothing in a reading row takes it from the two ends.
pub proof fn ends_come_first(pager: Pager, current: Page) {
  require not pager.is_seeking
  require room_after_ends(pager, current) >= 0

  claim if pager.layout(current) returns row {
    is_shown(row.labels(), 1) and is_shown(row.labels(), last_known_page(pager.total, current))
  }
}

// With room for two more links, the pages on each side of the current one are shown.
pub proof fn nearest_neighbors_come_next(pager: Pager, current: Page, page: Page) {
  spec last_known = last_known_page(pager.total, current)
  spec link = pager.widths.widest_of_all_links(last_known) + pager.widths.spacing

  require not pager.is_seeking
  require room_after_ends(pager, current) >= 2 * link
  require page <= last_known, (page - current).abs() == 1

  claim if pager.layout(current) returns row { is_shown(row.labels(), page) }
}

// Then each stride gets its two jumps in turn, with two more neighbors for every three strides.
// - The order of `strides` is only tested.
pub proof fn jumps_and_neighbors_take_turns(pager: Pager, current: Page, rank: Size, page: Page) {
  spec last_known = last_known_page(pager.total, current)
  spec link = pager.widths.widest_of_all_links(last_known) + pager.widths.spacing
  spec marker = pager.widths.gap + pager.widths.spacing
  spec neighbors = rank / 3 + 1

  require not pager.is_seeking
  require room_after_ends(pager, current) >= 2 * neighbors * link + 2 * (rank + 1) * (link + marker)
  require page <= last_known

  claim if pager.layout(current) returns row
      and strides(last_known) returns ranked
      and rank < ranked.size {
    if (page - current).abs() <= neighbors or is_nearest_multiple(page, ranked[rank], current) {
      is_shown(row.labels(), page)
    }
  }

  if pager.layout(current) returns row {
    place = Place { current, last_known, may_continue: pager.total is not :exactly(_) }
    room = room_for_labels(buttons_of(row), pager.widths, pager.room)
    each_stride_gets_its_turn(row.labels(), place, pager.widths, room, rank, page)
  }
}

pub proof fn no_halving_link_or_bound_is_hidden_that_would_fit(
  pager: Pager,
  current: Page,
  page: Page,
) {
  require pager.is_seeking,
    is_halving_link_or_bound(page, current, last_known_page(pager.total, current))

  claim if pager.layout(current) returns row { not hides_needlessly(row, page, pager) }

  if pager.layout(current) returns row {
    prove page <= last_known_page(pager.total, current)
    items_fit_as_labels_do(row, page, pager)
  }
}

// The seeking room holds page 1 and both halving links. Room for one more link and its marker
// brings the last known page, then the upper bound, and then the lower.
pub proof fn seeking_row_spends_its_room_in_order(pager: Pager, current: Page) {
  spec widths = pager.widths
  spec last_known = last_known_page(pager.total, current)
  spec bounds = bounds_within(current, 1, last_known)
  spec spare = pager.room + freed_room(pager, current) - seeking_room(widths, last_known)
  spec step = widths.widest_of_all_links(last_known) + widths.gap + 2 * widths.spacing

  require pager.is_seeking

  claim if pager.layout(current) returns row and pager.halving_links(current) returns links {
    (if spare >= -2 * step { is_shown(row.labels(), 1) })
      and (if spare >= -step { is_in_reach(row.labels(), links.forward, current) })
      and (if spare >= 0 { is_in_reach(row.labels(), links.back, current) })
      and (if spare >= step { is_shown(row.labels(), last_known) })
      and (if spare >= 2 * step { is_in_reach(row.labels(), bounds.upper, current) })
      and if spare >= 3 * step { is_in_reach(row.labels(), bounds.lower, current) }
  }
}

// The rule above would hold of any row if `seeking_room` could be larger than it has to be.
pub proof fn seeking_room_is_what_its_row_needs(widths: Widths, pages: PageCount) {
  spec widest = widths.widest_of_all_links(last_known_page(:exactly(pages), 1))
  spec items = widths.link(1) + widest + (widest + widths.current_extra) + widest + 4 * widths.gap

  claim seeking_room(widths, pages) == widths.previous + items + widths.next + 9 * widths.spacing
}

// `clicks` claims that its count is the fewest moves by `is_one_click`. Those are the real clicks.
pub proof fn one_click_is_what_the_row_offers(pager: Pager, from: Page, to: Page) {
  claim if pager.layout(from) returns row { pager.is_one_click(from, to) == row.leads_to(to) }

  // This saves a long search.
  if pager.layout(from) returns row {
    prove pager.links_to(from, to) == row.labels().has(:link(to))
    prove if row.labels().has(:link(to)) { pager.total.allows(to) }
    unfold pager.is_one_click(from, to)
  }
}

// No reader can beat the count, whichever pages they go through.
pub proof fn no_route_is_shorter_than_the_count(pager: Pager, route: [Page], max_rows: Size?) {
  spec moves = route.size - 1

  require route.size > 0
  require every i in 0..moves { pager.is_one_click(route[i], route[i + 1]) }

  claim if pager.clicks(route[0], route[moves], max_rows) returns count { count <= moves }

  if pager.clicks(route[0], route[moves], max_rows) returns count and count > moves {
    route_gets_there(pager, route, moves, count - 1)
  }
}

proof fn route_gets_there(pager: Pager, route: [Page], moves: Int, clicks: Int) {
  require 0 <= moves < route.size, moves <= clicks
  require every i in 0..moves { pager.is_one_click(route[i], route[i + 1]) }
  decreases clicks
  claim pager.is_within(route[0], route[moves], clicks)

  if clicks > 0 {
    route_gets_there(pager, route, max(moves - 1, 0), clicks - 1)
  }
}

proof fn items_fit_as_labels_do(row: Row, page: Page, pager: Pager) {
  spec widths = pager.widths

  require row.has_measured_buttons(widths)
  require every item in row.items { item.width == item.label.width(widths) }

  claim hides_needlessly(row, page, pager) != is_shown_if_it_fits(
    row.labels(),
    page,
    widths,
    room_for_labels(buttons_of(row), widths, pager.room),
  )
}

// A marker hides this page, though the row has room for its link and for any marker that that adds.
pub spec fn hides_needlessly(row: Row, page: Page, pager: Pager) -> Bool {
  spare = pager.room - packed_width(row, pager.widths.spacing)
  any item in row.items {
    item.label.hides(page) and item.label.room_to_show(page, pager.widths) <= spare
  }
}

// The room that's left by the buttons, the current page, the two ends and the markers beside them.
pub spec fn room_after_ends(pager: Pager, current: Page) -> Int {
  widths = pager.widths
  last_known = last_known_page(pager.total, current)
  place = Place { current, last_known, may_continue: pager.total is not :exactly(_) }
  taken = widths.previous + widths.spacing + room_for_ends(place, widths) + widths.next
  pager.room + freed_room(pager, current) - taken
}

// The room of the buttons that this page's row leaves out, and of the spacing beside them.
pub spec fn freed_room(pager: Pager, current: Page) -> Int {
  if not pager.omits_dead_buttons { return 0 }
  widths = pager.widths
  previous = if current == 1 { widths.previous + widths.spacing } else { 0 }
  next = if pager.total.allows(current + 1) { 0 } else { widths.next + widths.spacing }
  previous + next
}

pub spec fn is_unmoved(one: Button, other: Button) -> Bool {
  one.is_left_out or other.is_left_out or (one.x == other.x and one.width == other.width)
}

// The last page that's known to exist, given that the reader is on `current`.
pub spec fn last_known_page(total: Total, current: Page) -> Page {
  match total {
    :exactly(pages) | :at_least(pages) => max(pages, current)
    :unknown => current
  }
}

// No page can come after the last known one.
pub spec fn is_complete(total: Total, current: Page) -> Bool {
  not total.allows(last_known_page(total, current) + 1)
}

// The width of a row such as `< [57] >`.
pub spec fn room_for_one_page(page: Page, widths: Widths) -> Int {
  widths.previous + widths.next + 2 * widths.spacing + widths.link(page) + widths.current_extra
}

// A row's width without its spare room.
pub spec fn packed_width(row: Row, spacing: Int) -> Int {
  items = row.items.sum(item => item.width + spacing) - spacing
  row.previous.room(spacing) + items + row.next.room(spacing)
}
