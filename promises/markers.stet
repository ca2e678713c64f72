// What a gap marker may hide, and what it says.

part of proved

// The link is wider than its marker, and swapping them would overflow the room.
pub proof fn no_marker_hides_one_page_that_would_fit(pager: Pager, current: Page) {
  claim if pager.layout(current) returns row {
    every item in row.items {
      if item.label is :gap(first, last) and last == first {
        extra = pager.widths.link(first) - item.width
        extra > 0 and packed_width(row, pager.widths.spacing) + extra > pager.room
      }
    }
  }

  if pager.layout(current) returns row {
    prove row.items.sum(item => item.width + pager.widths.spacing)
      == room_used(row.labels(), pager.widths)
  }
}

pub proof fn no_end_is_hidden_that_would_fit(pager: Pager, current: Page) {
  claim if pager.layout(current) returns row {
    not hides_needlessly(row, 1, pager)
      and not hides_needlessly(row, last_known_page(pager.total, current), pager)
  }

  if pager.layout(current) returns row {
    items_fit_as_labels_do(row, 1, pager)
    items_fit_as_labels_do(row, last_known_page(pager.total, current), pager)
  }
}

// The run of pages around the current one couldn't be any longer, on either side.
pub proof fn no_neighbor_is_hidden_that_would_fit(pager: Pager, current: Page, page: Page) {
  require page <= last_known_page(pager.total, current)

  claim if pager.layout(current) returns row and is_next_neighbor(page, row.labels(), current) {
    not hides_needlessly(row, page, pager)
  }

  if pager.layout(current) returns row { items_fit_as_labels_do(row, page, pager) }
}

pub proof fn no_jump_is_hidden_that_would_fit(pager: Pager, current: Page, page: Page) {
  require page <= last_known_page(pager.total, current), is_jump(page, current)

  claim if pager.layout(current) returns row { not hides_needlessly(row, page, pager) }

  if pager.layout(current) returns row { items_fit_as_labels_do(row, page, pager) }
}

// A marker that saved no room would hide pages for nothing, and might crowd out other links.
pub proof fn every_marker_saves_room(pager: Pager, current: Page) {
  spec widths = pager.widths

  claim if pager.layout(current) returns row {
    every item in row.items {
      if item.label is :gap(first, some(last)) {
        item.width + widths.spacing < room_for_links(first, last, widths)
      }
    }
  }
}

pub proof fn markers_are_never_side_by_side(pager: Pager, current: Page) {
  claim if pager.layout(current) returns row { markers_are_apart(row.labels()) }
}

// A marker never suggests pages that the list can't have, or an end that isn't known.
pub proof fn markers_say_only_what_is_known(pager: Pager, current: Page) {
  claim if pager.layout(current) returns row {
    every item in row.items {
      match item.label {
        :gap(_, some(last)) => last <= last_known_page(pager.total, current)
        :gap(_, none) => not is_complete(pager.total, current)
        :link(_) | :current(_) => true
      }
    }
  }
}

// A marker hides this page, though the row has room for its link and for any marker that that adds.
pub spec fn hides_needlessly(row: Row, page: Page, pager: Pager) -> Bool {
  spare = pager.room - packed_width(row, pager.widths.spacing)
  any item in row.items {
    item.label.hides(page) and item.label.room_to_show(page, pager.widths) <= spare
  }
}

proof fn items_fit_as_labels_do(row: Row, page: Page, pager: Pager) {
  spec widths = pager.widths

  require row.has_measured_buttons(widths)
  require every item in row.items { item.width == item.label.width(widths) }

  claim hides_needlessly(row, page, pager) != is_shown_if_it_fits(
    row.labels(),
    page,
    widths,
    room_for_labels(buttons_of(row), widths, pager.room),
  )
}
