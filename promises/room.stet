// How wide a row is, and where things sit in it.

part of proved

pub proof fn everything_fits(pager: Pager, current: Page) {
  claim if pager.layout(current) returns row {
    row.is_spaced_by(pager.widths.spacing)
      and row.width
        <= max(pager.room, least_room(pager.widths, last_known_page(pager.total, current)))
  }
}

pub proof fn everything_has_its_measured_width(pager: Pager, current: Page) {
  spec widths = pager.widths

  claim if pager.layout(current) returns row {
    row.previous.width == (if row.previous.is_left_out { 0 } else { widths.previous })
      and row.next.width == (if row.next.is_left_out { 0 } else { widths.next })
      and every item in row.items {
        item.width == match item.label {
          :link(page) => widths.link(page)
          :current(page) => widths.link(page) + widths.current_extra
          :gap(_, _) => widths.gap
        }
      }
  }
}

pub proof fn items_are_centered(pager: Pager, current: Page) {
  claim if pager.layout(current) returns row { row.is_centered(pager.widths.spacing) }
}

// A short list shows every page and shrinks to them. Any other row takes all of its room. A row
// that shrinks or overflows gives back the room of a button that's left out, unless the other would
// move.
pub proof fn row_fills_its_room_unless_every_page_fits(pager: Pager, current: Page) {
  spec widths = pager.widths
  spec last_known = last_known_page(pager.total, current)
  spec freed = freed_room(pager, current)
  spec keeps_next_still = pager.total is :exactly(_) and current == 1 and last_known >= 3
  spec given_back = if keeps_next_still { 0 } else { freed }
  spec room = max(pager.room, least_room(widths, last_known) - given_back)
  spec with_every_page = widths.previous
    + widths.spacing
    + room_for_links(1, last_known, widths)
    + widths.current_extra
    + widths.next

  claim if pager.layout(current) returns row {
    if pager.total is :exactly(_) and with_every_page - freed <= room {
      row.width == min(room, with_every_page - given_back)
        and every page in 1..=last_known { is_shown(row.labels(), page) }
    } else {
      row.width == room
    }
  }
}

// `everything_fits` would hold of any row if `least_room` could be larger than it has to be.
pub proof fn least_room_is_what_the_widest_page_needs(widths: Widths, pages: PageCount) {
  spec last_known = last_known_page(:exactly(pages), 1)

  claim if least_room(widths, pages) returns room {
    (every page in 1..=last_known { room_for_one_page(page, widths) <= room })
      and any page in 1..=last_known { room_for_one_page(page, widths) == room }
  }
}

// The width of a row such as `< [57] >`.
pub spec fn room_for_one_page(page: Page, widths: Widths) -> Int {
  widths.previous + widths.next + 2 * widths.spacing + widths.link(page) + widths.current_extra
}
