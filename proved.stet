// The package's promises, stated about the rows that a caller gets. They're only here to be proved.
// Each part has a heading in README.md's "What's proved", and this file has the terms that they
// share. `layout` itself claims that it returns a row for every page of the list.

part promises/pages, promises/markers, promises/buttons, promises/room
part promises/reading, promises/seeking, promises/clicks

import ./choice { each_stride_gets_its_turn, is_in_reach, is_next_neighbor, room_for_ends }
import ./halving { bounds_within, is_halving_link_or_bound }
import ./jumps { is_jump, is_nearest_multiple, strides }
import ./label {
  Label, is_shown, is_shown_if_it_fits, markers_are_apart, room_beside, room_used,
  unbroken_labels_increase,
}
import ./measures { room_for_links }
import ./pagelinks { Button, Page, PageCount, Pager, Row, Total, Widths, least_room, seeking_room }
import ./row { buttons_of, room_for_labels }
import ./strip { Place }

// The last page that's known to exist, given that the reader is on `current`.
pub spec fn last_known_page(total: Total, current: Page) -> Page {
  match total {
    :exactly(pages) | :at_least(pages) => max(pages, current)
    :unknown => current
  }
}

// No page can come after the last known one.
pub spec fn is_complete(total: Total, current: Page) -> Bool {
  not total.allows(last_known_page(total, current) + 1)
}

// The room of the buttons that this page's row leaves out, and of the spacing beside them.
pub spec fn freed_room(pager: Pager, current: Page) -> Int {
  if not pager.omits_dead_buttons { return 0 }
  widths = pager.widths
  previous = if current == 1 { widths.previous + widths.spacing } else { 0 }
  next = if pager.total.allows(current + 1) { 0 } else { widths.next + widths.spacing }
  previous + next
}

// A row's width without its spare room.
pub spec fn packed_width(row: Row, spacing: Int) -> Int {
  items = row.items.sum(item => item.width + spacing) - spacing
  row.previous.room(spacing) + items + row.next.room(spacing)
}
