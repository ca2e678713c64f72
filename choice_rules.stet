// The terms in which choice.stet claims that the room is well spent.

part of choice

// No end, jump or nearest hidden page is left out if a link to it would fit.
pub spec fn has_all_that_fit(labels: [Label], place: Place, widths: Widths, room: Int) -> Bool {
  opaque

  is_shown_if_it_fits(labels, 1, widths, room)
    and is_shown_if_it_fits(labels, place.last_known, widths, room)
    and (every page in 1..=place.last_known {
      if is_jump(page, place.current) { is_shown_if_it_fits(labels, page, widths, room) }
    })
    and every page in 1..=place.last_known {
      if is_next_neighbor(page, labels, place.current) {
        is_shown_if_it_fits(labels, page, widths, room)
      }
    }
}

// No page between this one and the current one is hidden.
pub spec fn is_next_neighbor(page: Int, labels: [Label], current: Page) -> Bool {
  every between in min(page, current) + 1..max(page, current) { is_shown(labels, between) }
}

// In a reading row, the ends get the room first, and the neighbors and jumps share the rest.
pub spec fn keeps_reading_order(labels: [Label], place: Place, widths: Widths, room: Int) -> Bool {
  opaque

  spare = room - room_for_ends(place, widths)
  (if spare >= 0 { is_shown(labels, 1) and is_shown(labels, place.last_known) })
    and shares_room(labels, place, widths, spare, strides(place.last_known))
}

// The neighbors and jumps that `spare` is sure to hold are shown, so neither crowds out the other.
spec fn shares_room(
  labels: [Label],
  place: Place,
  widths: Widths,
  spare: Int,
  ranked: [Stride],
) -> Bool {
  (if room_for_pairs(1, 0, place, widths) <= spare { shows_neighbors(labels, place, 1) })
    and every rank, stride in ranked {
      if room_for_pairs(neighbors_after(rank + 1), rank + 1, place, widths) <= spare {
        shows_neighbors(labels, place, neighbors_after(rank + 1))
          and shows_jumps(labels, place, stride)
      }
    }
}

// How many neighbors each side has been offered once so many strides have had their turn. One comes
// before the first stride, another before the fourth, and so on.
spec fn neighbors_after(turns: Int) -> Int { (turns + 2) / 3 }

spec fn shows_neighbors(labels: [Label], place: Place, distance: Int) -> Bool {
  every page in 1..=place.last_known {
    if (page - place.current).abs() <= distance { is_shown(labels, page) }
  }
}

spec fn shows_jumps(labels: [Label], place: Place, stride: Stride) -> Bool {
  (forward, back) = (jump_forward(place.current, stride), jump_back(place.current, stride))
  (forward > place.last_known or is_shown(labels, forward)) and (back < 1 or is_shown(labels, back))
}

// The least room for a row such as `1 … [57] … 99`, with another marker if the list may continue.
pub spec fn room_for_ends(place: Place, widths: Widths) -> Int {
  (current, last_known) = (place.current, place.last_known)
  var room = Label.current(current).advance(widths)
    + room_to_cover(last_known + 1, place.final_page(), widths)
  if current > 1 {
    room += Label.link(1).advance(widths) + room_to_cover(2, current - 1, widths)
  }

  if current < last_known {
    room += room_to_cover(current + 1, last_known - 1, widths)
      + Label.link(last_known).advance(widths)
  }

  room
}

// Enough room for so many neighbors and jumps on each side. A jump may add a marker.
spec fn room_for_pairs(neighbors: Int, jumps: Int, place: Place, widths: Widths) -> Int {
  link = widths.widest_of_all_links(place.last_known) + widths.spacing
  2 * neighbors * link + 2 * jumps * (link + widths.gap + widths.spacing)
}

// What a row promises about who gets the room first depends on its kind.
pub spec fn suits_its_kind(
  labels: [Label],
  place: Place,
  widths: Widths,
  room: Int,
  is_seeking: Bool,
) -> Bool {
  if is_seeking {
    has_halving_links_and_bounds_that_fit(labels, place, widths, room)
      and keeps_seeking_order(labels, place, widths, room)
  } else {
    keeps_reading_order(labels, place, widths, room)
  }
}

// No halving link or bound is left out if a link to it would fit.
pub spec fn has_halving_links_and_bounds_that_fit(
  labels: [Label],
  place: Place,
  widths: Widths,
  room: Int,
) -> Bool {
  opaque

  every page in 1..=place.last_known {
    if is_halving_link_or_bound(page, place.current, place.last_known) {
      is_shown_if_it_fits(labels, page, widths, room)
    }
  }
}

// Each page that a seeking row wants is there if the room is sure to hold it and those before it.
pub spec fn keeps_seeking_order(labels: [Label], place: Place, widths: Widths, room: Int) -> Bool {
  opaque

  (current, last_known) = (place.current, place.last_known)
  (links, bounds) = (halving_links_of(current, last_known), bounds_within(current, 1, last_known))
  spare = room - room_to_start(place, widths) - Label.link(1).advance(widths)
  step = room_for_step(last_known, widths)
  (if spare >= 0 { is_shown(labels, 1) })
    and (if spare >= step { is_in_reach(labels, links.forward, current) })
    and (if spare >= 2 * step { is_in_reach(labels, links.back, current) })
    and (if spare >= 3 * step or (spare >= 2 * step and current == 1) {
      is_shown(labels, last_known)
    })
    and (if spare >= 4 * step { is_in_reach(labels, bounds.upper, current) })
    and if spare >= 5 * step { is_in_reach(labels, bounds.lower, current) }
}

// If there's such a page, it's shown or a button reaches it.
pub spec fn is_in_reach(labels: [Label], wanted: Page?, current: Page) -> Bool {
  if wanted is some(page) { (page - current).abs() <= 1 or is_shown(labels, page) }
}

// A step is enough room for any one link, and for the marker that it may add.
pub spec fn room_for_step(last_known: Page, widths: Widths) -> Int {
  widths.widest_of_all_links(last_known) + widths.gap + 2 * widths.spacing
}
