// The terms in which choice.stet claims that the room is well spent.

part of choice

// No end, jump or nearest hidden page is left out if a link to it would fit.
pub spec fn has_all_that_fit(labels: [Label], place: Place, widths: Widths, room: Int) -> Bool {
  opaque

  is_shown_if_it_fits(labels, 1, widths, room)
    and is_shown_if_it_fits(labels, place.furthest, widths, room)
    and (every page in 1..=place.furthest {
      if is_jump(page, place.current) { is_shown_if_it_fits(labels, page, widths, room) }
    })
    and every page in 1..=place.furthest {
      if is_next_neighbor(page, labels, place.current) {
        is_shown_if_it_fits(labels, page, widths, room)
      }
    }
}

// No page between this one and the current one is hidden.
pub spec fn is_next_neighbor(page: Int, labels: [Label], current: Page) -> Bool {
  every between in min(page, current) + 1..max(page, current) { is_shown(labels, between) }
}

// The ends get the room first, and the neighbors and jumps share the rest.
pub spec fn keeps_priorities(labels: [Label], place: Place, widths: Widths, room: Int) -> Bool {
  opaque

  spare = room - room_for_ends(place, widths)
  (if spare >= 0 { is_shown(labels, 1) and is_shown(labels, place.furthest) })
    and shares_room(labels, place, widths, spare, strides(place.furthest))
}

// The neighbors and jumps that `spare` is sure to hold are shown, so neither crowds out the other.
spec fn shares_room(
  labels: [Label],
  place: Place,
  widths: Widths,
  spare: Int,
  ranked: [Stride],
) -> Bool {
  (if room_for_pairs(1, 0, place, widths) <= spare { shows_neighbors(labels, place, 1) })
    and every rank, stride in ranked {
      if room_for_pairs(rank / 3 + 1, rank + 1, place, widths) <= spare {
        shows_neighbors(labels, place, rank / 3 + 1) and shows_jumps(labels, place, stride)
      }
    }
}

spec fn shows_neighbors(labels: [Label], place: Place, distance: Int) -> Bool {
  every page in 1..=place.furthest {
    if (page - place.current).abs() <= distance { is_shown(labels, page) }
  }
}

spec fn shows_jumps(labels: [Label], place: Place, stride: Stride) -> Bool {
  (forward, back) = (jump_forward(place.current, stride), jump_back(place.current, stride))
  (forward > place.furthest or is_shown(labels, forward)) and (back < 1 or is_shown(labels, back))
}

// The least room for a row such as `1 … [57] … 99`, with another marker if the list may continue.
pub spec fn room_for_ends(place: Place, widths: Widths) -> Int {
  (current, furthest) = (place.current, place.furthest)
  var room =
    Label.current(current).advance(widths) + room_to_cover(furthest + 1, place.last(), widths)
  if current > 1 {
    room += Label.link(1).advance(widths) + room_to_cover(2, current - 1, widths)
  }

  if current < furthest {
    room += room_to_cover(current + 1, furthest - 1, widths) + Label.link(furthest).advance(widths)
  }

  room
}

// Enough room for so many neighbors and jumps on each side. A jump may add a marker.
spec fn room_for_pairs(neighbors: Int, jumps: Int, place: Place, widths: Widths) -> Int {
  link = widths.widest_of_all_links(place.furthest) + widths.spacing
  2 * neighbors * link + 2 * jumps * (link + widths.gap + widths.spacing)
}
