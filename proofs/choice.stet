// Lemmas for the claims in choice.stet, and terms for its helpers' claims.

part of choice

// The strip is for this row, and each end is shown or doesn't fit.
spec fn has_been_offered_its_ends(strip: Strip, place: Place, widths: Widths, room: Size) -> Bool {
  strip.place == place
    and strip.widths == widths
    and strip.room == room
    and strip.is_done_with(1)
    and strip.is_done_with(place.last_known)
}

spec fn is_done_with_jumps(strip: Strip, stride: Stride) -> Bool {
  strip.is_done_with(jump_forward(strip.place.current, stride))
    and strip.is_done_with(jump_back(strip.place.current, stride))
}

spec fn is_done_with_halving_links_and_bounds(strip: Strip) -> Bool {
  every page in 1..=strip.place.last_known {
    if is_halving_link_or_bound(page, strip.place.current, strip.place.last_known) {
      is_done_or_adjacent(strip, page)
    }
  }
}

spec fn is_done_or_adjacent(strip: Strip, wanted: Page?) -> Bool {
  if wanted is some(page) {
    (page - strip.place.current).abs() <= 1 or strip.is_done_with(page)
  }
}

// The run goes this far on each side, or else to the end of the known pages.
spec fn Neighbors.reach(self, distance: Int, place: Place) -> Bool {
  @first <= max(place.current - distance, 1)
    and @last >= min(place.current + distance, place.last_known)
}

spec fn Neighbors.are_shown(self, strip: Strip) -> Bool {
  @first <= strip.place.current <= @last <= strip.place.last_known
    and every page in @first..=@last { strip.shows(page) }
}

spec fn Neighbors.is_stuck(self, strip: Strip) -> Bool {
  (@last >= strip.place.last_known or strip.refuses(@last + 1))
    and (@first == 1 or strip.refuses(@first - 1))
}

proof fn ends_take_more_than_the_start(place: Place, widths: Widths) {
  spec current = place.current
  spec last_known = place.last_known

  claim if current > 1 {
    room_to_cover(1, current - 1, widths)
      <= Label.link(1).advance(widths) + room_to_cover(2, current - 1, widths)
  }

  claim if current < last_known {
    room_to_cover(current + 1, place.final_page(), widths)
      <= room_to_cover(current + 1, last_known - 1, widths)
        + Label.link(last_known).advance(widths)
        + room_to_cover(last_known + 1, place.final_page(), widths)
  }

  // Each end splits the gap on its own side.
  if current > 1 { splitting_saves_nothing(1, 1, current - 1, widths) }
  if current < last_known {
    // If the list may continue, this gap goes on past the last known page.
    splitting_saves_nothing(current + 1, last_known, place.final_page(), widths)
  }
}

proof fn no_neighbor_fits(neighbors: Neighbors, strip: Strip) {
  require neighbors.are_shown(strip), neighbors.is_stuck(strip)
  claim every page in 1..=strip.place.last_known {
    if is_next_neighbor(page, strip.labels, strip.place.current) { strip.is_done_with(page) }
  }
}

proof fn no_jump_fits(ranked: [Stride], strip: Strip) {
  spec place = strip.place

  require every stride: Stride {
    if is_round(stride) and stride < place.last_known { ranked.has(stride) }
  }

  require every stride in ranked { is_done_with_jumps(strip, stride) }

  claim every page in 1..place.last_known {
    if is_jump(page, place.current) { strip.is_done_with(page) }
  }

  prove every page in 1..place.last_known {
    every stride: Stride {
      if is_round(stride) and is_nearest_multiple(page, stride, place.current) {
        strip.is_done_with(page)
      }
    }
  } by {
    nearest_multiple_is_a_jump(page, stride, place.current)
  }
}

// A halving link or a bound that was passed over has had its turn as a neighbor.
proof fn seeking_rules_outlast_later_links(before: Strip, after: Strip, neighbors: Neighbors) {
  require after.grew_from(before), neighbors.are_shown(after), neighbors.is_stuck(after)
  require is_done_with_halving_links_and_bounds(before)
  require keeps_seeking_order(before.labels, before.place, before.widths, before.room)

  claim has_halving_links_and_bounds_that_fit(after.labels, after.place, after.widths, after.room)
  claim keeps_seeking_order(after.labels, after.place, after.widths, after.room)

  done_pages_are_shown_if_they_fit(after)
}

pub proof fn each_stride_gets_its_turn(
  labels: [Label],
  place: Place,
  widths: Widths,
  room: Int,
  rank: Size,
  page: Page,
) {
  require keeps_reading_order(labels, place, widths, room), page <= place.last_known
  require room_for_ends(place, widths)
      + room_for_pairs(neighbors_after(rank + 1), rank + 1, place, widths)
    <= room

  claim if strides(place.last_known) returns ranked and rank < ranked.size {
    if (page - place.current).abs() <= neighbors_after(rank + 1)
        or is_nearest_multiple(page, ranked[rank], place.current) {
      is_shown(labels, page)
    }
  }

  if strides(place.last_known) returns ranked
      and rank < ranked.size
      and is_nearest_multiple(page, ranked[rank], place.current) {
    nearest_multiple_is_a_jump(page, ranked[rank], place.current)
  }
}

pub proof fn all_labels_take_their_room(place: Place, widths: Widths) {
  claim if all_labels(place) returns labels {
    room_used(labels, widths) == widths.current_extra + room_for_links(1, place.last_known, widths)
  }

  // This saves a long search.
  if all_labels(place) returns labels {
    first_labels_take_their_room(labels, place.current, widths)
  }
}

proof fn first_labels_take_their_room(labels: [Label], current: Page, widths: Widths) {
  spec extra = if current <= labels.size { widths.current_extra } else { 0 }

  require labels.size <= max_page, every i, label in labels { label == label_for(i + 1, current) }

  claim room_used(labels, widths) == extra + room_for_links(1, labels.size, widths)

  if labels.size > 0 {
    first_labels_take_their_room(labels[..labels.size - 1], current, widths)
  }
}
