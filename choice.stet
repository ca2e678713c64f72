// Decides what the room between the buttons is spent on.

part choice_rules, proofs/choice

import ./halving { bounds_of, bounds_within, halving_links_of, is_halving_link_or_bound }
import ./jumps {
  Stride, is_jump, is_nearest_multiple, is_round, jump_back, jump_forward,
  nearest_multiple_is_a_jump, strides,
}
import ./label {
  Label, has_no_needless_gap, is_shown, is_shown_if_it_fits, is_unbroken, markers_are_apart,
  markers_save_room, room_to_cover, room_used, shows_current, stops_at,
}
import ./measures { Page, Widths, max_page, room_for_links }
import ./strip {
  Place, Strip, covers_list, done_pages_are_shown_if_they_fit, hidden_page_has_a_marker,
  is_open_only_if_unknown, room_to_start, splitting_saves_nothing,
}

// Each side is offered one more neighbor, and then this many jumps, until the jumps run out.
const jumps_per_neighbor = 3

// Chooses a row's labels. `room` has to include a space after the last of them. One pass is enough,
// since a link that's refused never fits later.
pub fn choose_labels(place: Place, widths: Widths, room: Size, is_seeking: Bool) -> List<Label> {
  claim shows_current(result, place.current)
  claim is_unbroken(result) and stops_at(result, place.last_known)
  claim covers_list(result, place) or (result.size == 1 and room < room_to_start(place, widths))
  claim markers_save_room(result, widths) and markers_are_apart(result)
  claim is_open_only_if_unknown(result, place)
  claim has_no_needless_gap(result, widths, room) and has_all_that_fit(result, place, widths, room)
  claim suits_its_kind(result, place, widths, room, is_seeking)
  claim if Label.current(place.current).advance(widths) <= room {
    room_used(result, widths) <= room
  }

  proof ends_take_more_than_the_start(place, widths)

  // Far pages come first, since the buttons already lead to the nearest neighbors.
  started = if is_seeking {
    start_seeking_row(place, widths, room)
  } else {
    start_reading_row(place, widths, room)
  }

  var strip = started else return [:current(place.current)]
  spec with_far_pages = strip

  ranked = strides(place.last_known)
  var neighbors = Neighbors { first: place.current, last: place.current }
  offer_neighbors_and_jumps(edit strip, edit neighbors, ranked)
  strip.fill_single_gaps()

  proof if is_seeking {
    seeking_rules_outlast_later_links(with_far_pages, strip, neighbors)
  }

  // Every neighbor and jump has been offered, so those that are still hidden don't fit.
  proof no_neighbor_fits(neighbors, strip)
  proof no_jump_fits(ranked, strip)
  proof done_pages_are_shown_if_they_fit(strip)
  strip.labels
}

// Returns a new strip that's been offered the two ends, or none if there's no room for a strip.
// Each kind of row makes its own, since it can't require a bare one. `row.arrange` says why.
fn start_reading_row(place: Place, widths: Widths, room: Size) -> Strip? {
  spec needed = room_for_ends(place, widths)

  claim (result is none) == (room < room_to_start(place, widths))
  claim if result is some(strip) { has_been_offered_its_ends(strip, place, widths, room) }
  claim if result is some(strip) and needed <= room {
    strip.shows(1) and strip.shows(place.last_known) and strip.used <= needed
  }

  var strip = try Strip(place, widths, room)
  proof ends_take_more_than_the_start(place, widths)
  proof hidden_page_has_a_marker(strip, 1)
  strip.offer(1)
  proof hidden_page_has_a_marker(strip, place.last_known)
  prove every label in strip.labels {
    if label.hides(place.last_known) {
      label is :gap(first, last) and first == place.current + 1 and last == place.final_page()
    }
  }

  strip.offer(place.last_known)
  strip
}

// Returns a new strip that's been offered the ends, the halving links and the bounds, or none if
// there's no room for a strip. The links lead down to a page, and the bounds lead back out.
fn start_seeking_row(place: Place, widths: Widths, room: Size) -> Strip? {
  claim (result is none) == (room < room_to_start(place, widths))
  claim if result is some(strip) { has_been_offered_its_ends(strip, place, widths, room) }
  claim if result is some(strip) { is_done_with_halving_links_and_bounds(strip) }
  claim if result is some(strip) { keeps_seeking_order(strip.labels, place, widths, room) }

  var strip = try Strip(place, widths, room)
  bounds = bounds_of(place.current, place.last_known)
  links = bounds.links_from(place.current)
  strip.offer(1)
  offer_beyond_buttons(edit strip, links.forward)
  offer_beyond_buttons(edit strip, links.back)
  strip.offer(place.last_known)
  offer_beyond_buttons(edit strip, bounds.upper)
  offer_beyond_buttons(edit strip, bounds.lower)
  strip
}

// A page that a button reaches waits for its turn as a neighbor.
fn offer_beyond_buttons(edit strip: Strip, wanted: Page?) {
  spec step = room_for_step(old strip.place.last_known, old strip.widths)

  proved require if wanted is some(page) { page <= strip.place.last_known }
  claim strip.grew_from(old strip) and is_done_or_adjacent(strip, wanted)
  claim strip.used <= old strip.used + if wanted is none { 0 } else { step }
  claim if old strip.used + step <= strip.room {
    is_in_reach(strip.labels, wanted, strip.place.current)
  }

  if wanted is some(page) and (page - strip.place.current).abs() > 1 { strip.offer(page) }
}

// Offers neighbors and jumps, in order of their use to the reader.
fn offer_neighbors_and_jumps(edit strip: Strip, edit neighbors: Neighbors, ranked: [Stride]) {
  spec place = old strip.place
  spec widths = old strip.widths
  spec spare = old strip.room - old strip.used

  proved require neighbors.are_shown(strip)
  claim strip.grew_from(old strip) and neighbors.are_shown(strip)
  claim neighbors.is_stuck(strip) and every stride in ranked { is_done_with_jumps(strip, stride) }
  claim shares_room(strip.labels, place, widths, spare, ranked)

  for rank, stride in ranked {
    invariant strip.grew_from(old strip) and neighbors.are_shown(strip)
    invariant strip.used - old strip.used
      <= room_for_pairs(neighbors_after(rank), rank, place, widths)
    invariant if room_for_pairs(neighbors_after(rank), rank, place, widths) <= spare {
      neighbors.reach(neighbors_after(rank), place)
    }

    invariant if rank > 0 {
      shares_room(strip.labels, place, widths, spare, ranked[..rank])
    }

    if rank % jumps_per_neighbor == 0 { neighbors.widen(edit strip) }
    offer_jumps(edit strip, stride)
  }

  while neighbors.widen(edit strip) {
    invariant if room_for_pairs(1, 0, place, widths) <= spare {
      strip.used <= old strip.used or shows_neighbors(strip.labels, place, 1)
    }

    decreases neighbors.first + (max_page - neighbors.last)
  }
}

fn offer_jumps(edit strip: Strip, stride: Stride) {
  spec needed = old strip.used + room_for_pairs(0, 1, old strip.place, old strip.widths)

  claim strip.grew_from(old strip) and strip.used <= needed
  claim is_done_with_jumps(strip, stride)
  claim if needed <= strip.room { shows_jumps(strip.labels, strip.place, stride) }

  strip.offer(jump_forward(strip.place.current, stride))
  strip.offer(jump_back(strip.place.current, stride))
}

// The unbroken run of pages that's shown around the current one.
type Neighbors { first: Page, last: Page }

// Offers one more page on each side, and returns whether the run grew.
fn Neighbors.widen(edit self, edit strip: Strip) -> ignorable Bool {
  spec needed = old strip.used + room_for_pairs(1, 0, old strip.place, old strip.widths)

  proved require @are_shown(strip)
  claim strip.grew_from(old strip) and @are_shown(strip)
  claim result or @is_stuck(strip)
  claim @first <= old @first and @last >= old @last and strip.used <= needed
  claim if needed <= strip.room {
    @first == max(old @first - 1, 1) and @last == min(old @last + 1, strip.place.last_known)
  }

  grew_forward = strip.offer(@last + 1)
  if grew_forward { @last += 1 }
  grew_back = strip.offer(@first - 1)
  if grew_back { @first -= 1 }
  grew_forward or grew_back
}

// Returns a label for every page that's known to exist.
pub fn all_labels(place: Place) -> List<Label> {
  claim result.size == place.last_known and result[place.current - 1] == :current(place.current)
  claim every i, label in result { label == label_for(i + 1, place.current) }
  claim every page in 1..=place.last_known { is_shown(result, page) }

  List.filled_by(place.last_known, i => label_for(i + 1, place.current))
}

fn label_for(page: Page, current: Page) -> Label {
  if page == current { :current(page) } else { :link(page) }
}
