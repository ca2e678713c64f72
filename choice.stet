// Decides what the room between the buttons is spent on.

part choice_rules, proofs/choice

import ./jumps {
  Stride, is_jump, is_nearest_multiple, is_round, jump_back, jump_forward,
  nearest_multiple_is_a_jump, strides,
}
import ./label {
  Label, has_no_needless_gap, is_shown, is_shown_if_it_fits, is_unbroken, room_used,
  shown_page_is_not_hidden, shows_current, stops_at,
}
import ./measures { Page, Widths, max_page }
import ./strip { Place, Strip, covers_list }

// Each side is offered one more neighbor, and then this many jumps, until the jumps run out.
const jumps_per_neighbor = 3

// Chooses a row's labels. `room` has to include a space after the last of them.
pub fn choose_labels(place: Place, widths: Widths, room: Size) -> List<Label> {
  claim shows_current(result, place.current)
  claim is_unbroken(result) and stops_at(result, place.furthest)
  claim covers_list(result, place)
    or (result.size == 1 and room < room_with_markers(place.current, widths))
  claim has_no_needless_gap(result, widths, room) and has_all_that_fit(result, place, widths, room)
  claim is_middle_of_three(place) or keeps_priorities(result, place, widths, room)
  claim if Label.current(place.current).advance(widths) <= room {
    room_used(result, widths) <= room
  }

  var strip = Strip(place, widths, room)
  fill(edit strip)
  if strip.used <= room { strip.labels } else { [:current(place.current)] }
}

// Offers every link again until none is taken. A link that's narrower than the marker that it
// replaces frees room, which may be enough for one that was refused.
fn fill(edit strip: Strip) {
  claim strip.grew_from(old strip)
  claim has_no_needless_gap(strip.labels, strip.widths, strip.room)
  claim has_all_that_fit(strip.labels, strip.place, strip.widths, strip.room)
  claim if (old strip).is_bare() { has_first_choices(strip) }

  ranked = strides(strip.place.furthest)
  var neighbors = Neighbors { first: strip.place.current, last: strip.place.current }
  loop {
    invariant if (old strip).is_bare() { identical(strip, old strip) or has_first_choices(strip) }

    decreases max_page - strip.link_count()

    links = strip.link_count()

    // The ends come first, since the buttons already lead to the nearest neighbors.
    offer_ends(edit strip)
    offer_links(edit strip, edit neighbors, ranked)
    strip.fill_single_gaps()
    if strip.link_count() == links { break }
  }

  proof no_neighbor_fits(neighbors, strip)
  proof no_jump_fits(ranked, strip)
}

fn offer_ends(edit strip: Strip) {
  spec needed = room_for_ends(old strip.place, old strip.widths)

  claim strip.grew_from(old strip)
  claim if strip.link_count() == (old strip).link_count() {
    strip.is_done_with(1) and strip.is_done_with(strip.place.furthest)
  }

  claim if (old strip).is_bare() and needed <= strip.room and not is_middle_of_three(strip.place) {
    strip.shows(1) and strip.shows(strip.place.furthest) and strip.used <= needed
  }

  strip.offer(1)
  strip.offer(strip.place.furthest)
  strip.offer(1)  // The last page may have freed room, by replacing a wider marker.
}

// Offers neighbors and jumps, in order of their use to the reader.
fn offer_links(edit strip: Strip, edit neighbors: Neighbors, ranked: [Stride]) {
  spec place = old strip.place
  spec widths = old strip.widths
  spec spare = old strip.room - old strip.used

  proved require neighbors.are_shown(strip)
  claim strip.grew_from(old strip) and neighbors.are_shown(strip)
  claim if strip.link_count() == (old strip).link_count() {
    neighbors.is_stuck(strip) and every stride in ranked { is_done_with_jumps(strip, stride) }
  }

  claim shares_room(strip.labels, place, widths, spare, ranked)

  for rank, stride in ranked {
    invariant strip.grew_from(old strip) and neighbors.are_shown(strip)
    invariant if strip.link_count() == (old strip).link_count() {
      every i in 0..rank { is_done_with_jumps(old strip, ranked[i]) }
    }

    invariant strip.used - old strip.used <= room_for_pairs((rank + 2) / 3, rank, place, widths)
    invariant if room_for_pairs((rank + 2) / 3, rank, place, widths) <= spare {
      neighbors.reach((rank + 2) / 3, place)
    }

    invariant if rank > 0 {
      shares_room(strip.labels, place, widths, spare, ranked[..rank])
    }

    if rank % jumps_per_neighbor == 0 { neighbors.widen(edit strip) }
    offer_jumps(edit strip, stride)
  }

  spec with_jumps = strip
  while neighbors.widen(edit strip) {
    invariant strip.grew_from(with_jumps) and neighbors.are_shown(strip)
    invariant if room_for_pairs(1, 0, place, widths) <= spare {
      strip.used <= old strip.used or shows_neighbors(strip.labels, place, 1)
    }

    decreases neighbors.first + (max_page - neighbors.last)
  }
}

fn offer_jumps(edit strip: Strip, stride: Stride) {
  spec needed = old strip.used + room_for_pairs(0, 1, old strip.place, old strip.widths)

  claim strip.grew_from(old strip) and strip.used <= needed
  claim if strip.link_count() == (old strip).link_count() { is_done_with_jumps(strip, stride) }
  claim if needed <= strip.room { shows_jumps(strip.labels, strip.place, stride) }

  strip.offer(jump_forward(strip.place.current, stride))
  strip.offer(jump_back(strip.place.current, stride))
}

// The unbroken run of pages that's shown around the current one.
type Neighbors { first: Page, last: Page }

// Offers one more page on each side, and returns whether the run grew.
fn Neighbors.widen(edit self, edit strip: Strip) -> ignorable Bool {
  spec needed = old strip.used + room_for_pairs(1, 0, old strip.place, old strip.widths)

  proved require @are_shown(strip)
  claim strip.grew_from(old strip) and @are_shown(strip)
  claim result or @is_stuck(strip)
  claim @first <= old @first and @last >= old @last and strip.used <= needed
  claim if needed <= strip.room {
    @first == max(old @first - 1, 1) and @last == min(old @last + 1, strip.place.furthest)
  }

  grew_forward = strip.offer(@last + 1)
  if grew_forward { @last += 1 }
  grew_back = strip.offer(@first - 1)
  if grew_back { @first -= 1 }
  grew_forward or grew_back
}

// Returns the room that it takes to show every page up to `last`, or none if that's above `room`.
pub fn room_for_all(last: Page, widths: Widths, room: Size) -> Size? {
  claim (result is none) == (widths.current_extra + room_for_links(last, widths) > room)
  claim if result is some(needed) {
    needed == widths.current_extra + room_for_links(last, widths)
  }

  var needed: Int = widths.current_extra
  for page in 1..last + 1 {
    invariant needed == widths.current_extra + room_for_links(page - 1, widths)
    invariant page == 1 or needed <= room

    needed += widths.link(page) + widths.spacing
    if needed > room { return none }
  }

  needed
}

// Returns a label for every page that's known to exist.
pub fn all_labels(place: Place) -> List<Label> {
  claim result.size == place.furthest and result[place.current - 1] == :current(place.current)
  claim every i, label in result { label == label_for(i + 1, place.current) }
  claim every page in 1..=place.furthest { is_shown(result, page) }

  List.filled_by(place.furthest, i => label_for(i + 1, place.current))
}

fn label_for(page: Page, current: Page) -> Label {
  if page == current { :current(page) } else { :link(page) }
}
