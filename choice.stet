// Decides what the room between the buttons is spent on.

import ./jumps { Stride, jump_back, jump_forward, strides }
import ./label { Label, has_no_needless_gap, is_unbroken, room_used, shows_current, stops_at }
import ./measures { Page, Widths, max_page }
import ./strip { Place, Strip, covers_list }

// Each side is offered one more neighbor, and then this many jumps, until the jumps run out.
const jumps_per_neighbor = 3

// Chooses a row's labels. `room` has to include a space after the last of them.
pub fn choose_labels(place: Place, widths: Widths, room: Size) -> List<Label> {
  claim shows_current(result, place.current)
  claim is_unbroken(result) and stops_at(result, place.furthest)
  claim covers_list(result, place)
    or (result.size == 1 and room < room_with_markers(place.current, widths))
  claim has_no_needless_gap(result, widths, room)
  claim if Label.current(place.current).advance(widths) <= room {
    room_used(result, widths) <= room
  }

  var strip = Strip(place, widths, room)
  fill(edit strip)
  if strip.used <= room { strip.labels } else { [:current(place.current)] }
}

// Offers every link again until none is taken. A link that's narrower than the marker that it
// replaces frees room, which may be enough for one that was refused.
fn fill(edit strip: Strip) {
  claim strip.grew_from(old strip)
  claim has_no_needless_gap(strip.labels, strip.widths, strip.room)

  ranked = strides(strip.place.furthest)
  var neighbors = Neighbors { first: strip.place.current, last: strip.place.current }
  loop {
    decreases max_page - strip.link_count()

    links = strip.link_count()
    offer_links(edit strip, edit neighbors, ranked)
    strip.fill_single_gaps()
    if strip.link_count() == links { return }
  }
}

// Offers pages in order of their use to the reader.
fn offer_links(edit strip: Strip, edit neighbors: Neighbors, ranked: [Stride]) {
  claim strip.grew_from(old strip)

  // The ends come first, since the buttons already lead to the nearest neighbors.
  strip.offer(1)
  strip.offer(strip.place.furthest)
  strip.offer(1)  // The last page may have freed room, by replacing a wider marker.

  current = strip.place.current
  for rank, stride in ranked {
    if rank % jumps_per_neighbor == 0 { neighbors.widen(edit strip) }
    strip.offer(jump_forward(current, stride))
    strip.offer(jump_back(current, stride))
  }

  while neighbors.widen(edit strip) { decreases neighbors.first + (max_page - neighbors.last) }
}

// The unbroken run of pages that's shown around the current one.
type Neighbors { first: Page, last: Page }

// Offers one more page on each side, and returns whether the run grew.
fn Neighbors.widen(edit self, edit strip: Strip) -> ignorable Bool {
  claim strip.grew_from(old strip)

  grew_forward = strip.offer(@last + 1)
  if grew_forward { @last += 1 }
  grew_back = strip.offer(@first - 1)
  if grew_back { @first -= 1 }
  grew_forward or grew_back
}

// Returns the room that it takes to show every page up to `last`, or none if that's above `room`.
pub fn room_for_all(last: Page, widths: Widths, room: Size) -> Size? {
  claim (result is none) == (widths.current_extra + room_for_links(last, widths) > room)
  claim if result is some(needed) {
    needed == widths.current_extra + room_for_links(last, widths)
  }

  var needed: Int = widths.current_extra
  for page in 1..last + 1 {
    invariant needed == widths.current_extra + room_for_links(page - 1, widths)
    invariant page == 1 or needed <= room

    needed += widths.link(page) + widths.spacing
    if needed > room { return none }
  }

  needed
}

// Returns a label for every page that's known to exist.
pub fn all_labels(place: Place) -> List<Label> {
  claim result.size == place.furthest and result[place.current - 1] == :current(place.current)
  claim every i, label in result { label == label_for(i + 1, place.current) }

  List.filled_by(place.furthest, i => label_for(i + 1, place.current))
}

fn label_for(page: Page, current: Page) -> Label {
  if page == current { :current(page) } else { :link(page) }
}

// The room for the current page with a marker on each side.
pub spec fn room_with_markers(current: Page, widths: Widths) -> Int {
  Label.current(current).advance(widths) + 2 * (widths.gap + widths.spacing)
}

pub spec fn room_for_links(last: Int, widths: Widths) -> Int {
  if Page.of(last) is some(page) {
    room_for_links(last - 1, widths) + widths.link(page) + widths.spacing
  } else {
    0
  }
}
