// A row that's being filled. It starts as the current page between two gaps, and each link that's
// added splits a gap. The rules are kept here, so that links can be offered in any order.
//
// A marker is only used where it saves room. So a new link never frees any, and a link that's been
// refused will never fit.

part proofs/strip

import ./label {
  Label, has_no_needless_gap, is_shown, is_shown_if_it_fits, is_unbroken, markers_are_apart,
  markers_save_room, room_beside, room_to_cover, room_used, shown_page_is_not_hidden, shows_current,
  stops_at, unbroken_labels_increase,
}
import ./measures { Page, Widths, max_page, room_for_links, runs_add_up }

// Where the reader is, and the last page that's known to exist.
pub data Place { current: Page, last_known: Page, may_continue: Bool } where current <= last_known

// Returns the page that ends the list, or none if more may follow the last known page.
pub fn Place.final_page(self) -> Page? {
  if @may_continue and @last_known < max_page { none } else { @last_known }
}

pub fn Place.before(self) -> Page? { Page.of(@current - 1) }

pub fn Place.after(self) -> Page? {
  if @final_page() == @current { none } else { Page.of(@current + 1) }
}

pub type Strip {
  pub readonly place: Place,
  pub readonly widths: Widths,
  pub readonly room: Size,
  pub readonly labels: List<Label>,
  pub readonly used: Size,
}
  claim @used == room_used(@labels, @widths) and @used <= @room
  claim is_unbroken(@labels)
  claim covers_list(@labels, @place)
  claim shows_current(@labels, @place.current)
  claim stops_at(@labels, @place.last_known)
  claim markers_save_room(@labels, @widths) and markers_are_apart(@labels)
  claim is_open_only_if_unknown(@labels, @place)
  claim every pub method { @grew_from(old self) }

// Returns none if there's no room to account for the pages on each side of the current one.
pub fn Strip.new(place: Place, widths: Widths, room: Size) -> Strip? {
  claim (result is none) == (room < room_to_start(place, widths))
  claim if result is some(strip) {
    strip.place == place and strip.widths == widths and strip.room == room and strip.is_bare()
  }

  (labels, used) = try split_gap(1, place.final_page(), :current(place.current), widths, room)
  Strip { place, widths, room, labels, used }
}

// Links to a page if it exists and the row would still fit. Returns whether the page is now shown.
pub fn Strip.offer(edit self, number: Int) -> ignorable Bool {
  spec enough = old @used + (old self).most_room_to_show(number)

  claim result == (1 <= number <= @place.last_known and @shows(number))
  claim @is_done_with(number)
  claim if @shows(number) { @used <= enough } else { enough > @room }
  claim if (old self).shows(number) or not result { identical(self, old self) }
  claim every marker in old @labels {
    if marker.hides(number) and number <= @place.last_known {
      result == (old @used + marker.room_to_show(number, @widths) <= @room)
        and if result { @has_split(marker, number, old self) }
    }
  }

  if number < 1 or number > @place.last_known { return false }
  at = @labels.partition_point(label => label.first_page() <= number) - 1
  prove every i in 0..@labels.size {
    (i == at) == (@labels[i].first_page() <= number <= @labels[i].last_page())
  } by {
    if i != at { unbroken_labels_increase(@labels, min(i, at), max(i, at)) }
  }

  :gap(first, last) = @labels[at] else return true
  proof markers_end_at_shown_pages(self, at, number)

  spec before = self
  rest = @used - (@widths.gap + @widths.spacing)
  (parts, needed) = split_gap(first, last, :link(number), @widths, @room - rest) else return false
  @used = rest + needed
  @labels.replace_range(at, at + 1, parts)
  proof refused_pages_stay_refused(before, self, first, last, number)
  true
}

// Replaces each marker that hides a single page by that page's link, wherever the link fits.
pub fn Strip.fill_single_gaps(edit self) {
  claim has_no_needless_gap(@labels, @widths, @room)

  while @labels.first_where(label => @is_needless_gap(label)) is some(marker) {
    invariant @grew_from(old self)
    decreases @room - @used

    page = marker.first_page()
    prove marker.hides(page) and 0 < marker.room_to_show(page, @widths) <= @room - @used
    @offer(page)
  }
}

fn Strip.is_needless_gap(self, label: Label) -> Bool {
  label is :gap(first, last)
    and last == first
    and @used - @widths.gap + @widths.link(first) <= @room
}

// Returns the narrowest labels for a gap's pages that include `shown`, and the room that they use.
// Returns none if they don't fit.
fn split_gap(
  first: Page,
  last: Page?,
  shown: Label,
  widths: Widths,
  room: Size,
) -> (List<Label>, Size)? {
  spec number = shown.first_page()
  spec needed = shown.advance(widths) + room_beside(number, first, last, widths)

  // This can't call `first_page`. `row.arrange` says why.
  proved require (shown is :link(page) | :current(page))
    and first <= page <= (last else (max_page - 1))
  claim (result is none) == (needed > room)
  claim if result is some((parts, used)) {
    used == needed
      and room_used(parts, widths) == needed
      and markers_save_room(parts, widths)
      and is_split(parts, first, last, shown, widths)
  }

  // Most offers are refused, so the labels are measured before they're built.
  page = shown.first_page()
  for_shown = shown.advance(widths)
  spare = try Size.of(room - for_shown)
  before = try measure_cover(first, page - 1, widths, spare)
  after = try measure_cover(page + 1, last, widths, spare - before)

  labels = cover(first, page - 1, widths) + [shown] + cover(page + 1, last, widths)
  (labels, before + for_shown + after)
}

// Returns a marker for these pages, or their links if those take no more room.
fn cover(first: Int, last: Int?, widths: Widths) -> List<Label> {
  proved require is_stretch(first, last)
  claim room_used(result, widths) == room_to_cover(first, last, widths)
  claim markers_save_room(result, widths) and is_cover(result, first, last, widths)

  end = last else return [:gap(first, none)]
  if widths.room_for_run(first, end, widths.gap + widths.spacing) is none {
    return [:gap(first, end)]
  }

  var links = List<Label>()
  for page in first..end + 1 {
    invariant room_used(links, widths) == room_for_links(first, page - 1, widths)

    links.push(:link(page))
  }

  links
}

// Returns the room that `cover` would take, or none if that's above `limit`.
fn measure_cover(first: Int, last: Int?, widths: Widths, limit: Size) -> Size? {
  spec exact = room_to_cover(first, last, widths)

  proved require is_stretch(first, last)
  claim if result is some(needed) { needed == exact and needed <= limit } else { exact > limit }

  marker = widths.gap + widths.spacing
  if last is some(end) and widths.room_for_run(first, end, min(marker, limit)) is some(links) {
    return links
  }

  if marker <= limit { marker } else { none }
}

// The labels run from the list's first page to its last.
pub spec fn covers_list(labels: [Label], place: Place) -> Bool {
  labels.size > 0
    and labels[0].first_page() == 1
    and labels[labels.size - 1].last_page() == (place.final_page() else max_page)
}

// A marker only lacks a last page if the list does.
pub spec fn is_open_only_if_unknown(labels: [Label], place: Place) -> Bool {
  every label in labels {
    if label is :gap(_, none) { place.final_page() is none }
  }
}

// Any change only added links, and none of those is to a page that didn't fit before.
pub spec fn Strip.grew_from(self, before: Strip) -> Bool {
  @place == before.place
    and @widths == before.widths
    and @room == before.room
    and (every page: Page {
      if before.shows(page) { @shows(page) }
    })
    and every page: Page {
      if before.refuses(page) { @refuses(page) }
    }
}

// The page is hidden, and a link to it doesn't fit.
pub spec fn Strip.refuses(self, page: Page) -> Bool {
  opaque

  not is_shown(@labels, page) and is_shown_if_it_fits(@labels, page, @widths, @room)
}

// Offering this page would change nothing: it doesn't exist, is shown already or doesn't fit.
pub spec fn Strip.is_done_with(self, number: Int) -> Bool { @shows(number) or @refuses(number) }

// The page is shown, unless it isn't known to exist.
pub spec fn Strip.shows(self, number: Int) -> Bool {
  if 1 <= number <= @place.last_known { is_shown(@labels, number) }
}

pub spec fn Strip.hides(self, number: Int) -> Bool {
  1 <= number <= (@place.final_page() else max_page) and not is_shown(@labels, number)
}

// No link has been added yet.
pub spec fn Strip.is_bare(self) -> Bool {
  @used == room_to_start(@place, @widths) and every label in @labels {
    is_part(label, @place.current, 1, @place.final_page(), @widths)
  }
}

// The least room for a row that accounts for every page, such as `… [57] …`.
pub spec fn room_to_start(place: Place, widths: Widths) -> Int {
  Label.current(place.current).advance(widths)
    + room_beside(place.current, 1, place.final_page(), widths)
}

// A link to `page` has taken this marker's place, and the other markers are as they were.
pub spec fn Strip.has_split(self, marker: Label, page: Page, before: Strip) -> Bool {
  marker is :gap(first, last)
    and @used == before.used + marker.room_to_show(page, @widths)
    and every label in @labels {
      is_part(label, page, first, last, @widths) or (before.labels.has(label) and label != marker)
    }
}

// Whether this label is one of those that cover the pages from `first` to `last`, and show `page`.
pub spec fn is_part(label: Label, page: Page, first: Page, last: Page?, widths: Widths) -> Bool {
  marker = widths.gap + widths.spacing
  match label {
    :gap(from, to) => (from == first and to == page - 1) or (from == page + 1 and to == last)
    :link(other) | :current(other) => other == page
      or (first <= other < page and room_for_links(first, page - 1, widths) <= marker)
      or (last is some(end)
        and page < other <= end
        and room_for_links(page + 1, end, widths) <= marker)
  }
}

// The room that a link to this page takes if each side that has pages left gets a marker.
pub spec fn Strip.most_room_to_show(self, number: Int) -> Int {
  if @shows(number) { return 0 }
  marker = @widths.gap + @widths.spacing
  before = if @hides(number - 1) { marker } else { 0 }
  after = if @hides(number + 1) { marker } else { 0 }
  before + @widths.link(number) + @widths.spacing + after - marker
}
