// A row that's being filled. It starts as the current page between two gaps, and each link that's
// added splits a gap. The rules are kept here, so that links can be offered in any order.

import ./label {
  Label, has_no_needless_gap, is_shown, is_shown_if_it_fits, is_unbroken, room_used,
  shown_page_is_not_hidden, shows_current, stops_at, total_advance, unbroken_labels_increase,
}
import ./measures { Page, Widths, max_page }

// Where the reader is. `furthest` is the last page that's known to exist.
pub data Place { current: Page, furthest: Page, may_continue: Bool } where current <= furthest

// Returns the list's last page, if that's known.
pub fn Place.last(self) -> Page? {
  if @may_continue { none } else { @furthest }
}

pub fn Place.before(self) -> Page? { Page.of(@current - 1) }

pub fn Place.after(self) -> Page? {
  if @last() == @current { none } else { Page.of(@current + 1) }
}

pub type Strip {
  pub readonly place: Place,
  pub readonly widths: Widths,
  pub readonly room: Size,
  pub readonly labels: List<Label>,
  // This starts out above `room` if there isn't even room for the first gap markers.
  pub readonly used: Size,
}
  claim @used == room_used(@labels, @widths)
  claim is_unbroken(@labels)
  claim covers_list(@labels, @place)
  claim shows_current(@labels, @place.current)
  claim stops_at(@labels, @place.furthest)
  // No two markers are side by side.
  claim every i in 1..@labels.size {
    @labels[i - 1] is not :gap(_, _) or @labels[i] is not :gap(_, _)
  }
  claim every pub method { @grew_from(old self) }

pub fn Strip.new(place: Place, widths: Widths, room: Size) -> Strip {
  claim result.place == place and result.widths == widths and result.room == room
  claim result.is_bare()

  labels = split_gap(1, place.last(), :current(place.current))
  used = total_advance(labels, widths)
  Strip { place, widths, room, labels, used }
}

// Links to a page if it exists and the row would still fit. Returns whether the page is now shown.
pub fn Strip.offer(edit self, number: Int) -> ignorable Bool {
  spec needed = old @used + (old self).room_to_show(number)

  claim result == (1 <= number <= @place.furthest and @shows(number))
  claim @is_done_with(number)
  claim result or identical(self, old self)
  claim if @shows(number) { @used == needed } else { needed > @room }
  claim every other: Int {
    other == number or is_shown(@labels, other) == is_shown(old @labels, other)
  }

  if number < 1 or number > @place.furthest { return false }
  at = @labels.partition_point(label => label.first_page() <= number) - 1
  prove every i in 0..@labels.size {
    (i == at) == (@labels[i].first_page() <= number <= @labels[i].last_page())
  } by {
    if i != at { unbroken_labels_increase(@labels, min(i, at), max(i, at)) }
  }

  :gap(first, last) = @labels[at] else return true
  proof markers_end_at_shown_pages(self, at, number)

  // Most offers are refused, so the new labels are measured before they're built.
  extra_markers = Int(first < number) + Int(number < (last else max_page)) - 1
  used =
    @used + @widths.link(number) + @widths.spacing + extra_markers * (@widths.gap + @widths.spacing)
  if used > @room { return false }

  @labels.replace_range(at, at + 1, split_gap(first, last, :link(number)))
  @used = used
  true
}

pub fn Strip.link_count(self) -> Size { @labels.count(label => label is :link(_)) }

// Replaces each marker that hides a single page by that page's link, wherever the link fits.
pub fn Strip.fill_single_gaps(edit self) {
  claim has_no_needless_gap(@labels, @widths, @room)

  // Each search starts over, since a link that's narrower than its marker frees room for another.
  while @labels.find_where(label => @is_needless_gap(label)) is some(at) {
    decreases @labels.count(label => label is :gap(_, _))

    page = @labels[at].first_page()
    @labels[at] = :link(page)
    @used += @widths.link(page) - @widths.gap
  }
}

fn Strip.is_needless_gap(self, label: Label) -> Bool {
  label is :gap(first, last)
    and last == first
    and @used - @widths.gap + @widths.link(first) <= @room
}

// Returns a label for one page of a gap, with a marker on each side that has pages left.
fn split_gap(first: Page, last: Page?, shown: Label) -> List<Label> {
  page = shown.first_page()
  var parts = List<Label>()
  if first < page { parts.push(:gap(first, page - 1)) }
  parts.push(shown)
  if page < (last else max_page) { parts.push(:gap(page + 1, last)) }
  parts
}

// The labels run from the list's first page to its last.
pub spec fn covers_list(labels: [Label], place: Place) -> Bool {
  labels.size > 0
    and labels[0].first_page() == 1
    and labels[labels.size - 1].last_page() == (place.last() else max_page)
}

// Either nothing has changed, or links were added and the row fits.
pub spec fn Strip.grew_from(self, before: Strip) -> Bool {
  @place == before.place
    and @widths == before.widths
    and @room == before.room
    and (every page: Page {
      if before.shows(page) { @shows(page) }
    })
    and (identical(self, before) or (@link_count() > before.link_count() and @used <= @room))
}

// Offering this page would change nothing: it doesn't exist, is shown already or doesn't fit.
pub spec fn Strip.is_done_with(self, number: Int) -> Bool {
  if 1 <= number <= @place.furthest { is_shown_if_it_fits(@labels, number, @widths, @room) }
}

// The page is shown, unless it isn't known to exist.
pub spec fn Strip.shows(self, number: Int) -> Bool {
  if 1 <= number <= @place.furthest { is_shown(@labels, number) }
}

pub spec fn Strip.hides(self, number: Int) -> Bool {
  1 <= number <= (@place.last() else max_page) and not is_shown(@labels, number)
}

// Only the current page is shown, as in a new strip.
pub spec fn Strip.is_bare(self) -> Bool {
  markers = Int(@place.current > 1) + Int(@hides(@place.current + 1))
  @used
      == Label.current(@place.current).advance(@widths) + markers * (@widths.gap + @widths.spacing)
    and every page: Int { is_shown(@labels, page) == (page == @place.current) }
}

// How much more room the strip would use if it showed this page.
pub spec fn Strip.room_to_show(self, number: Int) -> Int {
  if @shows(number) { return 0 }
  marker = @widths.gap + @widths.spacing
  before = if @hides(number - 1) { marker } else { 0 }
  after = if @hides(number + 1) { marker } else { 0 }
  before + @widths.link(number) + @widths.spacing + after - marker
}

proof fn markers_end_at_shown_pages(strip: Strip, at: Int, page: Page) {
  require 0 <= at < strip.labels.size, strip.labels[at].hides(page)
  claim strip.hides(page - 1) == (strip.labels[at].first_page() < page)
  claim strip.hides(page + 1) == (page < strip.labels[at].last_page())

  shown_page_is_not_hidden(strip.labels, page - 1)
  shown_page_is_not_hidden(strip.labels, page + 1)
}
