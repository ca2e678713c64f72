// Chooses which page numbers and gaps a pager shows in a measured width.

pub module

part clicks, frame, proofs/clicks, proofs/seeking

// Callers can say these too, which limits what a `proved require` may use. See `row.arrange`.
must not panic
must terminate

import ./choice {
  all_labels, all_labels_take_their_room, choose_labels, has_all_that_fit, suits_its_kind,
}
import ./halving { bounds_of, bounds_within, depth_within, four_splits_settle_each_digit, midpoint }
import ./label
import ./measures { RowWidth }
import ./row { Buttons, both_buttons, buttons_of }
import ./strip { Place, covers_list, is_open_only_if_unknown, room_to_start }

pub type Page = measures.Page
pub type Width = measures.Width
pub type DigitWidth = measures.DigitWidth
pub type Widths = measures.Widths
pub type Label = label.Label
pub type Item = row.Item
pub type Button = row.Button
pub type Row = row.Row
pub type HalvingLinks = halving.HalvingLinks

// The highest page number, which is the largest integer that's safe in JSON and JavaScript.
export const max_page: Int = measures.max_page

// The widths, in columns, of a row that's printed as `< 1 … 7 [8] 9 >`.
export const terminal_widths: Widths = measures.terminal_widths

// A number of pages. 0 is taken as 1, since an empty list is still shown on a page.
pub type PageCount = Int where 0 <= it <= measures.max_page

// What's known about the number of pages.
pub type Total =
  | exactly(pages: PageCount)
  // There are this many, and maybe more.
  | at_least(pages: PageCount)
  // Only the current page, and those before it, are known to exist.
  | unknown

// A list of pages, and the room that there is for its row of links, buttons included.
pub data Pager {
  total: Total,
  widths: Widths,
  room: Width,
  // Whether the rows are for seeking a far page, by halving the list, and not for reading.
  is_seeking: Bool = false,
  // Whether a button with no target is left out of the row, so that links can have its room.
  omits_dead_buttons: Bool = false,
}

// A page number is below 1, or past the end of the list.
pub data NoSuchPage { number: Int }

NoSuchPage is Shown {
  fn text(self) -> Text { "there's no page {@number}" }
}

// Returns the row to show on page `current`. It's only wider than `room` if that's below
// `least_room`.
export fn Pager.layout(self, current: Int) -> Row fails NoSuchPage {
  claim fails == not @total.allows(current)
  claim if fails NoSuchPage(failure) { failure.number == current }

  @row_at(@total.checked_page(current))
}

// Returns the back and forward halving links of page `current`, whether or not its row shows them.
export fn Pager.halving_links(self, current: Int) -> HalvingLinks fails NoSuchPage {
  claim fails == not @total.allows(current)
  claim if fails NoSuchPage(failure) { failure.number == current }
  claim if succeeds {
    result == halving.halving_links_of(current, @total.place_of(current).last_known)
  }

  place = @total.place_of(@total.checked_page(current))
  bounds_of(place.current, place.last_known).links_from(place.current)
}

// Returns the room for both buttons and the widest current page, in a list of `last` pages.
// With at least this much, none of its rows overflows.
export fn least_room(widths: Widths, last: PageCount) -> Int {
  both_buttons.room(widths) + widest_current_page(Total.exactly(last).known_pages(), widths)
}

// Returns the room for `< 1 … a … [p] … b … >`, in a list of `last` pages. With at least this
// much, seeking rows put those pages at most 4 clicks apart for each digit of `last`, plus one.
export fn seeking_room(widths: Widths, last: PageCount) -> Int {
  // The prover doesn't use `must not panic` to show that a call in a claim has a value, and
  // `seeking_room_is_what_its_row_needs` makes such a call.
  claim never panics

  links = widths.link(1) + 3 * widths.widest_link(Total.exactly(last).known_pages())
  widths.previous + links + widths.current_extra + 4 * widths.gap + 9 * widths.spacing + widths.next
}

// The package's promises, in promises/, are derived from the claims here.
fn Pager.row_at(self, current: Page) -> Row {
  spec here = @total.place_of(current)
  spec label_room = row.room_for_labels(@buttons_at(here), @widths, @room)

  claim label.shows_current(result.labels(), current)
  claim label.is_unbroken(result.labels()) and label.stops_at(result.labels(), here.last_known)
  claim covers_list(result.labels(), here)
    or (result.items.size == 1 and label_room < room_to_start(here, @widths))
  claim is_open_only_if_unknown(result.labels(), here) and label.markers_are_apart(result.labels())
  claim label.markers_save_room(result.labels(), @widths)
  claim label.has_no_needless_gap(
    result.labels(),
    @widths,
    row.room_for_labels(buttons_of(result), @widths, max(@room, result.width)),
  )
  claim has_all_that_fit(result.labels(), here, @widths, label_room)
  claim suits_its_kind(result.labels(), here, @widths, label_room, @is_seeking)
  claim label.room_used(result.labels(), @widths)
    <= row.room_for_labels(buttons_of(result), @widths, result.width)
  claim every item in result.items { item.width == item.label.width(@widths) }
  claim buttons_of(result) == @buttons_at(here) and result.has_measured_buttons(@widths)
  claim result.previous.target == here.before() and result.next.target == here.after()
  claim result.is_spaced_by(@widths.spacing) and result.width == @row_width(here)
  claim result.is_centered(@widths.spacing)
  claim if @holds_every_page(here, result.width) {
    every page in 1..=here.last_known { label.is_shown(result.labels(), page) }
  }

  place = @total.place_of(current)
  frame = @frame_at(place)
  labels = if frame.holds_every_page {
    proof all_labels_take_their_room(place, @widths)  // This saves a long search.
    all_labels(place)
  } else {
    room = row.room_for_labels(frame.buttons, @widths, frame.width)
    choose_labels(place, @widths, room, @is_seeking)
  }

  // The labels fit, since the frame has room for the current page and the rest were chosen to.
  row.arrange(labels, place, frame.buttons, @widths, frame.width) else never
}

// Page numbers often come straight from a URL, so a bad one is a failure and not a panic.
fn Total.checked_page(self, number: Int) -> Page {
  page = Page.of(number) else fail NoSuchPage { number }
  if self is :exactly(_) and page > @known_pages() { fail NoSuchPage { number } }
  page
}

// Returns how many pages the total alone says there are. A reader may have gone past them.
fn Total.known_pages(self) -> Page {
  match self {
    :exactly(pages) | :at_least(pages) => max(pages, 1)
    :unknown => 1
  }
}

fn Total.place_of(self, current: Page) -> Place {
  Place { current, last_known: max(@known_pages(), current), may_continue: self is not :exactly(_) }
}

// Whether the list may have a page with this number.
pub spec fn Total.allows(self, number: Int) -> Bool {
  number == 1 or 1 < number <= if self is :exactly(pages) { pages } else { max_page }
}
