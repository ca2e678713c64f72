// Works out how wide a row is, and which buttons it has, before anything is put in it.

part of pagelinks

data Frame {
  buttons: Buttons,
  width: RowWidth,
  // The total is exact, and a link to each of its pages fits between the buttons.
  holds_every_page: Bool,
}

// A row takes all of its room, or more if some page would need that. A short list gives back what
// it doesn't need, so that its buttons stay beside its links.
fn Pager.frame_at(self, place: Place) -> Frame {
  claim result.buttons == @buttons_at(place) and result.width == @row_width(place)
  claim result.holds_every_page == @holds_every_page(place, result.width)

  buttons = @buttons_at(place)
  for_buttons = @room_kept_for_buttons(place)

  // With a known total, the width has to suit every page's link, or a button would move.
  full_width = max(@room, for_buttons + widest_current_page(place.last_known, @widths))
  between_buttons = full_width - buttons.room(@widths)
  if not place.may_continue
      and measure_all_pages(place.last_known, @widths, between_buttons) is some(for_pages) {
    Frame { buttons, width: min(full_width, for_buttons + for_pages), holds_every_page: true }
  } else {
    Frame { buttons, width: full_width, holds_every_page: false }
  }
}

fn Pager.buttons_at(self, place: Place) -> Buttons {
  if not @omits_dead_buttons { return both_buttons }
  Buttons { has_previous: place.before() is not none, has_next: place.after() is not none }
}

// Returns how much of a row's width is there for buttons. One that's left out adds nothing, except
// on page 1 of exactly 3 pages or more. The next button sits at the far edge there and on page 2,
// so it would move unless the two rows were equally wide. Links may use the difference.
fn Pager.room_kept_for_buttons(self, place: Place) -> Int {
  is_as_wide_as_page_2 = not place.may_continue and place.current == 1 and place.last_known >= 3
  if is_as_wide_as_page_2 { both_buttons.room(@widths) } else { @buttons_at(place).room(@widths) }
}

fn widest_current_page(last_known: Page, widths: Widths) -> Int {
  widths.widest_link(last_known) + widths.current_extra
}

// Returns the width of a run such as `1 [2] 3`, or none if that's above `limit`.
fn measure_all_pages(last_known: Page, widths: Widths, limit: RowWidth) -> Int? {
  spec exact = width_of_all_pages(last_known, widths)

  claim if result is some(width) { width == exact and width <= limit } else { exact > limit }

  // The run is measured with a space after its last link, which the row doesn't have.
  adjustment = widths.current_extra - widths.spacing
  links = try widths.room_for_run(1, last_known, try Size.of(limit - adjustment))
  links + adjustment
}

spec fn Pager.row_width(self, place: Place) -> Int {
  for_buttons = @room_kept_for_buttons(place)
  widest = @widths.widest_of_all_links(place.last_known) + @widths.current_extra
  full_width = max(@room, for_buttons + widest)
  if place.may_continue { return full_width }
  min(full_width, for_buttons + width_of_all_pages(place.last_known, @widths))
}

spec fn Pager.holds_every_page(self, place: Place, width: Int) -> Bool {
  not place.may_continue
    and @buttons_at(place).room(@widths) + width_of_all_pages(place.last_known, @widths) <= width
}

spec fn width_of_all_pages(last_known: Page, widths: Widths) -> Int {
  widths.current_extra + measures.room_for_links(1, last_known, widths) - widths.spacing
}
