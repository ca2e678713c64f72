// A finished row, and how its labels get their positions.

import ./label { Label, room_used }
import ./measures { Page, Widths }
import ./strip { Place }

// A link, the current page or a gap marker. `x` is its left edge, measured from the row's.
pub data Item { label: Label, x: Int, width: Int }

// The previous or next button. With no target it's dead, and should be drawn as disabled, unless
// it's left out.
pub data Button {
  target: Page?,
  x: Int,
  width: Int,
  // The button isn't part of the row, so don't draw it. It has no width, and `x` is the row's edge.
  is_left_out: Bool = false,
}

// Everything that a pager draws, from left to right.
pub data Row { previous: Button, items: List<Item>, next: Button, width: Int }

// A row prints without its positions, as in `< 1 … 7 [8] 9 >`.
pub Row is Shown {
  fn text(self) -> Text {
    previous = if @previous.is_left_out { "" } else { "< " }
    next = if @next.is_left_out { "" } else { " >" }
    "{previous}{@items.map(item => "{item.label}").join(" ")}{next}"
  }
}

// Returns the pages that are one click away, by a button or a link. A page may appear twice.
pub fn Row.targets(self) -> List<Page> {
  claim every page: Page { result.has(page) == @leads_to(page) }

  var pages = @items.filter_map(item => if item.label is :link(page) { page } else { none })
  if @previous.target is some(page) { pages.push(page) }
  if @next.target is some(page) { pages.push(page) }
  pages
}

// Which buttons are part of a row.
pub data Buttons { has_previous: Bool, has_next: Bool }

pub const both_buttons = Buttons { has_previous: true, has_next: true }

// Returns the room that these buttons take, with the spacing beside each.
pub fn Buttons.room(self, widths: Widths) -> Int {
  previous = if @has_previous { widths.previous + widths.spacing } else { 0 }
  next = if @has_next { widths.next + widths.spacing } else { 0 }
  previous + next
}

// Returns the room that labels have in a row of this width, with a space after the last of them.
pub fn room_for_labels(buttons: Buttons, widths: Widths, row_width: Size) -> Int {
  row_width - buttons.room(widths) + widths.spacing
}

// Puts the buttons at the row's edges, and centers the labels between them. Returns none if they
// don't fit.
pub fn arrange(
  labels: [Label],
  place: Place,
  buttons: Buttons,
  widths: Widths,
  row_width: Size,
) -> Row? {
  proved require labels.size > 0
  claim if room_used(labels, widths) <= room_for_labels(buttons, widths, row_width) <= 1 << 56 {
    result is not none
  }

  claim if result is some(row) {
    row.labels() == labels
      and (every item in row.items { item.width == item.label.width(widths) })
      and row.is_spaced_by(widths.spacing)
      and row.width == row_width
      and row.is_centered(widths.spacing)
      and buttons_of(row) == buttons
      and row.has_measured_buttons(widths)
      and row.previous.target == (if buttons.has_previous { place.before() } else { none })
      and row.next.target == if buttons.has_next { place.after() } else { none }
  }

  room = try Size.of(room_for_labels(buttons, widths, row_width))
  var items = List<Item>(), used = 0
  items.reserve(labels.size)
  for at, label in labels {
    invariant used == room_used(labels[..at], widths) and used <= room
    invariant every item in items { 0 <= item.x <= room }
    invariant if items.last() is some(last) {
      items[0].x == 0 and used == last.x + last.width + widths.spacing
    }

    width = label.width(widths)
    items.push(Item { label, x: used, width })
    used += width + widths.spacing
    if used > room { return none }
  }

  spare = room - used
  start = spare / 2 + if buttons.has_previous { widths.previous + widths.spacing } else { 0 }
  for edit item in items { item.x += start }

  previous = if buttons.has_previous {
    Button { target: place.before(), x: 0, width: widths.previous }
  } else {
    left_out_at(0)
  }

  next = if buttons.has_next {
    Button { target: place.after(), x: row_width - widths.next, width: widths.next }
  } else {
    left_out_at(row_width)
  }

  Row { previous, items, next, width: row_width }
}

fn left_out_at(edge: Int) -> Button {
  Button { target: none, x: edge, width: 0, is_left_out: true }
}

pub spec fn Row.labels(self) -> [Label] { @items.map(item => item.label) }

pub spec fn buttons_of(row: Row) -> Buttons {
  Buttons { has_previous: not row.previous.is_left_out, has_next: not row.next.is_left_out }
}

pub spec fn Row.has_measured_buttons(self, widths: Widths) -> Bool {
  @previous.width == (if @previous.is_left_out { 0 } else { widths.previous })
    and @next.width == if @next.is_left_out { 0 } else { widths.next }
}

// The room that a button takes, with the spacing beside it.
pub spec fn Button.room(self, spacing: Int) -> Int {
  if @is_left_out { 0 } else { @width + spacing }
}

pub spec fn Row.leads_to(self, page: Page) -> Bool {
  @previous.target == page or @next.target == page or @labels().has(:link(page))
}

// Everything is inside the row and in order, with at least `spacing` between one thing and the
// next.
pub spec fn Row.is_spaced_by(self, spacing: Int) -> Bool {
  first = @items.first() else return false
  last = @items[@items.size - 1]
  @previous.x == 0
    and @previous.room(spacing) <= first.x
    and (every i in 1..@items.size {
      @items[i - 1].x + @items[i - 1].width + spacing == @items[i].x
    })
    and last.x + last.width + @next.room(spacing) <= @width
    and @next.x + @next.width == @width
}

// The items have the same spare room on each side, apart from an odd unit on the right.
pub spec fn Row.is_centered(self, spacing: Int) -> Bool {
  first = @items.first() else return false
  last = @items[@items.size - 1]
  left = first.x - @previous.room(spacing)
  right = @width - @next.room(spacing) - (last.x + last.width)
  left <= right <= left + 1
}
