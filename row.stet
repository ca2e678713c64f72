// A finished row, and how its labels get their positions.

import ./label { Label, room_used }
import ./measures { Page, RowWidth, Widths }
import ./strip { Place }

// A link, the current page or a gap marker. `x` is its left edge, measured from the row's.
pub data Item { label: Label, x: Int, width: Int }

// The previous or next button. With no target it's dead, and should be drawn as disabled, unless
// it's left out.
pub data Button {
  target: Page?,
  x: Int,
  width: Int,
  // The button isn't part of the row, so don't draw it. It has no width, and `x` is the row's edge.
  is_left_out: Bool = false,
}

// Everything that a pager draws, from left to right.
pub data Row { previous: Button, items: List<Item>, next: Button, width: Int }

// A row prints without its positions, as in `< 1 … 7 [8] 9 >`.
pub Row is Shown {
  fn text(self) -> Text {
    previous = if @previous.is_left_out { "" } else { "< " }
    next = if @next.is_left_out { "" } else { " >" }
    "{previous}{@items.map(item => "{item.label}").join(" ")}{next}"
  }
}

// Returns the pages that are one click away, by a button or a link. A page may appear twice.
pub fn Row.targets(self) -> List<Page> {
  claim every page: Page { result.has(page) == @leads_to(page) }

  var pages = @items.filter_map(item => if item.label is :link(page) { page } else { none })
  if @previous.target is some(page) { pages.push(page) }
  if @next.target is some(page) { pages.push(page) }
  pages
}

// Which buttons are part of a row.
pub data Buttons { has_previous: Bool, has_next: Bool }

pub const both_buttons = Buttons { has_previous: true, has_next: true }

// Returns the room that these buttons take, with the spacing beside each.
pub fn Buttons.room(self, widths: Widths) -> Int {
  @room_of_previous(widths) + if @has_next { widths.next + widths.spacing } else { 0 }
}

fn Buttons.room_of_previous(self, widths: Widths) -> Int {
  if @has_previous { widths.previous + widths.spacing } else { 0 }
}

// Returns the room that labels have in a row of this width, with a space after the last of them.
pub fn room_for_labels(buttons: Buttons, widths: Widths, row_width: Size) -> Int {
  row_width - buttons.room(widths) + widths.spacing
}

// Puts the buttons at the row's edges, and centers the labels between them. Returns none if they
// don't fit.
//
// Its caller proves that they do fit, but don't turn that into a `proved require`. A program that
// says `must not panic` or `must terminate` proves this package again when it's released, and it
// can't prove a guard or a loop under a `proved require` that calls ordinary code. Calling it
// through a spec function counts, as `room_used` calls `Label.advance`. So no `proved require` in
// the package does that. If one did, `stet prove` would still pass, but slow/callers.sh would fail.
pub fn arrange(
  labels: [Label],
  place: Place,
  buttons: Buttons,
  widths: Widths,
  row_width: RowWidth,
) -> Row? {
  proved require labels.size > 0
  claim (result is none)
    == (room_used(labels, widths) > room_for_labels(buttons, widths, row_width))

  // The items are the labels, at their measured widths.
  claim if result is some(row) {
    row.labels() == labels and every item in row.items { item.width == item.label.width(widths) }
  }

  // They sit in the middle, and nothing overlaps.
  claim if result is some(row) { row.width == row_width and row.is_spaced_by(widths.spacing) }
  claim if result is some(row) { row.is_centered(widths.spacing) }

  // The buttons are those that were asked for, and lead to the pages on each side.
  claim if result is some(row) {
    buttons_of(row) == buttons and row.has_measured_buttons(widths)
  }

  claim if result is some(row) {
    row.previous.target == (if buttons.has_previous { place.before() } else { none })
      and row.next.target == if buttons.has_next { place.after() } else { none }
  }

  room = try Size.of(room_for_labels(buttons, widths, row_width))
  var (items, used) = try line_up(labels, widths, room)
  start = buttons.room_of_previous(widths) + (room - used) / 2
  for edit item in items { item.x += start }

  Row {
    previous: previous_button(place, buttons, widths),
    items,
    next: next_button(place, buttons, widths, row_width),
    width: row_width,
  }
}

// Returns the labels as items that start at 0, and the room that they use. Returns none if that's
// above `room`.
fn line_up(labels: [Label], widths: Widths, room: Size) -> (List<Item>, Size)? {
  claim (result is none) == (room_used(labels, widths) > room)
  claim if result is some((items, used)) {
    used == room_used(labels, widths) and items.map(item => item.label) == labels
  }

  claim if result is some((items, used)) { are_lined_up(items, widths, used) }

  // Stated by itself, this spares `arrange` a test for overflow on each item.
  claim if result is some((items, _)) {
    every item in items { 0 <= item.x <= room }
  }

  var items = List<Item>(), used = 0
  items.reserve(labels.size)
  for at, label in labels {
    invariant used == room_used(labels[..at], widths) and used <= room
    invariant are_lined_up(items, widths, used)  // `used` is where the next item starts.

    width = label.width(widths)
    items.push(Item { label, x: used, width })
    used += width + widths.spacing
    if used > room { return none }
  }

  (items, used)
}

fn previous_button(place: Place, buttons: Buttons, widths: Widths) -> Button {
  if not buttons.has_previous { return left_out_at(0) }
  Button { target: place.before(), x: 0, width: widths.previous }
}

fn next_button(place: Place, buttons: Buttons, widths: Widths, row_width: RowWidth) -> Button {
  if not buttons.has_next { return left_out_at(row_width) }
  Button { target: place.after(), x: row_width - widths.next, width: widths.next }
}

fn left_out_at(edge: Int) -> Button {
  Button { target: none, x: edge, width: 0, is_left_out: true }
}

// The items have their measured widths, and run from 0 to `end` with a space after each.
spec fn are_lined_up(items: [Item], widths: Widths, end: Int) -> Bool {
  last = items.last() else return end == 0
  items[0].x == 0
    and (every item in items { item.width == item.label.width(widths) })
    and (every i in 1..items.size {
      items[i - 1].x + items[i - 1].width + widths.spacing == items[i].x
    })
    and last.x + last.width + widths.spacing == end
}

pub spec fn Row.labels(self) -> [Label] { @items.map(item => item.label) }

pub spec fn buttons_of(row: Row) -> Buttons {
  Buttons { has_previous: not row.previous.is_left_out, has_next: not row.next.is_left_out }
}

pub spec fn Row.has_measured_buttons(self, widths: Widths) -> Bool {
  @previous.width == (if @previous.is_left_out { 0 } else { widths.previous })
    and @next.width == if @next.is_left_out { 0 } else { widths.next }
}

// The room that a button takes, with the spacing beside it.
pub spec fn Button.room(self, spacing: Int) -> Int {
  if @is_left_out { 0 } else { @width + spacing }
}

pub spec fn Row.leads_to(self, page: Page) -> Bool {
  @previous.target == page or @next.target == page or @labels().has(:link(page))
}

// Everything is inside the row and in order, with at least `spacing` between one thing and the
// next.
pub spec fn Row.is_spaced_by(self, spacing: Int) -> Bool {
  first = @items.first() else return false
  last = @items[@items.size - 1]
  @previous.x == 0
    and @previous.room(spacing) <= first.x
    and (every i in 1..@items.size {
      @items[i - 1].x + @items[i - 1].width + spacing == @items[i].x
    })
    and last.x + last.width + @next.room(spacing) <= @width
    and @next.x + @next.width == @width
}

// The items have the same spare room on each side, apart from an odd unit on the right.
pub spec fn Row.is_centered(self, spacing: Int) -> Bool {
  first = @items.first() else return false
  last = @items[@items.size - 1]
  left = first.x - @previous.room(spacing)
  right = @width - @next.room(spacing) - (last.x + last.width)
  left <= right <= left + 1
}
