// Compares whole rows with a slow model, which takes each page in the order that NOTES.md gives,
// and keeps it if there's any way to fit it beside those that are kept already.

import pagelinks { Pager, Total, Widths, least_room, terminal_widths }
import ./halving_model { Halving, modeled_halvings }
import ./helpers { OneToSix, with_digits }

data Sketch { words: List<Text> = [], width: Int = 0 }

fn Sketch.add(edit self, word: Str, width: Int) {
  @words.push(word)
  @width += width
}

// The narrowest row that shows these pages. Each stretch between them is a marker, or all links.
fn narrowest_row(pager: Pager, current: Int, pages: Set<Int>) -> Sketch {
  widths = pager.widths
  marker = widths.gap + widths.spacing

  // Each thing is added with a space after it, which the last of them doesn't need.
  var row = Sketch { width: widths.current_extra - widths.spacing }, first = 1
  if current > 1 or not pager.omits_dead_buttons { row.add("<", widths.previous + widths.spacing) }
  for page in pages.keys().sorted() {
    row.add_stretch(first, page - 1, widths)
    row.add(if page == current { "[{page}]" } else { "{page}" }, widths.link(page) + widths.spacing)
    first = page + 1
  }

  if pager.total is :exactly(last) {
    row.add_stretch(first, last, widths)
  } else {
    row.add("…", marker)
  }

  if pager.total != :exactly(current) or not pager.omits_dead_buttons {
    row.add(">", widths.next + widths.spacing)
  }

  row
}

fn Sketch.add_stretch(edit self, first: Int, last: Int, widths: Widths) {
  marker = widths.gap + widths.spacing
  var links = 0
  for page in first..=last {
    links += widths.link(page) + widths.spacing
    if links > marker { return @add("…", marker) }
  }

  for page in first..=last { @add("{page}", widths.link(page) + widths.spacing) }
}

data Model { pager: Pager, current: Int, last: Int, pages: Set<Int> }

fn Model.keep(edit self, page: Int) -> ignorable Bool {
  if page < 1 or page > @last { return false }
  pages = @pages.union(Set.of([page]))
  fits = narrowest_row(@pager, @current, pages).width <= @pager.room
  if fits { @pages = pages }
  fits
}

// A neighbor is only wanted if the one before it was kept.
fn Model.keep_neighbors(edit self, reach: Int) {
  var goes_forward = true, goes_back = true
  for distance in 1..=reach {
    if goes_forward { goes_forward = @keep(@current + distance) }
    if goes_back { goes_back = @keep(@current - distance) }
  }
}

fn Model.keep_beyond_buttons(edit self, wanted: Int?) {
  if wanted is some(page) and page != @current - 1 and page != @current + 1 { @keep(page) }
}

fn modeled_row(pager: Pager, current: Int, halvings: [Halving], strides: [Int]) -> Text {
  (last, halving) = (halvings.size, halvings[current - 1])
  var model = Model { pager, current, last, pages: Set() }
  if not model.keep(current) {
    words = narrowest_row(pager, current, Set.of([current])).words
    return words.filter(word => word == "<" or word == "[{current}]" or word == ">").join(" ")
  }

  model.keep(1)
  if pager.is_seeking {
    model.keep_beyond_buttons(halving.forward)
    model.keep_beyond_buttons(halving.back)
  }

  model.keep(last)
  if pager.is_seeking {
    model.keep_beyond_buttons(halving.upper)
    model.keep_beyond_buttons(halving.lower)
  }

  for rank, stride in strides {
    if rank % 3 == 0 { model.keep_neighbors(rank / 3 + 1) }
    model.keep((current + 2).round_up(stride))
    model.keep((current - 1).round_up(stride) - stride)
  }

  model.keep_neighbors(last)

  // Single pages between two that are kept come last.
  for page in model.pages.keys().sorted() {
    if model.pages.has(page + 2) { model.keep(page + 1) }
  }

  narrowest_row(pager, current, model.pages).words.join(" ")
}

test "the room goes to pages in their order, however wide the marker is" {
  widths = Widths { ..terminal_widths, gap: each(0, 1, 3, 7) }
  total = each(Total.exactly(23), Total.at_least(23))
  is_seeking = each(false, true)
  halvings = modeled_halvings(23)
  for room in 8..=66 {
    pager = Pager { total, widths, room, is_seeking }
    for current in 1..=23 {
      expect "{pager.layout(current)}" == modeled_row(pager, current, halvings, [10, 5, 20])
    }
  }
}

const lists: List<(List<Halving>, List<Int>)> = [
  (modeled_halvings(3), []),
  (modeled_halvings(9), [5]),
  (modeled_halvings(102), [10, 100, 5, 50, 20]),
  (modeled_halvings(5000), [100, 10, 1000, 50, 5, 500, 200, 20, 2000]),
]

test "the room goes to pages in their order with uneven widths" (
  digits: [OneToSix; 10],
  gap: OneToSix,
  spacing: OneToSix,
  offset: u16,
  is_exact: Bool,
) {
  widths = Widths { ..with_digits(digits), gap: gap * gap, spacing: spacing - 1 }
  for (halvings, strides) in lists {
    last = halvings.size
    current = offset % last + 1
    total = if is_exact { Total.exactly(last) } else { Total.at_least(last) }
    for step in 0..25 {
      for is_seeking in [false, true] {
        pager = Pager { total, widths, room: least_room(widths, last) + step * step, is_seeking }
        expect "{pager.layout(current)}" == modeled_row(pager, current, halvings, strides)
      }
    }
  }
}

test "the room of a button that's left out goes to pages in their order" (
  digits: [OneToSix; 10],
  gap: OneToSix,
  spacing: OneToSix,
  previous: OneToSix,
  next: OneToSix,
  is_exact: Bool,
  is_seeking: Bool,
) {
  widths = Widths { ..with_digits(digits), gap: gap * gap, spacing: spacing - 1, previous, next }
  for (halvings, strides) in lists {
    last = halvings.size
    total = if is_exact { Total.exactly(last) } else { Total.at_least(last) }
    for step in 0..15 {
      room = least_room(widths, last) + step * step
      pager = Pager { total, widths, room, is_seeking, omits_dead_buttons: true }
      for current in [1, last] {
        expect "{pager.layout(current)}" == modeled_row(pager, current, halvings, strides)
      }
    }
  }
}
