// The links and gap markers of a row, before they have positions.

import ./measures { Page, Widths, max_page, room_for_links }

// What one item between the buttons stands for.
pub type Label =
  // A link to another page.
  | link(page: Page)
  // The page that the reader is on.
  | current(page: Page)
  // A marker for pages that are left out. It has no `last` if it runs to an end that's unknown.
  | gap(first: Page, last: Page?)

pub fn Label.first_page(self) -> Page {
  match self {
    :link(page) | :current(page) => page
    :gap(first, _) => first
  }
}

pub fn Label.last_page(self) -> Page {
  match self {
    :link(page) | :current(page) => page
    :gap(_, last) => last else max_page
  }
}

pub fn Label.width(self, widths: Widths) -> Int {
  match self {
    :link(page) => widths.link(page)
    :current(page) => widths.link(page) + widths.current_extra
    :gap(_, _) => widths.gap
  }
}

// The room that a label uses up, which includes the space after it.
pub fn Label.advance(self, widths: Widths) -> Int { @width(widths) + widths.spacing }

// Labels print as `7`, `[8]` and `…`.
pub Label is Shown {
  fn text(self) -> Text {
    match self {
      :link(page) => "{page}"
      :current(page) => "[{page}]"
      :gap(_, _) => "…"
    }
  }
}

pub spec fn room_used(labels: [Label], widths: Widths) -> Int {
  labels.sum(label => label.advance(widths))
}

// Each label stands for at least one page, and starts just after the one before it.
pub spec fn is_unbroken(labels: [Label]) -> Bool {
  (every label in labels { label.first_page() <= label.last_page() })
    and every i in 1..labels.size { labels[i].first_page() == labels[i - 1].last_page() + 1 }
}

// The current page is there, and no other page is marked as current.
pub spec fn shows_current(labels: [Label], current: Page) -> Bool {
  labels.has(:current(current)) and every label in labels {
    if label is :current(page) { page == current }
  }
}

// No label names a page after `last_known`, apart from a gap whose end is unknown.
pub spec fn stops_at(labels: [Label], last_known: Page) -> Bool {
  every label in labels { label is :gap(_, none) or label.last_page() <= last_known }
}

// The row would overflow if a marker that hides just one page were swapped for that page's link.
pub spec fn has_no_needless_gap(labels: [Label], widths: Widths, room: Int) -> Bool {
  every label in labels {
    if label is :gap(first, last) and last == first {
      room_used(labels, widths) - widths.gap + widths.link(first) > room
    }
  }
}

pub spec fn Label.hides(self, page: Int) -> Bool {
  self is :gap(_, _) and @first_page() <= page <= @last_page()
}

// A `proved require` uses this, so it mustn't call `first_page`. `row.arrange` says why.
pub spec fn is_shown(labels: [Label], page: Int) -> Bool {
  any label in labels {
    match label {
      :link(shown) | :current(shown) => shown == page
      :gap(_, _) => false
    }
  }
}

// The least room for the pages from `first` to `last`: a marker's, or else that of all their links.
pub spec fn room_to_cover(first: Int, last: Int?, widths: Widths) -> Int {
  marker = widths.gap + widths.spacing
  if last is some(end) { min(marker, room_for_links(first, end, widths)) } else { marker }
}

// The same for the pages on both sides of one that's shown.
pub spec fn room_beside(page: Page, first: Page, last: Page?, widths: Widths) -> Int {
  room_to_cover(first, page - 1, widths) + room_to_cover(page + 1, last, widths)
}

// The extra room that it takes to link to a page that this marker hides.
pub spec fn Label.room_to_show(self, page: Page, widths: Widths) -> Int {
  :gap(first, last) = self else return 0
  widths.link(page) + room_beside(page, first, last, widths) - widths.gap
}

// Each marker takes less room than links to its pages would.
pub spec fn markers_save_room(labels: [Label], widths: Widths) -> Bool {
  every label in labels {
    if label is :gap(first, some(last)) {
      widths.gap + widths.spacing < room_for_links(first, last, widths)
    }
  }
}

pub spec fn markers_are_apart(labels: [Label]) -> Bool {
  every i in 1..labels.size {
    labels[i - 1] is not :gap(_, _) or labels[i] is not :gap(_, _)
  }
}

// If a marker hides this page, then a link to it would overflow the row.
pub spec fn is_shown_if_it_fits(labels: [Label], page: Page, widths: Widths, room: Int) -> Bool {
  every label in labels {
    if label.hides(page) {
      room_used(labels, widths) + label.room_to_show(page, widths) > room
    }
  }
}

pub proof fn unbroken_labels_increase(labels: [Label], i: Int, j: Int) {
  require is_unbroken(labels), 0 <= i < j < labels.size
  claim labels[i].last_page() < labels[j].first_page()

  if i + 1 < j { unbroken_labels_increase(labels, i, j - 1) }
}

pub proof fn shown_page_is_not_hidden(labels: [Label], page: Int) {
  require is_unbroken(labels)
  claim if is_shown(labels, page) {
    every label in labels { not label.hides(page) }
  }

  // No two labels share a page.
  prove every j in 0..labels.size {
    every i in 0..j { labels[i].last_page() < labels[j].first_page() }
  } by {
    unbroken_labels_increase(labels, i, j)  // Each starts just after the one before it.
  }
}
