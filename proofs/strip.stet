// Lemmas for the claims in strip.stet, and terms for its helpers' claims.

part of strip

// These are the bounds of a run of pages, which may be empty if its end is known.
spec fn is_stretch(first: Int, last: Int?) -> Bool {
  if last is some(end) { 1 <= first <= end + 1 and end <= max_page } else { 1 <= first <= max_page }
}

spec fn is_cover(labels: [Label], first: Int, last: Int?, widths: Widths) -> Bool {
  if labels.size == 1 and labels[0] is :gap(from, to) {
    from == first
      and (to is none) == (last is none)
      and first <= labels[0].last_page()
      and labels[0].last_page() == (last else max_page)
  } else {
    last == first + labels.size - 1
      and room_for_links(first, first + labels.size - 1, widths) <= widths.gap + widths.spacing
      and every i, label in labels { label is :link(page) and page == first + i }
  }
}

spec fn is_split(parts: [Label], first: Page, last: Page?, shown: Label, widths: Widths) -> Bool {
  parts.has(shown)
    and is_unbroken(parts)
    and markers_are_apart(parts)
    and parts[0].first_page() == first
    and parts[parts.size - 1].last_page() == (last else max_page)
    and every label in parts {
      is_part(label, shown.first_page(), first, last, widths)
        and (label is not :current(_) or label == shown)
    }
}

proof fn markers_end_at_shown_pages(strip: Strip, at: Int, page: Page) {
  require 0 <= at < strip.labels.size, strip.labels[at].hides(page)
  claim strip.hides(page - 1) == (strip.labels[at].first_page() < page)
  claim strip.hides(page + 1) == (page < strip.labels[at].last_page())

  shown_page_is_not_hidden(strip.labels, page - 1)
  shown_page_is_not_hidden(strip.labels, page + 1)
}

pub proof fn splitting_saves_nothing(first: Page, page: Page, last: Int?, widths: Widths) {
  require first <= page <= (last else max_page) <= max_page
  claim room_to_cover(first, last, widths)
    <= room_to_cover(first, page - 1, widths)
      + widths.link(page)
      + widths.spacing
      + room_to_cover(page + 1, last, widths)

  // Either a side still has a marker, or the links are those of the whole run.
  if last is some(end) { runs_add_up(first, page, end, widths) }
}

proof fn refused_pages_stay_refused(
  before: Strip,
  after: Strip,
  first: Page,
  last: Page?,
  page: Page,
) {
  spec marker = Label.gap(first, last)
  spec widths = before.widths

  require after.widths == widths, after.room == before.room
  require before.labels.has(marker), marker.hides(page), after.has_split(marker, page, before)

  claim every other: Page {
    if before.refuses(other) { after.refuses(other) }
  }

  splitting_saves_nothing(first, page, last, widths)
  prove after.used >= before.used
  prove every other: Page {
    if before.refuses(other) { after.refuses(other) }
  } by {
    if first <= other < page {
      runs_add_up(first, other, page - 1, widths)
      splitting_saves_nothing(other + 1, page, last, widths)
    }

    if page < other <= (last else max_page) {
      runs_add_up(page + 1, other, last else max_page, widths)
      splitting_saves_nothing(first, page, other - 1, widths)
    }
  }
}

pub proof fn done_pages_are_shown_if_they_fit(strip: Strip) {
  claim every page in 1..=strip.place.last_known {
    if strip.is_done_with(page) {
      is_shown_if_it_fits(strip.labels, page, strip.widths, strip.room)
    }
  } by {
    shown_page_is_not_hidden(strip.labels, page)
  }
}

pub proof fn hidden_page_has_a_marker(strip: Strip, page: Page) {
  claim strip.shows(page) or any label in strip.labels { label.hides(page) }

  if page <= strip.place.last_known { some_label_has_the_page(strip.labels, page) }
}

proof fn some_label_has_the_page(labels: [Label], page: Page) {
  require is_unbroken(labels), labels.size > 0
  require labels[0].first_page() <= page <= labels[labels.size - 1].last_page()
  claim any label in labels { label.first_page() <= page <= label.last_page() }

  if page < labels[labels.size - 1].first_page() {
    some_label_has_the_page(labels[..labels.size - 1], page)
  }
}
