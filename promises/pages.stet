// Which pages a row names, and in what order.

part of proved

pub proof fn current_page_is_always_shown(pager: Pager, current: Page) {
  claim if pager.layout(current) returns row {
    (any item in row.items { item.label == :current(current) }) and every item in row.items {
      if item.label is :current(page) { page == current }
    }
  }
}

// This covers the pages that markers hide, as well as those that are shown.
pub proof fn pages_strictly_increase(pager: Pager, current: Page) {
  claim if pager.layout(current) returns row {
    every j in 0..row.items.size {
      every i in 0..j {
        row.items[i].label.last_page() < row.items[j].label.first_page()
      }
    }
  }

  if pager.layout(current) returns row {
    prove every j in 0..row.items.size {
      every i in 0..j {
        row.items[i].label.last_page() < row.items[j].label.first_page()
      }
    } by {
      // Each label starts just after the one before it.
      unbroken_labels_increase(row.labels(), i, j)
    }
  }
}

pub proof fn links_lead_to_known_pages(pager: Pager, current: Page) {
  claim if pager.layout(current) returns row {
    every item in row.items {
      if item.label is :link(page) { page <= last_known_page(pager.total, current) }
    }
  }
}

// Every page is shown or under a marker, unless no such row fits, when the current page stands
// alone.
pub proof fn skipped_pages_are_marked(pager: Pager, current: Page) {
  claim if pager.layout(current) returns row {
    (every item in row.items { item.label.first_page() <= item.label.last_page() })
      and every i in 1..row.items.size {
        row.items[i].label.first_page() == row.items[i - 1].label.last_page() + 1
      }
  }

  claim if pager.layout(current) returns row {
    end: Page? = if is_complete(pager.total, current) {
      last_known_page(pager.total, current)
    } else {
      none
    }

    sides = room_beside(current, 1, end, pager.widths)
    is_cramped =
      row.items.size == 1 and packed_width(row, pager.widths.spacing) + sides > pager.room
    first = row.items[0].label.first_page()
    last = row.items[row.items.size - 1].label.last_page()
    is_cramped or (first == 1 and not pager.total.allows(last + 1))
  }
}

// Other promises read labels through `first_page` and `last_page`, which the code uses too, so this
// pins down what those return.
pub proof fn labels_stand_for_their_own_pages(page: Page, last: Page) {
  claim Label.link(page).first_page() == page and Label.link(page).last_page() == page
  claim Label.current(page).first_page() == page and Label.current(page).last_page() == page
  claim Label.gap(page, last).first_page() == page and Label.gap(page, last).last_page() == last
  claim Label.gap(page, none).first_page() == page and Label.gap(page, none).last_page() >= last
}
