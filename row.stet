// A finished row, and how its labels get their positions.

import ./label { Label, room_used, total_advance }
import ./measures { Page, Widths }
import ./strip { Place }

// A link, the current page or a gap marker. `x` is its left edge, measured from the row's.
pub data Item { label: Label, x: Int, width: Int }

// The previous or next button. With no target it keeps its place, and should be drawn as disabled.
pub data Button { target: Page?, x: Int, width: Int }

// Everything that a pager draws, from left to right.
pub data Row { previous: Button, items: List<Item>, next: Button, width: Int }

// A row prints without its positions, as in `< 1 … 7 [8] 9 >`.
pub Row is Shown {
  fn text(self) -> Text { "< {@items.map(item => "{item.label}").join(" ")} >" }
}

// Returns the pages that are one click away, by a button or a link. A page may appear twice.
pub fn Row.targets(self) -> List<Page> {
  claim every page: Page { result.has(page) == @leads_to(page) }

  var pages = @items.filter_map(item => if item.label is :link(page) { page } else { none })
  if @previous.target is some(page) { pages.push(page) }
  if @next.target is some(page) { pages.push(page) }
  pages
}

// Returns the room that labels have in a row of this width, with a space after the last of them.
pub fn room_for_labels(widths: Widths, row_width: Size) -> Int {
  row_width - widths.previous - widths.spacing - widths.next
}

// Puts the buttons at the row's edges, and centers the labels between them.
pub fn arrange(labels: [Label], place: Place, widths: Widths, row_width: Size) -> Row {
  proved require labels.size > 0
  proved require room_used(labels, widths) <= room_for_labels(widths, row_width)
  claim result.labels() == labels
  claim every item in result.items { item.width == item.label.width(widths) }
  claim result.is_spaced_by(widths.spacing) and result.width == row_width
  claim result.is_centered()
  claim result.previous.width == widths.previous and result.next.width == widths.next
  claim result.previous.target == place.before() and result.next.target == place.after()

  spare = room_for_labels(widths, row_width) - total_advance(labels, widths)
  start = widths.previous + widths.spacing + spare / 2
  var items = List<Item>(), x = start
  for at, label in labels {
    invariant x == start + room_used(labels[..at], widths)
    invariant if items.last() is some(last) {
      items[0].x == start and x == last.x + last.width + widths.spacing
    }

    width = label.width(widths)
    items.push(Item { label, x, width })
    x += width + widths.spacing
  }

  Row {
    previous: Button { target: place.before(), x: 0, width: widths.previous },
    items,
    next: Button { target: place.after(), x: row_width - widths.next, width: widths.next },
    width: row_width,
  }
}

pub spec fn Row.labels(self) -> [Label] { @items.map(item => item.label) }

pub spec fn Row.leads_to(self, page: Page) -> Bool {
  @previous.target == page or @next.target == page or @labels().has(:link(page))
}

// Everything is inside the row and in order, with at least `spacing` between one thing and the
// next.
pub spec fn Row.is_spaced_by(self, spacing: Int) -> Bool {
  first = @items.first() else return false
  last = @items[@items.size - 1]
  @previous.x == 0
    and @previous.x + @previous.width + spacing <= first.x
    and (every i in 1..@items.size {
      @items[i - 1].x + @items[i - 1].width + spacing == @items[i].x
    })
    and last.x + last.width + spacing <= @next.x
    and @next.x + @next.width == @width
}

// The items have the same space on each side, apart from an odd unit on the right.
pub spec fn Row.is_centered(self) -> Bool {
  first = @items.first() else return false
  last = @items[@items.size - 1]
  left = first.x - (@previous.x + @previous.width)
  right = @next.x - (last.x + last.width)
  left <= right <= left + 1
}
