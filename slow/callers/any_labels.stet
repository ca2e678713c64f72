import ./given

fn main() {
  pager = given.pager()
  for item in pager.layout(given.number("current")).items.first_items(2) {
    label = item.label
    Console.print("{label} is pages {label.first_page()} to {label.last_page()}")
    Console.print("width {label.width(pager.widths)}, advance {label.advance(pager.widths)}")
  }
}
