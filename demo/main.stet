// Draws some pagers in a terminal, with each label at the position that the package gave it.

import pagelinks { Button, Page, Pager, Row, seeking_room, terminal_widths }

fn write_at(edit line: Text, x: Int, text: Str) { line = line.pad_end(x) + text }

fn write_button(edit line: Text, button: Button, arrow: Str) {
  if button.is_left_out { return }
  write_at(edit line, button.x, if button.target is none { "·" } else { arrow })
}

fn draw(row: Row) -> Text {
  var line = ""
  write_button(edit line, row.previous, "<")
  for item in row.items {
    text = match item.label {
      :link(page) => "{page}"
      :current(page) => "[{page}]"
      :gap(_, _) => "…"
    }

    write_at(edit line, item.x, text)
  }

  write_button(edit line, row.next, ">")
  line
}

fn page_or_none(link: Page?) -> Text {
  if link is some(page) { "{page}" } else { "none" }
}

fn main() {
  pager = Pager { total: :exactly(5000), widths: terminal_widths, room: 60 }
  Console.print("The buttons stay still as the reader advances.")
  for page in [1, 9, 10, 99, 100, 2347, 2348, 5000] { Console.print(draw(pager.layout(page))) }

  Console.print("\nWith an unknown total, links only lead to pages that are known to exist.")
  endless = Pager { ..pager, total: :unknown }
  for page in [1, 12, 2347] { Console.print(draw(endless.layout(page))) }

  keeping = Pager { ..pager, room: 30 }
  omitting = Pager { ..keeping, omits_dead_buttons: true }
  Console.print("\nA button that leads nowhere can keep its place, or give its room to links.")
  for page in [1, 2, 5000] {
    Console.print("{draw(keeping.layout(page))}     {draw(omitting.layout(page))}")
  }

  for room in [24, 40, 60, 80] {
    resized = Pager { ..pager, room }
    Console.print("\nIn {room} columns, page 3862 is {resized.clicks(2347, 3862)} clicks away.")
    Console.print(draw(resized.layout(2347)))
  }

  reading = Pager { ..pager, room: seeking_room(terminal_widths, 5000) }
  seeking = Pager { ..reading, is_seeking: true }
  Console.print("\nIn {reading.room} columns, page 2500 is {reading.clicks(1, 2500)} clicks away.")
  Console.print("With rows for seeking it's {seeking.clicks(1, 2500)}, by the halving links.")
  for page in [1, 3000, 2000, 2500] {
    links = seeking.halving_links(page)
    keys = "back: {page_or_none(links.back)}, forward: {page_or_none(links.forward)}"
    Console.print("{draw(seeking.layout(page))}   {keys}")
  }
}
