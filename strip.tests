import ./measures { terminal_widths }

fn at_page(current: Page, room: Size, may_continue: Bool = false) -> Strip {
  Strip(Place { current, last_known: 99, may_continue }, terminal_widths, room)
    else panic("no room")
}

fn Strip.text(self) -> Text { @labels.map(label => "{label}").join(" ") }

test "a new strip marks the pages on each side of the current one" {
  expect at_page(1, 40).text() == "[1] …"
  expect at_page(50, 40).text() == "… [50] …"
  expect at_page(99, 40).text() == "… [99]"
  expect at_page(99, 40, may_continue: true).labels == [:gap(1, 98), :current(99), :gap(100, none)]
}

test "a link splits its gap" {
  var strip = at_page(50, 40)
  expect strip.offer(70) and strip.offer(49) and strip.offer(1)
  expect strip.labels
    == [:link(1), :gap(2, 48), :link(49), :current(50), :gap(51, 69), :link(70), :gap(71, 99)]
}

test "a link needs room for the marker that it adds" {
  var strip = at_page(50, 12)
  expect not strip.offer(70)
  expect strip.offer(51)
  expect strip.text() == "… [50] 51 …" and strip.used == 12
}

test "a page that's shown already, or isn't known to exist, adds nothing" {
  var strip = at_page(50, 40, each(false, true))
  expect strip.offer(50) and not strip.offer(0) and not strip.offer(100)
  expect strip.text() == "… [50] …"
}

test "a single page takes its marker's place, if it fits" {
  (room, expected) = each((12, "… [97] … 99"), (13, "… [97] 98 99"))
  var strip = at_page(97, room)
  strip.offer(99)
  strip.fill_single_gaps()
  expect strip.text() == expected
}

test "a page that's narrower than a marker never gets one, which leaves room for another" {
  // Page 2 is wider than a marker, and page 4 is narrower.
  widths = Widths { digits: [1, 1, 3, 1, 1, 1, 1, 1, 1, 1], gap: 2, previous: 0, next: 0 }
  var strip =
    Strip(Place { current: 3, last_known: 4, may_continue: false }, widths, 6) else panic("no room")
  strip.offer(1)
  expect strip.text() == "1 … [3] 4" and strip.used == 5
  strip.fill_single_gaps()
  expect strip.text() == "1 2 [3] 4"
}
