// What the count of clicks means. `Pager.clicks` claims the rest itself, in ../clicks.stet.

part of proved

// `clicks` claims that its count is the fewest moves by `is_one_click`. Those are the real clicks.
pub proof fn one_click_is_what_the_row_offers(pager: Pager, from: Page, to: Page) {
  claim if pager.layout(from) returns row { pager.is_one_click(from, to) == row.leads_to(to) }

  // This saves a long search.
  if pager.layout(from) returns row {
    prove pager.links_to(from, to) == row.labels().has(:link(to))
    prove if row.labels().has(:link(to)) { pager.total.allows(to) }
    unfold pager.is_one_click(from, to)
  }
}

// No reader can beat the count, whichever pages they go through.
pub proof fn no_route_is_shorter_than_the_count(pager: Pager, route: [Page], max_rows: Size?) {
  spec moves = route.size - 1

  require route.size > 0
  require every i in 0..moves { pager.is_one_click(route[i], route[i + 1]) }

  claim if pager.clicks(route[0], route[moves], max_rows) returns count { count <= moves }

  if pager.clicks(route[0], route[moves], max_rows) returns count and count > moves {
    route_gets_there(pager, route, moves, count - 1)
  }
}

proof fn route_gets_there(pager: Pager, route: [Page], moves: Int, clicks: Int) {
  require 0 <= moves < route.size, moves <= clicks
  require every i in 0..moves { pager.is_one_click(route[i], route[i + 1]) }
  decreases clicks
  claim pager.is_within(route[0], route[moves], clicks)

  if clicks > 0 {
    route_gets_there(pager, route, max(moves - 1, 0), clicks - 1)
  }
}
