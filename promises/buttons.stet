// Where the previous and next buttons are, where they lead, and when they're left out.

part of proved

// Each button is in the same place on every page that has it.
pub proof fn buttons_never_move(pager: Pager, one: Page, other: Page) {
  require pager.total is :exactly(_)

  claim if pager.layout(one) returns a and pager.layout(other) returns b {
    is_unmoved(a.previous, b.previous) and is_unmoved(a.next, b.next)
  }
}

pub proof fn buttons_move_by_one_page(pager: Pager, current: Page) {
  claim if pager.layout(current) returns row {
    if row.previous.target is some(page) { page == current - 1 } else { current == 1 }
  }

  claim if pager.layout(current) returns row {
    (row.next.target is not none) == pager.total.allows(current + 1)
      and if row.next.target is some(page) { page == current + 1 }
  }
}

// A button is left out just if the caller asks for that and it leads to no page.
pub proof fn only_dead_buttons_are_left_out(pager: Pager, current: Page) {
  claim if pager.layout(current) returns row {
    row.previous.is_left_out == (pager.omits_dead_buttons and not pager.total.allows(current - 1))
      and row.next.is_left_out == (pager.omits_dead_buttons and not pager.total.allows(current + 1))
  }
}

// A reader is never offered a button that does nothing, and is never stranded for lack of one.
// This follows from `buttons_move_by_one_page` and `only_dead_buttons_are_left_out`. It's the harm
// that they're there to prevent, so it's kept to catch a wrong change to either of them.
pub proof fn drawn_buttons_are_those_that_lead_somewhere(pager: Pager, current: Page) {
  require pager.omits_dead_buttons

  claim if pager.layout(current) returns row {
    every button in [row.previous, row.next] {
      if button.target is some(page) {
        not button.is_left_out and pager.total.allows(page)
      } else {
        button.is_left_out
      }
    }
  }

  buttons_move_by_one_page(pager, current)        // These say which buttons have targets,
  only_dead_buttons_are_left_out(pager, current)  // and that just the others are left out.
}

pub proof fn row_with_two_live_buttons_is_the_same_either_way(pager: Pager, current: Page) {
  spec keeping = Pager { ..pager, omits_dead_buttons: false }

  require pager.total.allows(current - 1), pager.total.allows(current + 1)

  claim if pager.layout(current) returns row and keeping.layout(current) returns kept {
    row == kept
  }
}

pub spec fn is_unmoved(one: Button, other: Button) -> Bool {
  one.is_left_out or other.is_left_out or (one.x == other.x and one.width == other.width)
}
