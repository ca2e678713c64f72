import ./measures { terminal_widths }

// Returns the labels that are chosen for so many terminal columns.
fn chosen(current: Page, last_known: Page, columns: Int, may_continue: Bool = false) -> Text {
  place = Place { current, last_known, may_continue }
  labels = choose_labels(place, terminal_widths, columns + 1, is_seeking: false)
  labels.map(label => "{label}").join(" ")
}

test "room goes to the markers, then the ends, and then the nearest neighbors" {
  expect chosen(57, 99, 7) == "[57]"
  expect chosen(57, 99, 8) == "… [57] …"
  expect chosen(57, 99, 10) == "1 … [57] …"
  expect chosen(57, 99, 13) == "1 … [57] … 99"
  expect chosen(57, 99, 16) == "1 … [57] 58 … 99"
  expect chosen(57, 99, 19) == "1 … 56 [57] 58 … 99"
}

test "at an end, the neighbors all come from the other side" {
  expect chosen(1, 99, 12) == "[1] 2 3 … 99"
  expect chosen(99, 99, 14) == "1 … 97 98 [99]"
}

test "a list that may continue ends with a marker" {
  expect chosen(1, 1, 40, may_continue: true) == "[1] …"
  expect chosen(3, 5, 40, may_continue: true) == "1 2 [3] 4 5 …"
}

test "more room brings rounder pages from further away" {
  expect chosen(2347, 5000, 36) == "1 … 2346 [2347] 2348 … 2400 … 5000"
  expect chosen(2347, 5000, 56) == "1 … 2300 … 2340 … 2346 [2347] 2348 … 2350 … 2400 … 5000"
  expect chosen(2347, 5000, 76)
    == "1 … 2000 … 2300 … 2340 … 2346 [2347] 2348 2349 2350 … 2400 … 3000 … 5000"
}

test "with an unknown total, jumps go back over the pages that are known" {
  expect chosen(2347, 2347, 41, may_continue: true) == "1 … 2000 … 2300 … 2340 … 2346 [2347] …"
}
