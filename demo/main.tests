import system { FakeLog, FakeStdout }

test "a row is drawn at its positions" {
  pager = Pager { total: :exactly(5000), widths: terminal_widths, room: 40 }
  expect draw(pager.layout(1)) == "· [1] 2 3 4 5 … 10 … 100 … 1000 … 5000 >"
  expect draw(pager.layout(2347)) == "<  1 … 2346 [2347] 2348 … 2400 … 5000  >"
}

test "a button that's left out isn't drawn" {
  pager = Pager {
    total: :exactly(5000),
    widths: terminal_widths,
    room: 30,
    omits_dead_buttons: true,
  }

  expect draw(pager.layout(1)) == "[1] 2 3 4 … 10 … 100 … 5000  >"
  expect draw(pager.layout(5000)) == "< 1 … 4900 … 4998 4999 [5000]"
}

test "the demo runs to its end" {
  var stdout = FakeStdout.new()
  code = with Console = edit stdout, Log = FakeLog.new() { main() }
  expect code == 0
  expect stdout.out.utf8_lossy().contains("     [1] 2 3 4 … 10 … 100 … 5000  >\n")
  expect stdout.out.utf8_lossy().contains("In 80 columns, page 3862 is 7 clicks away.")
  expect stdout.out.utf8_lossy().contains("With rows for seeking it's 3, by the halving links.")
  expect stdout.out.utf8_lossy()
    .ends_with("< 1 … 2200 … [2500] … 2700 … >   back: 2200, forward: 2700\n")
}
