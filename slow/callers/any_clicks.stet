import ./given

fn main() {
  pager = given.pager()
  (from, to, max_rows) = (given.number("from"), given.number("to"), given.size("max_rows"))
  Console.print("{pager.clicks(from, to)} clicks")
  _ = pager.clicks(from, to, max_rows) catch e { Console.print("{e}") }
}
