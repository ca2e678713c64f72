import ./given

fn main() {
  widths = given.widths()
  (first, last, limit) = (given.page("first"), given.page("last"), given.size("limit"))
  Console.print("first link: {widths.link(first)}, widest link: {widths.widest_link(last)}")
  if first <= last {
    Console.print("the run is above the limit: {widths.room_for_run(first, last, limit) is none}")
  }
}
