import pagelinks { least_room, seeking_room }
import ./given

fn main() {
  (widths, last) = (given.widths(), given.page_count("last"))
  Console.print("least room: {least_room(widths, last)}")
  Console.print("seeking room: {seeking_room(widths, last)}")
}
