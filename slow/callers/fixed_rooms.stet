import pagelinks { least_room, seeking_room, terminal_widths }

fn main() {
  Console.print("{least_room(terminal_widths, 5000)} and {seeking_room(terminal_widths, 5000)}")
}
