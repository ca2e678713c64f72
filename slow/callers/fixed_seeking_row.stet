import pagelinks { Pager, terminal_widths }

fn main() {
  reading = Pager { total: :exactly(5000), widths: terminal_widths, room: 30 }
  pager = Pager { ..reading, is_seeking: true, omits_dead_buttons: true }
  Console.print("{pager.layout(1)}")
  _ = pager.layout(0) catch e { Console.print("{e}") }
}
