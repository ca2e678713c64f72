import pagelinks { Pager, terminal_widths }

fn main() {
  pager = Pager { total: :exactly(5000), widths: terminal_widths, room: 30 }
  links = pager.halving_links(3000)
  Console.print("{links.back else 0} back, {links.forward else 0} forward")
  _ = pager.halving_links(5001) catch e { Console.print("{e}") }
}
