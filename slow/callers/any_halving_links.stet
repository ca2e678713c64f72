import ./given

fn main() {
  links = given.pager().halving_links(given.number("current"))
  Console.print("{links.back else 0} back, {links.forward else 0} forward")
}
