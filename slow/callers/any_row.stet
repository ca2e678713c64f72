import ./given

fn main() {
  row = given.pager().layout(given.number("current"))
  Console.print("{row}")
  Console.print("targets: {row.targets()}")
}
