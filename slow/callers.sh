#!/bin/sh
set -eu

# Releases and runs programs that say `must not panic` or `must terminate`. Each is a new project,
# because it has to prove the package again, and can fail where this project's own proof passes.
# Run it from the project's top. The first time, it takes a few minutes.

package=$PWD
scratch=$(mktemp -d)
trap 'rm -rf "$scratch"' EXIT
failures=0
arguments=

no_panics='must not panic'
no_hangs='must terminate'
both="$no_panics
$no_hangs"

# check NAME MUST_LINES PROGRAM EXPECTED_OUTPUT
check() {
  name="$1, with $(echo "$2" | paste -s -d +)"
  if output=$(release_and_run "$2" "$3" 2> "$scratch/log") && [ "$output" = "$4" ]; then
    echo "ok: $name"
  else
    echo "FAILED: $name"
    echo "$output"
    cat "$scratch/log"
    failures=$((failures + 1))
  fi
}

release_and_run() {
  rm -rf "$scratch/app" &&
    stet new "$scratch/app" tool empty >&2 &&
    cd "$scratch/app" &&
    stet add "$package" ui/pagelinks >&2 &&
    printf '%s\n\n%s\n' "$1" "$2" > src/main.stet &&
    stet release >&2 &&
    out/main $arguments
}

readme_example=$(sed -n '/^```stet$/,/^```$/p' README.md | grep -v '^```')
readme_output='at 74, 20 wide: a link to 1
at 98, 14 wide: a gap marker
at 116, 44 wide: a link to 2300
at 164, 14 wide: a gap marker
at 182, 44 wide: a link to 2340
at 230, 14 wide: a gap marker
at 248, 44 wide: a link to 2346
at 296, 44 wide: the current page, 2347
at 344, 44 wide: a link to 2348
at 392, 14 wide: a gap marker
at 410, 44 wide: a link to 2350
at 458, 14 wide: a gap marker
at 476, 44 wide: a link to 2400
at 524, 14 wide: a gap marker
at 542, 44 wide: a link to 5000
at 600: next, to 2348
2 clicks'

for lines in "$no_panics" "$no_hangs" "$both"; do
  check "README's example" "$lines" "$readme_example" "$readme_output"
done

check "halving links" "$both" '
import ui/pagelinks { Pager, terminal_widths }

fn main() {
  pager = Pager { total: :exactly(5000), widths: terminal_widths, room: 30 }
  links = pager.halving_links(3000)
  Console.print("{links.back else 0} back, {links.forward else 0} forward")
  _ = pager.halving_links(5001) catch e { Console.print("{e}") }
}' "2000 back, 4000 forward
there's no page 5001"

check "seeking rows without dead buttons" "$both" '
import ui/pagelinks { Pager, terminal_widths }

fn main() {
  reading = Pager { total: :exactly(5000), widths: terminal_widths, room: 30 }
  pager = Pager { ..reading, is_seeking: true, omits_dead_buttons: true }
  Console.print("{pager.layout(1)}")
  _ = pager.layout(0) catch e { Console.print("{e}") }
}' "[1] 2 3 … 100 … 3000 … 5000 >
there's no page 0"

check "the least room and the seeking room" "$both" '
import ui/pagelinks { least_room, seeking_room, terminal_widths }

fn main() {
  Console.print("{least_room(terminal_widths, 5000)} and {seeking_room(terminal_widths, 5000)}")
}' "10 and 30"

# The pager and the pages come from the command line, so each call has to pass for all of them.
any_pager='
import ui/pagelinks {
  DigitWidth, NoSuchPage, Page, PageCount, Pager, Total, Width, Widths, least_room, seeking_room,
}

fn width(numbers: [Int], at: Int) -> Width? { Width.of(try numbers.get(at)) }

fn pager_from(numbers: [Int]) -> Pager? {
  pages = try PageCount.of(try numbers.get(1))
  total: Total = match try numbers.get(0) {
    0 => :exactly(pages)
    1 => :at_least(pages)
    else => :unknown
  }

  var digits: [DigitWidth; 10] = [1; 10]
  for digit in 0..10 { digits[digit] = try DigitWidth.of(try numbers.get(13 + digit)) }

  widths = Widths {
    digits,
    gap: try width(numbers, 5),
    previous: try width(numbers, 6),
    next: try width(numbers, 7),
    thousands_separator: try width(numbers, 8),
    padding: try width(numbers, 9),
    min_link: try width(numbers, 10),
    current_extra: try width(numbers, 11),
    spacing: try width(numbers, 12),
  }

  Pager {
    total,
    widths,
    room: try width(numbers, 2),
    is_seeking: numbers.get(3) == 1,
    omits_dead_buttons: numbers.get(4) == 1,
  }
}

fn main() {
  numbers = Env.args().filter_map(arg => arg.to_int())
  [from, to, limit, ..] = numbers else return
  pager = pager_from(numbers[3..]) else return
  _ = {CALLS  } catch e { Console.print("{e}") }
}'

# Pages 2347 and 2401, a limit of 1, and exactly 5,000 pages in 30 columns of a terminal.
arguments='2347 2401 1  0 5000 30 0 0  1 1 1 0 0 0 2 1  1 1 1 1 1 1 1 1 1 1'
tried=

# check_call NAME CALLS EXPECTED_OUTPUT
check_call() {
  tried="$tried $2"
  program="${any_pager%CALLS*}$2${any_pager#*CALLS}"
  for lines in "$no_panics" "$no_hangs" "$both"; do
    check "$1 of any pager" "$lines" "$program" "$3"
  done
}

check_call "a row" '
    row = pager.layout(from)
    Console.print("{row} {row.targets()}")
' '< 1 … [2347] 2348 … 5000 > [1, 2348, 5000, 2346, 2348]'

check_call "the clicks" '
    Console.print("{pager.clicks(from, to)}")
    Console.print("{pager.clicks(from, to, max_rows: Size.of(limit))}")
' '54
counting the clicks takes more than max_rows (1) rows'

check_call "the halving links" '
    links = pager.halving_links(from)
    Console.print("{links.back else 0} {links.forward else 0}")
' '2346 2348'

check_call "the rooms" '
    last = PageCount.of(to) else fail NoSuchPage { number: to }
    Console.print("{least_room(pager.widths, last)}")
    Console.print("{seeking_room(pager.widths, last)}")
' '10
30'

check_call "the labels" '
    for item in pager.layout(from).items.first_items(2) {
      label = item.label
      Console.print("{label} {label.first_page()} {label.last_page()}")
      Console.print("{label.width(pager.widths)} {label.advance(pager.widths)}")
    }
' '1 1 1
1 2
… 2 2346
1 2'

check_call "the widths" '
    first = Page.of(from) else fail NoSuchPage { number: from }
    last = Page.of(to) else fail NoSuchPage { number: to }
    Console.print("{pager.widths.link(first)} {pager.widths.widest_link(last)}")
    if first <= last and Size.of(limit) is some(room) {
      Console.print("{pager.widths.room_for_run(first, last, room) is none}")
    }
' '4 4
true'

# A call that the package gains has to be tried too.
offered=$(cd "$scratch/app" && stet doc ui/pagelinks)
for name in $(echo "$offered" | sed -n -E 's/^\| (export|pub) fn ([A-Za-z]+\.)?([a-z_]+).*/\3/p'); do
  case $tried in
    *[.{]"$name("*) echo "ok: $name is tried" ;;
    *) echo "FAILED: no program calls $name" && failures=$((failures + 1)) ;;
  esac
done

[ "$failures" = 0 ]
