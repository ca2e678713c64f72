#!/bin/sh
set -eu

# Releases and runs programs that say `must not panic` or `must terminate`. Each is a new project,
# because it has to prove the package again, and can fail where this project's own proof passes.
# Run it from the project's top. The first time, it takes a few minutes.

package=$PWD
scratch=$(mktemp -d)
trap 'rm -rf "$scratch"' EXIT
failures=0

no_panics='must not panic'
no_hangs='must terminate'
both="$no_panics
$no_hangs"

# check NAME MUST_LINES PROGRAM EXPECTED_OUTPUT
check() {
  name="$1, with $(echo "$2" | paste -s -d +)"
  if output=$(release_and_run "$2" "$3" 2> "$scratch/log") && [ "$output" = "$4" ]; then
    echo "ok: $name"
  else
    echo "FAILED: $name"
    echo "$output"
    cat "$scratch/log"
    failures=$((failures + 1))
  fi
}

release_and_run() {
  rm -rf "$scratch/app" &&
    stet new "$scratch/app" tool empty >&2 &&
    cd "$scratch/app" &&
    stet add "$package" ui/pagelinks >&2 &&
    printf '%s\n\n%s\n' "$1" "$2" > src/main.stet &&
    stet release >&2 &&
    out/main
}

readme_example=$(sed -n '/^```stet$/,/^```$/p' README.md | grep -v '^```')
readme_output='at 74, 20 wide: a link to 1
at 98, 14 wide: a gap marker
at 116, 44 wide: a link to 2300
at 164, 14 wide: a gap marker
at 182, 44 wide: a link to 2340
at 230, 14 wide: a gap marker
at 248, 44 wide: a link to 2346
at 296, 44 wide: the current page, 2347
at 344, 44 wide: a link to 2348
at 392, 14 wide: a gap marker
at 410, 44 wide: a link to 2350
at 458, 14 wide: a gap marker
at 476, 44 wide: a link to 2400
at 524, 14 wide: a gap marker
at 542, 44 wide: a link to 5000
at 600: next, to 2348
2 clicks'

for lines in "$no_panics" "$no_hangs" "$both"; do
  check "README's example" "$lines" "$readme_example" "$readme_output"
done

check "halving links" "$both" '
import ui/pagelinks { Pager, terminal_widths }

fn main() {
  pager = Pager { total: :exactly(5000), widths: terminal_widths, room: 30 }
  links = pager.halving_links(3000)
  Console.print("{links.back else 0} back, {links.forward else 0} forward")
  _ = pager.halving_links(5001) catch e { Console.print("{e}") }
}' "2000 back, 4000 forward
there's no page 5001"

check "seeking rows without dead buttons" "$both" '
import ui/pagelinks { Pager, terminal_widths }

fn main() {
  reading = Pager { total: :exactly(5000), widths: terminal_widths, room: 30 }
  pager = Pager { ..reading, is_seeking: true, omits_dead_buttons: true }
  Console.print("{pager.layout(1)}")
  _ = pager.layout(0) catch e { Console.print("{e}") }
}' "[1] 2 3 … 100 … 3000 … 5000 >
there's no page 0"

check "the least room and the seeking room" "$both" '
import ui/pagelinks { least_room, seeking_room, terminal_widths }

fn main() {
  Console.print("{least_room(terminal_widths, 5000)} and {seeking_room(terminal_widths, 5000)}")
}' "10 and 30"

[ "$failures" = 0 ]
