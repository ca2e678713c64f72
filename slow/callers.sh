#!/bin/sh
set -eu

# Releases and runs README.md's examples and the programs in slow/callers, with `must not panic`,
# with `must terminate` and with both. Each is a new project, because it has to prove the package
# again, and can fail where this project's own proof passes.
# Run it from the project's top. The first time, it takes a few minutes.

# Each `check` names a program and its arguments, and is followed by what that must print.
check_programs() {
  check slow/callers/fixed_halving_links.stet << END
2000 back, 4000 forward
there's no page 5001
END

  check slow/callers/fixed_seeking_row.stet << END
[1] 2 3 … 100 … 3000 … 5000 >
there's no page 0
END

  check slow/callers/fixed_rooms.stet << END
10 and 30
END

  # The rest read their pager from the arguments, so their releases cover every pager.
  widths='digits=1,1,1,1,1,1,1,1,1,1 gap=1 previous=1 next=1 current_extra=2 spacing=1
    thousands_separator=0 padding=0 min_link=0'
  pager="total=exactly pages=5000 room=30 is_seeking=false omits_dead_buttons=false $widths"

  check slow/callers/any_row.stet $pager current=2347 << END
< 1 … [2347] 2348 … 5000 >
targets: [1, 2348, 5000, 2346, 2348]
END

  check slow/callers/any_clicks.stet $pager from=2347 to=2401 max_rows=1 << END
54 clicks
counting the clicks takes more than max_rows (1) rows
END

  check slow/callers/any_halving_links.stet $pager current=2347 << END
2346 back, 2348 forward
END

  check slow/callers/any_rooms.stet $widths last=2401 << END
least room: 10
seeking room: 30
END

  check slow/callers/any_labels.stet $pager current=2347 << END
1 is pages 1 to 1
width 1, advance 2
… is pages 2 to 2346
width 1, advance 2
END

  check slow/callers/any_widths.stet $widths first=2347 last=2401 limit=1 << END
first link: 4, widest link: 4
the run is above the limit: true
END
}

# Each `stet` block is a program, and the `text` block after it is what that must print.
check_readme_examples() {
  awk -v stem="$scratch/readme_example_" '
    /^```stet$/ { file = stem (++count) ".stet"; next }
    /^```text$/ { file = stem count ".out"; next }
    /^```/ { file = "" }
    file { print > file }
  ' README.md

  for example in "$scratch"/readme_example_*.stet; do
    check "$example" < "${example%.stet}.out"
  done
}

# A call that the package gains has to be tried too.
check_every_call_is_tried() {
  offered=$(cd "$scratch/app" && stet doc ui/pagelinks)
  names=$(echo "$offered" | sed -n -E 's/^\| (export|pub) fn ([A-Za-z]+\.)?([a-z_]+).*/\3/p')
  for name in $names; do
    if grep -q "[.{]$name(" slow/callers/any_*.stet; then
      echo "ok: $name is tried"
    else
      fail "no program calls $name"
    fi
  done
}

# check PROGRAM [ARGUMENT...] < EXPECTED_OUTPUT
check() {
  expected=$(cat)
  for musts in 'must not panic' 'must terminate' 'must not panic,must terminate'; do
    title="$(basename "$1"), with $musts"
    if output=$(release_and_run "$musts" "$@" 2> "$scratch/log") && [ "$output" = "$expected" ]; then
      echo "ok: $title"
    else
      fail "$title"
      echo "$output"
      cat "$scratch/log"
    fi
  done
}

# release_and_run MUST_LINES PROGRAM [ARGUMENT...]
release_and_run() (
  musts=$1 program=$2
  shift 2
  rm -rf "$scratch/app" &&
    stet new "$scratch/app" tool empty >&2 &&
    { echo "$musts" | tr , '\n' && as_a_caller "$program"; } > "$scratch/app/src/main.stet" &&
    as_a_caller slow/callers/given.stet > "$scratch/app/src/given.stet" &&
    cd "$scratch/app" &&
    stet add "$package" ui/pagelinks >&2 &&
    stet release >&2 &&
    out/main "$@"
)

# Prints a file as another project would have it, since there the package's name has a scope.
as_a_caller() {
  sed 's|^import pagelinks|import ui/pagelinks|' "$1"
}

fail() {
  echo "FAILED: $1"
  failures=$((failures + 1))
}

package=$PWD
scratch=$(mktemp -d)
trap 'rm -rf "$scratch"' EXIT
failures=0

check_readme_examples
check_programs
check_every_call_is_tried
[ "$failures" = 0 ]
