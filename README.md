# pagelinks

Chooses which page numbers and gaps a pager shows in a measured width. It spends the room on the two ends, the current page's neighbors and increasingly distant round numbers, and gives everything a position. The buttons stay still as the reader advances. Here are 5,000 pages in 60 columns:

    < 1 … 5 6 7 8 [9] 10 11 … 15 … 20 … 50 … 100 … 1000 … 5000 >
    <  1 … 90 … 98 99 [100] 101 102 … 110 … 200 … 1000 … 5000  >
    < 1 … 2300 … 2340 … 2346 [2347] 2348 … 2350 … 2400 … 5000  >

Those rows are for reading. A pager can also lay out [rows for seeking](#reading-or-seeking) a far page on a narrow screen, and [leave out a button](#leaving-out-dead-buttons) that leads nowhere.

## Using it

Add it to your project with `stet add PATH/TO/THIS/FOLDER ui/pagelinks`.

```stet
import ui/pagelinks { Pager, Widths }

fn main() {
  // Widths are whole numbers in any unit. These are pixels, rounded up.
  widths = Widths { digits: [8; 10], gap: 14, previous: 60, next: 40, padding: 12, spacing: 4 }
  pager = Pager { total: :exactly(5000), widths, room: 640 }

  row = pager.layout(2347)
  for item in row.items {
    what = match item.label {
      :link(page) => "a link to {page}"
      :current(page) => "the current page, {page}"
      :gap(_, _) => "a gap marker"
    }

    Console.print("at {item.x}, {item.width} wide: {what}")
  }

  if row.next.target is some(page) { Console.print("at {row.next.x}: next, to {page}") }
  Console.print("{pager.clicks(2347, 2401)} clicks")  // This is 2: page 2400, and then next.
}
```

That prints:

```text
at 74, 20 wide: a link to 1
at 98, 14 wide: a gap marker
at 116, 44 wide: a link to 2300
at 164, 14 wide: a gap marker
at 182, 44 wide: a link to 2340
at 230, 14 wide: a gap marker
at 248, 44 wide: a link to 2346
at 296, 44 wide: the current page, 2347
at 344, 44 wide: a link to 2348
at 392, 14 wide: a gap marker
at 410, 44 wide: a link to 2350
at 458, 14 wide: a gap marker
at 476, 44 wide: a link to 2400
at 524, 14 wide: a gap marker
at 542, 44 wide: a link to 5000
at 600: next, to 2348
2 clicks
```

demo/main.stet draws rows in a terminal. For Python, build a wheel with `stet build --lib python pagelinks.stet -o dist/python`, and see hosts/python for the calls. In a language whose fields have no defaults, such as Rust, you have to name each new setting. There a `Pager { … }` has to give `is_seeking` and `omits_dead_buttons` too, which `Pager::with_defaults` does for you, and a `Button { … }` has to give `is_left_out`.

| Call | What it returns |
|-|-|
| `pager.layout(current)` | The row: a `previous` button, the `items`, a `next` button and its `width`. A button with no `target` keeps its place, unless it `is_left_out`. A gap says which pages it hides. |
| `pager.clicks(from, to)` | The fewest clicks on those rows' links and buttons from one page to the other. The way back may differ. |
| `pager.halving_links(current)` | The page's `back` and `forward` halving links, each a page or none, to highlight or bind keys to. The room and the kind of row don't matter, so the row may not show them. |
| `least_room(widths, last)` | The room for both buttons and the widest current page, in a list of `last` pages. |
| `seeking_room(widths, last)` | The room for `< 1 … a … [p] … b … >`, where a, p and b are as wide as the widest link in a list of `last` pages. |

Pages run from 1 to 2^53 - 1. `layout`, `clicks` and `halving_links` take any Int, and fail with `NoSuchPage` if it's outside the list. From another language, [catch `InvalidArgument` too](#where-the-proofs-stop).

**Widths.** Measure the digits 0 to 9, the gap marker and the two buttons. You can also give a link's `padding` and its `min_link` width, a `thousands_separator`, the `current_extra` that brackets or bold type add, and the `spacing` between things. `terminal_widths` suits rows like those above.

**The total** is `:exactly(n)`, `:at_least(n)` or `:unknown`, and an empty list has one page. Without an exact total, links lead only to pages that are known to exist, the row ends in a marker, and the next button goes on.

**The room** includes the buttons, which sit at its edges with the rest centered between them. If an exact total's pages all fit, the row shrinks to them. If neither markers nor links can cover the other pages in that room, the current page stands alone. Below `least_room`, the row overflows so that the current page is still shown, and `row.width` is then above `room`. A row that leaves out a button may need less.

**Speed.** These times are examples, and not limits. They're from a release build on one machine, with reading rows and dead buttons kept. Pixels are the widths above, and columns are `terminal_widths`.

| Call | Total | Room | Time |
|-|-|-|-:|
| `layout`, around page 2500 | exactly 5,000 | 60 columns or 640 pixels | 2 µs |
| `layout`, around page 4 × 10^15 | exactly 2^53 - 1 | 120 columns | 9 µs |
| `layout(100000)` | exactly 100,000 | 2,147,483,647 columns | 10 ms |
| `layout(100000)` | at least 100,000 | 2,147,483,647 columns | 3 s |
| `layout(200000)` | at least 200,000 | 2,147,483,647 columns | 19 s |
| `clicks(1, 3777)` | exactly 5,000 | 640 pixels | 5 ms |
| `clicks(1, 777777)` | exactly 1,000,000 | 640 pixels | 2 s |
| `clicks(1, 777777)` | exactly 1,000,000 | 1,920 pixels | 6 s |
| `clicks(1, 7777777)` | exactly 10,000,000 | 640 pixels | 25 s, in 140 MB |
| `clicks(1, 7777777)` | exactly 10,000,000 | 1,920 pixels | 65 s, in 230 MB |

The largest room is no way to ask for "no limit". A row fills its room with links, and its time can grow with the square of their number, or worse. Rows are meant to be short, so pass the room that you really have.

`clicks` may lay out most of the list's rows, and a wider room makes each of them dearer. Nothing limits the search unless you pass `max_rows`, and then it fails with `SearchTooLong` where it would need more. It needs at most one row for each page that's fewer clicks away than `to`.

## Reading or seeking

Reading rows are the default. They keep the ends and the nearest neighbors in view, so choose them where people mostly go from one page to the next, or where the row is wide. Where people look for one far page on a narrow screen, as in a list that's sorted by name or date, write `Pager { total, widths, room, is_seeking: true }`. Each click then about halves the pages that are left to search. Here's the way to page 2500 of 5,000, in 30 columns:

    < [1] 2 … 100 … 3000 … 5000  >
    < 1 … 2000 … [3000] … 4000 … >
    < 1 … 1000 … [2000] … 2500 … >
    < 1 … 2200 … [2500] … 2700 … >

The list is split at a round page near its middle, then each part at its own, and so on. A page's *bounds* are the ends of the part that it splits, and its *halving links* split the parts on each side of it. A seeking row spends its room on page 1, the forward and back halving links, the last known page, the upper and lower bounds, and then on neighbors and jumps. NOTES.md has the exact rules.

These are the clicks from page 1, measured to every page of the list, with the pixel widths above or `terminal_widths`:

| Pages | Room | Reading: average | Reading: most | Seeking: average | Seeking: most |
|-:|-|-:|-:|-:|-:|
| 5,000 | 343 pixels | 1,154 | 2,401 | 41 | 92 |
| 5,000 | 344 pixels, the seeking room | 1,154 | 2,401 | 9.7 | 14 |
| 5,000 | 375 pixels | 944 | 2,153 | 9.5 | 14 |
| 5,000 | 640 pixels | 9.1 | 17 | 6.9 | 10 |
| 5,000 | 30 columns, the seeking room | 1,154 | 2,401 | 9.7 | 14 |
| 5,000 | 120 columns | 5.1 | 9 | 4.7 | 7 |
| 1,000,000 | 39 columns, the seeking room | 246,524 | 496,503 | 18 | 23 |

More room may cost more clicks, with either kind of row. With reading rows of exactly 5,000 pages, page 2550 is 42 clicks from page 1 in 44 columns, and 66 in 45. So if you look for the narrowest room that's good enough, don't assume that the count only falls.

With seeking rows and a total of exactly or at least N, any two pages up to N are at most 4 clicks apart for each digit of N, plus one. **That promise needs a room of at least `seeking_room(widths, N)`.** As the table shows, one pixel less can break it. Past the known pages, each page still takes a click.

## Leaving out dead buttons

A *dead* button has no target, like the previous button on page 1. By default it keeps its place. Write `Pager { total, widths, room, omits_dead_buttons: true }` to give its room, and the spacing beside it, to links. That works with either kind of row. Here are 5,000 pages in 30 columns, with dead buttons kept and left out:

    < [1] 2 3 … 10 … 100 … 5000  >     [1] 2 3 4 … 10 … 100 … 5000  >
    < 1 [2] 3 … 10 … 100 … 5000  >     < 1 [2] 3 … 10 … 100 … 5000  >
    <   1 … 4900 … 4999 [5000]   >     < 1 … 4900 … 4998 4999 [5000]

Draw `row.previous` and `row.next` unless they say `is_left_out`. One that does has no target and no width, and the row prints without it. A list of one page has neither button.

`clicks` counts on these rows, so a count can go either way. With the pixel widths above in 375, page 1000 is 1 click from page 1 and not 404, but page 4 is 2 and not 1. The halving links, `least_room` and `seeking_room` are the same with either choice.

A row that shrinks to a short list, or overflows, is narrower by the button that it leaves out. The exception is page 1 of exactly 3 pages or more, which stays as wide as page 2, so that the next button doesn't move. Positions are measured from the row's left edge, so if you center a short row by its `width`, the previous button will shift on the last page.

## What's proved

The *last known page* is the total's count, or the current page if that's higher. Only pages up to it get links, and the rules that promise a link mean only those. Without an exact total, a reader can go past the count, and then the least room and the seeking room can grow. Where a rule asks whether links would fit, the room and the spacing of a button that's left out count as free.

These hold for both kinds of row, with dead buttons kept or left out, and for every total, page, room and set of widths (proved.stet):

- The current page is shown, and no other page is marked as current.
- Page numbers strictly increase along the row.
- A marker hides a single page only if that page's link is wider, and swapping them would overflow the room.
- A marker takes less room than links to its pages would, unless it runs to an end that's unknown.
- With an exact total, each of a pager's buttons has the same size, and the same distance from the row's left edge, on every page that has it.
- A button is left out just when you ask for that and it leads to no page. It then has no target and no width. If both buttons lead somewhere, the row is the same whether you ask or not.
- Nothing overlaps, and the row fits any room that's at least the `least_room` of the last known page.
- Links lead only to pages that are known to exist. The buttons move by one page, and lack a target only where the list is known to end.
- Every page is shown or under a marker, unless no such row fits, when the current page stands alone.
- No two markers are side by side. A marker's last page is known to exist, and it has none only if the list may continue.
- If an exact total's pages all fit, the row shows them all and shrinks to them. Any other row takes all of its room.
- A row that shrinks or overflows gives back the room of a button that's left out, except on page 1 of exactly 3 pages or more.
- The items are centered between the buttons, with the row's edge in place of one that's left out.
- No marker hides page 1, the last known page, a jump or the nearest hidden page on either side, if that page's link would fit in the row too. A jump is the nearest multiple of 5, 10, 20, 50, 100 and so on that's at least two pages away, on each side.

These hold for reading rows:

- If the room would hold a row like `< 1 … [2347] … 5000 >` or `< 1 2 [3] … 5000 >`, page 1 and the last known page are both shown. Without an exact total, it has to hold a final marker too, as in `< 1 … [2347] … 5000 … >`.
- With room for two more of the list's widest link, the current page's two neighbors are shown too.
- After that, the sizes of jump take turns, each on both sides, with two more neighbors for every three sizes. That's proved as far as the room would hold them if every link were the list's widest, and every jump needed a marker of its own.

These hold for seeking rows (proved.stet and halving.stet):

- No marker hides a halving link or a bound, if that page's link would fit in the row too.
- In the `seeking_room` of the last known page, page 1 is shown, and each halving link is shown or reached by a button.
- Call the room for the list's widest link and a marker, with their spacing, a *step*. One step more than the seeking room shows the last known page. With two the upper bound is shown or reached by a button, and with three so is the lower.
- With one step less than the seeking room, the forward halving link is still shown or reached by a button. With two less, page 1 is still shown.

These hold for every call of `clicks` (clicks.stet):

- The rows' links and buttons do get a reader there in that many clicks, and no way is shorter.
- With seeking rows, a total of exactly or at least N and a room of at least `seeking_room(widths, N)`, the count between pages up to N is at most 4 for each digit of N, plus one.
- It fails with `NoSuchPage` just when one of the pages is outside the list, and names that page. Otherwise it fails just when it needs more than `max_rows` rows, and it never lays out more than that.

These are proved too:

- `layout` and `halving_links` refuse only the pages outside the list.
- `halving_links` returns the pages that NOTES.md defines. `least_room` and `seeking_room` are just what the table of calls says.
- No call panics or runs forever, given enough memory.

So your program can say `must not panic`, `must terminate` or both, and make any call, with no proof of its own. Its release proves that of the package again, which can take a minute the first time. `stet add` may still mention an unproved guard and three loops, since it counts those without the package's claims.

### Where the proofs stop

The proofs cover the Stet code, and not the wrapper through which another language calls it. The wrapper refuses a number that it can't pass in, with `InvalidArgument` and not `NoSuchPage`. In Python that's one that doesn't fit in 64 bits, and in JavaScript it's NaN, a fraction or anything from 2^53 up. So if a page number comes from a URL, catch both.

In a JavaScript build, `clicks` runs out of memory once its search has seen about 16 million pages, however much the machine has.

## What's only tested

- Whole rows of both kinds are compared with a slow model (tests/priorities.tests), with dead buttons kept and left out. That covers the order in which the sizes of jump take their turns, and which link wins when there's room for only one of a pair, or for more than the rules above are sure of. It also covers that a seeking row passes over the halving links and bounds that a button reaches, how it shares the rest of its room, and that a row has no links but ends, neighbors, jumps, a seeking row's halving links and bounds, single pages between them and pages that take no more room than a marker.
- That a row without a dead button has just the items and positions that it would if that button had never been part of it, apart from page 1 of exactly 3 pages or more (tests/dead_buttons.tests).
- That with reading rows, a sample of pages in a list of 5,000 are at most 20 clicks apart in 60 columns, and 10 in 120. Narrower rows have few jumps or none, so it can take 80 clicks in 40 columns, and 2,400 in 30.
- That with seeking rows, none of 5,000 pages is more than 14 clicks from page 1 in 30 columns.
- That a program with those `must` lines can be released, for each call that the package offers. slow/callers.sh tries that. `stet test` doesn't run it, so run it yourself after a change to the code or its proofs.
- The calls from Python, and how a row or a failure prints.

A width, a room or a total that's outside its type's range is caught at run time. In Stet that's where you build it, and in Python it's when you pass it to a call.
