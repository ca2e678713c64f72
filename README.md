# pagelinks

A list with thousands of pages needs a short row of links for getting around. You tell this package the current page, the total, how wide your labels are and how much room you have. It chooses which page numbers to show, marks the gaps and gives everything a position, and you draw the result.

The room goes to the two ends of the list, the current page's neighbors and *jumps*, which are round numbers further and further away. The previous and next buttons stay still as the reader advances.

## Laying out and drawing a row

Add the package to your project with `stet add PATH/TO/THIS/FOLDER ui/pagelinks`. This program draws three rows of a list of 5,000 pages, in 60 columns of a terminal:

```stet
import ui/pagelinks { Pager, Row, terminal_widths }

fn draw(row: Row) -> Text {
  var line = "<"
  for item in row.items { line = line.pad_end(item.x) + "{item.label}" }
  line.pad_end(row.next.x) + ">"
}

fn main() {
  pager = Pager { total: :exactly(5000), widths: terminal_widths, room: 60 }
  for page in [9, 100, 2347] { Console.print(draw(pager.layout(page))) }
}
```

It prints:

```text
< 1 … 5 6 7 8 [9] 10 11 … 15 … 20 … 50 … 100 … 1000 … 5000 >
<  1 … 90 … 98 99 [100] 101 102 … 110 … 200 … 1000 … 5000  >
< 1 … 2300 … 2340 … 2346 [2347] 2348 … 2350 … 2400 … 5000  >
```

A row has a `previous` button, its `items` and a `next` button. Each has a `width`, and an `x` that's measured from the row's left edge. A button's `target` is the page that it leads to. Draw one that has none as disabled, as demo/main.stet does.

**Pages** run from 1 to 2^53 - 1. You can pass any Int, and the call fails with `NoSuchPage` if it's outside the list.

**The total** is `:exactly(n)`, `:at_least(n)` or `:unknown`, and an empty list has one page. The *last known page* is the total's n or the current page, whichever is higher. Links stop there, so without an exact total the row ends in a marker, and only the next button goes further.

**The room** includes the buttons. A short list with an exact total shrinks to its pages, and a very cramped row shows the current page alone. `least_room(widths, n)` is the room for both buttons and the widest current page in a list of n pages. With less, the row overflows, so `row.width` can be above your room.

### Using your own font

Measure the digits 0 to 9, the gap marker and the two buttons. You can also give a link's `padding` and its `min_link` width, a `thousands_separator`, the `current_extra` that bold type adds, and the `spacing` between things. A width, a room or a total that's outside its type's range is caught at run time.

```stet
import ui/pagelinks { Pager, Widths }

fn main() {
  // Widths are whole numbers in any unit. These are pixels, rounded up.
  widths = Widths { digits: [8; 10], gap: 14, previous: 60, next: 40, padding: 12, spacing: 4 }
  pager = Pager { total: :exactly(5000), widths, room: 640 }

  row = pager.layout(2347)
  for item in row.items {
    what = match item.label {
      :link(page) => "a link to {page}"
      :current(page) => "the current page, {page}"
      :gap(_, _) => "a gap marker"
    }

    Console.print("at {item.x}, {item.width} wide: {what}")
  }

  if row.next.target is some(page) { Console.print("at {row.next.x}: next, to {page}") }
  Console.print("{pager.clicks(2347, 2401)} clicks")  // Page 2400, and then next.
}
```

That prints:

```text
at 74, 20 wide: a link to 1
at 98, 14 wide: a gap marker
at 116, 44 wide: a link to 2300
at 164, 14 wide: a gap marker
at 182, 44 wide: a link to 2340
at 230, 14 wide: a gap marker
at 248, 44 wide: a link to 2346
at 296, 44 wide: the current page, 2347
at 344, 44 wide: a link to 2348
at 392, 14 wide: a gap marker
at 410, 44 wide: a link to 2350
at 458, 14 wide: a gap marker
at 476, 44 wide: a link to 2400
at 524, 14 wide: a gap marker
at 542, 44 wide: a link to 5000
at 600: next, to 2348
2 clicks
```

The last line comes from `pager.clicks(from, to)`, which counts the fewest clicks on the pager's own links and buttons. The way back may differ, and more room sometimes costs more clicks.

## Two options

**Seeking rows.** By default you get *reading rows*, which suit people who mostly go from one page to the next. Where they look for one far page on a narrow screen, give the pager `is_seeking: true`. Each click then about halves the pages that are left to search. Here's the way to page 2500 of 5,000 in 30 columns, which takes 2,401 clicks with reading rows:

    < [1] 2 … 100 … 3000 … 5000  >
    < 1 … 2000 … [3000] … 4000 … >
    < 1 … 1000 … [2000] … 2500 … >
    < 1 … 2200 … [2500] … 2700 … >

The list is split at a round page near its middle, and then each part is split again. A page's *bounds* are the ends of the part that it splits, and its *halving links* split the parts on each side of it. `pager.halving_links(page)` returns those links whatever the row shows, so that you can bind keys to them.

Give seeking rows at least `seeking_room(widths, n)`, which holds `< 1 … a … [p] … b … >` with the list's widest link for each letter. With the pixel widths above and 5,000 pages, that's 344. No page is then more than 14 clicks from page 1, but with one pixel less it can take 92.

**Leaving out dead buttons.** A button with no target normally keeps its place. With `omits_dead_buttons: true`, its room and its spacing go to links, and it says `is_left_out` so that you don't draw it:

    < [1] 2 3 … 10 … 100 … 5000  >     kept
    [1] 2 3 4 … 10 … 100 … 5000  >     left out

That can change a count of clicks, but not the halving links, `least_room` or `seeking_room`. A short row may then be narrower on its last page, so its previous button will shift if you center the row.

NOTES.md has the finer rules, such as how ties are settled.

## How long it takes

An ordinary row takes microseconds, but two things can be slow.

- **Don't pass a huge room to mean "no limit".** A row fills its room with links, and its time can grow with the square of their number, or worse.
- **`clicks` may lay out most of the list's rows,** and can use up the memory. Nothing limits it unless you pass `max_rows`, and then it fails with `SearchTooLong` where it would need more.

These times are examples, and not limits. They're from a release build on one machine, with reading rows, dead buttons kept and the widths above.

| Call | Total | Room | Time |
|-|-|-|-:|
| `layout(2500)` | exactly 5,000 | 640 pixels | 2 µs |
| `layout(200000)` | at least 200,000 | 2,147,483,647 columns | 19 s |
| `clicks(1, 3777)` | exactly 5,000 | 640 pixels | 5 ms |
| `clicks(1, 777777)` | exactly 1,000,000 | 640 pixels | 2 s |
| `clicks(1, 7777777)` | exactly 10,000,000 | 640 pixels | 25 s, in 140 MB |
| `clicks(1, 7777777)` | exactly 10,000,000 | 1,920 pixels | 65 s, in 230 MB |

## Calling it from other languages

For Python, build a wheel with `stet build --lib python pagelinks.stet -o dist/python`, and see hosts/python for the calls. The proofs cover the Stet code, and not the wrapper that another language calls.

- **If a page number comes from a URL, catch `InvalidArgument` as well as `NoSuchPage`.** The wrapper refuses a number that it can't pass in. In Python that's one that doesn't fit in 64 bits, and in JavaScript it's NaN, a fraction or anything from 2^53 up.
- In JavaScript, `clicks` runs out of memory once it has seen about 16 million pages, however much the machine has.
- In a language whose fields have no defaults, such as Rust, you have to name each new setting. A `Pager` needs `is_seeking` and `omits_dead_buttons`, which `Pager::with_defaults` gives for you, and a `Button` needs `is_left_out`.

## What's proved

These hold for every total, page, room and set of widths, though no link is promised past the last known page. Each heading links to a file, and each promise names its claims there.

### [Pages](promises/pages.stet)
- The current page is always shown, and no other is marked as current (`current_page_is_always_shown`).
- Page numbers strictly increase along the row (`pages_strictly_increase`).
- Links lead only to pages that are known to exist (`links_lead_to_known_pages`).
- Every page is shown or under a marker, unless no such row fits, and then the current page stands alone (`skipped_pages_are_marked`).

### [Markers](promises/markers.stet)
- A marker never replaces a single page whose link would fit (`no_marker_hides_one_page_that_would_fit`).
- A marker only hides an end, a jump or the next neighbor if its link wouldn't fit (`no_end_is_hidden_that_would_fit`, `no_jump_is_hidden_that_would_fit`, `no_neighbor_is_hidden_that_would_fit`).
- A marker ends at a page that's known to exist, or is left open if the list may continue (`markers_say_only_what_is_known`).
- A marker that has an end takes less room than links to its pages would (`every_marker_saves_room`).
- No two markers are side by side (`markers_are_never_side_by_side`).

### [Buttons](promises/buttons.stet)
- With an exact total, each button is in the same place on every page that has it (`buttons_never_move`).
- A button moves by one page, and only lacks a target where the list ends (`buttons_move_by_one_page`).
- If you ask, just the dead buttons are left out, and otherwise none is (`only_dead_buttons_are_left_out`, `drawn_buttons_are_those_that_lead_somewhere`).
- Asking doesn't change a row whose buttons both lead somewhere (`row_with_two_live_buttons_is_the_same_either_way`).

### [Room](promises/room.stet)
- Nothing overlaps, and the row fits if you give it the `least_room` of the last known page (`everything_fits`, `least_room_is_what_the_widest_page_needs`).
- Everything has its measured width, and the items are centered between the buttons (`everything_has_its_measured_width`, `items_are_centered`).
- If an exact total's pages all fit, the row shows them all and shrinks as NOTES.md says. Any other row takes all of its room (`row_fills_its_room_unless_every_page_fits`).

### [Reading rows](promises/reading.stet)
- Both ends are shown if there's room for them and their markers (`ends_come_first`).
- With room for two more of the list's widest link, both neighbors are shown too (`nearest_neighbors_come_next`).
- Jumps and further neighbors then take turns, at least as far as the room would hold them at their widest (`jumps_and_neighbors_take_turns`).

### [Seeking rows](promises/seeking.stet)
- The `seeking_room` of the last known page shows page 1, and puts both halving links a click away. Each further *step*, which is room for the widest link and a marker, brings one more page within a click: the last known page, then the upper bound and then the lower (`seeking_row_spends_its_room_in_order`, `seeking_room_is_what_its_row_needs`).
- A marker only hides a halving link or a bound if its link wouldn't fit (`no_halving_link_or_bound_is_hidden_that_would_fit`).

### [Clicks](promises/clicks.stet)
- The count is of real clicks on the rows, and no way is shorter (`one_click_is_what_the_row_offers`, `no_route_is_shorter_than_the_count`).

### The calls themselves
These claims are at the top of each function, in [pagelinks.stet](pagelinks.stet) and [clicks.stet](clicks.stet).
- A call fails with `NoSuchPage` just when a page is outside the list, and names that page (`layout`, `halving_links`, `clicks`).
- The halving links are those that NOTES.md defines (`halving_links`).
- Some way really takes the counted number of clicks. The search never lays out more than `max_rows` rows, and only gives up if it needs more (`clicks`).
- With seeking rows, a total of exactly or at least n and no less than the `seeking_room` for n, pages up to n are at most 4 clicks apart for each digit of n, plus one (`clicks`).
- No call panics or runs forever, given enough memory (the `must` lines in pagelinks.stet).

So your program can say `must not panic` and `must terminate` with no proof of its own, though its first release can take a minute. `stet add` may still mention three loops that might not end, since it counts those without the package's claims.

## What's only tested

- Whole rows are compared with a slow model (tests/priorities.tests). That checks the exact order in which pages get the room, who wins when only one of a pair fits, and that a row has no other links.
- A row without a dead button is laid out as if that button had never been there, apart from NOTES.md's exception for page 1 (tests/dead_buttons.tests).
- In a list of 5,000 pages with reading rows, a sample of pages are at most 20 clicks apart in 60 columns, and 10 in 120 (tests/reading.tests). With seeking rows in 30 columns, every page is within 14 clicks of page 1 (tests/seeking.tests).
- The calls from Python are tested, and so is how a row or a failure prints.
- A program with either `must` line can be released, and the examples here print what's shown. `stet test` doesn't check those two things, so run slow/callers.sh after you change the code, its proofs or the examples.
