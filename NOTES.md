# Notes

## Open questions
None.

## Rules that always hold
1. I can always see which page I'm on, and only that page is marked as current.
2. Page numbers strictly increase along the row.
3. No marker hides a page that the row wants, if that page's link would fit. A row wants its two ends, its jumps, the nearest hidden page on each side and any page that's alone under a marker, and a seeking row wants its halving links and bounds too. Nor does a marker hide pages whose links would take no more room than it does.
4. With a known total and a fixed width, the previous and next buttons never move. Each is in the same place on every page that has it.
5. Nothing overlaps, and the row stays inside my room unless some known page wouldn't fit there between the buttons.
6. No link leads to a page that isn't known to exist, and pages that are skipped between two links are always marked.
7. The room is spent in order. A reading row starts with the ends. A seeking row starts with page 1, the forward halving link, the back one, the last known page, the upper bound and the lower, but one that a button reaches waits for its turn as a neighbor. The two nearest neighbors come next, and then neither jumps nor neighbors crowd out the others.
8. A button is left out just when I ask for that and it leads to no page. Asking doesn't change a row whose buttons both lead somewhere.
9. The click count is the fewest clicks that really get me from one page to the other. Counting fails only for a page outside the list, or if it needs more than `max_rows` rows, and it never lays out more than that.
10. With seeking rows, a total of exactly or at least N, and the seeking room for N or more, any page up to N is at most 4 clicks per digit of N, plus one, from any other page up to N.
11. My program can say that it must not panic and must terminate, make any of the package's calls, and still be released, with no proof of my own.

## Other rules

### Widths and positions
- A row that overflows takes `least_room`, which suits every page of the list, so that the buttons still don't move.
- A row that shrinks to a short list, or overflows, is narrower by each button that's left out and its spacing. The exception is page 1 of exactly 3 pages or more, which is as wide as page 2, so that the next button doesn't move, even where that makes the row overflow. Its links may use all of that width.
- Where a button is left out, the items are centered between the row's edge and the spacing of the button that remains. The one that's left out has no width.
- If the spare room is odd, the extra unit goes on the right.
- A row that can't account for the pages on both sides shows the current page alone, even if one marker would fit.
- The "same room" that a single page's link would fit in is the row's, and not just the marker's own width.

### Neighbors and jumps
- A reading row prefers the nearest neighbors to a jump, however narrow it is, though the buttons lead to the same pages.
- If there's room for only one of a pair of neighbors or jumps, the forward one gets it. Of the two ends, page 1 does.
- A jump leads to the nearest multiple of its stride that's at least two pages away. The strides are 5, 10, 20, 50, 100 and so on.
- Strides are tried in three groups: powers of ten, then 5, 50, 500 and so on, and then 20, 200 and so on. Each group starts with its middle stride for the list's length.
- Each side is offered one more neighbor for every three jumps, and neighbors get the room that's left at the end.
- A link that doesn't fit is skipped, and a later one that's narrower may still be shown.

### Halving
- With one step less than the seeking room, a seeking row still shows the forward halving link, or a button reaches it. With two less, it still shows page 1.
- The midpoint of two pages is the page strictly between them with the most trailing zeros. Of those it's the nearest to halfway, and on a tie the lower. With no page between, there's none.
- The stretch from page 1 to the last known page is split at its midpoint, then each part at its own, and so on. A page's bounds are the pair that it's the midpoint of. Page 1 and the last known page have those two as their bounds.
- A page's halving links are the midpoint of it and its lower bound (back), and of it and its upper bound (forward). A page that a button reaches counts.

### Counting clicks
- `clicks` needs a row for each page that's fewer clicks away than its goal. If no link beats the buttons, it doesn't need the furthest of those, so adjacent pages need no rows. For a page that isn't known to exist, the goal is the last one that is.
