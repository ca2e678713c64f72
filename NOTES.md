# Notes

## Open questions
- **Does "changes no code" cover a caller in Rust?** The ticket has the pager hold its kind of row, so `Pager` has a new last field, with a default. Rust has no defaults for fields, so code there that writes out a `Pager { … }` has to add it. Only a second type of pager, with its own copy of every call, would avoid that. This project builds no crate, so we kept one type.

## Rules that always hold
1. I can always see which page I'm on, and only that page is marked as current.
2. Page numbers strictly increase along the row.
3. A gap marker never hides a single page whose link would fit in the row instead, or several whose links would take no more room than it does.
4. With a known total and a fixed width, the previous and next buttons never move.
5. Nothing overlaps, and the row stays inside my room unless some known page wouldn't fit there between the buttons.
6. No link leads to a page that isn't known to exist, and pages that are skipped between two links are always marked.
7. The click count is the fewest clicks that really get me from one page to the other.
8. Counting clicks fails only for a page outside the list, or if it needs more than `max_rows` rows, and it never lays out more than that.
9. No marker hides an end, a jump or the nearest hidden page if its link would fit too.
10. In a reading row, the ends get the room first, then the two nearest neighbors, and then neither jumps nor neighbors crowd out the others.
11. A seeking row spends its room on page 1, the forward halving link, the back one, the last known page, the upper bound and the lower, in that order, and then as a reading row does. A halving link or a bound that a button reaches waits for its turn as a neighbor.
12. In a seeking row, no marker hides a halving link or a bound if its link would fit too.
13. With seeking rows, a total of exactly or at least N, and the seeking room for N or more, any page up to N is at most 4 clicks per digit of N, plus one, from any other page up to N.
14. If I don't ask for seeking, I get reading rows and their click counts, with no change to my code and no loss of speed.

## Other rules
- If the room can't hold the current page and the two buttons, the row overflows, and isn't refused. It takes `least_room`, which suits every page of the list, so that the buttons still don't move.
- The "same room" that a single page's link would fit in is the row's, and not just the marker's own width.
- When the total is unknown, links lead only to pages that are known to exist, and the caller can say that there are at least so many. The next button alone goes further.
- A reading row prefers the nearest neighbors to a jump, however narrow it is, though the buttons lead to the same pages.
- `clicks` has no default limit, so it's always exact, though a list of billions of pages can use up the memory.
- Rows are meant to be short, so a row's time may grow with the square of its links.
- The midpoint of two pages is the page strictly between them with the most trailing zeros. Of those it's the nearest to halfway, and on a tie the lower. With no page between, there's none.
- The stretch from page 1 to the last known page is split at its midpoint, then each part at its own, and so on. A page's bounds are the pair that it's the midpoint of. Page 1 and the last known page have those two as their bounds.
- A page's halving links are the midpoint of it and its lower bound (back), and of it and its upper bound (forward). They don't depend on the room or the kind of row, and a page that a button reaches counts.
- The seeking room holds both buttons, page 1's link, three of the list's widest link, the current page's extra, four markers and nine spacings. A page count of 0 means 1.
- If there's room for only one of a pair of neighbors or jumps, the forward one gets it. Of the two ends, page 1 does.
- A jump leads to the nearest multiple of its stride that's at least two pages away.
- Strides are tried in three groups: powers of ten, then 5, 50, 500 and so on, and then 20, 200 and so on. Each group starts with its middle stride for the list's length.
- Each side is offered one more neighbor for every three jumps, and neighbors get the room that's left at the end.
- A link that doesn't fit is skipped, and a later one that's narrower may still be shown.
- If the spare room is odd, the extra unit goes on the right.
- `clicks` needs a row for each page that's fewer clicks away than its goal. If no link beats the buttons, it doesn't need the furthest of those, so adjacent pages need no rows. For a page that isn't known to exist, the goal is the last one that is.
