# Notes

## Open questions
- **What if the room can't hold the current page and the two buttons?** SPEC.md says that the current page is always shown, so the row overflows, and isn't refused. It takes `least_room`, which suits every page of the list, so that the buttons still don't move.
- **What is "the same room" that a single page's link would fit in?** It could be the marker's own width, or the row's. We take the row's, which asks more and covers both.
- **Where may links lead when the total is unknown?** Only to pages that are known to exist, and the caller can say that there are at least so many. The next button alone goes further.
- **Should a narrow row prefer a jump to the nearest neighbors?** The neighbors come first, as readers expect, though the buttons lead to the same pages. So 5,000 pages in 30 columns get almost no jumps.
- **Should `clicks` have a default limit?** It has none, so it's always exact, but a list of billions of pages can use up the memory. A default `max_rows` would fail there instead, and also on some lists that work now.
- **Does anyone need rows of tens of thousands of links?** SPEC.md speaks of a short row, so we let the time grow with the square of the links. Keeping the labels in a deque would end that.

## Rules that always hold
1. I can always see which page I'm on, and only that page is marked as current.
2. Page numbers strictly increase along the row.
3. A gap marker never hides a single page whose link would fit in the row instead, or several whose links would take no more room than it does.
4. With a known total and a fixed width, the previous and next buttons never move.
5. Nothing overlaps, and the row stays inside my room unless some known page wouldn't fit there between the buttons.
6. No link leads to a page that isn't known to exist, and pages that are skipped between two links are always marked.
7. The click count is the fewest clicks that really get me from one page to the other.
8. Counting clicks fails only for a page outside the list, or if it needs more than `max_rows` rows, and it never lays out more than that.
9. No marker hides an end, a jump or the nearest hidden page if its link would fit too.
10. The ends get the room first, then the two nearest neighbors, and then neither jumps nor neighbors crowd out the others.

## Other rules
- If there's room for only one of a pair of neighbors or jumps, the forward one gets it. Of the two ends, page 1 does.
- A jump leads to the nearest multiple of its stride that's at least two pages away.
- Strides are tried in three groups: powers of ten, then 5, 50, 500 and so on, and then 20, 200 and so on. Each group starts with its middle stride for the list's length.
- Each side is offered one more neighbor for every three jumps, and neighbors get the room that's left at the end.
- A link that doesn't fit is skipped, and a later one that's narrower may still be shown.
- If the spare room is odd, the extra unit goes on the right.
- `clicks` needs a row for each page that's fewer clicks away than its goal. If no link beats the buttons, it doesn't need the furthest of those, so adjacent pages need no rows. For a page that isn't known to exist, the goal is the last one that is.
