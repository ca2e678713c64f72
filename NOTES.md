# Notes

## Open questions
None.

## Rules that always hold
1. I can always see which page I'm on, and only that page is marked as current.
2. Page numbers strictly increase along the row.
3. A gap marker never hides a single page whose link would fit in the row instead, or several whose links would take no more room than it does.
4. With a known total and a fixed width, the previous and next buttons never move. Each is in the same place on every page that has it.
5. Nothing overlaps, and the row stays inside my room unless some known page wouldn't fit there between the buttons.
6. No link leads to a page that isn't known to exist, and pages that are skipped between two links are always marked.
7. The click count is the fewest clicks that really get me from one page to the other.
8. Counting clicks fails only for a page outside the list, or if it needs more than `max_rows` rows, and it never lays out more than that.
9. No marker hides an end, a jump or the nearest hidden page if its link would fit too.
10. In a reading row, the ends get the room first, then the two nearest neighbors, and then neither jumps nor neighbors crowd out the others.
11. A seeking row spends its room on page 1, the forward halving link, the back one, the last known page, the upper bound and the lower, in that order, and then as a reading row does. A halving link or a bound that a button reaches waits for its turn as a neighbor.
12. In a seeking row, no marker hides a halving link or a bound if its link would fit too.
13. With seeking rows, a total of exactly or at least N, and the seeking room for N or more, any page up to N is at most 4 clicks per digit of N, plus one, from any other page up to N.
14. If I don't ask for seeking, I get reading rows and their click counts, with no change to my code and no loss of speed.
15. When I ask for dead buttons, which have no target, to be left out, every button in the row leads to a page, and no button that leads to a page is missing.
16. If I don't ask for that, dead buttons keep their place, and my rows and click counts are as they were, with no loss of speed. Nor does asking change a row whose buttons both lead somewhere.
17. In a host language whose fields have no defaults, I may have to name a new setting, so long as README.md says so. That's the one exception to rules 14 and 16.
18. My program can say that it must not panic and must terminate, make any of the package's calls, and still be released, with no proof of my own.

## Other rules
- If the room can't hold the current page and the two buttons, the row overflows, and isn't refused. It takes `least_room`, which suits every page of the list, so that the buttons still don't move.
- A button that's left out takes no room, and neither does the spacing beside it. The freed room goes to links in the usual order, and the items are centered between the row's edge and the spacing of the button that remains.
- A row that shrinks to a short list, or overflows, is narrower by each button that's left out and its spacing. The exception is page 1 of exactly 3 pages or more, which is as wide as page 2, so that the next button doesn't move, even where that makes the row overflow. Its links may use all of that width.
- So a short row may be narrower on its last page. A button keeps its distance from the row's left edge, and not from its center.
- A row that can't account for the pages on both sides shows the current page alone, even if one marker would fit.
- Clicks are counted on the pager's own rows, with or without dead buttons. The halving links, `least_room` and `seeking_room` don't depend on that choice.
- The "same room" that a single page's link would fit in is the row's, and not just the marker's own width.
- When the total is unknown, links lead only to pages that are known to exist, and the caller can say that there are at least so many. The next button alone goes further.
- A reading row prefers the nearest neighbors to a jump, however narrow it is, though the buttons lead to the same pages.
- `clicks` has no default limit, so it's always exact, though a long enough list can use up the memory.
- More room may cost more clicks.
- Another language may refuse a number that it can't pass in with its own failure, and not with `NoSuchPage`.
- The midpoint of two pages is the page strictly between them with the most trailing zeros. Of those it's the nearest to halfway, and on a tie the lower. With no page between, there's none.
- The stretch from page 1 to the last known page is split at its midpoint, then each part at its own, and so on. A page's bounds are the pair that it's the midpoint of. Page 1 and the last known page have those two as their bounds.
- A page's halving links are the midpoint of it and its lower bound (back), and of it and its upper bound (forward). They don't depend on the room or the kind of row, and a page that a button reaches counts.
- The seeking room holds both buttons, page 1's link, three of the list's widest link, the current page's extra, four markers and nine spacings. A page count of 0 means 1.
- If there's room for only one of a pair of neighbors or jumps, the forward one gets it. Of the two ends, page 1 does.
- A jump leads to the nearest multiple of its stride that's at least two pages away.
- Strides are tried in three groups: powers of ten, then 5, 50, 500 and so on, and then 20, 200 and so on. Each group starts with its middle stride for the list's length.
- Each side is offered one more neighbor for every three jumps, and neighbors get the room that's left at the end.
- A link that doesn't fit is skipped, and a later one that's narrower may still be shown.
- If the spare room is odd, the extra unit goes on the right.
- `clicks` needs a row for each page that's fewer clicks away than its goal. If no link beats the buttons, it doesn't need the furthest of those, so adjacent pages need no rows. For a page that isn't known to exist, the goal is the last one that is.
