# Notes

## Open questions
- **What if the room can't hold the current page and the two buttons?** SPEC.md says that the current page is always shown, so the row overflows, and isn't refused. It takes the least room that suits every page of the list, so that the buttons still don't move.
- **What is "the same room" that a single page's link would fit in?** It could be the marker's own width, or the row's. We take the row's, which asks more and covers both.
- **Where may links lead when the total is unknown?** Only to pages that are known to exist, and the caller can say that there are at least so many. The next button alone goes further.

## Rules that always hold
1. I can always see which page I'm on, and only that page is marked as current.
2. Page numbers strictly increase along the row.
3. A gap marker never hides a single page whose link would fit in the row instead.
4. With a known total and a fixed width, the previous and next buttons never move.
5. Nothing overlaps, and the row stays inside my room unless that's below the least room.
6. No link leads to a page that isn't known to exist, and pages that are skipped between two links are always marked.
7. The click count is the fewest clicks that really get me from one page to the other.
