# Reviews

All eight questions below are closed. Since question 7, a program with either `must` line can use the package, and since 2 and 3, README.md says what each time was measured on. The owner settled the rest as the package behaves, and NOTES.md has those rules.

## 2027-01-08, at ce6982e: no bug found

### What was tried
- 155,000 random pagers, from Python, against a model that was written for this review. They had all three totals, both kinds of row, dead buttons kept and left out, uneven digits, markers wider than links, rooms around `least_room` and lists of up to 2^53 - 1 pages. Every label, position, row width and halving link matched.
- 455,000 click counts in lists of under 140 pages, against a search of the rows that a caller gets. All matched, and with an exact total the next button never moved.
- 20,000 more pagers gave the same answers in Python, JavaScript, Wasm and Go, where four goroutines called at once. Rust and C were only built.
- README's example in a new project, the demo, and the table of clicks apart from its last line. All are as written. A release for Python passes.
- Pages, rooms and totals out of range, the largest room, and `clicks` in lists of up to 2^53 - 1 pages.

### For the owner to decide
These are deliberate or named in README.md or NOTES.md, but could hurt a user. The widths are `terminal_widths` unless they're README's pixels.

1. **Should a huge page number be `NoSuchPage` in other languages too?** In Python, `layout(99999999999999999999)` raises `InvalidArgument`, as do `clicks` and `halving_links`. In JavaScript, so does any number from 2^53 up, NaN or a fraction. A site that takes the page from a URL, and catches only `NoSuchPage`, would answer with a server error. README.md promised `NoSuchPage` for any number, and is corrected with this review.
2. **Should `clicks` have a default limit?** With exactly 40,000,000 pages in 16 columns, `clicks(1, 19999999)` takes 29 s from Python. The JavaScript build gives up after 86 s with `Aborted: stopped: Memory`, on a machine with 24 GiB, since a Set there holds about 16 million pages. NOTES.md only warns of billions. Wide rows cost more too: with a million pages in 1,920 pixels, `clicks(1, 777777)` takes 11 s, where README.md says about 4 s.
3. **Is the largest room a fair way to ask for "no limit"?** In a room of 2,147,483,647, page 300,000 takes 0.5 s with exactly 300,000 pages, and 79 s with at least 300,000. At 100,000 it takes 7 s on the last page and 3 s on the middle one, where README.md says up to 3 s.
4. **May page 1 overflow to keep the next button still?** This is NOTES.md's open question. With exactly 5,000 pages in 150 pixels and dead buttons left out, page 1 is `[1] … 5000 >`, 152 wide, though `[1] … >` would fit. With exactly 3 pages in 375, page 1's links start 32 pixels in.
5. **May a short row change its width?** With exactly 3 pages in 375 pixels and dead buttons left out, pages 1 and 2 are 176 wide and page 3 is 132. In a centered row, the previous button then moves by 22 pixels, against the spirit of SPEC.md's "never move".
6. **May a cramped row mark no gap at all?** Page 2347 of exactly 5,000, in 13 columns, is `< [2347] >`, though one marker would fit. Only the buttons say that there are other pages.

## 2027-01-08, at 45c0caf: no bug found

This review looked where the one above didn't. Its six questions are still open.

### What was tried
- Calls from Rust, on eight threads, and from C. 100,000 random pagers gave the same rows, rooms, halving links, click counts and failures there as in Python, JavaScript and Wasm. They had widths up to 2^31 - 1, pages around 2^31, 2^32 and 2^53, and small values of `max_rows`. Valgrind found no leak or bad access in 5,000 of them from C. Swift and Kotlin were only built.
- NOTES.md's rules 14 and 16, against the package before seeking rows (62ca72e) and before dead buttons could be left out (c0fe59c). With the newer settings left at their defaults, those 100,000 pagers gave the same answers. A run of 600,000 reading rows and one long search took the same number of instructions in all three versions, to within 0.2%.
- Stet programs that import the package: running, testing and releasing one, proving a claim of its own from the package's, and adding each `must` line (question 7). A web page shows the same first and last rows of the longest list as Python does, and releases.
- The million-page line of README's table of clicks, which is right.
- The most clicks from page 1 of 5,000 in every room from 24 to 71 columns (question 8), and in lists on each side of 100, 1,000 and 10,000 pages. The halving links alone reach every page between the ends of a list of 5,000 or 10,001.
- Every page of lists of 1 to 5 pages in cramped rooms, with dead buttons left out.
- From Python: arguments of the wrong type, pickling a row, and interrupting a long `clicks`.

### For the owner to decide
7. **Should a program that says `must not panic` or `must terminate` be able to use the package?** Today it can't be released, though README.md lists "No call panics or runs forever" as proved. That proof passes in this project, and no call panicked or hung, so this isn't counted as a bug. But README.md doesn't warn of it. To see it, run `stet new DIR tool`, empty src/, add the package, and make README's example src/main.stet. `stet release` passes. Then put one of these lines at the top:
   - With `must not panic`, the release fails with "`layout` may panic", naming choice.stet:188 "and 23 other places". So does `clicks`. A call of `halving_links` fails too, naming halving.stet:22. `least_room` and `seeking_room` pass.
   - With `must terminate`, it fails at choice.stet:151 and strip.stet:96 with "Can't prove that this loop ends. This is in package `ui/pagelinks`. Its author needs to fix it."

   `must only panic explicitly` passes. Even without a `must` line, `stet add` tells each new user that the package "has 1 unproved guard that could panic and 3 loops that may not terminate", though it adds that its claims may rule those out.
8. **May more room cost more clicks?** With exactly 5,000 pages and reading rows, the furthest page is 56 clicks from page 1 in 44 columns, and 66 in 45. With seeking rows it's 12 in 37 columns and 13 in 38. No rule says otherwise, but a caller who uses `clicks` to search for the narrowest good room might assume that the count only falls.
