# Notes

## Open questions about the spec
- **Is a line of nothing but white space a row, if that white space is a thread?** With a no-break space as a thread, an indented line of only those is still a blank line, and is skipped with no warning. The ticket keeps such a space as a thread in a row, but reading that line as a row would change the stitches of plans that get a chart today.

## Rules that must always hold
1. The left side mirrors the right, and the top mirrors the bottom, stitch for stitch.
2. No band covers any of the verse, or of another band.
3. The frame stays on the cloth, and is only refused if it really can't fit.
4. If a strip has a corner with no isolated stitches, I get such a corner.
5. The total for each thread is the number of its symbols on the chart.
6. A line that starts with `#` and a space is always a comment.
7. If I get a chart, every row that I drew in a band is in its strip, lined up as I drew it.
8. Every stitch of the frame is owned by exactly one page, in its right place and thread, so the pages' counts add up to the key's totals.
9. Saving pages never changes or removes a file that I already have, and I get the whole set or none of it.
10. The notes, on the chart and on the cover, name the column and direction that each band's corners really have.
11. A `corner` line never changes how much cloth a frame needs at least.
12. If a stitch that I drew is nowhere in its band, the notes say so, with the right count.
13. Saving pages never hands my folder to another group.

## Other rules
- An isolated stitch touches no other stitch of its band, not even diagonally. So the single yellow eye of a flower isn't isolated, but a free dot is.
- Every strip turns round at the middle of each side, so all four corners are alike, even for a one-way strip such as a vine. On a symmetric strip, a well-placed turn can't be seen.
- The cloth is the part that may be stitched, so the stitcher leaves out the margin for mounting.
- A heart that's joined to a vine of the same thread isn't a motif, and the chart's notes don't tell of kinks or bare corners. So on a one-color strip, a cut heart can be called clean.
- The frame hugs the verse. It doesn't grow to fill the cloth, and the chart shows only the frame.
- The verse may be half a stitch off center, with a spare column to its right or row below it, if that suits the strips. That line counts toward the first gap, so a gap that's one number centers the verse exactly. The chart's notes say when there's a spare line.
- Bands are never dropped or reordered to make a frame fit.
- A corner is the square block where two sides meet. A free dot that the strip itself draws counts as isolated there too.
- With no direction on a `corner` line, the better one is judged as any corner is, together with the gaps. A tie goes to rightward only for the same gaps. Between different frames that score alike, the one that the search for gaps lists first is kept, whichever way it reads.
- A `corner` line may not give an isolated stitch that another corner would avoid, even a stray that touches nothing at all. It's refused with exit 2, and the message names the nearest corner that would do.
- A `corner` line's column is checked against its band's first row. Isolated stitches are looked for once the band has ended, so a mistake in its rows, or in the line that ends it, is told first.
- A motif is a group of touching stitches of one thread that doesn't run on into its own next repeat. It's broken if a mirror changes its shape, by cutting it or joining it to its reflection.
- The middle of a side is judged as if its corners were far away. So on a very short side, the notes may tell of a seam or a flaw there that can't be seen.
- A gap is widened by at most 32 stitches beyond its least, and the search keeps the best 5,000 layouts after each band. So with over seven bands, or very wide ranges, the gaps may not be the best possible.
- Repeats are counted along a band's outer edge, corners included.
- Left-out stitches are counted by their row and column as drawn. So a motif that's drawn twice in one strip counts if its second copy isn't reached. They have no say in which frame is chosen.
- The warnings about left-out stitches come after the chart or the list of pages. They're also given if the pages were saved and something then failed, but not if nothing was written.
- The first 16 threads get drawn symbols, and the rest get numbers. Unused threads aren't in the key.
- A lone `#` and a space is a comment, even in a band where `#` is a thread. A lone `#` with no space is refused there.
- An unindented row that starts with `#` is a comment if it has an unknown character, or follows a setting that ended its band.
- White space is all that Unicode calls so, and the spaces with no width: U+200B to U+200D, U+2060 and U+FEFF.
- If a row is wrongly indented, that's told, and not its width or an unknown character in it.
- A band with no stitches is told before any mistake in the setting that ends it. An unindented line whose first word isn't a setting doesn't end the band, and is told at its own line.
- A band needs at least one stitch, and a thread can't be transparent.
- The chart is saved whole or not at all, and `-o` never replaces a file that holds exactly the plan that was read, even if the plan came on standard input.
- A page that owns no stitch is left out, even if its gray columns or rows would have some. It doesn't count toward the 999, and the pages beside it show no number at that edge.
- A frame with no stitch at all gets just a cover, and its list is "0 pages:".
- The size of a square depends only on the page size, so a small frame isn't enlarged to fill its sheet.
- A grid line, a center line or a side of the verse is on a page if it crosses or borders any square that the page shows, gray or not.
- A hidden file is enough to make FOLDER not empty.
- To keep rule 9, a finished folder takes an empty FOLDER's place in one step. To keep rule 13, it has FOLDER's group and permissions before that step. A link to an empty folder is followed. One that can't be replaced, such as the top of a USB stick, another user's folder or one in a read-only folder, is refused with exit 3, and the advice to name a new folder inside it.
- If the whole set of pages is already in place when something fails, it's kept, and the program exits with 3 and says that it was saved.
- A run that's killed while it saves pages may leave a hidden folder, .partial-tree-of-FOLDER, beside FOLDER. The next save to FOLDER removes it.
