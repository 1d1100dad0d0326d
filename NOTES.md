# Notes

## Rules that must always hold
1. The left side mirrors the right, and the top mirrors the bottom, stitch for stitch.
2. No band covers any of the verse, or of another band.
3. The frame stays on the cloth, and is only refused if it really can't fit. A `corner` line never changes the least cloth that it needs.
4. If a strip has a corner with no isolated stitches, I get such a corner.
5. The total for each thread is the number of its symbols on the chart.
6. A line that starts with `#` and a space is always a comment.
7. If I get a chart, every row that I drew in a band is in its strip, lined up as I drew it.
8. Every stitch of the frame is owned by exactly one page, in its right place and thread, so the pages' counts add up to the key's totals.
9. Saving pages never changes or removes a file that I already have, and never hands my folder to another group, even for a moment. I get the whole set or none of it.
10. The notes, on the chart and on the cover, name the column and direction that each band's corners really have. If a stitch that I drew is nowhere in its band, they say so, with the right count.

## Other rules

### Reading the plan
- White space is all that Unicode calls so, and the spaces with no width: U+200B to U+200D, U+2060 and U+FEFF. A line of nothing but white space is blank, even if that white space is a thread.
- A band needs at least one stitch, and a thread can't be transparent.
- A band's mistakes are told in this order:
  1. A row's wrong indentation, before its width or an unknown character in it. A `corner` line's column is checked against the first row, before that row's characters.
  2. Having no stitches, before any mistake in the setting that ends the band. An unindented line whose first word isn't a setting doesn't end the band, and is told at its own line.
  3. A mistake in the setting that ends the band.
  4. An isolated stitch that its `corner` line would give, though that line is above the others.

### Fitting the frame
- The frame hugs the verse. It doesn't grow to fill the cloth, and the chart shows only the frame. Bands are never dropped or reordered to make it fit.
- A verse that's half a stitch off center has a spare column to its right or row below it, which is used if that suits the strips. That line counts toward the first gap, so a gap that's one number centers the verse exactly. The chart's notes say when there's a spare line.
- A gap is widened by at most 32 stitches beyond its least, and the search keeps the best 5,000 layouts after each band. So with over seven bands, or very wide ranges, the gaps may not be the best possible.
- An isolated stitch touches no other stitch of its band, not even diagonally. So the single yellow eye of a flower isn't isolated. A stray that touches nothing at all is, and so is a free dot, even one that the strip itself draws.
- A motif is a group of touching stitches of one thread that doesn't run on into its own next repeat. It's broken if a mirror changes its shape, by cutting it or joining it to its reflection. A heart that's joined to a vine of the same thread isn't a motif, so on a one-color strip, a cut heart can be called clean.
- The middle of a side is judged as if its corners were far away. So on a very short side, the notes may tell of a seam or a flaw there that can't be seen.
- With no direction on a `corner` line, the better one is judged as any corner is, together with the gaps. A tie goes to rightward only for the same gaps. Between different frames that score alike, the one that the search for gaps lists first is kept, whichever way it reads.

### The chart and the pages
- The first 16 threads get drawn symbols, and the rest get numbers. Unused threads aren't in the key.
- Repeats are counted along a band's outer edge, corners included.
- A motif that's drawn twice in one strip counts as left out if its second copy isn't reached. Left-out stitches have no say in which frame is chosen. The warnings about them come after the chart or the list of pages, and are also given if the pages were saved and something then failed.
- A page that owns no stitch is left out even if its gray columns or rows would have some. It doesn't count toward the 999, and the pages beside it show no number at that edge. So a frame with no stitch at all gets just a cover, and its list is "0 pages:".
- The size of a square depends only on the page size, so a small frame isn't enlarged to fill its sheet.
- A grid line, a center line or a side of the verse is on a page if it crosses or borders any square that the page shows, gray or not.

### Saving
- `-o` knows the plan by what it holds. It never replaces any file that holds exactly the plan that was read, even if the plan came on standard input.
- A hidden file is enough to make FOLDER not empty, and a link to an empty folder is followed.
- A run that's killed while it saves pages may leave a hidden folder, .partial-tree-of-FOLDER, beside FOLDER. The next save to FOLDER removes it.
