# Notes

## Open questions about the spec
- **Is a lone `#` with a space after it a comment, even in a band where `#` is a thread?** We take it to be, by rule 6, though it could be a row of one stitch that lost its indentation and has a space at its end. A lone `#` with no space after it is refused there.
- **Should an unindented row with a second slip be refused too?** One that starts with `#` is still a comment if it has an unknown character, as `#.q.` may, or comes after a setting that ended its band. Such a row is left out with no warning, since it can't be told from a comment like `#outer`.

## Rules that must always hold
1. The left side mirrors the right, and the top mirrors the bottom, stitch for stitch.
2. No band covers any of the verse, or of another band.
3. The frame stays on the cloth, and is only refused if it really can't fit.
4. If a strip has a corner with no isolated stitches, I get such a corner.
5. The total for each thread is the number of its symbols on the chart.
6. A line that starts with `#` and a space is always a comment.
7. If I get a chart, every row that I drew in a band is in its strip, lined up as I drew it.

## Other rules
- An isolated stitch touches no other stitch of its band, not even diagonally. So the single yellow eye of a flower isn't isolated, but a free dot is.
- Every strip turns round at the middle of each side, so all four corners are alike, even for a one-way strip such as a vine. On a symmetric strip, a well-placed turn can't be seen.
- The cloth is the part that may be stitched, so the stitcher leaves out the margin for mounting.
- A heart that's joined to a vine of the same thread isn't a motif, and the chart's notes don't tell of kinks or bare corners. So on a one-color strip, a cut heart can be called clean.
- The frame hugs the verse. It doesn't grow to fill the cloth, and the chart shows only the frame.
- The verse may be half a stitch off center, with a spare column to its right or row below it, if that suits the strips. That line counts toward the first gap, so a gap that's one number centers the verse exactly. The chart's notes say when there's a spare line.
- Bands are never dropped or reordered to make a frame fit.
- A corner is the square block where two sides meet. A free dot that the strip itself draws counts as isolated there too.
- A motif is a group of touching stitches of one thread that doesn't run on into its own next repeat. It's broken if a mirror changes its shape, by cutting it or joining it to its reflection.
- The middle of a side is judged as if its corners were far away. So on a very short side, the notes may tell of a seam or a flaw there that can't be seen.
- A gap is widened by at most 32 stitches beyond its least, and the search keeps the best 5,000 layouts after each band. So with over seven bands, or very wide ranges, the gaps may not be the best possible.
- Repeats are counted along a band's outer edge, corners included.
- The first 16 threads get drawn symbols, and the rest get numbers. Unused threads aren't in the key.
- If a row is wrongly indented, that's told, and not its width or an unknown character in it.
- A band needs at least one stitch, and a thread can't be transparent.
- The chart is saved whole or not at all, and `-o` never replaces a file that holds exactly the plan that was read, even if the plan came on standard input.
