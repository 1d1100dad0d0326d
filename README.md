# Sampler Frame Fitter

Builds nested cross-stitch borders around a finished verse. You give the verse's size, the cloth and
some border strips. It tries every point at which each strip could be mirrored into a corner, chooses
the gaps and repeat counts, and draws an SVG symbol chart with thread totals.

    stet build                                       # writes tmp/main
    tmp/main examples/wedding.txt -o wedding.svg
    tmp/main < examples/one-way.txt > doves.svg

It exits with 1 if the frame can't fit, and says how much cloth it needs. It exits with 2 for a
mistake in the plan or the command, and with 3 if the chart can't be written.

## The plan

```
title Anna & Tom
verse 61 x 43
cloth 110 x 90

thread r #b3263e Deep rose
thread g darkgreen

band Hearts
  .rr.rr....
  rrrrrrr...
  .rrrrr..g.
  ..rrr..g.g
  ...r....g.

gap 1-3
band Rule
  g
```

| Line | Meaning |
|-|-|
| `title TEXT` | The chart's heading. Optional. |
| `verse W x H` | The finished centerpiece, in stitches, up to 65,535 each way. |
| `cloth W x H` | The area that may be stitched, likewise. Ten inches of 14-count is 140. |
| `thread C COLOR NAME` | The character C stands for this thread in the bands below. COLOR is a hex color or a CSS name. NAME is optional. |
| `band NAME` | A strip, as indented rows that show one repeat. `.` is an empty square, and the top row faces outward. List the bands from the verse outward. NAME is optional. |
| `gap N` or `gap N-M` | The bare cloth allowed inside the next band. It's 3-12 around the verse and 1-5 between bands, unless you say. More leeway gives better joins. |
| `# …` | A comment, if it isn't indented. |

## How it chooses

Each strip is mirrored on the diagonal at the corners, and again at the middle of each side. Every
column is tried as the corner, reading both ways. A corner with no isolated stitches always wins, and
then one with no strays, which are stitches cut off from the rest of their thread. After that it
weighs broken motifs, kinks in running lines, bare corners, seams at the middles, and wide or uneven
gaps, for all the bands together. The notes under the chart say what it chose and what flaws are left.

## What's proved and what's tested

Proved, for every frame that the program finishes:
- Opposite sides mirror each other, stitch for stitch.
- No stitch is on the verse, and no square belongs to two bands.
- Every column of a strip is tried as a corner, both ways. If any of those corners is counted as
  having no isolated stitches, the band gets such a corner. The counting is only tested, against
  stitched-out bands.
- A frame is refused for lack of room exactly when it wouldn't fit with its narrowest gaps.
- Every stitch that's listed for the chart is the frame's, and each thread's total is its number of
  stitches in that list. That the list misses none is only tested.

Checked on every run: the frame is no larger than the cloth.

Only tested: reading the plan, that a band shows its strip, finding the other flaws, that the search
finds the best gaps (against trying them all, on small plans), and drawing the SVG. Tests read the
finished SVG back, to check its mirroring, its verse and its totals.
