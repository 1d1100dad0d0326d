# Reviews

## 2027-01-07, at 3cdc905
Two small bugs. I found no wrong stitch or total, no panic, and no lost file beyond the known gaps below.

### Bugs
In these plans, ` / ` is a line break, and the rows after `band` are indented.

1. **With no direction on a `corner` line, a tie can go to leftward.**
   - Input: `verse 36 x 23 / cloth 200 x 200 / thread r red / corner 6 / band / r.rrr.r`
   - Right answer: the 46 × 32 frame that `corner 6 rightward` gives. NOTES.md says that the direction is
     judged together with the gaps, and that a tie goes to rightward. Neither direction has an isolated
     or stray stitch here, and by the program's own scoring, each one's best frame has a penalty of 336.
   - What it did: the 47 × 33 frame, "reading leftward". That chart is sound. Of 12,000 random plans with
     one band and such a line, 17 did this.
2. **A band with no stitches isn't told first, if the setting that ends it is wrong too.**
   - Input: `verse 20 x 14 / cloth 80 x 80 / thread r red / band / ... / gap x / band / r`
   - Right answer: "line 4: this band has no stitches", as it says once the gap is mended. README.md says
     that the first mistake from the top is told, and NOTES.md excepts only isolated stitches.
   - What it did: exit 2, with "line 6: expected gap 2, or gap 2-6".

### For the owner to decide
- **A `corner` line is refused if it would give an isolated stitch,** though you said that you'd put up
  with a stray. `corner 3 rightward` on the strawberry vine exits with 2. It's the open question in NOTES.md.
- **That refusal's "nearest" corner doesn't count round the repeat.** For the rows `.r... / ....r / rrr..`,
  `corner 1` is offered column 3, though column 5 is next to column 1 and is accepted.
- **A `corner` line just below its `band` line gets misleading advice.** The band's line is blamed, with
  "this band has no stitches. Indent its rows below it", though they are indented.
- **A row can be left out with no warning,** as README.md says. With `#` as a thread, an unindented `#.q.`
  in a band, or `#.#.` after a `gap` line, gives a chart without that row, and exit 0.
- **`-o` only protects the plan that was read.** `sed s/Anna/Ann/ plan | tmp/main -o plan` replaces the
  plan with its chart, as README.md warns. So does `tmp/main other-plan -o plan`.
- **A cut heart can be called clean,** as NOTES.md says. For hearts that stand on a rule of their own
  thread, the notes call every column's corner clean. That matters more now that you choose the column.

### What I tried
- 12,000 random plans, of up to four bands, with and without `corner` lines and on tight cloth, against a
  separate model. It checked each stitch, gap, total and refusal, and the notes on corners. For a quarter
  of them, I joined the pages up into the chart. Another 12,000 were checked against every gap and direction.
- Odd `corner` lines, colors, line endings and titles, a plan given twice, and a chart given as a plan.
- Saving through links, into `.`, to another disk, and over the plan by its other names. Also a full
  output, three runs at once, and kills partway through 964 pages, with a second run after each.
- Strips of 12 by 3,000 and 150 by 150, 20 long bands, wide gaps and huge verses. Each took under 5 s,
  apart from `gap 30000`, which took 14 s.
- I looked at the wedding chart, its cover and a page, with `corner 16 rightward`, in a browser.
