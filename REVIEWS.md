# Reviews

## 2027-01-07, at f8fbc80
A second look at the same code, where the review below didn't look. Two more small bugs, and no wrong
stitch or total, no panic and no lost file. The code hasn't changed, so that review's findings are still open.

### Bugs
In these plans, ` / ` is a line break, and the rows after `band` are indented.

1. **Saving pages into a shared folder locks its group out, with no warning.**
   - Input: `umask 002; mkdir out; chgrp users out; chmod 2770 out`, and then
     `tmp/main examples/wedding.txt --pages out`, as a user whose main group isn't `users`. I ran it as root.
   - Right answer: `out` is still 2770 and in the group `users`, or else it's refused with exit 3. NOTES.md
     says that an empty FOLDER "keeps its permissions, less the umask", and this umask takes none of them.
   - What it did: exit 0, with `out` now 770 and in the runner's main group. So those permissions now go
     to other people, and `users` has none.
2. **A row that ends in a no-break space is refused,** as one that's pasted from a web page may.
   - Input: `printf 'verse 20 x 14\ncloth 80 x 80\nthread r red\nband\n  r.\302\240\n  .r\n' | tmp/main`
   - Right answer: the 31 × 25 chart that it gives without that space. README.md says that white space at
     the end of a row is ignored. A no-break space does count as white space on a blank line, and at the
     end of a `#` line that could be a row.
   - What it did: exit 2, with `line 5: " " isn't a dot, or a thread that's given above`, which seems to
     blame an ordinary space. U+2003, U+202F and U+3000 do the same.

### For the owner to decide
- **Part of a long strip can be left off the chart, with no warning.** A side turns round at its middle,
  so it shows only half of its length of the strip. With `verse 36 x 24 / cloth 80 x 80`, threads r, g and
  b, and the row `rr..........gg..........bb..........`, there's no b on the chart or in the key. Yet the
  notes say that the top is "44 long, or 1 repeat + 8", which sounds like the whole strip.
- **A sparse band can come out with no stitch at all.** NOTES.md allows for an empty frame, but the program
  will choose one when it needn't. With `verse 20 x 14 / cloth 80 x 80 / thread r red / band`, and a row
  of one `r` and 29 dots, it exits with 0 and draws "0 stitches", with "clean" corners and "no seam".
  Adding `corner 20` gives a frame with a dot on each side, which is also clean and has no seam.

### What I tried
- The notes on the sides, for about 5,500 random strips, against the stitches on the chart: lengths,
  repeats, seams, and the isolated stitches, strays and broken motifs at the middles. All agreed.
- 1,500 random plans of up to seven bands. Each gave the same stitches when run again, with its strips
  drawn twice over, on cloth cut to the frame's size, and with its notes' corners given as `corner` lines.
- Thirteen invisible characters in six places each, titles and thread letters that are special in XML,
  and thread numbers such as 310 given as colors, which are refused.
- Reading and writing through pipes, devices and closed streams. Saving under odd and very long names,
  over a hard-linked file, under a limit on file size, with Ctrl-C, and beside my own files named
  .partial-tree-of-FOLDER, which were left alone.
- 500 threads, a motif of 40 by 600, a winding one, and 12 bands with `gap 0-40`. Each took under 4 s.
  300 bands took under 20 s.
- In a browser, I looked at a long title in capitals, a Hebrew one, a cover with 32 threads, and pages of
  100x100 and 10x100. A cover and a page each printed to PDF as one Letter sheet.

## 2027-01-07, at 3cdc905
Two small bugs. I found no wrong stitch or total, no panic, and no lost file beyond the known gaps below.

### Bugs
In these plans, ` / ` is a line break, and the rows after `band` are indented.

1. **With no direction on a `corner` line, a tie can go to leftward.**
   - Input: `verse 36 x 23 / cloth 200 x 200 / thread r red / corner 6 / band / r.rrr.r`
   - Right answer: the 46 × 32 frame that `corner 6 rightward` gives. NOTES.md says that the direction is
     judged together with the gaps, and that a tie goes to rightward. Neither direction has an isolated
     or stray stitch here, and by the program's own scoring, each one's best frame has a penalty of 336.
   - What it did: the 47 × 33 frame, "reading leftward". That chart is sound. Of 12,000 random plans with
     one band and such a line, 17 did this.
2. **A band with no stitches isn't told first, if the setting that ends it is wrong too.**
   - Input: `verse 20 x 14 / cloth 80 x 80 / thread r red / band / ... / gap x / band / r`
   - Right answer: "line 4: this band has no stitches", as it says once the gap is mended. README.md says
     that the first mistake from the top is told, and NOTES.md excepts only isolated stitches.
   - What it did: exit 2, with "line 6: expected gap 2, or gap 2-6".

### For the owner to decide
- **A `corner` line is refused if it would give an isolated stitch,** though you said that you'd put up
  with a stray. `corner 3 rightward` on the strawberry vine exits with 2. It's the open question in NOTES.md.
- **That refusal's "nearest" corner doesn't count round the repeat.** For the rows `.r... / ....r / rrr..`,
  `corner 1` is offered column 3, though column 5 is next to column 1 and is accepted.
- **A `corner` line just below its `band` line gets misleading advice.** The band's line is blamed, with
  "this band has no stitches. Indent its rows below it", though they are indented.
- **A row can be left out with no warning,** as README.md says. With `#` as a thread, an unindented `#.q.`
  in a band, or `#.#.` after a `gap` line, gives a chart without that row, and exit 0.
- **`-o` only protects the plan that was read.** `sed s/Anna/Ann/ plan | tmp/main -o plan` replaces the
  plan with its chart, as README.md warns. So does `tmp/main other-plan -o plan`.
- **A cut heart can be called clean,** as NOTES.md says. For hearts that stand on a rule of their own
  thread, the notes call every column's corner clean. That matters more now that you choose the column.

### What I tried
- 12,000 random plans, of up to four bands, with and without `corner` lines and on tight cloth, against a
  separate model. It checked each stitch, gap, total and refusal, and the notes on corners. For a quarter
  of them, I joined the pages up into the chart. Another 12,000 were checked against every gap and direction.
- Odd `corner` lines, colors, line endings and titles, a plan given twice, and a chart given as a plan.
- Saving through links, into `.`, to another disk, and over the plan by its other names. Also a full
  output, three runs at once, and kills partway through 964 pages, with a second run after each.
- Strips of 12 by 3,000 and 150 by 150, 20 long bands, wide gaps and huge verses. Each took under 5 s,
  apart from `gap 30000`, which took 14 s.
- I looked at the wedding chart, its cover and a page, with `corner 16 rightward`, in a browser.
