# Sampler Frame Fitter

This program designs the border of a cross-stitch sampler whose verse is already finished. You tell it
the size of the verse, how much cloth you have, and the patterns that you'd like around it. It fits those
patterns around one another, mirrors each one into four handsome corners, and draws a symbol chart with
the number of stitches in each thread.

## Make a chart

First write a *plan*, which is a short text file. Each border in it is a *band*, and you draw one repeat
of its pattern, its *strip*, with a letter for each stitch and a dot for each empty square. Sizes are in
stitches. Save this plan as hearts.txt, in the project's folder:

```
# hearts.txt
title Anna & Tom
verse 61 x 43
cloth 110 x 90

thread r #b3263e Deep rose
thread g darkgreen

band Hearts
  .rr.rr....
  rrrrrrr...
  .rrrrr..g.
  ..rrr..g.g
  ...r....g.

gap 1-3
band Rule
  g
```

Run `stet build` once in that folder, which writes the program to tmp/main. Then give it the plan. In
these examples, you type what follows the `$`, and any other lines are what the program prints.

```
$ tmp/main hearts.txt -o hearts.svg
```

Open hearts.svg in a web browser. It shows a band of hearts and a green line around the space for the
verse. Below them are the key of threads, and notes on how each band turned out.

With no plan named, the program reads standard input, and with no `-o`, it prints the chart. The folder
examples/ has two larger plans to try:

```
$ tmp/main examples/wedding.txt -o wedding.svg
$ tmp/main < examples/one-way.txt > doves.svg
```

## Print pages to stitch from

A large chart is easier to follow on paper. `--pages FOLDER` saves it as cover.svg, page-001.svg,
page-002.svg and so on. The program then prints which squares each page owns, with its stitches in each
thread, and ends with the totals:

```
$ tmp/main hearts.txt --pages hearts
page 1: columns 1-60, rows 1-67: r 352, g 245
page 2: columns 61-87, rows 1-67: r 208, g 155
2 pages: r 560, g 400
```

To print them, open each sheet in a web browser, and print it upright on A4 or Letter, at a scale of
100%, with margins of 10 mm and no headers or footers. Every sheet is 190 × 250 mm. Only the cover,
which has the map of the pages, the key and the bands' notes, needs color.

For larger squares, add an option such as `--page-size 40x50`. It gives the columns and rows that a page
owns, each from 10 to 100. The default, 60x80, has squares of 2.6 mm, and 40x50 has squares of 3.8 mm.

The gray squares repeat the three columns before a page and the three rows above it, to help you find
your place, and aren't in its counts. The dashed line is the verse, and each edge names the page that
adjoins it. A page with no stitch is left out. A long title shrinks to fit, and so does a full cover. So
with dozens of pages each way, or dozens of bands, the cover is easier to read on a screen.

## Write your own plan

Each line of a plan is a setting, a row of a band or a comment.

| Line | Meaning |
|-|-|
| `title TEXT` | This is the chart's heading, and may be left out. |
| `verse W x H` | This is the size of the finished centerpiece, which may be up to 65,535 stitches each way. |
| `cloth W x H` | This is the area that may be stitched, so leave out the margin for mounting. It has the same limit. Ten inches of 14-count is 140. |
| `thread C COLOR NAME` | The character C stands for this thread in the bands below. COLOR is a hex color or a CSS name. NAME is optional. |
| `band NAME` | The indented rows below this line show one repeat of a strip. `.` is an empty square, and the top row faces outward. List the bands from the verse outward. NAME is optional. |
| `gap N` or `gap N-M` | This is how much bare cloth is allowed inside the next band. It's 3-12 around the verse and 1-5 between bands, unless you say. More leeway gives better joins. |
| `corner N`, `corner N rightward` or `corner N leftward` | This chooses the column at which the next band is mirrored, and the way that its strip reads from there. Without it, the program chooses. |
| `# …` | This is a comment, if it isn't indented. |

## How the frame is chosen

Each strip is mirrored on the diagonal at the corners, and again at the middle of each side. So all four
corners are alike, even for a one-way strip such as a vine. On a symmetric strip, a well-placed turn
can't be seen.

Every column is tried as the corner, reading both ways. A corner with no *isolated* stitches, which touch
no other, always wins. Next comes one that a `corner` line asks for, and then one with no *strays*, which
are stitches cut off from the rest of their thread. After that the program weighs broken motifs, kinks in
running lines, bare corners, seams at the middles, and wide or uneven gaps, for all the bands together.

The notes under the chart say what it chose, and count the seams, isolated and stray stitches and broken
motifs that are left. They don't tell of kinks or bare corners, so look at a join even if it's called clean.

### Choosing a corner yourself

In examples/wedding.txt, the strawberry vine turns each corner with a knot of green. For a single stem,
add a line above its band:

    corner 16 rightward
    band Carnations and strawberries

Columns count from 1, as in the chart's notes. With `corner 16` alone, the program picks the better
direction. The line is for the next band only, and may come before or after its `gap`. You get that
corner even if it breaks a motif or leaves a stray. The gaps are chosen to suit it, within their ranges,
so the frame may come out another size, but the least cloth that it needs stays the same.

### If part of a strip is left out

Each side reads the strip from the corner, and turns round at its middle. So a band shows only as many
columns as fit in half of its longest side, and its inner rows, which start further along the corner's
diagonal, show fewer still. The rest may hold a whole flower, a whole thread, or even every stitch of the
band. This plan's strip has 36 columns:

```
# flowers.txt
verse 36 x 24
cloth 80 x 80
thread r red
thread g green
thread b blue
band Flowers
  rr..........gg..........bb..........
```

Its notes say that the top is "44 long, or 1 repeat + 8". That side has 22 of the columns, there and back,
so it never reaches the blue stitches:

```
$ tmp/main flowers.txt -o flowers.svg
framefit: Flowers: Strip's stitches left out: 2 of 6
```

A stitch is left out if none of its band's four sides shows its row and column of the strip, as you drew
it. You still get the frame, and the exit code is 0. The warning goes to standard error once the chart or
the pages are written, and the same words end that band's notes, on the chart and the cover.

To get the whole strip, make the band's longest side at least twice the strip's width and height together:
- Shorten the strip, by drawing its motifs closer together, and only one repeat of them.
- Lengthen the sides, with a wider `gap`, or by moving the band further out. Raise the gap's least, since
  the program doesn't widen a gap to fit more of a strip in. The strip in flowers.txt is whole with
  `gap 18` above its `band` line.

You can also choose which part is shown, with a `corner` line.

## What's proved and what's tested

The program reads your plan, works out a list of stitches, and draws the chart or the pages from it. A
proof holds for every plan, while a test only tries some. The proofs cover the middle step, and a few
things on either side of it. The rest of reading and drawing is only tested, so a proof takes the plan as
the program understood it, and doesn't say what ends up on paper.

### Proved

These hold for the stitches, whenever a frame is made:
- Every stitch of every band is listed just once, and nothing else is. Each band is its own strip, in the
  plan's order, mirrored at the corners and at the middle of each side.
- Opposite sides mirror each other, stitch for stitch.
- No stitch is on the verse, and no square belongs to two bands.
- The frame is no larger than the cloth, and no stitch is outside the frame.
- Each gap is in the range that the plan allows, on all four sides. The verse is at most half a stitch
  off center.
- A band with a `corner` line is mirrored at that column, and in that direction if one is given.
- If a strip has a corner with no isolated stitch, its band gets such a corner. This rule and the next
  cover the square block where two sides meet, and not the middles of the sides.
- A corner only has strays if every corner without them would bring an isolated stitch, or go against
  the band's `corner` line.
- The total that's worked out for each thread is its number of stitches.
- The count that's worked out of a strip's left-out stitches is exactly those whose row and column no
  square of the band is taken from. Each of the others is in the band, in its own thread.

These hold for fitting the frame:
- A frame is refused for lack of cloth exactly when it wouldn't fit with its narrowest gaps. The cloth
  that it then asks for is just enough for those gaps, whatever its `corner` lines say.
- The search for gaps and corners always ends, and finds a frame if one fits, unless it runs out of
  memory or crashes in adding up sizes or scoring a mirror.

These hold for the pages, whenever a frame is cut into them:
- Every stitch is owned by exactly one page. The pages are in reading order, and there are at most 999.
- A page's count for each thread is the number of those stitches that it owns, and the pages' counts
  add up to the whole chart's totals.
- The pages that go on to be saved and listed are those of the fitted frame. Saving asks Stet's library
  for one whole folder, and never asks it to replace a folder that has anything in it.

These hold for reading and drawing:
- A line that starts with `#` and a space is ignored.
- In a plan that's accepted, the verse isn't empty, the bands only use the plan's threads, and each corner
  that's asked for can be granted.
- The frame that goes on to be drawn is the one that was fitted to the plan that was read. The one-sheet
  chart's symbols are made from that frame's list of stitches, and its key from that list's totals.

### Only tested

- The rest of reading a plan is tested, including its `corner` lines. Plans are written out and read back,
  and damaged ones are tried. So are rows with mixed or missing indentation, which must come back as drawn
  or be refused at the first slip, and every kind of white space.
- Tests check that the program doesn't crash in adding up sizes, scoring mirrors, cutting pages or drawing.
  They fit the largest verse, cloth and gaps. They also draw the largest verse, 100 bands, and a strip of
  60 by 120.
- Tests check the exact number of isolated and stray stitches, the flaws at the middles of the sides, and
  broken motifs, kinks and bareness. These decide the penalties, and the notes tell some of them.
- Tests check that the search finds the best gaps and directions, by trying them all on small plans.
- Tests check that the notes on the chart and the cover name each band's real corners. They stitch a corner
  from its note alone, and compare it with all four on the chart.
- Telling of left-out stitches is tested, and so is the strip's total beside them. Tests give each stitch a
  thread to itself, and compare the chart's key with its notes, the cover's and standard error.
- Writing the stitches and the totals as SVG is tested by reading the finished chart back, with up to 45
  threads. Tests check each square, each symbol's color, name and total, the mirroring and the grid's numbers.
- Tests check the exit codes, the words of a refusal, and that a chart is saved whole or not at all, and
  never by `-o` over the plan that was read.
- Tests check where the pages are cut, that empty ones are left out, and that 999 pages aren't refused.
- Drawing the sheets and printing their list are tested by reading the pages back and joining them up into
  the chart. Tests check the gray squares, symbols, grid, arrows, verse, adjoining pages, map and key.
  Whether a text fits is judged by a generous guess at its width, since the reader's font isn't known.
- Tests check that pages are saved whole or not at all, and leave your files alone. They try kills, power
  cuts, a full or failing disk, and two runs at once.
- Tests check that an empty FOLDER keeps its group and permissions, or is refused, and that no other
  folder's are changed. They try random groups, modes and umasks, power cuts and a failing disk. Users other
  than the one who runs the tests are only simulated.

## The fine print

### Exit codes

The program exits with 1 if the frame can't fit, and says how much cloth it needs. It exits with 2 for a
mistake in the plan or the command, and with 3 if the chart can't be written.

### Mistakes in a plan

A slip in a band's rows is a mistake in the plan, and the first mistake from the top is told with its
line's number:
- **A line that starts with `#` is refused if it could be a row.** That's when it's in a band, and has
  only dots and threads that are given above it, apart from white space at its end. Its width doesn't
  matter. A band runs to the next setting or the plan's end, past blank lines and comments. Indent the
  line if it's a row, or put a space after the `#` if it's a comment. Any other line that starts with
  `#` is a comment, and one that starts with `#` and a space always is.
- **Each row must be indented exactly as its band's first row is,** so a tab never equals spaces. Draw
  an empty square with a dot, and not a space. Different bands may be indented differently.
- **Every kind of white space is ignored at the end of a row or a setting,** even a no-break space that
  came with a pasted line, unless it's a thread in a row. So is a line that has nothing else. Indent with
  ordinary spaces or tabs. A space that's refused inside a row or as indentation is named by its code,
  such as U+00A0.
- **A band's `gap` and `corner` go above its `band` line.** Any setting ends the band before it. If that
  leaves the band with no rows, its own line is blamed, and the message names the setting to move.

The check on `#` lines has a limit. An unindented row that starts with `#` is taken for a comment if it
also has an unknown character, as `#.q.` may, or follows a setting. It's then left out with no warning.

A `corner` line is a mistake in the plan, and is told with its number, if:
- its column isn't a whole number from 1 to the strip's width, or anything follows that but `rightward`
  or `leftward`
- it's the second for one band, or no band follows it
- the corner would have an isolated stitch, and the strip has a corner with none. The message names the
  nearest one.

### Saving the chart

`-o` saves the chart whole or not at all, and refuses to save it over the plan. But the program can't
protect the plan's file from `> plan`, which empties it before the program starts, or when a changed
copy is piped in, as in `sed … plan | tmp/main -o plan`.

### Saving pages

The FOLDER that `--pages` names has to be empty or missing, and its parent has to exist. You get the
whole set or none of it. The first of these failures is told:
1. A bad page size, `--page-size` without `--pages`, or `--pages` with `-o` exits with 2.
2. A mistake in the plan exits with 2, and a frame that can't fit with 1.
3. More than 999 pages exits with 2.
4. A FOLDER that isn't empty, or sheets that can't be written, exit with 3.

If something fails once the whole set is in place, such as printing the list, the set is kept. The
program exits with 3, and says that the pages were saved.

The finished folder takes an empty FOLDER's place. So if your shell is in it, run `cd .` to see the
pages. It keeps FOLDER's group and its permissions, less the umask, including the setgid and sticky bits.
So to keep a shared folder writable by its group, run with `umask 002`.

Where that can't be done, the program exits with 3 and leaves FOLDER untouched. Name a new folder inside
it, as in `--pages shared/wedding`. That may happen if FOLDER:
- is another user's, or belongs to a group that you aren't in
- is read-only, is in a read-only folder, or is the top of a disk, such as a USB stick
- has a name of over 238 bytes

**Access lists (ACLs) and other extended attributes aren't kept,** and there's no warning. If the folder
above has a default access list, the finished folder gets that one, which limits its permissions in place
of the umask. So if FOLDER has an access list of its own, name a new folder inside it.
