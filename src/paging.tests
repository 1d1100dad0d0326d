import ./frame { Extent }
import ./sketch { SmallFrame, read_and_fit, ring, two_rings }

fn listed(text: Str, columns: PageSide, rows: PageSide) -> Text {
  (given, fitted) = read_and_fit(text)
  list(cut(fitted, PageSize { columns, rows }, given.threads.size), given.threads)
}

test "the last page may own one column, and a thread with no stitch there is left out" {
  text = "verse 53 x 72\ncloth 100 x 100\nthread g green\nthread u blue\nthread r red\n"
    + "gap 1\nband Inner\n  r\ngap 1\nband Outer\n  g\n"
  expect listed(text, 60, 80) == """
    page 1: columns 1-60, rows 1-80: g 198, r 262
    page 2: columns 61-61, rows 1-80: g 80
    2 pages: g 278, r 262

    """
}

test "a page with no stitch is left out, and the rest are numbered in reading order" {
  expect listed(two_rings, 10, 10) == """
    page 1: columns 1-10, rows 1-10: r 1, g 19
    page 2: columns 11-20, rows 1-10: r 10, g 10
    page 3: columns 21-30, rows 1-10: r 1, g 19
    page 4: columns 1-10, rows 11-20: r 10, g 10
    page 5: columns 21-30, rows 11-20: r 10, g 10
    page 6: columns 1-10, rows 21-30: r 1, g 19
    page 7: columns 11-20, rows 21-30: r 10, g 10
    page 8: columns 21-30, rows 21-30: r 1, g 19
    8 pages: r 44, g 116

    """
}

expect listed(two_rings, 30, 100)
  == "page 1: columns 1-30, rows 1-30: r 44, g 116\n1 page: r 44, g 116\n"

test "999 pages are allowed and 1,000 aren't, not counting those that are left out" {
  expect listed(ring(9990, 3), 10, 10).ends_with("\n999 pages: g 19982\n")
  expect listed(ring(9991, 3), 10, 10) fails TooManyPages {}
  expect listed(ring(2510, 2500), 10, 10).ends_with("\n998 pages: g 10016\n")
  expect listed(ring(2510, 2510), 10, 10) fails TooManyPages {}
}

test "a frame with no stitch has no pages" {
  text = "verse 1 x 1\ncloth 3 x 3\nthread r red\ngap 0\nband\n r.........\n"
  expect listed(text, 10, 10) == "0 pages:\n"
}

type SmallSide = Int where 10 <= it <= 24

test "the pages match a model that deals out one square at a time" (
  small: SmallFrame,
  columns: SmallSide,
  rows: SmallSide,
) {
  fitted = small.frame()
  whole = fitted.size()
  var dealt = Map<(Int, Int), List<Int>>()
  for row in 0..whole.down {
    for column in 0..whole.across {
      id = fitted.thread_at(column - fitted.reach.across, row - fitted.reach.down) else continue
      dealt.get_or_insert((row - row % rows, column - column % columns), [0, 0])[id] += 1
    }
  }

  expected = dealt.entry_list().sorted_by(entry => entry.key).map(entry => {
    (top, left) = entry.key
    (right, bottom) = (min(left + columns, whole.across), min(top + rows, whole.down))
    Page { area: Area { left, top, right, bottom }, counts: entry.value }
  })

  pages = cut(fitted, PageSize { columns, rows }, 2)
  expect pages == expected
  expect totals(pages, 2) == chart.totals(chart.stitches(fitted), 2)
}
