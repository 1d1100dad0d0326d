import ./frame { Extent }
import ./sketch { SmallStrip, strip_of }
import ./strip { Cut }

const start = Cut { column: 0, direction: :rightward }

test "counts each thread, including one that isn't used" {
  var frame = Frame.new(Extent { across: 3, down: 1 }, Extent { across: 3, down: 1 })
  frame.add(strip_of("ac"), start, Extent { across: 0, down: 0 })
  expect totals(stitches(frame), 3) == [6, 0, 6]
}

type Few = Int where 0 <= it <= 2

test "every stitch of the frame is listed once" (smalls: [SmallStrip; 2], spare: Few, gap: Few) {
  var frame = Frame.new(Extent { across: 4, down: 3 }, Extent { across: 4 + spare, down: 4 })
  for small in smalls {
    frame.add(small.strip(), start, Extent { across: gap, down: 1 })
  }

  var expected = List<Stitch>()
  for y in -20..25 {
    for x in -20..25 {
      if frame.thread_at(x, y) is some(thread) { expected.push(Stitch { x, y, thread }) }
    }
  }

  expect stitches(frame) == expected
}

type Line = Int where 0 <= it <= 12

test "a part of the chart has just its own stitches, wherever it meets the verse" (
  columns: [Line; 2],
  rows: [Line; 2],
) {
  var frame = Frame.new(Extent { across: 5, down: 5 }, Extent { across: 6, down: 5 })
  frame.add(strip_of("ab. bba a.b"), start, Extent { across: 0, down: 0 })
  (left, right) = (min(columns[0], columns[1]), max(columns[0], columns[1]))
  (top, bottom) = (min(rows[0], rows[1]), max(rows[0], rows[1]))
  expect stitches_in(frame, Area { left, top, right, bottom }) == stitches(frame)
    .filter(stitch => left <= stitch.x + 3 < right and top <= stitch.y + 3 < bottom)
}
