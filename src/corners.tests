import ./frame { Frame }
import ./sketch { SmallStrip, isolated_in_corner, strip_of }

type Length = Int where 1 <= it <= 12

fn band(strip: Strip, cut: Cut, opening: Extent) -> Frame {
  var frame = Frame.new(opening, opening)
  frame.add(strip, cut, Extent { across: 0, down: 0 })
  frame
}

test "the flaws of a corner are those of the stitched band" (
  small: SmallStrip,
  across: Length,
  down: Length,
) {
  strip = small.strip()
  for corner in try_all(strip).corners {
    stitched = band(strip, corner.cut, Extent { across, down })
    expect corner.flaws.isolated == isolated_in_corner(stitched)
  }
}

test "the table of middles agrees with judging each side afresh" (
  small: SmallStrip,
  length: Length,
) {
  strip = small.strip()
  trials = try_all(strip)
  for corner in trials.corners {
    expect trials.middle(corner.cut, length) == Judge(strip).flaws(:middle(corner.cut, length))
  }
}

test "a diamond sits whole in the corner when the sides allow it" {
  best = try_all(strip_of("..a. .aaa ..a.")).best(Extent { across: 19, down: 11 })
  expect best == Corner { cut: Cut { column: 1, direction: :rightward }, flaws: Flaws {} }
}

test "a strip does as well whichever way round it's drawn" (
  small: SmallStrip,
  across: Length,
  down: Length,
) {
  size = Extent { across, down }
  forward = try_all(small.strip())
  backward = try_all(Strip { rows: small.strip().rows.map(row => row.reversed()) })
  expect forward.penalty(forward.best(size), size) == backward.penalty(backward.best(size), size)
}

test "a corner with no isolated stitch wins even with a higher penalty" {
  // The corner has either a lone dot, or a dot that's joined to its reflection.
  trials = try_all(strip_of("a. .."))
  size = Extent { across: 9, down: 9 }
  best = trials.best(size)
  expect best.flaws.isolated == 0
  expect trials.corners.any(other => trials.penalty(other, size) < trials.penalty(best, size))
}
