import ./sketch { SmallStrip, isolated_in_corner, one_band, strip_of }
import ./strip { ThreadId }

type Length = Int where 1 <= it <= 12

test "the flaws of a corner are those of the stitched band" (
  small: SmallStrip,
  across: Length,
  down: Length,
) {
  strip = small.strip()
  for corner in try_all(strip).corners {
    stitched = one_band(strip, corner.cut, Extent { across, down })
    expect corner.flaws.isolated == isolated_in_corner(stitched)
  }
}

test "the table of middles agrees with judging each side afresh" (
  small: SmallStrip,
  length: Length,
) {
  strip = small.strip()
  trials = try_all(strip)
  for corner in trials.corners {
    expect trials.middle(corner.cut, length) == Judge(strip).flaws(:middle(corner.cut, length))
  }
}

test "a diamond sits whole in the corner when the sides allow it" {
  best = try_all(strip_of("..a. .aaa ..a.")).best(Extent { across: 19, down: 11 })
  expect best == Corner { cut: Cut { column: 1, direction: :rightward }, flaws: Flaws {} }
}

test "a strip does as well whichever way round it's drawn" (
  small: SmallStrip,
  across: Length,
  down: Length,
) {
  size = Extent { across, down }
  forward = try_all(small.strip())
  backward = try_all(Strip { rows: small.strip().rows.map(row => row.reversed()) })
  expect forward.penalty(forward.best(size), size) == backward.penalty(backward.best(size), size)
}

test "a corner with no isolated stitch wins even with a higher penalty" {
  // The corner has either a lone dot, or a dot that's joined to its reflection.
  trials = try_all(strip_of("a. .."))
  size = Extent { across: 9, down: 9 }
  best = trials.best(size)
  expect best.flaws.isolated == 0
  expect trials.corners.any(other => trials.penalty(other, size) < trials.penalty(best, size))
}

// Returns the stitches on the eight squares around this one.
fn touching(x: Int, y: Int, look: fn(Int, Int) -> ThreadId?) -> List<ThreadId> {
  var found = List<ThreadId>()
  for near_y in y - 1..=y + 1 {
    for near_x in x - 1..=x + 1 {
      if (near_x, near_y) != (x, y) and look(near_x, near_y) is some(thread) { found.push(thread) }
    }
  }

  found
}

// The proofs only say whether a corner has any flaws, and the chart's notes say how many. A middle
// is judged as if its corners were far away (see NOTES.md), so these sides are over two repeats
// long.
test "the counts and seams in the notes are those of the stitched band" (
  small: SmallStrip,
  extra: Length,
) {
  strip = small.strip()
  height = strip.height()
  trials = try_all(strip)
  for corner in trials.corners {
    stitched = one_band(strip, corner.cut, Extent { across: 2 * strip.period() + extra, down: 3 })
    length = stitched.size().across
    var at_corner = Flaws {}, at_middle = Flaws {}
    for y in 0..height {
      for x in 0..length {
        seen = stitched.thread_at(x - height, y - height)
        is_on_side = height <= x < length - height
        if is_on_side and seen != strip.at(corner.cut.cell(y, x)) { at_middle.has_seam = true }
        thread = seen else continue
        if x >= height and (2 * x + 1 - length).abs() > 1 { continue }

        near = min(x, length - 1 - x)
        now = touching(x - height, y - height, (a, b) => stitched.thread_at(a, b))
        was = touching(max(near, y), min(near, y), (a, b) => strip.at(corner.cut.cell(b, a)))
        edit counts = if is_on_side { at_middle } else { at_corner }
        if now.is_empty() { counts.isolated += 1 }
        if was.has(thread) and not now.has(thread) { counts.strays += 1 }
      }
    }

    middle = trials.middle(corner.cut, length)
    expect (corner.flaws.isolated, corner.flaws.strays) == (at_corner.isolated, at_corner.strays)
    expect (middle.isolated, middle.strays) == (at_middle.isolated, at_middle.strays)
    expect middle.has_seam == at_middle.has_seam
  }
}
