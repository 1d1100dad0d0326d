import ./sketch { extent, one_band, strip_of }
import ./strip { Cut }

test "tells the gaps, the mirror, the repeats and the flaws" {
  var frame = Frame.new(extent(3, 1), extent(3, 1))
  frame.add(strip_of("a"), Cut { column: 0, direction: :leftward }, extent(1, 0))
  frame.add(strip_of("..... aaa.. ....."), Cut { column: 2, direction: :rightward }, extent(2, 1))
  expect about_band(frame, 0) == [
    "Gap inside it: 1 at the sides, 0 at the top and bottom",
    "Corners: mirrored at column 1, reading leftward; clean",
    "Top and bottom: 7 long, or 7 repeats; no seam",
    "Sides: 3 long, or 3 repeats; no seam",
  ]
  expect about_band(frame, 1) == [
    "Gap inside it: 2 at the sides, 1 at the top and bottom",
    "Corners: mirrored at column 3, reading rightward; clean",
    "Top and bottom: 17 long, or 3 repeats + 2; turns round at the middle; 1 isolated stitch, 1 stray stitch, 1 broken motif",
    "Sides: 11 long, or 2 repeats + 1; turns round at the middle; 1 broken motif",
  ]
}

test "tells when the verse is off center" {
  var frame = Frame.new(extent(2, 2), extent(3, 3))
  for _ in 0..2 {
    frame.add(strip_of("a"), Cut { column: 0, direction: :leftward }, extent(1, 1))
  }

  gap = "Gap inside it: 1 at the sides, 1 at the top and bottom"
  expect about_band(frame, 0)[0]
    == "{gap}; 1 more to the right of the verse; 1 more below the verse"
  expect about_band(frame, 1)[0] == gap
}

test "a spare column isn't told as a spare row, nor a row as a column" {
  (opening, words) = each((extent(3, 2), "to the right of"), (extent(2, 3), "below"))
  var frame = Frame.new(extent(2, 2), opening)
  frame.add(strip_of("a"), Cut { column: 0, direction: :leftward }, extent(1, 1))
  expect about_band(frame, 0)[0]
    == "Gap inside it: 1 at the sides, 1 at the top and bottom; 1 more {words} the verse"
}

test "tells the flaws that are left in a corner, each by its own name" {
  (picture, words) = each(
    ("..... aaa.. .....", "1 isolated stitch, 1 stray stitch, 1 broken motif"),
    ("bbbbb aaa.. .....", "1 stray stitch, 1 broken motif"),
    (".a... ..... .....", "1 isolated stitch"),
  )
  frame = one_band(strip_of(picture), Cut { column: 1, direction: :rightward }, extent(9, 9))
  expect about_band(frame, 0)[1] == "Corners: mirrored at column 2, reading rightward; {words}"
}
