import ./sketch { SmallStrip, extent, letter_of, strip_of }
import ./strip { Direction }

fn Frame.picture(self) -> List<Text> {
  size = @size()
  List.filled_by(size.down, y => {
    List
      .filled_by(size.across, x => letter_of(@thread_at(x - @reach.across, y - @reach.down)))
      .join("")
  })
}

test "a strip is mirrored at the corners and at the middle of each side" {
  var frame = Frame.new(extent(5, 2), extent(5, 2))
  frame.add(strip_of("abc def"), Cut { column: 1, direction: :rightward }, extent(0, 0))
  expect frame.picture() == [
    "bcabcbacb",
    "cfdefedfc",
    "ad.....da",
    "ad.....da",
    "cfdefedfc",
    "bcabcbacb",
  ]
}

test "bands nest, with a gap for each axis" {
  var frame = Frame.new(extent(1, 1), extent(2, 1))
  frame.add(strip_of("d"), Cut { column: 0, direction: :rightward }, extent(0, 0))
  frame.add(strip_of("abc"), Cut { column: 0, direction: :leftward }, extent(1, 0))
  expect frame.picture() == ["acbaabca", "c.dddd.c", "b.d..d.b", "c.dddd.c", "acbaabca"]
}

type Gap = Int where 0 <= it <= 2

test "every band has all of its squares" (inner: SmallStrip, outer: SmallStrip, gap: (Gap, Gap)) {
  var frame = Frame.new(extent(3, 2), extent(3, 2)), expected = 0
  for small in [inner, outer] {
    solid = Strip { rows: small.strip().rows.map(row => List<ThreadId?>.filled(row.size, 0)) }
    hole = frame.size().with_border(extent(gap.0, gap.1))
    frame.add(solid, Cut { column: 0, direction: each(Direction.all) }, extent(gap.0, gap.1))
    expected += frame.size().across * frame.size().down - hole.across * hole.down
  }

  expect frame.picture().sum(row => row.count("a")) == expected
}
