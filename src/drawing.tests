// These tests read the finished SVG back, and check the rules on what a stitcher would see.
import ./fitting { Border, Gap }
import ./sketch { SmallStrip }

fn between(text: Str, start: Str, end: Str) -> Str {
  rest = text.cut_text(start).1 else panic("the chart has that part")
  rest.cut_text(end).0
}

fn number(tag: Str, attribute: Str) -> Int {
  between(tag, " {attribute}='", "'").to_int() else panic("that's a number")
}

// Returns the name of the symbol on each square of the grid that has one.
fn symbols_on(svg: Str) -> Map<(Int, Int), Text> {
  var found = Map<(Int, Int), Text>()
  for tag in between(svg, "<g id='stitches'>\n", "</g>").lines() {
    place = (number(tag, "x") / 12, number(tag, "y") / 12)
    expect not found.has(place)
    found[place] = between(tag, "href='", "'")
  }

  found
}

// Returns the total that's printed beside each symbol in the key.
fn key_of(svg: Str) -> Map<Text, Int> {
  var totals = Map<Text, Int>()
  for entry in between(svg, "<g id='key'", "</g>").split_text("<use ").list()[1..] {
    total = between(entry, "'end'>", " stitch").replace(",", "").to_int() else panic("it's a count")
    totals[between(entry, "href='", "'")] = total
  }

  totals
}

fn drawn(text: Str) -> Text {
  given = plan.parse(text)
  draw(given, fitting.fit(given.verse, given.cloth, given.borders))
}

const sample = "verse 3x1\ncloth 5x3\nthread u blue Unused\nthread r red Ruby\ngap 0\nband\n r\n"

test "draws a symbol for each stitch, and leaves unused threads out of the key" {
  svg = drawn(sample)
  expect symbols_on(svg).size == 12
  expect key_of(svg) == Map.of_pairs([("#t1", 12)])
  expect svg.contains("Ruby") and not svg.contains("Unused")
  expect svg.contains(">Band 1<") and svg.contains("Top and bottom: 5 long")
}

test "names can't break the SVG" {
  svg = drawn("title Anna & <Tom>\u{1}\n" + sample.replace("Ruby", "</text>"))
  expect svg.contains("<title>Anna &amp; &lt;Tom&gt;\u{fffd}</title>")
  expect svg.contains(">&lt;/text&gt;</text>")
}

type Length = Int where 1 <= it <= 9

test "the chart is mirrored, clear of the verse, and agrees with its key" (
  smalls: [SmallStrip; 2],
  across: Length,
  down: Length,
) {
  given = Plan {
    ..plan.parse(sample),
    verse: Extent { across, down },
    cloth: Extent { across: 35, down: 35 },
    borders: smalls.map(small => {
      Border { name: "", strip: small.strip(), gap: Gap { least: 0, most: 2 } }
    }),
  }

  svg = draw(given, fitting.fit(given.verse, given.cloth, given.borders))

  cloth = between(svg, "{grid_top})'>\n<rect", "/>")
  (width, height) = (number(cloth, "width") / 12, number(cloth, "height") / 12)
  verse = between(svg, "<rect id='verse'", "/>")
  (left, top) = (number(verse, "x") / 12, number(verse, "y") / 12)
  expect width <= 35 and height <= 35
  expect number(verse, "width") == 12 * across and number(verse, "height") == 12 * down

  charted = symbols_on(svg)
  var counted = Map<Text, Int>()
  for (x, y), symbol in charted {
    expect 0 <= x < width and 0 <= y < height
    expect charted.get((width - 1 - x, y)) == symbol and charted.get((x, height - 1 - y)) == symbol
    expect not (left <= x < left + across and top <= y < top + down)
    counted.increment(symbol)
  }

  expect key_of(svg) == counted
}
