// These tests read the finished SVG back, and check the rules on what a stitcher would see.
import ./corners { Wish }
import ./cover
import ./fitting { Border, Gap }
import ./frame { Extent }
import ./paging
import ./reading { between, number }
import ./sketch { SmallStrip, read_and_fit }
import ./strip { Direction }

// Returns the name of the symbol on each square of the grid that has one.
fn symbols_on(svg: Str) -> Map<(Int, Int), Text> {
  var found = Map<(Int, Int), Text>()
  for tag in between(svg, "<g id='stitches'>\n", "</g>").lines() {
    place = (number(tag, "x") / 12, number(tag, "y") / 12)
    expect not found.has(place)
    found[place] = between(tag, "href='", "'")
  }

  found
}

// Returns the total that's printed beside each symbol in the key.
fn key_of(svg: Str) -> Map<Text, Int> {
  var totals = Map<Text, Int>()
  for entry in between(svg, "<g id='key'", "</g>").split_text("<use ").list()[1..] {
    total = between(entry, "'end'>", " stitch").replace(",", "").to_int() else panic("it's a count")
    totals[between(entry, "href='", "'")] = total
  }

  totals
}

fn drawn(text: Str) -> Text {
  (given, fitted) = read_and_fit(text)
  draw(given, fitted)
}

const sample = "verse 3x1\ncloth 5x3\nthread u blue Unused\nthread r red Ruby\ngap 0\nband\n r\n"

test "draws a symbol for each stitch, and leaves unused threads out of the key" {
  svg = drawn(sample)
  expect symbols_on(svg).size == 12
  expect key_of(svg) == Map.of_pairs([("#t1", 12)])
  expect svg.contains("Ruby") and not svg.contains("Unused")
  expect svg.contains(">Band 1<") and svg.contains("Top and bottom: 5 long")
}

test "names can't break the SVG" {
  svg = drawn("title Anna & <Tom>\u{1}\n" + sample.replace("Ruby", "</text>"))
  expect svg.contains("<title>Anna &amp; &lt;Tom&gt;\u{fffd}</title>")
  expect svg.contains(">&lt;/text&gt;</text>")
}

type Length = Int where 1 <= it <= 9

test "the chart is mirrored, clear of the verse, and agrees with its key" (
  smalls: [SmallStrip; 2],
  across: Length,
  down: Length,
) {
  given = Plan {
    ..plan.parse(sample),
    verse: Extent { across, down },
    cloth: Extent { across: 35, down: 35 },
    borders: smalls.map(small => {
      Border { name: "", strip: small.strip(), gap: Gap { least: 0, most: 2 } }
    }),
  }

  fitted = fitting.fit(given.verse, given.cloth, given.borders)
  svg = draw(given, fitted)

  cloth = between(svg, "{grid_top})'>\n<rect", "/>")
  (width, height) = (number(cloth, "width") / 12, number(cloth, "height") / 12)
  verse = between(svg, "<rect id='verse'", "/>")
  (left, top) = (number(verse, "x") / 12, number(verse, "y") / 12)
  expect width <= 35 and height <= 35
  expect number(verse, "width") == 12 * across and number(verse, "height") == 12 * down

  charted = symbols_on(svg)
  var counted = Map<Text, Int>()
  for (x, y), symbol in charted {
    expect 0 <= x < width and 0 <= y < height
    expect charted.get((width - 1 - x, y)) == symbol and charted.get((x, height - 1 - y)) == symbol
    expect not (left <= x < left + across and top <= y < top + down)
    counted.increment(symbol)
  }

  expect key_of(svg) == counted
  expect svg.contains(
    ">{charted.size.with_noun("stitch", "stitches")}</text><text x='170' y='{20 * (counted.size + 1)}'>in all<"
  )

  // A stitcher counts out from the verse, so each square has to be right from there.
  for y in 0..height {
    for x in 0..width {
      expect charted.get((x, y)) == fitted.thread_at(x - left, y - top).map(id => "#t{id}")
    }
  }
}

// Returns the column and the direction that each band's notes name, from the verse outward.
fn noted_corners(svg: Str) -> List<(Int, Text)> {
  svg.split_text(">Corners: mirrored at column ").list()[1..].map(note => {
    (note.cut(',').0.to_int() else panic("it's a column"), "{between(note, "reading ", ";")}")
  })
}

test "the notes on the chart and the cover name the corners that are drawn" (
  bands: [(SmallStrip, (u8, Direction?)?); 2],
  across: Length,
  down: Length,
) {
  given = Plan {
    ..plan.parse(sample),
    verse: Extent { across, down },
    cloth: Extent { across: 40, down: 40 },
    borders: bands.map(((small, wish)) => Border {
      name: "",
      strip: small.strip(),
      gap: Gap { least: 1, most: 2 },
      corner: wish.map(((at, direction)) => Wish { column: Int(at) % small.period, direction }),
    }),
  }

  fitted = fitting.fit(given.verse, given.cloth, given.borders)
  svg = draw(given, fitted)
  noted = noted_corners(svg)
  pages = paging.cut(fitted, paging.default_size, given.threads.size)
  expect noted.size == 2
  expect noted_corners(cover.draw(given, fitted, paging.default_size, pages)) == noted

  // Stitches each corner's block from its note alone, and compares it with all four on the chart.
  charted = symbols_on(svg)
  size = fitted.size()
  for index, (column, direction) in noted {
    rows = given.borders[index].strip.rows
    step = if direction == "leftward" { -1 } else { 1 }
    left = fitted.reach.across - fitted.bands[index].reach.across
    top = fitted.reach.down - fitted.bands[index].reach.down
    expect 1 <= column <= rows[0].size and direction is "leftward" | "rightward"
    for row, squares in rows {
      for along in row..rows.size {
        symbol = squares[(column - 1 + step * along).floor_mod(squares.size)].map(id => "#t{id}")
        for (x, y) in [(left + along, top + row), (left + row, top + along)] {
          (far_x, far_y) = (size.across - 1 - x, size.down - 1 - y)
          expect [(x, y), (far_x, y), (x, far_y), (far_x, far_y)].all(
            at => charted.get(at) == symbol
          )
        }
      }
    }
  }
}

// What a stitcher learns from one symbol: how it looks, and what the key says beside it.
data Meaning { color: Text, mark: Text, name: Text }

fn meaning_of(svg: Str, symbol: Str) -> Meaning {
  start = "<g id='{symbol.trim_prefix("#")}'>"
  expect svg.count(start) == 1
  (tile, some(mark)) = between(svg, start, "</g>").cut_text("/>") else panic("it has a mark")
  entry = between(between(svg, "<g id='key'", "</g>"), "<use href='{symbol}'", "</text>\n")
  name = entry.cut_last('>').1 else panic("it has a name")
  Meaning { color: between(tile, "fill='", "'"), mark, name }
}

// Writes a plan whose one band has a stitch of each thread in turn, but skips those in `unused`.
fn rainbow(colors: [Text], unused: [Int]) -> Text {
  var text = "verse 90x2\ncloth 92x4\n", row = ""
  for id, color in colors {
    letter = Char.of(u32(0x100 + id)) else panic("that's a letter")
    text.add("thread {letter} {color} Silk {id}\n")
    if not unused.has(id) { row.push_char(letter) }
  }

  "{text}gap 0\nband\n {row}\n"
}

// Expects each square of the chart to show its own thread's color, and to lead to its name and
// total in the key. No two threads may have the same mark, even on a printer with only black ink.
fn expect_rainbow(colors: [Text], unused: [Int]) {
  (given, fitted) = read_and_fit(rainbow(colors, unused))
  svg = draw(given, fitted)
  var counted = Map<Text, Int>(), owners = Map<Text, Int>()
  for (x, y), symbol in symbols_on(svg) {
    id = fitted.thread_at(x - 1, y - 1) else panic("the frame has that stitch")
    expect owners.get_or_insert(symbol, id) == id
    counted.increment(symbol)
  }

  var marks = Set<Text>()
  for symbol, id in owners {
    meaning = meaning_of(svg, symbol)
    expect meaning.color == colors[id] and meaning.name == "Silk {id}"
    marks.add(meaning.mark.replace("#ffffff", "#000000"))
  }

  expect marks.size == owners.size == colors.size - unused.size
  expect counted.values().sum() == 2 * 92 + 2 * 2
  expect key_of(svg) == counted
}

test "each symbol has its thread's color, name and total, even past the 16 drawn ones" {
  colors = List.filled_by(each(2, 16, 17, 18, 45), id => "#{(id * 0x050301).hex(6)}")
  expect_rainbow(colors, [])
  expect_rainbow(colors, [each(0, colors.size - 1)])
}

type Rgb = Int where 0 <= it <= 0xffffff

test "any colors are kept apart, even if two threads have the same one" (palette: [Rgb; 18]) {
  colors = palette.map(rgb => "#{rgb.hex(6)}")
  expect_rainbow(colors + [colors[0]], [])
}

test "a mark is white on a dark thread and black on a pale one, whether drawn or numbered" {
  (color, ink) = each(("#000080", "#ffffff"), ("#ffffe0", "#000000"))
  svg = drawn(rainbow(List.filled(18, "{color}"), []))
  for symbol, _ in key_of(svg) { expect meaning_of(svg, symbol).mark.contains("='{ink}'") }
  expect meaning_of(svg, "#t15").mark.starts_with("<path")
  expect meaning_of(svg, "#t16").mark.ends_with(">1</text>")
}

test "the whole key is on the page, with each symbol on the line that names it" {
  svg = drawn(rainbow(List.filled(each(1, 45), "navy"), []))
  key_top = between(svg, "<g id='key' transform='translate({margin} ", ")").to_int()
    else panic("that's a number")
  for entry in between(svg, "<g id='key'", "</g>").split_text("<use").list()[1..] {
    top = number(entry, "y")
    baseline = number(between(entry, "<text x='170'", ">"), "y")
    expect top < baseline <= top + 12
    expect key_top + baseline + 20 < number(svg, "height")
  }

  expect margin + 92 * 12 < number(svg, "width")
}

const two_bands = """
  verse 25 x 17
  cloth 40 x 30
  thread r red
  gap 0
  band Inner
    r
  gap 2
  band Outer
    r
  """

test "every tenth line is heavy and numbered, and the arrows point to the center" {
  svg = drawn(two_bands)
  expect svg.contains("'M0 0H396V300H0zM120 0V300M240 0V300M360 0V300M0 120H396M0 240H396'")
  numbers = between(svg, "<g font-size='10'>", "</g>").split_text("<text").list()[1..]
  expect numbers.map(tag => "{max(number(tag, "x"), number(tag, "y")) / 12}")
    == ["10", "20", "30", "10", "20"]
  expect numbers.map(tag => between(tag, ">", "<")) == ["10", "20", "30", "10", "20"]
  expect ["M198 -1l", "M198 301l", "M-1 150l", "M397 150l"].all(arrow => svg.contains(arrow))
}

test "the page gives the sizes, and each band's own notes below its name" {
  svg = drawn(two_bands)
  expect svg.contains(">33 × 25 stitches, on cloth of 40 × 30<")
    and svg.contains(">Verse, 25 × 17<")
  expect between(svg, ">Inner<", ">Outer<").contains("Top and bottom: 27 long")
  expect between(svg, ">Outer<", "</svg>").contains("Top and bottom: 33 long")
}

test "a gap of 2 leaves 2 bare squares on all four sides of the verse" {
  svg = drawn("verse 20 x 14\ncloth 80 x 80\nthread r red\ngap 2\nband\n .r..\n rrr.\n .r..\n")
  verse = between(svg, "<rect id='verse'", "/>")
  expect (number(verse, "x") / 12, number(verse, "y") / 12) == (3 + 2, 3 + 2)
  expect between(svg, "<text y='24'>", " stitches") == "30 × 24"
}
