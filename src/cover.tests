import ./notes
import ./reading { between, decimal, number, tags }
import ./sketch { read_and_fit, ring, two_rings }

fn drawn(text: Str, size: PageSize = PageSize { columns: 10, rows: 10 }) -> Text {
  (given, fitted) = read_and_fit(text)
  draw(given, fitted, size, paging.cut(fitted, size, given.threads.size))
}

// Returns each number on the map, with its column and row there.
fn map_of(svg: Str) -> Text {
  tags(between(svg, "id='map'", "</g>"), "text")
    .map(tag => "{between(tag, ">", "<")}@{number(tag, "x") / 57},{number(tag, "y") / 75}")
    .join(" ")
}

test "the cover has the title, the frame's size and each band's notes, at full size if they fit" {
  svg = drawn("title Anna & Tom\n" + two_rings)
  expect svg.contains(" width='190mm' height='250mm'") and svg.contains(">Anna &amp; Tom</text>")
  expect svg.contains(">30 × 30 stitches") and svg.contains("translate(12 84) scale(1)")
  (_, fitted) = read_and_fit(two_rings)
  expect notes.about_band(fitted, 0).all(note => between(svg, ">Inner<", ">Outer<").contains(note))
  expect notes.about_band(fitted, 1).all(note => between(svg, ">Outer<", "</svg>").contains(note))
}

test "the map has each page in its place, and a hole where one is left out" {
  expect map_of(drawn(two_rings)) == "1@0,0 2@1,0 3@2,0 4@0,1 5@2,1 6@0,2 7@1,2 8@2,2"
  expect map_of(drawn(two_rings, PageSize { columns: 29, rows: 12 }))
    == "1@0,0 2@1,0 3@0,1 4@1,1 5@0,2 6@1,2"
}

test "the key has each used thread's black symbol, color, total and name" {
  svg = drawn(two_rings.replace("thread g green", "thread u blue Unused\nthread g green Moss"))
  entries = tags(between(svg, "id='key'", "</g>"), "use").map(entry => {
    words = tags(entry, "text").map(tag => between(tag, ">", "<")).join(", ")
    "{between(entry, "href='", "'")} {between(entry, "fill='", "'")} {words}"
  })

  expect entries
    == ["#t0 #ff0000 44 stitches, red", "#t2 #008000 116 stitches, Moss, 160 stitches, in all"]
  expect svg.contains(symbols.define_black(each(0, 2)).text())
}

test "the cover shrinks for many bands, or for a long name" {
  tall = drawn(ring(9, 9).replace("cloth 9 x 9", "cloth 99 x 99") + "gap 0\nband\n g\n".repeat(30))
  last_line = tags(tall, "text").last() else panic("it has notes")
  bottom = decimal(tall, "id='bands' transform='translate(0 ", ")") + F64(number(last_line, "y"))
  expect 980.0 < 84.0 + bottom * decimal(tall, "(12 84) scale(", ")") < 990.0

  name = "W".repeat(200)
  wide = drawn(each(two_rings.replace("Inner", name), two_rings.replace("red", "red {name}")))
  expect 0.2 < decimal(wide, "(12 84) scale(", ")") < 736.0 / (200.0 * 13.0)
}

test "a large map shrinks by itself, and leaves the key at full size" {
  (across, down) = each((500, 10), (10, 500), (500, 500))
  svg = drawn(ring(across, down))
  scale = decimal(svg, "(0 10) scale(", ")")
  expect F64(across / 10 * 57) * scale < 737.0 and F64(down / 10 * 75) * scale < 451.0
  expect svg.contains("translate(12 84) scale(1)")
}
