// These tests read the finished pages back, and check what a stitcher would see.
import colors
import ./chart { Stitch }
import ./reading { between, decimal, number, tags }
import ./sketch { SmallFrame, read_and_fit, ring, two_rings }

const smallest = PageSize { columns: 10, rows: 10 }

fn drawn(text: Str, page_number: Int) -> Text {
  (given, fitted) = read_and_fit(text)
  draw(
    given.title,
    fitted,
    smallest,
    paging.cut(fitted, smallest, given.threads.size),
    page_number - 1,
  )
}

type SmallSide = Int where 10 <= it <= 24

test "each stitch is unshaded on just one page, and the three lines before a page are shaded" (
  small: SmallFrame,
  columns: SmallSide,
  rows: SmallSide,
) {
  (fitted, size) = (small.frame(), PageSize { columns, rows })
  pages = paging.cut(fitted, size, 2)
  all_stitches = chart.stitches(fitted)
  var unshaded = List<Stitch>()
  for index, page in pages {
    svg = draw("", fitted, size, pages, index)
    scale = decimal(svg, "id='stitches' transform='scale(", ")")
    shades = tags(between(svg, "id='overlap'", "</g>"), "rect")
      .map(tag => (decimal(tag, "width='", "'"), decimal(tag, "height='", "'")))
    left = page.area.left - fitted.reach.across - if page.area.left == 0 { 0 } else { 3 }
    top = page.area.top - fitted.reach.down - if page.area.top == 0 { 0 } else { 3 }
    var seen = List<Stitch>()
    for tag in tags(svg, "use") {
      (x, y) = (number(tag, "x"), number(tag, "y"))
      thread = between(tag, "#t", "'").to_int() else panic("that's a number")
      stitch = Stitch { x: left + x / 12, y: top + y / 12, thread }
      expect svg.contains("<g id='t{thread}'>")
      seen.push(stitch)
      if not shades.any(
        ((width, height)) => F64(x + 6) * scale < width and F64(y + 6) * scale < height
      ) {
        unshaded.push(stitch)
      }
    }

    (right, bottom) = (page.area.right - fitted.reach.across, page.area.bottom - fitted.reach.down)
    expect seen
      == all_stitches.filter(stitch => left <= stitch.x < right and top <= stitch.y < bottom)
  }

  expect unshaded.sorted_by(stitch => (stitch.y, stitch.x)) == all_stitches
}

test "a page gives its size, the title, its number and its place" {
  svg = drawn("title Anna & <Tom>\n" + two_rings, 2)
  expect svg.contains(" width='190mm' height='250mm' viewBox='0 0 760 1000'")
  expect svg.contains("font-size='22'>Anna &amp; &lt;Tom&gt;</text>")
  expect svg.contains(">Page 2 of 8<") and svg.contains(">columns 11-20, rows 1-10<")
}

test "a long title is made smaller" {
  svg = drawn("title {"W".repeat(100)}\n" + two_rings, 1)
  expect 6.0 < decimal(svg, "'serif' font-size='", "'") < 7.2
}

test "squares are as large as fit, and at least 2.5 mm by default" {
  expect square_side(PageSize { columns: 60, rows: 80 }) / 4.0 >= 2.5
  for columns in 10..=100 {
    for rows in 10..=100 {
      side = square_side(PageSize { columns, rows })
      filled = max(F64(columns + 3) * side / 664.0, F64(rows + 3) * side / 872.0)
      expect 0.96 < filled <= 1.0
    }
  }
}

test "symbols are the chart's own, in black with no background, and no two are alike" {
  letters = "abcdefghijklmnopqrst"
  threads = letters.char_list().map(letter => "thread {letter} navy\n").join("")
  text = "verse 38 x 1\ncloth 40 x 3\n{threads}gap 0\nband\n {letters}\n"
  both = drawn(text, 1) + drawn(text, 2)
  marks = List.filled_by(20, id => "{between(both, "<g id='t{id}'>", "</g>")}")
  expect Set.of(marks).size == 20
  for id, mark in marks {
    expect mark.contains("'#000000'")
    expect symbols.define(id, colors.rgb(255, 255, 255)).text().ends_with("/>{mark}</g>\n")
  }
}

test "each edge names the page that adjoins it, but not one beyond a page that's left out" {
  (page_number, expected) = each(
    (1, ["(526 255) rotate(90)'>page 2", "(255 533)'>page 4"]),
    (2, ["(-49 255) rotate(-90)'>page 1", "(679 255) rotate(90)'>page 3"]),
    (5, ["(331.5 -27)'>page 3", "(331.5 686)'>page 8"]),
  )
  labels = tags(between(drawn(two_rings, page_number), "id='adjoining'", "</g>"), "text")
  expect labels.map(tag => between(tag, "translate", "</text>")) == expected
}

test "the verse's outline and the center arrows are on the pages that they cross" {
  expect not drawn(two_rings, each(1, 2, 4)).contains("id='verse'")
  expect drawn(two_rings, 8).contains("id='verse' d='M0 102H102M102 0V102'")
  expect drawn(ring(30, 30), 2).contains("id='verse' d='M0 51H663'")
  expect drawn(two_rings, 2).contains("'M408 -1l-5-8h10zM408 511l-5 8h10z'")
  expect drawn(two_rings, 4).contains("'M-1 408l-8-5v10zM511 408l8-5v10z'")
  expect not drawn(two_rings, each(1, 8)).contains("10z")
}
