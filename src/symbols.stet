// The chart's symbols. Each fills a square of 12 by 12, in its thread's color or in plain black.
import colors { Color }
import markup
import ./chart { Stitch }
import ./frame { Area, Frame }

pub const square = 12

// They're drawn and not typed, so that they don't depend on the reader's fonts. Each is symmetric
// from left to right, and the most different come first.
table Shape | outline: Literal                       | is_filled: Bool {
  disc      | "M3 6a3 3 0 1 0 6 0a3 3 0 1 0-6 0z"    | true
  cross     | "M3 3l6 6M9 3l-6 6"                    | false
  triangle  | "M6 3l3 5.5H3z"                        | true
  box       | "M3 3h6v6H3z"                          | false
  plus      | "M6 2.5v7M2.5 6h7"                     | false
  heart     | "M6 9C0 5 4 1.5 6 4.5C8 1.5 12 5 6 9z" | true
  diamond   | "M6 2.3L9.7 6L6 9.7L2.3 6z"            | false
  bars      | "M3 4.5h6M3 7.5h6"                     | false
  ring      | "M3 6a3 3 0 1 0 6 0a3 3 0 1 0-6 0z"    | false
  hourglass | "M3.5 3h5l-5 6h5z"                     | true
  vee       | "M3 3l3 6l3-6"                         | false
  block     | "M3.5 3.5h5v5h-5z"                     | true
  arrow     | "M6 9.5v-7M3 5.5l3-3l3 3"              | false
  posts     | "M4.5 3v6M7.5 3v6"                     | false
  cup       | "M3 3v6h6V3"                           | false
  tee       | "M3 3h6M6 3v6.5"                       | false
}

// Returns black or white, whichever shows better on `color`.
fn ink_on(color: Color) -> Color {
  (lightness, _, _) = color.to_oklab()
  if lightness > 0.62 { colors.rgb(0, 0, 0) } else { colors.rgb(255, 255, 255) }
}

fn number_of(index: Size) -> Int { index - Shape.all.size + 1 }

// No two indexes get the same symbol. When the shapes run out, the rest are numbered.
fn mark(index: Size, ink: Color) -> Html {
  shape = Shape.all.get(index)
    else return "<text x='6' y='9' font-size='8' text-anchor='middle' fill='{ink}'>{number_of(index)}</text>"

  fill = if shape.is_filled { "{ink}" } else { "none" }
  "<path d='{shape.outline}' fill='{fill}' stroke='{ink}' stroke-width='1.2' stroke-linejoin='round'/>"
}

// Defines the symbol that `place` refers to.
pub fn define(index: Size, color: Color) -> Html {
  "<g id='t{index}'><rect width='12' height='12' fill='{color}'/>{mark(index, ink_on(color))}</g>\n"
}

// Defines it in black instead. It has no background, so that a page's shading shows through.
pub fn define_black(index: Size) -> Html {
  black = mark(index, colors.rgb(0, 0, 0))
  digits = "{max(number_of(index), 0)}".size
  if digits <= 2 { return "<g id='t{index}'>{black}</g>\n" }

  // With no color to tell them apart, long numbers mustn't run into their neighbors.
  scale = 2.0 / F64(digits)
  "<g id='t{index}' transform='translate(6 6) scale({scale}) translate(-6 -6)'>{black}</g>\n"
}

pub fn place(index: Size, x: Int, y: Int) -> Html { "<use href='#t{index}' x='{x}' y='{y}'/>\n" }

// Places each stitch's symbol, measuring from the top left corner of `shown`.
pub fn place_stitches(frame: Frame, shown: Area, stitches: [Stitch]) -> List<Html> {
  stitches.map(stitch => {
    column = stitch.x + frame.reach.across - shown.left
    row = stitch.y + frame.reach.down - shown.top
    place(stitch.thread, column * square, row * square)
  })
}

test "every thread has its own symbol" {
  marks = List.filled_by(100, index => mark(index, colors.rgb(0, 0, 0)).into_text())
  expect Set.of(marks).size == 100
}

test "in black, a number is made smaller once it has three digits" {
  expect not define_black(each(0, 16, 114)).text().contains("scale")
  expect define_black(115).text().contains("scale(0.66")
}

expect ink_on(colors.rgb(20, 30, 90)) == colors.rgb(255, 255, 255)
expect ink_on(colors.rgb(240, 200, 80)) == colors.rgb(0, 0, 0)
