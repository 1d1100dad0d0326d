// Rules the chart's grid, or the part of it that one page shows.
import markup
import ./frame { Area }

// A part of the chart, drawn from its own top left corner with squares that are `side` wide.
pub data View { shown: Area, side: F64 }

pub fn View.x(self, column: Int) -> F64 { F64(column - @shown.left) * @side }
pub fn View.y(self, row: Int) -> F64 { F64(row - @shown.top) * @side }
pub fn View.width(self) -> F64 { @x(@shown.right) }
pub fn View.height(self) -> F64 { @y(@shown.bottom) }

// Rules every square, with a heavy numbered line at each tenth of the `whole` chart, and points to
// that chart's center.
pub fn View.rule(self, whole: Area) -> Html {
  var light = "", heavy = @outline(whole), numbers = List<Html>()
  for column in max(@shown.left, 1)..min(@shown.right + 1, whole.right) {
    x = @x(column)
    if column % 10 != 0 {
      light.add("M{x} 0V{@height()}")
      continue
    }

    heavy.add("M{x} 0V{@height()}")
    numbers.push("<text x='{x}' y='-12' text-anchor='middle'>{column}</text>")
  }

  for row in max(@shown.top, 1)..min(@shown.bottom + 1, whole.bottom) {
    y = @y(row)
    if row % 10 != 0 {
      light.add("M0 {y}H{@width()}")
      continue
    }

    heavy.add("M0 {y}H{@width()}")
    numbers.push("<text x='-12' y='{y + 3.0}' text-anchor='end'>{row}</text>")
  }

  """
    <path d='{light}' fill='none' stroke='#6b6258' stroke-opacity='.35' stroke-width='.6'/>
    <path d='{heavy}' fill='none' stroke='#2b2622' stroke-opacity='.75'/>
    <path d='{@arrows(whole)}'/>
    <g font-size='10'>{numbers}</g>
    """
}

// Returns a path with an arrow at both ends of each center line that's in view.
fn View.arrows(self, whole: Area) -> Text {
  var path = ""
  if 2 * @shown.left <= whole.right <= 2 * @shown.right {
    x = (@x(0) + @x(whole.right)) / 2.0
    path.add("M{x} -1l-5-8h10zM{x} {@height() + 1.0}l-5 8h10z")
  }

  if 2 * @shown.top <= whole.bottom <= 2 * @shown.bottom {
    y = (@y(0) + @y(whole.bottom)) / 2.0
    path.add("M-1 {y}l-8-5v10zM{@width() + 1.0} {y}l8-5v10z")
  }

  path
}

// Returns a path along as much of the area's four sides as is in view.
pub fn View.outline(self, area: Area) -> Text {
  (left, right) = (@x(max(area.left, @shown.left)), @x(min(area.right, @shown.right)))
  (top, bottom) = (@y(max(area.top, @shown.top)), @y(min(area.bottom, @shown.bottom)))
  if left > right or top > bottom { return "" }

  var sides = List<Text>()
  if area.top >= @shown.top { sides.push("M{left} {top}H{right}") }
  if area.bottom <= @shown.bottom { sides.push("M{left} {bottom}H{right}") }
  if area.left >= @shown.left { sides.push("M{left} {top}V{bottom}") }
  if area.right <= @shown.right { sides.push("M{right} {top}V{bottom}") }
  if sides.size == 4 { "M{left} {top}H{right}V{bottom}H{left}z" } else { sides.join("") }
}
