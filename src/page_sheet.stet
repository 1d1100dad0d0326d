// Draws one page of the chart, to stitch from.
import markup
import ./chart
import ./frame { Area, Frame }
import ./grid { View }
import ./paging { Page, PageSize }
import ./sheet
import ./symbols { square }

// How many of the columns and rows before its own a page repeats.
const overlap = 3

// The room around the grid is for its arrows and numbers, and those of the adjoining pages.
const grid_left = 64
const grid_top = 96
const grid_width = sheet.width - grid_left - 32
const grid_height = sheet.height - grid_top - 32

pub fn draw(title: Str, frame: Frame, size: PageSize, pages: [Page], index: Size) -> Text {
  owned = pages[index].area
  shown = Area { ..owned, left: max(owned.left - overlap, 0), top: max(owned.top - overlap, 0) }
  view = View { shown, side: square_side(size) }
  stitches = chart.stitches_in(frame, shown)
  threads = Set.of(stitches.map(stitch => stitch.thread))
  content: Html = """
    <text x='{sheet.width - sheet.margin}' y='50' text-anchor='end'>{pages[index].place()}</text>
    <g transform='translate({grid_left} {grid_top})'>
    <g id='overlap' fill='#d4d4d4'>{shading(view, owned)}</g>
    <g id='stitches' transform='scale({view.side / F64(square)})'>
    {symbols.place_stitches(frame, shown, stitches)}</g>
    {view.rule(frame.area())}
    {verse_outline(view, frame)}
    <g id='adjoining' text-anchor='middle' font-size='12'>{adjoining(view, owned, pages)}</g>
    </g>
    """
  caption = "Page {index + 1} of {pages.size}"
  sheet.draw(title, caption, threads.map(id => symbols.define_black(id)), content)
}

// Returns the largest side at which a full page fits, in quarters of a unit so that it prints
// short.
fn square_side(size: PageSize) -> F64 {
  F64(min(4 * grid_width / (size.columns + overlap), 4 * grid_height / (size.rows + overlap))) / 4.0
}

fn shading(view: View, owned: Area) -> List<Html> {
  strips = [(view.x(owned.left), view.height()), (view.width(), view.y(owned.top))]
  var shaded = List<Html>()
  for (width, height) in strips {
    if width > 0.0 and height > 0.0 { shaded.push("<rect width='{width}' height='{height}'/>") }
  }

  shaded
}

fn verse_outline(view: View, frame: Frame) -> Html {
  path = view.outline(frame.verse_area())
  if path.is_empty() { return "" }
  "<path id='verse' d='{path}' fill='none' stroke='black' stroke-width='2' stroke-dasharray='6 3'/>"
}

// Names each page that shares an edge with `owned`, at the middle of that edge.
fn adjoining(view: View, owned: Area, pages: [Page]) -> List<Html> {
  (x, y) = (view.width() / 2.0, view.height() / 2.0)
  var labels = List<Html>()
  for index, page in pages {
    other = page.area
    place = if other.left == owned.left and other.bottom == owned.top {
      "translate({x} -27)"
    } else if other.left == owned.left and other.top == owned.bottom {
      "translate({x} {view.height() + 23.0})"
    } else if other.top == owned.top and other.right == owned.left {
      "translate(-49 {y}) rotate(-90)"
    } else if other.top == owned.top and other.left == owned.right {
      "translate({view.width() + 16.0} {y}) rotate(90)"
    } else {
      continue
    }

    labels.push("<text transform='{place}'>page {index + 1}</text>")
  }

  labels
}
