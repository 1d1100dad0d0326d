// Draws the pages' cover: a map of the pages, the key of threads and the bands' notes.
import markup
import ./drawing { Section }
import ./frame { Extent, Frame }
import ./lettering { worst_case_width }
import ./paging { Page, PageSize }
import ./plan { Plan, Thread }
import ./sheet
import ./symbols

const body_top = 84
const body_width = sheet.width - 2 * sheet.margin
const body_height = sheet.height - body_top - sheet.margin
const section_gap = 36
const line_height = 20

// Each page is a small sheet on the map, however little it owns, so that its number has room.
const tile_width = 57
const tile_height = 75
const max_map_height = 450

pub fn draw(plan: Plan, frame: Frame, size: PageSize, pages: [Page]) -> Text {
  map = page_map(frame.size(), size, pages)
  key = thread_key(plan.threads, paging.totals(pages, plan.threads.size))
  bands = drawing.band_notes(plan, frame, worst_case_width)
  key_top = map.height + section_gap
  bands_top = key_top + key.height + section_gap
  scale = min(
    sheet.shrink(max(key.width, bands.width), body_width),
    sheet.shrink(bands_top + bands.height, body_height),
  )
  content: Html = """
    <g id='body' transform='translate({sheet.margin} {body_top}) scale({scale})'>
    {map.content}
    <g id='key' transform='translate(0 {key_top})'>
    {key.content}</g>
    <g id='bands' transform='translate(0 {bands_top})'>
    {bands.content}</g>
    </g>
    """
  definitions = List.filled_by(plan.threads.size, id => symbols.define_black(id))
  sheet.draw(plan.title, "{frame.size()} stitches, on cloth of {plan.cloth}", definitions, content)
}

fn page_map(whole: Extent, size: PageSize, pages: [Page]) -> Section {
  width = whole.across.ceil_div(size.columns) * tile_width
  height = whole.down.ceil_div(size.rows) * tile_height
  scale = min(sheet.shrink(width, body_width), sheet.shrink(height, max_map_height))
  var tiles = List<Html>()
  for index, page in pages {
    x = page.area.left / size.columns * tile_width
    y = page.area.top / size.rows * tile_height
    tiles.push(
      "<rect x='{x}' y='{y}' width='{tile_width}' height='{tile_height}' fill='none' stroke='black'/>"
    )
    tiles.push("<text x='{x + tile_width / 2}' y='{y + tile_height / 2 + 8}'>{index + 1}</text>\n")
  }

  drawn_height = (F64(height) * scale).ceil().to_int() else panic("the map's height is limited")
  Section {
    content: """
      <text font-weight='bold'>Pages</text>
      <g id='map' transform='translate(0 10) scale({scale})' font-size='24' text-anchor='middle'>
      {tiles}</g>
      """,
    width: body_width,
    height: 10 + drawn_height,
  }
}

// Lists the threads that are used, each with its symbol, color, number of stitches and name.
fn thread_key(threads: [Thread], totals: [Int]) -> Section {
  var lines: List<Html> = ["<text font-weight='bold'>Threads</text>\n"], y = 0, width = 300
  for id, thread in threads {
    if totals[id] == 0 { continue }
    y += line_height
    width = max(width, 200 + worst_case_width(thread.name, 13))
    lines.push(symbols.place(id, 0, y - 11))
    lines.push(
      "<rect x='20' y='{y - 11}' width='24' height='12' fill='{thread.color}' stroke='black' stroke-width='.6'/>"
    )
    lines.push(key_line(y, totals[id], thread.name))
  }

  y += line_height
  lines.push(key_line(y, totals.sum(), "in all"))
  Section { content: "{lines}", width, height: y }
}

fn key_line(y: Int, total: Int, name: Str) -> Html {
  count = total.with_noun("stitch", "stitches")
  "<text x='180' y='{y}' text-anchor='end'>{count}</text><text x='200' y='{y}'>{name}</text>\n"
}
