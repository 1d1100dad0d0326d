// Draws the pages' cover: a map of the pages, the key of threads and the bands' notes.
import markup
import ./frame { Extent, Frame }
import ./legend { Section }
import ./paging { Page, PageSize }
import ./plan { Plan }
import ./sheet
import ./symbols

const body_top = 84
const body_width = sheet.width - 2 * sheet.margin
const body_height = sheet.height - body_top - sheet.margin
const section_gap = 36

// Each page is a small sheet on the map, however little it owns, so that its number has room.
const tile_width = 57
const tile_height = 75
const max_map_height = 450

pub fn draw(plan: Plan, frame: Frame, size: PageSize, pages: [Page]) -> Text {
  map = page_map(frame.size(), size, pages)
  key = legend.thread_key(plan.threads, paging.totals(pages, plan.threads.size), :cover)
  bands = legend.band_notes(plan, frame, :cover)
  key_top = map.height + section_gap
  bands_top = key_top + key.height + section_gap
  scale = min(
    sheet.shrink(max(key.width, bands.width), body_width),
    sheet.shrink(bands_top + bands.height, body_height),
  )
  content: Html = """
    <g id='body' transform='translate({sheet.margin} {body_top}) scale({scale})'>
    {map.content}
    <g id='key' transform='translate(0 {key_top})'>
    {key.content}</g>
    <g id='bands' transform='translate(0 {bands_top})'>
    {bands.content}</g>
    </g>
    """
  definitions = List.filled_by(plan.threads.size, id => symbols.define_black(id))
  sheet.draw(plan.title, legend.caption(plan, frame), definitions, content)
}

fn page_map(whole: Extent, size: PageSize, pages: [Page]) -> Section {
  width = whole.across.ceil_div(size.columns) * tile_width
  height = whole.down.ceil_div(size.rows) * tile_height
  scale = min(sheet.shrink(width, body_width), sheet.shrink(height, max_map_height))
  var tiles = List<Html>()
  for index, page in pages {
    x = page.area.left / size.columns * tile_width
    y = page.area.top / size.rows * tile_height
    tiles.push(
      "<rect x='{x}' y='{y}' width='{tile_width}' height='{tile_height}' fill='none' stroke='black'/>"
    )
    tiles.push("<text x='{x + tile_width / 2}' y='{y + tile_height / 2 + 8}'>{index + 1}</text>\n")
  }

  drawn_height = (F64(height) * scale).ceil().to_int() else panic("the map's height is limited")
  Section {
    content: """
      <text font-weight='bold'>Pages</text>
      <g id='map' transform='translate(0 10) scale({scale})' font-size='24' text-anchor='middle'>
      {tiles}</g>
      """,
    width: body_width,
    height: 10 + drawn_height,
  }
}
