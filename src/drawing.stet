// Draws the chart as SVG: a heading, the grid of symbols, the key of threads and the notes.
import markup
import ./chart
import ./frame { Frame }
import ./grid { View }
import ./legend { Section }
import ./lettering { likely_width }
import ./plan { Plan }
import ./symbols { square }

const margin = 48
const grid_top = 112

pub fn draw(plan: Plan, frame: Frame) -> Text {
  // The symbols are made from the whole frame's list, and the key from that same list's counts.
  // - Writing them as SVG is only tested.
  claim symbols.place_stitches called and legend.thread_key called
  claim before symbols.place_stitches(drawn, shown, listed) {
    drawn == frame and shown.left == 0 and shown.top == 0 and listed == chart.stitches(frame)
  }

  claim before legend.thread_key(threads, counts, _) {
    threads == plan.threads and counts.size == threads.size and every id in 0..threads.size {
      counts[id] == chart.stitches(frame).count(stitch => stitch.thread == id)
    }
  }

  stitches = chart.stitches(frame)
  totals = chart.totals(stitches, plan.threads.size)
  size = frame.size()
  top = heading(plan, frame)
  key = legend.thread_key(plan.threads, totals, :chart)
  key_top = grid_top + size.down * square + margin
  bands = legend.band_notes(plan, frame, :chart)
  width = 2 * margin + max(size.across * square, max(top.width, key.width + bands.width))
  height = key_top + max(key.height, bands.height) + margin
  definitions = List.filled_by(plan.threads.size, id => symbols.define(id, plan.threads[id].color))
  view = View { shown: frame.area(), side: F64(square) }
  page: Html = """
    <svg xmlns='http://www.w3.org/2000/svg' width='{width}' height='{height}' viewBox='0 0 {width} {height}' font-family='sans-serif' font-size='13' fill='#2b2622'>
    <title>{plan.title}</title>
    <defs>
    {definitions}</defs>
    <rect width='{width}' height='{height}' fill='white'/>
    <g transform='translate({margin} {margin})'>{top.content}</g>
    <g transform='translate({margin} {grid_top})'>
    <rect width='{size.across * square}' height='{size.down * square}' fill='#fffdf6'/>
    <g id='stitches'>
    {symbols.place_stitches(frame, frame.area(), stitches)}</g>
    {view.rule(frame.area())}
    {verse_panel(frame)}
    </g>
    <g id='key' transform='translate({margin} {key_top})'>
    {key.content}</g>
    <g transform='translate({margin + key.width} {key_top})'>
    {bands.content}</g>
    </svg>

    """
  page.xml()
}

fn heading(plan: Plan, frame: Frame) -> Section {
  sizes = legend.caption(plan, frame)
  Section {
    content: "<text font-family='serif' font-size='26'>{plan.title}</text><text y='24'>{sizes}</text>",
    width: max(likely_width(plan.title, 26), likely_width(sizes, 13)),
    height: 24,
  }
}

fn verse_panel(frame: Frame) -> Html {
  verse = frame.verse_area()
  (x, y) = (verse.left * square, verse.top * square)
  (width, height) = (frame.verse.across * square, frame.verse.down * square)
  words = "Verse, {frame.verse}"
  label: Html = if likely_width(words, 20) <= width and height >= 3 * square {
    "<text x='{x + width / 2}' y='{y + height / 2 + 7}' text-anchor='middle' font-family='serif' font-style='italic' font-size='20'>{words}</text>"
  } else {
    ""
  }

  "<rect id='verse' x='{x}' y='{y}' width='{width}' height='{height}' fill='#f3ecdc' fill-opacity='.85' stroke='#8a7a5c' stroke-dasharray='6 3'/>{label}"
}
