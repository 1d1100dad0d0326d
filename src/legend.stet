// The words that the one-sheet chart and the pages' cover both have: the caption, the key of
// threads and the bands' notes.
import markup
import ./frame { Frame }
import ./lettering
import ./notes
import ./plan { Plan, Thread }
import ./symbols

const line_height = 20

// A piece of the page, and how far it goes to the right and down.
pub data Section { content: Html, width: Int, height: Int }

// The cover's symbols are black, so its key shows each color in a swatch, before the words.
pub table Style | has_swatches: Bool | count_right: Int | name_left: Int {
  chart         | false              | 150              | 170
  cover         | true               | 180              | 200
}

fn Style.width_of(self, text: Str, font_size: Int) -> Int {
  match self {
    :chart => lettering.likely_width(text, font_size)
    :cover => lettering.worst_case_width(text, font_size)
  }
}

pub fn caption(plan: Plan, frame: Frame) -> Text {
  "{frame.size()} stitches, on cloth of {plan.cloth}"
}

// Lists the threads that are used, each with its symbol, its number of stitches and its name.
pub fn thread_key(threads: [Thread], totals: [Int], style: Style) -> Section {
  var lines: List<Html> = ["<text font-weight='bold'>Threads</text>\n"], y = 0, width = 300
  for id, thread in threads {
    if totals[id] == 0 { continue }
    y += line_height
    width = max(width, style.name_left + style.width_of(thread.name, 13))
    lines.push(symbols.place(id, 0, y - 11))
    if style.has_swatches { lines.push(swatch(thread, y - 11)) }
    lines.push(key_line(y, totals[id], thread.name, style))
  }

  y += line_height
  lines.push(key_line(y, totals.sum(), "in all", style))
  Section { content: "{lines}", width, height: y }
}

fn swatch(thread: Thread, y: Int) -> Html {
  "<rect x='20' y='{y}' width='24' height='12' fill='{thread.color}' stroke='black' stroke-width='.6'/>"
}

fn key_line(y: Int, total: Int, name: Str, style: Style) -> Html {
  count = total.with_noun("stitch", "stitches")
  "<text x='{style.count_right}' y='{y}' text-anchor='end'>{count}</text><text x='{style.name_left}' y='{y}'>{name}</text>\n"
}

pub fn band_notes(plan: Plan, frame: Frame, style: Style) -> Section {
  var lines: List<Html> = ["<text font-weight='bold'>Bands, from the verse outward</text>\n"]
  var y = 0, width = 0
  for index, border in plan.borders {
    y += line_height
    width = max(width, style.width_of(border.name, 13))
    lines.push("<text y='{y}'>{border.name}</text>\n")
    for note in notes.about_band(frame, index) {
      y += 15
      width = max(width, 16 + style.width_of(note, 11))
      lines.push("<text x='16' y='{y}' font-size='11' fill='#6b6258'>{note}</text>\n")
    }
  }

  Section { content: "{lines}", width, height: y }
}
