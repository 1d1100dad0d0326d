// Cuts the chart into pages, and lists what each one owns.
import ./chart
import ./frame { Area, Frame }
import ./plan { Thread }

pub const max_pages = 999

pub type PageSide = Int where 10 <= it <= 100

// The most that one page owns.
pub data PageSize { columns: PageSide, rows: PageSide }

pub const default_size = PageSize { columns: 60, rows: 80 }

pub PageSize is Shown {
  fn text(self) -> Text { "{@columns}x{@rows}" }
}

pub PageSize is FromText {
  misfit = "must be like 40x50, with 10 to 100 each way"

  fn read(text: Str) -> PageSize? {
    (columns, rows) = text.cut('x')
    PageSize { columns: try read_side(columns), rows: try read_side(try rows) }
  }
}

fn read_side(text: Str) -> PageSide? { PageSide.of(try text.parse_digits(10)) }

// `counts` has the number of stitches in `area` for each thread.
pub data Page { area: Area, counts: List<Int> }

pub data TooManyPages {}

// Returns the pages that own a stitch, in reading order.
pub fn cut(frame: Frame, size: PageSize, thread_count: Size) -> List<Page> {
  // It goes a page at a time, so that a huge frame is refused without listing all of its stitches.
  whole = frame.size()
  var pages = List<Page>(), top = 0
  while top < whole.down {
    bottom = min(top + size.rows, whole.down)
    var left = 0
    while left < whole.across {
      right = min(left + size.columns, whole.across)
      add_page(edit pages, frame, Area { left, top, right, bottom }, thread_count)
      if pages.size > max_pages { fail TooManyPages {} }
      left = right
    }

    top = bottom
  }

  pages
}

fn add_page(edit pages: List<Page>, frame: Frame, area: Area, thread_count: Size) {
  owned = chart.stitches_in(frame, area)
  if not owned.is_empty() {
    pages.push(Page { area, counts: chart.totals(owned, thread_count) })
  }
}

// Returns the number of stitches in each thread, on all the pages together.
pub fn totals(pages: [Page], thread_count: Size) -> List<Int> {
  List.filled_by(thread_count, id => pages.sum(page => page.counts[id]))
}

// Says which squares the page owns, counting from 1.
pub fn Page.place(self) -> Text {
  "columns {@area.left + 1}-{@area.right}, rows {@area.top + 1}-{@area.bottom}"
}

// Returns a line for each page, and then one for the totals.
pub fn list(pages: [Page], threads: [Thread]) -> Text {
  var lines = ""
  for index, page in pages {
    lines.add("page {index + 1}: {page.place()}:{tally(page.counts, threads)}\n")
  }

  "{lines}{pages.size.with_noun("page", "pages")}:{tally(totals(pages, threads.size), threads)}\n"
}

fn tally(counts: [Int], threads: [Thread]) -> Text {
  var entries = List<Text>()
  for id, thread in threads {
    if counts[id] > 0 { entries.push(" {thread.letter} {counts[id]}") }
  }

  entries.join(",")
}
