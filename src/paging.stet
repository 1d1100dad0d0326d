// Cuts the chart into pages, and lists what each one owns.
part proofs/paging

import ./chart { Stitch }
import ./frame { Area, Frame }
import ./plan { Thread }

pub const max_pages = 999

pub type PageSide = Int where 10 <= it <= 100

// The most that one page owns.
pub data PageSize { columns: PageSide, rows: PageSide }

pub const default_size = PageSize { columns: 60, rows: 80 }

pub PageSize is Shown {
  fn text(self) -> Text { "{@columns}x{@rows}" }
}

pub PageSize is FromText {
  misfit = "must be like 40x50, with 10 to 100 each way"

  fn read(text: Str) -> PageSize? {
    (columns, rows) = text.cut('x')
    PageSize { columns: try read_side(columns), rows: try read_side(try rows) }
  }
}

fn read_side(text: Str) -> PageSide? { PageSide.of(try text.parse_digits(10)) }

// `counts` has the number of stitches in `area` for each thread.
pub data Page { area: Area, counts: List<Int> }

pub data TooManyPages {}

// Whether an area is cut before the page at `left`, in the row of pages from `top` to `bottom`.
spec fn is_cut_before(area: Area, left: Int, top: Int, bottom: Int) -> Bool {
  area.bottom <= top or (area.top == top and area.bottom == bottom and area.right <= left)
}

// Whether the pages go row by row, and share no square.
spec fn in_reading_order(pages: [Page]) -> Bool {
  every later in 0..pages.size {
    every earlier in 0..later {
      is_cut_before(
        pages[earlier].area,
        pages[later].area.left,
        pages[later].area.top,
        pages[later].area.bottom,
      )
    }
  }
}

spec fn is_owned(stitch: Stitch, pages: [Page], frame: Frame) -> Bool {
  any page in pages { stitch.is_in(frame, page.area) }
}

// Whether the page counts just those of the listed stitches that it owns.
spec fn counts_own(page: Page, listed: [Stitch], frame: Frame, thread_count: Int) -> Bool {
  page.counts.size == thread_count and every id in 0..thread_count {
    page.counts[id]
      == listed.count(stitch => stitch.is_in(frame, page.area) and stitch.thread == id)
  }
}

// Returns the pages that own a stitch, in reading order.
pub fn cut(frame: Frame, size: PageSize, thread_count: Size) -> List<Page> {
  // Every stitch is owned by exactly one page, which counts it under its own thread.
  claim if succeeds { in_reading_order(result) }
  claim if succeeds {
    if chart.stitches(frame) returns listed {
      (every stitch in listed { is_owned(stitch, result, frame) })
        and every page in result { counts_own(page, listed, frame, thread_count) }
    }
  }

  claim if succeeds { result.size <= 999 }

  // It goes a page at a time, so that a huge frame is refused without listing all of its stitches.
  whole = frame.size()
  var pages = List<Page>(), top = 0
  while top < whole.down {
    bottom = min(top + size.rows, whole.down)
    var left = 0
    while left < whole.across {
      invariant owns_all_before(pages, frame, left, top, bottom)
      invariant if chart.stitches(frame) returns listed {
        every page in pages { counts_own(page, listed, frame, thread_count) }
      }

      right = min(left + size.columns, whole.across)
      if page_at(frame, Area { left, top, right, bottom }, thread_count) is some(page) {
        pages.push(page)
      }

      if pages.size > max_pages { fail TooManyPages {} }
      left = right
    }

    top = bottom
  }

  pages
}

// Returns none if the area has no stitch.
fn page_at(frame: Frame, area: Area, thread_count: Size) -> Page? {
  claim if result is some(page) { page.area == area }
  claim if chart.stitches(frame) returns listed {
    if result is some(page) { counts_own(page, listed, frame, thread_count) }
  }

  claim if result is none {
    every stitch: Stitch {
      not (stitch.is_in(frame, area) and frame.has_stitch(stitch.x, stitch.y, stitch.thread))
    }
  }

  owned = chart.stitches_in(frame, area)
  proof if chart.stitches(frame) returns listed {
    chart.part_is_filtered(frame, area, listed, owned)
  }

  if owned.is_empty() { none } else { Page { area, counts: chart.totals(owned, thread_count) } }
}

// Returns the number of stitches in each thread, on all the pages together.
pub fn totals(pages: [Page], thread_count: Size) -> List<Int> {
  List.filled_by(thread_count, id => pages.sum(page => page.counts[id]))
}

// The pages' totals are those in the key of the one-sheet chart.
pub proof fn pages_add_up(frame: Frame, size: PageSize, thread_count: Size, id: Size) {
  require id < thread_count

  claim if cut(frame, size, thread_count) returns pages and chart.stitches(frame) returns listed {
    if totals(pages, thread_count) returns sums {
      sums[id] == listed.count(stitch => stitch.thread == id)
    }
  }

  if cut(frame, size, thread_count) returns pages and chart.stitches(frame) returns listed {
    owned_stitches_add_up(pages, listed, frame, thread_count, id)
  }
}

// Says which squares the page owns, counting from 1.
pub fn Page.place(self) -> Text {
  "columns {@area.left + 1}-{@area.right}, rows {@area.top + 1}-{@area.bottom}"
}

// Returns a line for each page, and then one for the totals.
pub fn list(pages: [Page], threads: [Thread]) -> Text {
  var lines = ""
  for index, page in pages {
    lines.add("page {index + 1}: {page.place()}:{tally(page.counts, threads)}\n")
  }

  "{lines}{pages.size.with_noun("page", "pages")}:{tally(totals(pages, threads.size), threads)}\n"
}

fn tally(counts: [Int], threads: [Thread]) -> Text {
  var entries = List<Text>()
  for id, thread in threads {
    if counts[id] > 0 { entries.push(" {thread.letter} {counts[id]}") }
  }

  entries.join(",")
}
