// What's true partway through cutting a chart, and why pages that share no square add up.
part of paging

// Whether a stitch comes before the page at `left`, in the row of pages from `top` to `bottom`.
spec fn is_passed(stitch: Stitch, frame: Frame, left: Int, top: Int, bottom: Int) -> Bool {
  row = stitch.y + frame.reach.down
  row < top or (row < bottom and stitch.x + frame.reach.across < left)
}

// Whether the pages all come before that page, and own every stitch that does.
spec fn owns_all_before(pages: [Page], frame: Frame, left: Int, top: Int, bottom: Int) -> Bool {
  in_reading_order(pages)
    and (every page in pages { is_cut_before(page.area, left, top, bottom) })
    and every stitch: Stitch {
      if frame.has_stitch(stitch.x, stitch.y, stitch.thread)
          and is_passed(stitch, frame, left, top, bottom) {
        is_owned(stitch, pages, frame)
      }
    }
}

proof fn owned_stitches_add_up(
  pages: [Page],
  listed: [Stitch],
  frame: Frame,
  thread_count: Size,
  id: Size,
) {
  require id < thread_count, in_reading_order(pages)
  require every page in pages { counts_own(page, listed, frame, thread_count) }

  claim pages.sum(page => page.counts[id])
    == listed.count(stitch => is_owned(stitch, pages, frame) and stitch.thread == id)

  if pages.last() is some(last) {
    earlier = pages[..pages.size - 1]
    owned_stitches_add_up(earlier, listed, frame, thread_count, id)
  }
}
