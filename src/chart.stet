// Lists the stitches of a frame, and counts them by thread.
import ./frame { Area, Frame }
import ./strip { ThreadId }

// `x` and `y` are counted as the frame counts them, from the verse's top left square.
pub data Stitch { x: Int, y: Int, thread: ThreadId }

spec fn Stitch.is_before(self, x: Int, y: Int) -> Bool { @y < y or (@y == y and @x < x) }

// Whether the stitches go row by row, with no square listed twice.
pub spec fn in_order(listed: [Stitch]) -> Bool {
  every later in 0..listed.size {
    every earlier in 0..later { listed[earlier].is_before(listed[later].x, listed[later].y) }
  }
}

pub spec fn Stitch.is_in(self, frame: Frame, area: Area) -> Bool {
  area.left <= @x + frame.reach.across < area.right
    and area.top <= @y + frame.reach.down < area.bottom
}

// Whether `listed` is just the frame's stitches in `area` that come before this square, in order.
spec fn lists_all_before(
  listed: [Stitch],
  frame: Frame,
  area: Area,
  end_x: Int,
  end_y: Int,
) -> Bool {
  in_order(listed)
    and (every stitch in listed {
      stitch.is_before(end_x, end_y)
        and stitch.is_in(frame, area)
        and frame.has_stitch(stitch.x, stitch.y, stitch.thread)
    })
    and every stitch: Stitch {
      if stitch.is_before(end_x, end_y)
          and stitch.is_in(frame, area)
          and frame.has_stitch(stitch.x, stitch.y, stitch.thread) {
        listed.has(stitch)
      }
    }
}

// Returns the stitches row by row.
pub fn stitches(frame: Frame) -> List<Stitch> {
  claim every stitch in result { frame.thread_at(stitch.x, stitch.y) == stitch.thread }

  // The list has every stitch of every band, just once, and nothing else.
  claim every stitch: Stitch {
    result.has(stitch) == frame.has_stitch(stitch.x, stitch.y, stitch.thread)
  }

  claim in_order(result)

  // So opposite sides of the chart mirror each other, around a bare verse.
  claim every stitch in result {
    result.has(Stitch { ..stitch, x: frame.opening.across - 1 - stitch.x })
      and result.has(Stitch { ..stitch, y: frame.opening.down - 1 - stitch.y })
  }

  claim every stitch in result {
    not (0 <= stitch.x < frame.verse.across and 0 <= stitch.y < frame.verse.down)
  }

  // No stitch is outside the frame's size, which is what's fitted to the cloth.
  claim every stitch in result {
    0 <= stitch.x + frame.reach.across < frame.opening.across + 2 * frame.reach.across
      and 0 <= stitch.y + frame.reach.down < frame.opening.down + 2 * frame.reach.down
  }

  stitches_in(frame, frame.area())
}

// Returns the stitches in one part of the chart, row by row.
pub fn stitches_in(frame: Frame, area: Area) -> List<Stitch> {
  claim every stitch in result { frame.thread_at(stitch.x, stitch.y) == stitch.thread }
  claim every stitch: Stitch {
    result.has(stitch)
      == (stitch.is_in(frame, area) and frame.has_stitch(stitch.x, stitch.y, stitch.thread))
  }

  claim in_order(result)

  var found = List<Stitch>()
  left = area.left - frame.reach.across
  right = area.right - frame.reach.across
  for y in area.top - frame.reach.down..area.bottom - frame.reach.down {
    // The rows above this one are listed in full.
    invariant lists_all_before(found, frame, area, left, y)

    // The verse is most of a large chart, so it isn't searched.
    skipped = if 0 <= y < frame.verse.down { frame.verse.across } else { 0 }
    add_run(edit found, frame, area, y, left, 0.clamp(left, right))
    add_run(edit found, frame, area, y, skipped.clamp(left, right), right)
  }

  found
}

fn add_run(edit found: List<Stitch>, frame: Frame, area: Area, y: Int, start: Int, end: Int) {
  proved require area.left <= start + frame.reach.across <= end + frame.reach.across <= area.right
  proved require area.top <= y + frame.reach.down < area.bottom
  proved require lists_all_before(found, frame, area, start, y)
  claim lists_all_before(found, frame, area, end, y)
  claim if every stitch in old found { frame.thread_at(stitch.x, stitch.y) == stitch.thread } {
    every stitch in found { frame.thread_at(stitch.x, stitch.y) == stitch.thread }
  }

  for x in start..end {
    if frame.thread_at(x, y) is some(thread) { found.push(Stitch { x, y, thread }) }
  }
}

// Returns the number of stitches in each thread.
pub fn totals(charted: [Stitch], thread_count: Size) -> List<Int> {
  claim result.size == thread_count
  claim every thread in 0..thread_count {
    result[thread] == charted.count(stitch => stitch.thread == thread)
  }

  claim result.sum() == charted.size

  var counts = List.filled(thread_count, 0)
  for stitch in charted { counts[stitch.thread] += 1 }
  counts
}

// A part's own list has the same counts as that part of the whole list.
pub proof fn part_is_filtered(frame: Frame, area: Area, whole: [Stitch], part: [Stitch]) {
  require in_order(whole), in_order(part)
  require every stitch: Stitch {
    part.has(stitch) == (whole.has(stitch) and stitch.is_in(frame, area))
  }

  claim every id: Int {
    part.count(stitch => stitch.thread == id)
      == whole.count(stitch => stitch.is_in(frame, area) and stitch.thread == id)
  }

  same_members_sorted(
    part,
    whole.filter(stitch => stitch.is_in(frame, area)),
    (first, second) => first.is_before(second.x, second.y),
  )
}
