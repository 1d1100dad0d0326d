// Lists the stitches of a frame, and counts them by thread.
import ./frame { Frame }
import ./strip { ThreadId }

// `x` and `y` are counted as the frame counts them, from the verse's top left square.
pub data Stitch { x: Int, y: Int, thread: ThreadId }

// Returns the stitches row by row.
pub fn stitches(frame: Frame) -> List<Stitch> {
  claim every stitch in result { frame.thread_at(stitch.x, stitch.y) == stitch.thread }

  var found = List<Stitch>()
  left = -frame.reach.across
  right = frame.opening.across + frame.reach.across
  for y in -frame.reach.down..frame.opening.down + frame.reach.down {
    // The verse is most of a large chart, so it isn't searched.
    skipped = if 0 <= y < frame.verse.down { frame.verse.across } else { 0 }
    add_run(edit found, frame, y, left, 0)
    add_run(edit found, frame, y, skipped, right)
  }

  found
}

fn add_run(edit found: List<Stitch>, frame: Frame, y: Int, start: Int, end: Int) {
  for x in start..end {
    if frame.thread_at(x, y) is some(thread) { found.push(Stitch { x, y, thread }) }
  }
}

// Returns the number of stitches in each thread.
pub fn totals(charted: [Stitch], thread_count: Size) -> List<Int> {
  claim result.size == thread_count
  claim every thread in 0..thread_count {
    result[thread] == charted.count(stitch => stitch.thread == thread)
  }

  claim result.sum() == charted.size

  var counts = List.filled(thread_count, 0)
  for stitch in charted { counts[stitch.thread] += 1 }
  counts
}
