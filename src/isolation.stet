// What it means for a corner to have an isolated stitch, or a stray. Only claims use this, and it
// shares no helper with mirror.stet, which does the counting.
import ./frame { Frame, mitered }
import ./strip { Cut, Strip, ThreadId }

const steps = [(-1, -1), (0, -1), (1, -1), (-1, 0), (1, 0), (-1, 1), (0, 1), (1, 1)]

// Whether the eight squares around this square of a corner are all empty.
pub spec fn is_bare_around(strip: Strip, cut: Cut, x: Int, y: Int) -> Bool {
  steps.all(((across, down)) => mitered(strip, cut, x + across, y + down) is none)
}

pub spec fn is_isolated(strip: Strip, cut: Cut, x: Int, y: Int) -> Bool {
  mitered(strip, cut, x, y) is not none and is_bare_around(strip, cut, x, y)
}

pub spec fn has_isolated(strip: Strip, cut: Cut) -> Bool {
  any x in 0..strip.rows.size {
    any y in 0..strip.rows.size { is_isolated(strip, cut, x, y) }
  }
}

// Whether `thread` is on one of the eight squares around this square of a corner.
pub spec fn touches(strip: Strip, cut: Cut, x: Int, y: Int, thread: ThreadId) -> Bool {
  steps.any(((across, down)) => mitered(strip, cut, x + across, y + down) == thread)
}

// The same, for the place in the plain strip that this square of a corner shows.
pub spec fn touched(strip: Strip, cut: Cut, x: Int, y: Int, thread: ThreadId) -> Bool {
  steps.any(
    ((across, down)) => strip.read_from(cut, min(x, y) + down, max(x, y) + across) == thread
  )
}

// Whether the mirror has cut this stitch off from all the others of its thread.
pub spec fn is_stray(strip: Strip, cut: Cut, x: Int, y: Int) -> Bool {
  thread = mitered(strip, cut, x, y) else return false
  touched(strip, cut, x, y, thread) and not touches(strip, cut, x, y, thread)
}

pub spec fn has_strays(strip: Strip, cut: Cut) -> Bool {
  any x in 0..strip.rows.size {
    any y in 0..strip.rows.size { is_stray(strip, cut, x, y) }
  }
}

// Whether `first` is where `cut` falls in the strip's first repeat.
spec fn is_in_first_repeat(strip: Strip, cut: Cut, first: Cut) -> Bool {
  first.direction == cut.direction and first.column == cut.column.floor_mod(strip.rows[0].size)
}

proof fn squares_repeat(strip: Strip, cut: Cut, first: Cut, row: Int, along: Int) {
  require is_in_first_repeat(strip, cut, first)

  claim strip.read_from(cut, row, along) == strip.read_from(first, row, along)
}

proof fn flaws_repeat(strip: Strip, cut: Cut, first: Cut, x: Int, y: Int) {
  require is_in_first_repeat(strip, cut, first)

  claim is_isolated(strip, cut, x, y) == is_isolated(strip, first, x, y)
  claim is_stray(strip, cut, x, y) == is_stray(strip, first, x, y)

  prove every row in min(x, y) - 1..=min(x, y) + 1 {
    every along in max(x, y) - 1..=max(x, y) + 1 {
      strip.read_from(cut, row, along) == strip.read_from(first, row, along)
    }
  } by {
    squares_repeat(strip, cut, first, row, along)
  }
}

// A cut that's whole repeats along makes the same corner, so one repeat's cuts are all there are.
pub proof fn cuts_repeat(strip: Strip, cut: Cut, first: Cut) {
  require is_in_first_repeat(strip, cut, first)

  claim has_isolated(strip, cut) == has_isolated(strip, first)
  claim has_strays(strip, cut) == has_strays(strip, first)

  prove every x in 0..strip.rows.size {
    every y in 0..strip.rows.size {
      is_isolated(strip, cut, x, y) == is_isolated(strip, first, x, y)
        and is_stray(strip, cut, x, y) == is_stray(strip, first, x, y)
    }
  } by {
    flaws_repeat(strip, cut, first, x, y)
  }
}

// A corner can be judged by itself. Each of a band's four shows just what `mitered` says, and so do
// the squares that touch it, since the mirrors at the middles of the sides never come that near.
pub proof fn corners_are_stitched_as_judged(frame: Frame, index: Size, x: Int, y: Int) {
  require index < frame.bands.size, frame.verse.across > 0, frame.verse.down > 0
  require -1 <= x <= frame.bands[index].strip.rows.size,
    -1 <= y <= frame.bands[index].strip.rows.size

  spec band = frame.bands[index]
  spec left = x - band.reach.across
  spec top = y - band.reach.down
  claim every across in [left, frame.opening.across - 1 - left] {
    every down in [top, frame.opening.down - 1 - top] {
      band.stitch(frame.opening, across, down) == mitered(band.strip, band.cut, x, y)
    }
  }
}
