// What it means for a corner to have an isolated stitch. Only claims use this, and it shares no
// helper with mirror.stet, which does the counting.
import ./frame { Frame, mitered }
import ./strip { Cut, Strip }

const steps = [(-1, -1), (0, -1), (1, -1), (-1, 0), (1, 0), (-1, 1), (0, 1), (1, 1)]

// Whether the eight squares around this square of a corner are all empty.
pub spec fn is_bare_around(strip: Strip, cut: Cut, x: Int, y: Int) -> Bool {
  steps.all(((across, down)) => mitered(strip, cut, x + across, y + down) is none)
}

pub spec fn is_isolated(strip: Strip, cut: Cut, x: Int, y: Int) -> Bool {
  mitered(strip, cut, x, y) is not none and is_bare_around(strip, cut, x, y)
}

pub spec fn has_isolated(strip: Strip, cut: Cut) -> Bool {
  any x in 0..strip.rows.size {
    any y in 0..strip.rows.size { is_isolated(strip, cut, x, y) }
  }
}

proof fn squares_repeat(strip: Strip, cut: Cut, first: Cut, x: Int, y: Int) {
  require first.direction == cut.direction, first.column == cut.column.floor_mod(strip.rows[0].size)

  claim mitered(strip, cut, x, y) == mitered(strip, first, x, y)
}

// A cut that's whole repeats along makes the same corner, so one repeat's cuts are all there are.
pub proof fn cuts_repeat(strip: Strip, cut: Cut, first: Cut) {
  require first.direction == cut.direction, first.column == cut.column.floor_mod(strip.rows[0].size)

  claim has_isolated(strip, cut) == has_isolated(strip, first)

  prove every x in -1..=strip.rows.size {
    every y in -1..=strip.rows.size { mitered(strip, cut, x, y) == mitered(strip, first, x, y) }
  } by {
    squares_repeat(strip, cut, first, x, y)
  }

  prove every x in 0..strip.rows.size {
    every y in 0..strip.rows.size {
      is_isolated(strip, cut, x, y) == is_isolated(strip, first, x, y)
    }
  }
}

// A corner can be judged by itself. Each of a band's four shows just what `mitered` says, and so do
// the squares that touch it, since the mirrors at the middles of the sides never come that near.
pub proof fn corners_are_stitched_as_judged(frame: Frame, index: Size, x: Int, y: Int) {
  require index < frame.bands.size, frame.verse.across > 0, frame.verse.down > 0
  require -1 <= x <= frame.bands[index].strip.rows.size,
    -1 <= y <= frame.bands[index].strip.rows.size

  spec band = frame.bands[index]
  spec left = x - band.reach.across
  spec top = y - band.reach.down
  claim every across in [left, frame.opening.across - 1 - left] {
    every down in [top, frame.opening.down - 1 - top] {
      band.stitch(frame.opening, across, down) == mitered(band.strip, band.cut, x, y)
    }
  }
}
