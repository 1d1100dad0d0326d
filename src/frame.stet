// The geometry of a frame: bands nested around the verse, and the stitch at each square.
//
// Squares are counted from the verse's top left one, so those above it or to its left are negative.
import ./strip { Cell, Cut, Strip, ThreadId }

// A distance in stitches, for each axis.
pub data Extent { across: Size, down: Size }

pub Extent is Shown {
  fn text(self) -> LogLine { "{@across} × {@down}" }
}

pub fn Extent.fits_in(self, room: Extent) -> Bool { @across <= room.across and @down <= room.down }

// Returns this size with `border` added on all four sides.
pub fn Extent.with_border(self, border: Extent) -> Extent {
  Extent { across: @across + 2 * border.across, down: @down + 2 * border.down }
}

// A block of the chart's squares, given by the grid lines around it. Unlike the frame's squares,
// these count from 0 at the chart's top left corner, as the numbers on its grid do.
pub data Area { left: Int, top: Int, right: Int, bottom: Int } where left <= right and top <= bottom

// `reach` is the distance from the frame's opening to this band's outer edge.
pub data Band { strip: Strip, cut: Cut, reach: Extent }

pub type Frame {
  pub readonly verse: Extent,
  // The space that the bands are centered on. It starts at the verse's top left square.
  pub readonly opening: Extent,
  pub readonly bands: List<Band>,  // innermost first
  pub readonly reach: Extent,      // that of the outermost band
}
  claim @verse.fits_in(@opening)
  claim every band in @bands { clears(band, 0, 0) and band.reach.fits_in(@reach) }
  claim every outer in 0..@bands.size {
    every inner in 0..outer {
      clears(@bands[outer], @bands[inner].reach.across, @bands[inner].reach.down)
    }
  }

// Whether the band's inner edge is at least this far from the opening.
spec fn clears(band: Band, across: Int, down: Int) -> Bool {
  band.reach.across - band.strip.rows.size >= across
    and band.reach.down - band.strip.rows.size >= down
}

// What a mirrored corner shows, `x` and `y` squares in from its two outer edges.
pub spec fn mitered(strip: Strip, cut: Cut, x: Int, y: Int) -> ThreadId? {
  if y <= x { strip.read_from(cut, y, x) } else { strip.read_from(cut, x, y) }
}

// The band's own stitch at a square. Each quarter of it is a corner, seen from that corner's edges.
pub spec fn Band.stitch(self, opening: Extent, x: Int, y: Int) -> ThreadId? {
  near_x = if 2 * x < opening.across { x } else { opening.across - 1 - x }
  near_y = if 2 * y < opening.down { y } else { opening.down - 1 - y }
  mitered(@strip, @cut, near_x + @reach.across, near_y + @reach.down)
}

// Whether the band takes the square at `x` and `y` from this row and column of its strip as drawn.
spec fn Band.takes(self, opening: Extent, x: Int, y: Int, row: Int, column: Int) -> Bool {
  from_side = @reach.across + if 2 * x < opening.across { x } else { opening.across - 1 - x }
  from_end = @reach.down + if 2 * y < opening.down { y } else { opening.down - 1 - y }
  along = max(from_side, from_end)
  read = if @cut.direction is :rightward { @cut.column + along } else { @cut.column - along }
  row == min(from_side, from_end) and column == read.floor_mod(@strip.rows[0].size)
}

// Whether any square, on any of the band's four sides, is taken from that row and column.
spec fn Band.shows(self, opening: Extent, row: Int, column: Int) -> Bool {
  any x: Int {
    any y: Int { @takes(opening, x, y, row, column) }
  }
}

pub spec fn Frame.has_stitch(self, x: Int, y: Int, thread: ThreadId) -> Bool {
  any band in @bands { band.stitch(@opening, x, y) == thread }
}

// Returns a frame with no bands yet.
pub fn Frame.new(verse: Extent, opening: Extent) -> Frame {
  require verse.fits_in(opening)

  Frame { verse, opening, bands: [], reach: Extent { across: 0, down: 0 } }
}

// Returns the reach of a band that's laid `gap` beyond `inner`.
pub fn reach_beyond(inner: Extent, gap: Extent, strip: Strip) -> Extent {
  Extent {
    across: inner.across + gap.across + strip.height(),
    down: inner.down + gap.down + strip.height(),
  }
}

// Adds a band around the others, with `gap` of bare cloth inside it.
pub fn Frame.add(edit self, strip: Strip, cut: Cut, gap: Extent) {
  @reach = reach_beyond(@reach, gap, strip)
  @bands.push(Band { strip, cut, reach: @reach })
}

pub fn Frame.size(self) -> Extent { @opening.with_border(@reach) }

pub fn Frame.area(self) -> Area {
  size = @size()
  Area { left: 0, top: 0, right: size.across, bottom: size.down }
}

pub fn Frame.verse_area(self) -> Area {
  (left, top) = (@reach.across, @reach.down)
  Area { left, top, right: left + @verse.across, bottom: top + @verse.down }
}

// Returns the bare cloth between the band at `index` and the band, or the opening, inside it.
pub fn Frame.gap(self, index: Size) -> Extent {
  band = @bands[index]
  inner = if index == 0 { Extent { across: 0, down: 0 } } else { @bands[index - 1].reach }
  Extent {
    across: band.reach.across - band.strip.height() - inner.across,
    down: band.reach.down - band.strip.height() - inner.down,
  }
}

// Returns how far `position` is inside the nearer end of a band's side. It's negative beyond it.
fn inset(position: Int, opening: Size, reach: Size) -> Int {
  reach + min(position, opening - 1 - position)
}

// Whether the square is part of the band, with or without a stitch.
fn Band.covers(self, opening: Extent, x: Int, y: Int) -> Bool {
  depth = min(inset(x, opening.across, @reach.across), inset(y, opening.down, @reach.down))
  0 <= depth < @strip.height()
}

// Measuring from the nearest corner mirrors each side at its middle, and taking the smaller
// distance as the row mirrors the strip on that corner's diagonal.
fn Band.thread_at(self, opening: Extent, x: Int, y: Int) -> ThreadId? {
  claim result == @stitch(opening, x, y)

  from_side = inset(x, opening.across, @reach.across)
  from_end = inset(y, opening.down, @reach.down)
  @strip.at(@cut.cell(min(from_side, from_end), max(from_side, from_end)))
}

pub fn Frame.thread_at(self, x: Int, y: Int) -> ThreadId? {
  // Nothing is stitched over the verse.
  claim if 0 <= x < @verse.across and 0 <= y < @verse.down { result is none }

  // Every stitch of every band shows, so none is hidden by another band, and nothing else does.
  claim every thread: ThreadId { (result == thread) == @has_stitch(x, y, thread) }

  for band in @bands {
    if band.covers(@opening, x, y) { return band.thread_at(@opening, x, y) }
  }

  none
}

// Whether the strip's square at `row` and `column` of the repeat that was drawn is on any side.
fn Band.reaches(self, opening: Extent, row: Size, column: Size) -> Bool {
  proved require clears(self, 0, 0), row < @strip.rows.size, column < @strip.rows[0].size
  claim result == @shows(opening, row, column)

  // A row starts at the corner's diagonal, and turns round at the middle of the side.
  along = row + (@cut.along(Cell { row, column }) - row).floor_mod(@strip.period())
  size = opening.with_border(@reach)
  prove if 2 * along < size.across {
    @takes(opening, along - @reach.across, row - @reach.down, row, column)
  }

  prove if 2 * along < size.down {
    @takes(opening, row - @reach.across, along - @reach.down, row, column)
  }

  2 * along < max(size.across, size.down)
}

// Returns how many of its strip's stitches are nowhere in the band at `index`.
pub fn Frame.left_out(self, index: Size) -> Size {
  claim result == range_list(0, @bands[index].strip.rows.size).sum(row => {
    range_list(0, @bands[index].strip.rows[0].size).count(column => {
      @bands[index].strip.rows[row][column] is not none
        and not @bands[index].shows(@opening, row, column)
    })
  })

  band = @bands[index]
  var count = 0
  for row, squares in band.strip.rows {
    for column, square in squares {
      if square is not none and not band.reaches(@opening, row, column) { count += 1 }
    }
  }

  count
}

// A stitch that isn't counted as left out is really stitched, in its own thread.
pub proof fn shown_stitch_is_stitched(frame: Frame, index: Size, row: Size, column: Size) {
  require index < frame.bands.size
  require row < frame.bands[index].strip.rows.size, column < frame.bands[index].strip.rows[0].size

  spec band = frame.bands[index]
  claim every x: Int {
    every y: Int {
      if band.takes(frame.opening, x, y, row, column) {
        band.stitch(frame.opening, x, y) == band.strip.rows[row][column]
      }
    }
  }
}

pub proof fn opposite_sides_mirror(frame: Frame, x: Int, y: Int, far_x: Int, far_y: Int) {
  require x + far_x == frame.opening.across - 1, y + far_y == frame.opening.down - 1

  claim frame.thread_at(x, y) == frame.thread_at(far_x, y)
  claim frame.thread_at(x, y) == frame.thread_at(x, far_y)
}

pub proof fn bands_never_overlap(frame: Frame, first: Size, second: Size, x: Int, y: Int) {
  require first < second < frame.bands.size

  claim not (frame.bands[first].covers(frame.opening, x, y)
    and frame.bands[second].covers(frame.opening, x, y))
}

// Every stitch is within the frame's size and off the verse, and has its twins on the far sides.
pub proof fn stitch_is_well_placed(frame: Frame, x: Int, y: Int, thread: ThreadId) {
  require frame.has_stitch(x, y, thread)

  claim -frame.reach.across <= x < frame.opening.across + frame.reach.across
  claim -frame.reach.down <= y < frame.opening.down + frame.reach.down
  claim not (0 <= x < frame.verse.across and 0 <= y < frame.verse.down)
  claim frame.has_stitch(frame.opening.across - 1 - x, y, thread)
  claim frame.has_stitch(x, frame.opening.down - 1 - y, thread)
}
