// What a strip looks like in a mirror, and what the mirror spoils.
import ./frame { mitered }
import ./isolation {
  has_isolated, has_strays, is_bare_around, is_isolated, is_stray, touched, touches,
}
import ./motifs { Motif }
import ./strip { Cell, Cut, Strip, ThreadId }
import ./texture { Patch, Texture }

pub type Mirror =
  | corner(Cut)               // on the diagonal of a corner
  | middle(Cut, length: Int)  // halfway along a side that's `length` stitches from end to end

// Returns the square of the strip that's seen at `cell`. On the side that's kept, that's itself.
fn Mirror.source(self, cell: Cell) -> Cell {
  match self {
    :corner(cut) => {
      along = cut.along(cell)
      cut.cell(min(cell.row, along), max(cell.row, along))
    }
    :middle(cut, length) => {
      along = cut.along(cell)
      cut.cell(cell.row, min(along, length - 1 - along))
    }
  }
}

// How far `cell` is from the corner, in a claim's exact arithmetic.
spec fn distance(cut: Cut, cell: Cell) -> Int {
  if cut.direction is :rightward { cell.column - cut.column } else { cut.column - cell.column }
}

fn Mirror.shows(self, strip: Strip, cell: Cell) -> ThreadId? {
  claim if self is :corner(cut) { result == mitered(strip, cut, distance(cut, cell), cell.row) }

  strip.at(@source(cell))
}

spec fn has_square(cells: [Cell], cut: Cut, x: Int, y: Int) -> Bool {
  any cell in cells { distance(cut, cell) == x and cell.row == y }
}

spec fn has_columns(cells: [Cell], strip: Strip, cut: Cut, start: Int, end: Int) -> Bool {
  every x in start..end {
    every y in 0..strip.rows.size { has_square(cells, cut, x, y) }
  }
}

// Returns what's seen on the eight squares that touch `cell`, clockwise.
fn Mirror.around(self, strip: Strip, cell: Cell) -> List<ThreadId?> {
  claim if self is :corner(cut) {
    result.all(next => next is none) == is_bare_around(strip, cut, distance(cut, cell), cell.row)
  }

  claim if self is :corner(cut) {
    every thread: ThreadId {
      result.has(thread) == touches(strip, cut, distance(cut, cell), cell.row, thread)
    }
  }

  cell.neighbors().map(next => @shows(strip, next))
}

// Whether the stitch that's seen at `cell` touches more of `thread` in the strip itself.
fn Mirror.had_company(self, strip: Strip, cell: Cell, thread: ThreadId) -> Bool {
  claim if self is :corner(cut) {
    result == touched(strip, cut, distance(cut, cell), cell.row, thread)
  }

  @source(cell).neighbors().any(next => strip.at(next) == thread)
}

// Returns the squares to judge: a corner's whole block, or the columns at the middle of a side.
fn Mirror.zone(self, strip: Strip) -> List<Cell> {
  claim if self is :corner(corner) {
    every cell in result {
      0 <= cell.row < strip.rows.size and 0 <= distance(corner, cell) < strip.rows.size
    }
  }

  claim if self is :corner(corner) { has_columns(result, strip, corner, 0, strip.rows.size) }

  (cut, first, last) = match self {
    :corner(cut) => (cut, 0, strip.height() - 1)
    :middle(cut, length) => (cut, (length - 1).floor_div(2), length.floor_div(2))
  }

  var cells = List<Cell>()
  for along in first..=last {
    for row in 0..strip.height() { cells.push(cut.cell(row, along)) }
  }

  cells
}

pub data Flaws {
  isolated: Size = 0,      // stitches that touch no other stitch
  strays: Size = 0,        // stitches that were cut off from the rest of their thread
  broken: Size = 0,        // motifs that were cut, or joined to their own reflections
  scraps: Size = 0,        // broken motifs that lost more than half of their stitches
  kinks: Size = 0,         // stitches whose surroundings are like nothing in the strip
  bareness: Size = 0,      // how much emptier a corner is than the strip, in percent
  has_seam: Bool = false,  // whether the rhythm of a side changes at its middle
}

// A strip, and what has to be known about it to judge any of its mirrors.
pub type Judge { pub readonly strip: Strip, motifs: List<Motif>, texture: Texture }

pub fn Judge.new(strip: Strip) -> Judge {
  Judge { strip, motifs: motifs.find(strip), texture: Texture(strip) }
}

pub fn Judge.flaws(self, mirror: Mirror) -> Flaws {
  claim if mirror is :corner(cut) { (result.isolated > 0) == has_isolated(@strip, cut) }
  claim if mirror is :corner(cut) { (result.strays > 0) == has_strays(@strip, cut) }

  var flaws = Flaws {}
  zone = mirror.zone(@strip)
  @check_stitches(mirror, zone, edit flaws)
  @check_motifs(mirror, zone, edit flaws)
  match mirror {
    :corner(_) => flaws.bareness = @bareness(mirror, zone)
    :middle(cut, length) => flaws.has_seam = @has_seam(cut, length)
  }

  flaws
}

spec fn isolated_among(cells: [Cell], strip: Strip, cut: Cut) -> Int {
  cells.count(cell => is_isolated(strip, cut, distance(cut, cell), cell.row))
}

spec fn strays_among(cells: [Cell], strip: Strip, cut: Cut) -> Int {
  cells.count(cell => is_stray(strip, cut, distance(cut, cell), cell.row))
}

fn Judge.check_stitches(self, mirror: Mirror, zone: [Cell], edit flaws: Flaws) {
  claim if mirror is :corner(cut) {
    flaws.isolated == old flaws.isolated + isolated_among(zone, @strip, cut)
      and flaws.strays == old flaws.strays + strays_among(zone, @strip, cut)
  }

  for done, cell in zone {
    invariant if mirror is :corner(cut) {
      flaws.isolated == old flaws.isolated + isolated_among(zone[..done], @strip, cut)
        and flaws.strays == old flaws.strays + strays_among(zone[..done], @strip, cut)
    }

    thread = mirror.shows(@strip, cell) else continue
    around = mirror.around(@strip, cell)
    if around.all(next => next is none) { flaws.isolated += 1 }

    if mirror.had_company(@strip, cell, thread) and not around.has(thread) { flaws.strays += 1 }
    if not @texture.has(Patch { thread, around }) { flaws.kinks += 1 }
  }
}

fn Judge.check_motifs(self, mirror: Mirror, zone: [Cell], edit flaws: Flaws) {
  // The zone runs along the strip, so its first and last squares are at its ends.
  left = min(zone[0].column, zone[zone.size - 1].column) - 1
  right = max(zone[0].column, zone[zone.size - 1].column) + 1
  period = @strip.period()
  for motif in @motifs {
    first_repeat = (left - motif.last_column).ceil_div(period)
    last_repeat = (right - motif.first_column).floor_div(period)
    for repeat in first_repeat..=last_repeat {
      shift = repeat * period
      kept = motif.cells.count(cell => mirror.source(cell.moved(0, shift)) == cell.moved(0, shift))
      if kept == 0 or @is_whole(mirror, motif, shift) { continue }
      flaws.broken += 1
      if 2 * kept < motif.cells.size { flaws.scraps += 1 }
    }
  }
}

// Whether the copy of `motif` that's `shift` columns along keeps its exact shape. A mirror on its
// line of symmetry gives back just what it takes away.
fn Judge.is_whole(self, mirror: Mirror, motif: Motif, shift: Int) -> Bool {
  motif.cells.all(cell => {
    mirror.shows(@strip, cell.moved(0, shift)) == motif.thread and cell.neighbors().all(next => {
      motif.cells.has(next) or mirror.shows(@strip, next.moved(0, shift)) != motif.thread
    })
  })
}

// An empty corner breaks nothing, but it leaves a hole in the frame.
fn Judge.bareness(self, mirror: Mirror, zone: [Cell]) -> Size {
  // The two counts are scaled to the same area.
  in_corner = zone.count(cell => mirror.shows(@strip, cell) is not none) * @strip.period()
  in_strip = @strip.stitch_count() * @strip.height()
  if in_corner < in_strip { 100 * (in_strip - in_corner) / in_strip } else { 0 }
}

// A side has no seam if its second half is just what the strip would have gone on to be.
fn Judge.has_seam(self, cut: Cut, length: Int) -> Bool {
  for row in 0..@strip.height() {
    for along in 0..@strip.period() {
      if @strip.at(cut.cell(row, along)) != @strip.at(cut.cell(row, length - 1 - along)) {
        return true
      }
    }
  }

  false
}
