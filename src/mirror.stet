// What a strip looks like in a mirror, and what the mirror spoils.
import ./motifs { Motif }
import ./strip { Cell, Cut, Strip, ThreadId }
import ./texture { Patch, Texture }

pub type Mirror =
  | corner(Cut)               // on the diagonal of a corner
  | middle(Cut, length: Int)  // halfway along a side that's `length` stitches from end to end

// Returns the square of the strip that's seen at `cell`. On the side that's kept, that's itself.
fn Mirror.source(self, cell: Cell) -> Cell {
  match self {
    :corner(cut) => {
      along = cut.along(cell)
      cut.cell(min(cell.row, along), max(cell.row, along))
    }
    :middle(cut, length) => {
      along = cut.along(cell)
      cut.cell(cell.row, min(along, length - 1 - along))
    }
  }
}

fn Mirror.shows(self, strip: Strip, cell: Cell) -> ThreadId? { strip.at(@source(cell)) }

// Returns the squares to judge: a corner's whole block, or the columns at the middle of a side.
fn Mirror.zone(self, strip: Strip) -> List<Cell> {
  (cut, first, last) = match self {
    :corner(cut) => (cut, 0, strip.height() - 1)
    :middle(cut, length) => (cut, (length - 1).floor_div(2), length.floor_div(2))
  }

  var cells = List<Cell>()
  for along in first..=last {
    for row in 0..strip.height() { cells.push(cut.cell(row, along)) }
  }

  cells
}

pub data Flaws {
  isolated: Size = 0,      // stitches that touch no other stitch
  strays: Size = 0,        // stitches that were cut off from the rest of their thread
  broken: Size = 0,        // motifs that were cut, or joined to their own reflections
  scraps: Size = 0,        // broken motifs that lost more than half of their stitches
  kinks: Size = 0,         // stitches whose surroundings are like nothing in the strip
  bareness: Size = 0,      // how much emptier a corner is than the strip, in percent
  has_seam: Bool = false,  // whether the rhythm of a side changes at its middle
}

// A strip, and what has to be known about it to judge any of its mirrors.
pub type Judge { strip: Strip, motifs: List<Motif>, texture: Texture }

pub fn Judge.new(strip: Strip) -> Judge {
  Judge { strip, motifs: motifs.find(strip), texture: Texture(strip) }
}

pub fn Judge.flaws(self, mirror: Mirror) -> Flaws {
  var flaws = Flaws {}
  zone = mirror.zone(@strip)
  @check_stitches(mirror, zone, edit flaws)
  @check_motifs(mirror, zone, edit flaws)
  match mirror {
    :corner(_) => flaws.bareness = @bareness(mirror, zone)
    :middle(cut, length) => flaws.has_seam = @has_seam(cut, length)
  }

  flaws
}

fn Judge.check_stitches(self, mirror: Mirror, zone: [Cell], edit flaws: Flaws) {
  for cell in zone {
    thread = mirror.shows(@strip, cell) else continue
    around = cell.neighbors().map(next => mirror.shows(@strip, next))
    if around.all(next => next is none) { flaws.isolated += 1 }

    had_company = mirror.source(cell).neighbors().any(next => @strip.at(next) == thread)
    if had_company and not around.has(thread) { flaws.strays += 1 }
    if not @texture.has(Patch { thread, around }) { flaws.kinks += 1 }
  }
}

fn Judge.check_motifs(self, mirror: Mirror, zone: [Cell], edit flaws: Flaws) {
  // The zone runs along the strip, so its first and last squares are at its ends.
  left = min(zone[0].column, zone[zone.size - 1].column) - 1
  right = max(zone[0].column, zone[zone.size - 1].column) + 1
  period = @strip.period()
  for motif in @motifs {
    first_repeat = (left - motif.last_column).ceil_div(period)
    last_repeat = (right - motif.first_column).floor_div(period)
    for repeat in first_repeat..=last_repeat {
      shift = repeat * period
      kept = motif.cells.count(cell => mirror.source(cell.moved(0, shift)) == cell.moved(0, shift))
      if kept == 0 or @is_whole(mirror, motif, shift) { continue }
      flaws.broken += 1
      if 2 * kept < motif.cells.size { flaws.scraps += 1 }
    }
  }
}

// Whether the copy of `motif` that's `shift` columns along keeps its exact shape. A mirror on its
// line of symmetry gives back just what it takes away.
fn Judge.is_whole(self, mirror: Mirror, motif: Motif, shift: Int) -> Bool {
  motif.cells.all(cell => {
    mirror.shows(@strip, cell.moved(0, shift)) == motif.thread and cell.neighbors().all(next => {
      motif.cells.has(next) or mirror.shows(@strip, next.moved(0, shift)) != motif.thread
    })
  })
}

// An empty corner breaks nothing, but it leaves a hole in the frame.
fn Judge.bareness(self, mirror: Mirror, zone: [Cell]) -> Size {
  // The two counts are scaled to the same area.
  in_corner = zone.count(cell => mirror.shows(@strip, cell) is not none) * @strip.period()
  in_strip = @strip.rows.sum(row => row.count(square => square is not none)) * @strip.height()
  if in_corner < in_strip { 100 * (in_strip - in_corner) / in_strip } else { 0 }
}

// A side has no seam if its second half is just what the strip would have gone on to be.
fn Judge.has_seam(self, cut: Cut, length: Int) -> Bool {
  for row in 0..@strip.height() {
    for along in 0..@strip.period() {
      if @strip.at(cut.cell(row, along)) != @strip.at(cut.cell(row, length - 1 - along)) {
        return true
      }
    }
  }

  false
}
