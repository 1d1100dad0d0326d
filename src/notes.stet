// Says in words what was chosen for each band, and what flaws are left.
import ./frame { Band, Extent, Frame }
import ./mirror { Flaws, Judge }

// Returns a few lines about the band at `index`.
pub fn about_band(frame: Frame, index: Size) -> List<Text> {
  band = frame.bands[index]
  size = frame.opening.with_border(band.reach)
  judge = Judge(band.strip)
  gap = frame.gap(index)
  spare = if index == 0 { spare_lines(frame) } else { "" }
  corner = faults(judge.flaws(:corner(band.cut)))
  across = side(judge, band, size.across)
  down = side(judge, band, size.down)
  var lines: List<Text> = [
    "Gap inside it: {gap.across} at the sides, {gap.down} at the top and bottom{spare}",
    "Corners: mirrored at column {band.cut.column + 1}, reading {band.cut.direction}; {corner}",
    "Top and bottom: {across}",
    "Sides: {down}",
  ]
  if left_out(frame, index) is some(words) { lines.push(words) }
  lines
}

// Returns none if every stitch of its strip is somewhere in the band at `index`.
pub fn left_out(frame: Frame, index: Size) -> Text? {
  count = frame.left_out(index)
  if count == 0 { return none }
  "Strip's stitches left out: {count} of {frame.bands[index].strip.stitch_count()}"
}

// A stitcher who counts out from the verse has to know if it's half a stitch off center.
fn spare_lines(frame: Frame) -> Text {
  columns = frame.opening.across - frame.verse.across
  rows = frame.opening.down - frame.verse.down
  right = if columns > 0 { "; {columns} more to the right of the verse" } else { "" }
  below = if rows > 0 { "; {rows} more below the verse" } else { "" }
  right + below
}

fn side(judge: Judge, band: Band, length: Size) -> Text {
  period = band.strip.period()
  repeats = (length / period).with_noun("repeat", "repeats")
  rest = if length % period == 0 { "" } else { " + {length % period}" }
  flaws = judge.flaws(:middle(band.cut, length))
  middle = if flaws.has_seam { "turns round at the middle; {faults(flaws)}" } else { "no seam" }
  "{length} long, or {repeats}{rest}; {middle}"
}

fn faults(flaws: Flaws) -> Text {
  var found = List<Text>()
  if flaws.isolated > 0 { found.push(stitches(flaws.isolated, "isolated")) }
  if flaws.strays > 0 { found.push(stitches(flaws.strays, "stray")) }
  if flaws.broken > 0 {
    found.push(flaws.broken.with_noun("broken motif", "broken motifs"))
  }

  if found.is_empty() { "clean" } else { found.join(", ") }
}

fn stitches(count: Size, kind: Str) -> Text { count.with_noun("{kind} stitch", "{kind} stitches") }
