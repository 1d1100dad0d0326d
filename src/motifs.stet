// Finds the motifs of a strip: the groups of touching stitches of one thread, such as a heart.
//
// A group that runs into its own next repeat, such as a vine or a ruled line, isn't a motif. It has
// no ends, so a mirror has to cross it somewhere.
part proofs/motifs

import ./strip { Cell, Strip, ThreadId }

// One copy of a motif. The others are whole repeats to its left and right.
pub data Motif { thread: ThreadId, cells: Set<Cell>, first_column: Int, last_column: Int }

pub fn find(strip: Strip) -> List<Motif> {
  var motifs = List<Motif>(), seen = Set<Cell>()
  for row in 0..strip.height() {
    for column in 0..strip.period() {
      start = Cell { row, column }
      thread = strip.at(start) else continue
      if seen.has(start) { continue }
      if trace_group(strip, start, thread, edit seen) is some(motif) { motifs.push(motif) }
    }
  }

  motifs
}

// Follows the thread from `start`, and adds its stitches to `seen`, as squares of the first repeat.
// Returns none if the group has no ends.
fn trace_group(strip: Strip, start: Cell, thread: ThreadId, edit seen: Set<Cell>) -> Motif? {
  var motif = Motif { thread, cells: Set(), first_column: start.column, last_column: start.column }
  var pending: List<Cell> = [start], is_endless = false
  while pending.pop() is some(cell) {
    decreases (unseen(strip, seen), pending.size)

    if strip.at(cell) != thread or motif.cells.has(cell) { continue }

    in_first_repeat = Cell { ..cell, column: cell.column.floor_mod(strip.period()) }
    if seen.has(in_first_repeat) {
      is_endless = true
      continue
    }

    spec earlier = seen
    seen.add(in_first_repeat)
    proof one_fewer_unseen(strip, earlier, seen, in_first_repeat)
    motif.cells.add(cell)
    motif.first_column = min(motif.first_column, cell.column)
    motif.last_column = max(motif.last_column, cell.column)
    pending.extend(cell.neighbors())
  }

  if is_endless { none } else { motif }
}
