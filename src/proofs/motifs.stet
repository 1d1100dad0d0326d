// Why tracing a group ends, even on a line that runs on forever: each stitch that it takes uses up
// a square of the first repeat.
part of motifs

// How many squares of the first repeat aren't in `seen`.
spec fn unseen(strip: Strip, seen: Set<Cell>) -> Int {
  claim result >= 0

  range_list(0, strip.rows.size).sum(row => unseen_in_row(strip, seen, row))
}

spec fn unseen_in_row(strip: Strip, seen: Set<Cell>, row: Int) -> Int {
  claim result >= 0

  range_list(0, strip.rows[0].size).count(column => not is_seen(seen, row, column))
}

spec fn is_seen(seen: Set<Cell>, row: Int, column: Int) -> Bool {
  any cell in seen { cell.row == row and cell.column == column }
}

proof fn one_fewer_unseen(strip: Strip, earlier: Set<Cell>, later: Set<Cell>, added: Cell) {
  require 0 <= added.row < strip.rows.size, 0 <= added.column < strip.rows[0].size
  require not earlier.has(added),
    every cell: Cell { later.has(cell) == (earlier.has(cell) or cell == added) }

  claim unseen(strip, later) < unseen(strip, earlier)

  prove every row in 0..strip.rows.size {
    every column in 0..strip.rows[0].size {
      is_seen(later, row, column)
        == (is_seen(earlier, row, column) or (row == added.row and column == added.column))
    }
  }

  count_differs_at(
    range_list(0, strip.rows[0].size),
    added.column,
    column => not is_seen(earlier, added.row, column),
    column => not is_seen(later, added.row, column),
  )
  sum_differs_at(
    range_list(0, strip.rows.size),
    added.row,
    row => unseen_in_row(strip, earlier, row),
    row => unseen_in_row(strip, later, row),
  )
}
