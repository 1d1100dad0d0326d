// A border strip: a small grid of stitches that repeats without end to the left and right.

// A thread's position in the plan's list of threads.
pub type ThreadId = Size

// A square of a strip. Row 0 is the edge that faces away from the verse, and the columns go on
// through every repeat, in both directions.
pub data Cell { row: Int, column: Int }

pub fn Cell.moved(self, rows: Int, columns: Int) -> Cell {
  Cell { row: @row + rows, column: @column + columns }
}

// The eight squares that touch this one, clockwise from the one above. A cross reaches all four
// corners of its square, so diagonal neighbors touch too.
pub fn Cell.neighbors(self) -> [Cell; 8] {
  [
    @moved(-1, 0),
    @moved(-1, 1),
    @moved(0, 1),
    @moved(1, 1),
    @moved(1, 0),
    @moved(1, -1),
    @moved(0, -1),
    @moved(-1, -1),
  ]
}

// One repeat, row by row. A square with no stitch is none.
pub data Strip { rows: List<List<ThreadId?>> }
  where rows.size > 0 and rows[0].size > 0 and every row in rows { row.size == rows[0].size }

pub fn Strip.height(self) -> Size { @rows.size }

// The number of columns in one repeat.
pub fn Strip.period(self) -> Size { @rows[0].size }

// The number of stitches in one repeat.
pub fn Strip.stitch_count(self) -> Int { @rows.sum(row => row.count(square => square is not none)) }

// What the endless strip has at a square. Claims use this in place of `at`.
pub spec fn Strip.square(self, row: Int, column: Int) -> ThreadId? {
  if 0 <= row < @rows.size { @rows[row][column.floor_mod(@rows[0].size)] } else { none }
}

// Returns none for an empty square, and for the cloth above and below the strip.
pub fn Strip.at(self, cell: Cell) -> ThreadId? {
  claim result == @square(cell.row, cell.column)

  if not 0 <= cell.row < @height() { return none }
  @rows[cell.row][cell.column.floor_mod(@period())]
}

// The way that a strip is read, going away from a corner.
pub table Direction | step: Int {
  rightward         | 1
  leftward          | -1
}

// A place to stand a diagonal mirror on a strip. The mirror starts at `column` of the top row,
// which becomes the corner's outermost square, and leans toward the part that's kept.
pub data Cut { column: Int, direction: Direction }

// Returns the square that's `along` stitches from the corner, and `row` in from the outer edge.
pub fn Cut.cell(self, row: Int, along: Int) -> Cell {
  Cell { row, column: @column + @direction.step * along }
}

// Returns how many stitches `cell` is from the corner, or a negative number if it's behind it.
pub fn Cut.along(self, cell: Cell) -> Int { (cell.column - @column) * @direction.step }

// What the strip has `along` stitches from a cut, with no mirror in the way.
pub spec fn Strip.read_from(self, cut: Cut, row: Int, along: Int) -> ThreadId? {
  @square(row, if cut.direction is :rightward { cut.column + along } else { cut.column - along })
}
