import ./sketch { SmallStrip, strip_of }

// Returns each motif's thread and number of stitches.
fn summary(picture: Str) -> List<(Int, Int)> {
  find(strip_of(picture)).map(motif => (Int(motif.thread), Int(motif.cells.size)))
}

test "stitches of one thread that touch, even diagonally, are one motif" {
  expect summary(".a.. a.a. .a..") == [(0, 4)]
  expect summary(".a.. aba. .a..") == [(0, 4), (1, 1)]
  expect summary("a.a.") == [(0, 1), (0, 1)]
}

test "a line or a vine isn't a motif, but a berry on it is" {
  expect summary("a") == []
  expect summary("a. .a") == []
  expect summary(".a.. a.a. .b.a") == [(1, 1)]
}

test "a motif may cross the end of the repeat, or be longer than one" {
  expect summary("a.aa") == [(0, 3)]
  [slope] = find(strip_of("aa... ..aa. a...a .aa..")) else panic("it has one motif")
  expect slope.first_column == 0 and slope.last_column == 7
}

test "a motif is all one thread, and no more of that thread touches it" (small: SmallStrip) {
  strip = small.strip()
  for motif in find(strip) {
    for cell in motif.cells {
      expect strip.at(cell) == motif.thread
      expect motif.first_column <= cell.column <= motif.last_column
      for next in cell.neighbors() {
        expect motif.cells.has(next) == (strip.at(next) == motif.thread)
      }
    }
  }
}
