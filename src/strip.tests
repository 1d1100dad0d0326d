import ./sketch { strip_of }

test "a strip repeats both ways, and has bare cloth above and below" {
  strip = strip_of("ab. ..c")
  expect strip.height() == 2 and strip.period() == 3
  expect strip.at(Cell { row: 0, column: each(-5, -2, 1, 4) }) == 1
  expect strip.at(Cell { row: 1, column: -1 }) == 2
  expect strip.at(Cell { row: each(-1, 2), column: 0 }) is none
}

expect Cut { column: 2, direction: :rightward }.cell(1, 3) == Cell { row: 1, column: 5 }
expect Cut { column: 2, direction: :leftward }.cell(1, 3) == Cell { row: 1, column: -1 }
