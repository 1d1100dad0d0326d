// The small shapes that a strip is made of.
//
// Motifs can't show what a mirror does to a running line. But a doubled bar or a stub of vine makes
// a patch of stitches that's nowhere in the strip, and the eye finds it at once.
import ./strip { Cell, Strip, ThreadId }

// A stitch, and its eight neighbors in clockwise order.
pub data Patch { thread: ThreadId, around: List<ThreadId?> }

pub type Texture { patches: Set<Patch> }

// A patch counts whichever way it's turned or flipped, as the strip itself is around the frame.
pub fn Texture.new(strip: Strip) -> Texture {
  var patches = Set<Patch>()
  for row in 0..strip.height() {
    for column in 0..strip.period() {
      cell = Cell { row, column }
      thread = strip.at(cell) else continue
      around = cell.neighbors().map(next => strip.at(next))
      for start in 0..8 by 2 {
        patches.add(Patch { thread, around: List.filled_by(8, i => around[(start + i) % 8]) })
        patches.add(Patch { thread, around: List.filled_by(8, i => around[(start + 8 - i) % 8]) })
      }
    }
  }

  Texture { patches }
}

pub fn Texture.has(self, patch: Patch) -> Bool { @patches.has(patch) }
