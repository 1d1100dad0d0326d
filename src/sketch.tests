// Helpers that let tests write strips and frames as small pictures.
import ./fitting
import ./frame { Extent, Frame }
import ./plan { Plan }
import ./strip { Cut, Strip, ThreadId }

pub fn extent(across: Size, down: Size) -> Extent { Extent { across, down } }

// Makes a strip from rows with spaces between them. "." is empty, "a" is thread 0, and so on.
pub fn strip_of(picture: Str) -> Strip {
  Strip { rows: picture.words().map(row => row.bytes.map(letter => thread_of(letter))) }
}

fn thread_of(letter: u8) -> ThreadId? {
  if letter == '.' { none } else { Int(letter - 'a') }
}

pub fn letter_of(thread: ThreadId?) -> Text {
  if thread is some(id) { "{Char(u8(id) + 'a')}" } else { "." }
}

// Writes a row as `strip_of` reads it.
pub fn text_of(row: [ThreadId?]) -> Text { row.map(square => letter_of(square)).join("") }

pub type Square = empty | red | green

type Side = Int where 1 <= it <= 5

// A small strip for a test to generate.
pub data SmallStrip { height: Side, period: Side, squares: [[Square; 5]; 5] }

pub fn SmallStrip.strip(self) -> Strip {
  Strip { rows: @squares[..@height].map(row => row[..@period].map(square => square.thread())) }
}

fn Square.thread(self) -> ThreadId? {
  match self {
    :empty => none
    :red => 0
    :green => 1
  }
}

// Returns a frame with just this band, `gap` from the verse on all four sides.
pub fn one_band(strip: Strip, cut: Cut, verse: Extent, gap: Size = 0) -> Frame {
  var frame = Frame.new(verse, verse)
  frame.add(strip, cut, extent(gap, gap))
  frame
}

// Looks at the stitched top left corner of a frame that has one band, and counts the stitches that
// touch no other.
pub fn isolated_in_corner(frame: Frame) -> Int {
  side = frame.bands[0].strip.height()
  var count = 0
  for y in -frame.reach.down..side - frame.reach.down {
    for x in -frame.reach.across..side - frame.reach.across {
      var nearby = 0
      for near_y in y - 1..=y + 1 {
        for near_x in x - 1..=x + 1 {
          if frame.thread_at(near_x, near_y) is not none { nearby += 1 }
        }
      }

      if frame.thread_at(x, y) is not none and nearby == 1 { count += 1 }
    }
  }

  count
}

pub fn read_and_fit(text: Str) -> (Plan, Frame) {
  given = plan.parse(text)
  (given, fitting.fit(given.verse, given.cloth, given.borders))
}

// Writes a plan whose frame is a plain line of `across` by `down` stitches, tight around its verse.
pub fn ring(across: Int, down: Int) -> Text {
  "verse {across - 2} x {down - 2}\ncloth {across} x {down}\nthread g green\ngap 0\nband\n g\n"
}

// A frame of 30 by 30, with nothing in its middle ninth.
pub const two_rings = "verse 8 x 8\ncloth 30 x 30\nthread r red\nthread g green\n"
  + "gap 1\nband Inner\n  r\ngap 8\nband Outer\n  g\n"

type VerseSide = Int where 1 <= it <= 25
type SmallGap = Int where 0 <= it <= 6

// A frame of two bands for a test to generate.
pub data SmallFrame {
  across: VerseSide,
  down: VerseSide,
  has_spare: Bool,
  bands: [(SmallStrip, SmallGap); 2],
}

pub fn SmallFrame.frame(self) -> Frame {
  verse = Extent { across: @across, down: @down }
  var frame = Frame.new(verse, Extent { ..verse, across: @across + Int(@has_spare) })
  for (small, gap) in @bands {
    frame.add(
      small.strip(),
      Cut { column: 0, direction: :rightward },
      Extent { across: gap, down: 1 },
    )
  }

  frame
}
