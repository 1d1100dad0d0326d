// Helpers that let tests write strips and frames as small pictures.
import ./strip { Strip, ThreadId }

// Makes a strip from rows with spaces between them. "." is empty, "a" is thread 0, and so on.
pub fn strip_of(picture: Str) -> Strip {
  Strip { rows: picture.words().map(row => row.bytes.map(letter => thread_of(letter))) }
}

fn thread_of(letter: u8) -> ThreadId? {
  if letter == '.' { none } else { Int(letter - 'a') }
}

pub fn letter_of(thread: ThreadId?) -> Text {
  if thread is some(id) { "{Char(u8(id) + 'a')}" } else { "." }
}

pub type Square = empty | red | green

type Side = Int where 1 <= it <= 5

// A small strip for a test to generate.
pub data SmallStrip { height: Side, period: Side, squares: [[Square; 5]; 5] }

pub fn SmallStrip.strip(self) -> Strip {
  Strip { rows: @squares[..@height].map(row => row[..@period].map(square => square.thread())) }
}

fn Square.thread(self) -> ThreadId? {
  match self {
    :empty => none
    :red => 0
    :green => 1
  }
}
