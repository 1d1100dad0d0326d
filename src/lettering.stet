// Two guesses at the width of a text, since the reader's font isn't known. They differ on purpose.

// A generous guess for ordinary words. The one-sheet chart grows to fit its text, so a larger guess
// would only add bare paper.
pub fn likely_width(text: Str, font_size: Int) -> Int {
  text.char_list().sum(letter => if Int(letter) < 0x1100 { 2 } else { 3 }) * font_size / 3
}

// Nothing may run off a printed sheet, so this allows for a line of nothing but W's or emoji.
pub fn worst_case_width(text: Str, font_size: Int) -> Int {
  (text.char_list().sum(letter => percent_of_em(letter)) * font_size).ceil_div(100)
}

table percent_of_em(letter: Char) -> Int {
  ' ' or ',' or '.' or ':' or ';' => 40
  'm' or 'w'                      => 100
  'a'..='z' or '0'..='9'          => 67
  '!'..='~'                       => 105
  else                            => 140
}

expect likely_width("Wm 絹", 15) == 45
expect worst_case_width("Wm 絹", 15) == 58
