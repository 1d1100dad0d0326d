// What the cover and the pages have in common: a sheet of 190 by 250 mm, with the title at its top.
import markup

// A sheet's unit is a quarter of a millimeter.
pub const width = 760
pub const height = 1000
pub const margin = 12

const title_size = 22

// `content` has to stay clear of the title and the caption, which take the top 56 units.
pub fn draw(title: Str, caption: Str, definitions: [Html], content: Html) -> Text {
  scale = shrink(text_width(title, title_size), width - 2 * margin)
  svg: Html = """
    <svg xmlns='http://www.w3.org/2000/svg' width='190mm' height='250mm' viewBox='0 0 {width} {height}' font-family='sans-serif' font-size='13'>
    <title>{title}</title>
    <defs>
    {definitions}</defs>
    <rect width='{width}' height='{height}' fill='white'/>
    <text x='{margin}' y='28' font-family='serif' font-size='{F64(title_size) * scale}'>{title}</text>
    <text x='{margin}' y='50'>{caption}</text>
    {content}
    </svg>

    """
  svg.xml()
}

// Returns the scale that makes `length` fit in `room`, which is 1 if it already does.
pub fn shrink(length: Int, room: Int) -> F64 {
  if length <= room { 1.0 } else { F64(room) / F64(length) }
}

// The reader's font isn't known. Nothing may run off a sheet, so unlike the chart's guess, this one
// allows for a line of nothing but W's or emoji.
pub fn text_width(text: Str, font_size: Int) -> Int {
  (text.char_list().sum(letter => percent_of_em(letter)) * font_size).ceil_div(100)
}

table percent_of_em(letter: Char) -> Int {
  ' ' or ',' or '.' or ':' or ';' => 40
  'm' or 'w'                      => 100
  'a'..='z' or '0'..='9'          => 67
  '!'..='~'                       => 105
  else                            => 140
}
