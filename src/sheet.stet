// What the cover and the pages have in common: a sheet of 190 by 250 mm, with the title at its top.
import markup
import ./lettering { worst_case_width }

// A sheet's unit is a quarter of a millimeter.
pub const width = 760
pub const height = 1000
pub const margin = 12

const title_size = 22

// `content` has to stay clear of the title and the caption, which take the top 56 units.
pub fn draw(title: Str, caption: Str, definitions: [Html], content: Html) -> Text {
  scale = shrink(worst_case_width(title, title_size), width - 2 * margin)
  svg: Html = """
    <svg xmlns='http://www.w3.org/2000/svg' width='190mm' height='250mm' viewBox='0 0 {width} {height}' font-family='sans-serif' font-size='13'>
    <title>{title}</title>
    <defs>
    {definitions}</defs>
    <rect width='{width}' height='{height}' fill='white'/>
    <text x='{margin}' y='28' font-family='serif' font-size='{F64(title_size) * scale}'>{title}</text>
    <text x='{margin}' y='50'>{caption}</text>
    {content}
    </svg>

    """
  svg.xml()
}

// Returns the scale that makes `length` fit in `room`, which is 1 if it already does.
pub fn shrink(length: Int, room: Int) -> F64 {
  if length <= room { 1.0 } else { F64(room) / F64(length) }
}
