// Reads the stitcher's plan: the verse, the cloth, the threads and the border strips. README.md
// describes the format.
import colors { Color }
import unicode
import ./corners { Wish }
import ./fitting { Border, Gap }
import ./frame { Extent }
import ./strip { Direction, Strip, ThreadId }
import ./white_space { code_of, first_word, is_white }

// `letter` stands for the thread in a strip's rows.
pub data Thread { letter: Char, color: Color, name: Text }

pub data Plan {
  title: Text,
  verse: Extent,
  cloth: Extent,
  threads: List<Thread>,
  borders: List<Border>,  // from the verse outward
}

// `line` is none if the plan lacks something.
pub data Mistake { line: Int?, message: Text }

const default_verse_gap = Gap { least: 3, most: 12 }
const default_band_gap = Gap { least: 1, most: 5 }

// The word that a setting's line starts with.
type Setting = title | verse | cloth | thread | gap | corner | band

// What a setting gave, and the line to blame if it can't be used.
type Given<T> { line: Int, value: T }

// A band whose rows are still being read. `line` is where it began.
type OpenBand {
  line: Int,
  name: Text,
  gap: Gap?,
  corner: Given<Wish>?,
  indent: Text? = none,  // the white space before each of its rows, once it has one
  rows: List<List<ThreadId?>> = [],
}

type Reader {
  line: Int = 0,
  title: Text? = none,
  verse: Extent? = none,
  cloth: Extent? = none,
  threads: List<Thread> = [],
  borders: List<Border> = [],
  next_gap: Given<Gap>? = none,
  next_corner: Given<Wish>? = none,
  band: OpenBand? = none,
}
  claim if @verse is some(verse) { verse.across > 0 and verse.down > 0 }
  claim every border in @borders { has_threads(border.strip.rows, @threads.size) }
  claim if @band is some(band) { has_threads(band.rows, @threads.size) }
  claim every border in @borders { has_usable_corner(border) }
  claim if @band is some(band) { band.has_corner_column() }

spec fn OpenBand.has_corner_column(self) -> Bool {
  if @corner is some(corner) and @rows.size > 0 { corner.value.column < @rows[0].size }
}

spec fn has_usable_corner(border: Border) -> Bool {
  if border.corner is some(wish) { wish.can_be_met(border.strip) }
}

// Whether every stitch is in one of the first `count` threads.
spec fn has_threads(rows: [List<ThreadId?>], count: Int) -> Bool {
  every row in rows {
    every square in row {
      if square is some(id) { id < count }
    }
  }
}

pub fn parse(text: Str) -> Plan {
  // A corner can only be judged by itself if the verse keeps it apart from the other three.
  claim if succeeds { result.verse.across > 0 and result.verse.down > 0 }

  // So the key has a place for every stitch.
  claim if succeeds {
    every border in result.borders { has_threads(border.strip.rows, result.threads.size) }
  }

  // So every corner that's asked for is granted, and none is quietly swapped for another.
  claim if succeeds {
    every border in result.borders { has_usable_corner(border) }
  }

  var reader = Reader {}
  for index, line in text.trim_prefix("\u{feff}").lines() {
    reader.line = index + 1
    reader.read_line(line)
  }

  reader.finish()
}

fn Reader.read_line(edit self, line: Str) {
  // There's always a way to write a comment, whatever the threads are.
  claim if line.starts_with("# ") { succeeds and identical(self, old self) }

  if line.is_blank() or line.starts_with("# ") { return }
  if line.starts_with("#") {
    if @band is none or not @looks_like_row(line) { return }
    fail @mistake(
      "if this is a row of the band, indent it. If it's a comment, put a space after the #"
    )
  }

  if white_space.is_indented(line) {
    @read_row(white_space.trim_end_except(line, letter => @has_thread(letter)))
  } else {
    @read_setting(white_space.trim_end(line))
  }
}

// Whether the line has only dots and threads, apart from any white space at its end.
fn Reader.looks_like_row(self, line: Str) -> Bool {
  (_, rest) = unicode.split_prefix_where(line, letter => letter == '.' or @has_thread(letter))
  rest.is_blank()
}

fn Reader.has_thread(self, letter: Char) -> Bool { @threads.any(thread => thread.letter == letter) }

fn Reader.mistake(self, message: Str) -> Mistake { Mistake { line: @line, message } }

fn Reader.given<T>(self, take value: T) -> Given<T> { Given { line: @line, value } }

fn Reader.read_setting(edit self, line: Str) {
  (word, rest) = first_word(line)
  setting = Setting.from_name(word) else fail @mistake(
    "\"{word}\" isn't a setting. If it's a row of a band, indent it"
      + white_space.about_odd_space(word)
  )

  // The band above is told first if it has no stitches, but its corner is only judged afterward.
  ended = @end_band(setting)
  if @has_read(setting) { fail @mistake("{word} is given twice") }

  match setting {
    :title => @title = rest
    :verse => @verse = read_extent(rest) else fail @bad_size("verse 61 x 43")
    :cloth => @cloth = read_extent(rest) else fail @bad_size("cloth 140 x 120")
    :thread => @read_thread(rest)
    :gap => @next_gap = @given(read_gap(rest) else fail @mistake("expected gap 2, or gap 2-6"))
    :corner => @next_corner = @given(read_corner(rest) else fail @bad_corner())
    :band => @open_band(rest)
  }

  if ended is some(band) { @add_border(band) }
}

fn Reader.has_read(self, setting: Setting) -> Bool {
  match setting {
    :title => @title is not none
    :verse => @verse is not none
    :cloth => @cloth is not none
    :gap => @next_gap is not none
    :corner => @next_corner is not none
    :thread | :band => false
  }
}

fn Reader.bad_size(self, example: Str) -> Mistake {
  @mistake("expected a size like \"{example}\", of 1 to 65,535 stitches each way")
}

fn Reader.bad_corner(self) -> Mistake {
  @mistake(
    "expected a column from 1 to the strip's width, then rightward, leftward or nothing, "
      + "as in \"corner 16 rightward\""
  )
}

// A u16 is over 100 meters of cloth, and keeps all the arithmetic on sizes far from overflowing.
fn read_stitches(text: Str) -> Size? {
  try u16.of(try white_space.trim_padding(text).parse_digits(10))
}

fn read_extent(text: Str) -> Extent? {
  (first, second) = text.cut('x')
  size = Extent { across: try read_stitches(first), down: try read_stitches(try second) }
  if size.across > 0 and size.down > 0 { size } else { none }
}

fn read_gap(text: Str) -> Gap? {
  (first, second) = text.cut('-')
  least = try read_stitches(first)
  most = try read_stitches(second else first)
  if least <= most { Gap { least, most } } else { none }
}

fn read_corner(text: Str) -> Wish? {
  (number, way) = first_word(text)
  column = try Size.of(try number.parse_digits(10) - 1)
  if way.is_empty() { return Wish { column } }
  Wish { column, direction: try Direction.from_name(way) }
}

fn Reader.read_thread(edit self, text: Str) {
  (word, rest) = first_word(text)
  (color_word, name) = first_word(rest)
  [letter] = word.char_list()
    else fail @mistake("expected one character for the thread, as in \"thread r #b3263e Red\"")
  if letter == '.' {
    fail @mistake("a dot is an empty square, so it can't be a thread")
  }

  if @has_thread(letter) { fail @mistake("thread {letter} is given twice") }

  color = colors.parse(color_word)
    else fail @mistake("expected a color such as #b3263e or crimson after \"thread {letter}\"")
  if color.alpha() != 255 { fail @mistake("a thread's color can't be transparent") }
  @threads.push(Thread { letter, color, name: if name.is_empty() { color_word } else { name } })
}

fn Reader.open_band(edit self, name: Str) {
  @band = OpenBand { line: @line, name, gap: @next_gap.take()?.value, corner: @next_corner.take() }
}

fn Reader.read_row(edit self, text: Str) {
  edit band = @band else fail @mistake("an indented line is a row, and has to follow a band line")
  band.add_row(@line, text, @threads)
}

fn OpenBand.add_row(edit self, line: Int, text: Str, threads: [Thread]) {
  (indent, picture) = white_space.split_indent(text)
  if @indent is some(first) and first != indent {
    message = "indent this row exactly as the first row of its band. An empty square is a dot"
      + white_space.about_odd_indent(text)
    fail Mistake { line, message }
  }

  letters = picture.char_list()
  if @rows.is_empty() { @check_column(letters.size) }

  row = letters.map(letter => read_square(line, letter, threads))
  if @rows.first() is some(first) and first.size != row.size {
    message = "this row is {row.size} wide, but the first row of its band is {first.size}"
    fail Mistake { line, message }
  }

  @indent = indent
  @rows.push(row)
}

// The corner's line is above the rows, so this is told before any mistake in them.
fn OpenBand.check_column(self, width: Size) {
  Given { line, value: wish } = @corner else return
  if wish.column >= width {
    message = "there's no column {wish.column + 1}, as the first row of its band is {width} wide"
    fail Mistake { line, message }
  }
}

fn read_square(line: Int, letter: Char, threads: [Thread]) -> ThreadId? {
  if letter == '.' { return none }
  if threads.find_where(thread => thread.letter == letter) is some(id) { return id }
  unseen = if is_white(letter) { ". It's the white space {code_of(letter)}" } else { "" }
  fail Mistake { line, message: "\"{letter}\" isn't a dot, or a thread that's given above{unseen}" }
}

// Takes the open band, if there is one, and refuses it if it has no stitches. `ended_by` is the
// setting on this line, or none at the end of the plan.
fn Reader.end_band(edit self, ended_by: Setting?) -> OpenBand? {
  band = try @band.take()
  if band.rows.any(row => row.any(square => square is not none)) { return band }

  // A setting just below a band line was probably meant for that band, whose rows are still to
  // come.
  message = if band.rows.is_empty() and ended_by is some(setting) and setting is not :band {
    "this band has no stitches, since the {setting} setting on line {@line} ends it. "
      + "Move that setting above the band line"
  } else {
    "this band has no stitches. Indent its rows below it"
  }

  fail Mistake { line: band.line, message }
}

fn Reader.add_border(edit self, take band: OpenBand) {
  proved require has_threads(band.rows, @threads.size), band.has_corner_column()

  name = if band.name.is_empty() { "Band {@borders.size + 1}" } else { band.name }
  usual_gap = if @borders.is_empty() { default_verse_gap } else { default_band_gap }

  // allow(slow-guard): it goes through the rows once for each band
  strip = Strip { rows: band.rows }
  corner = band.corner.map(given => usable_wish(given, strip))
  @borders.push(Border { name, strip, gap: band.gap else usual_gap, corner })
}

// Rule 4 in NOTES.md outranks a wish. The stitcher is told so, and not just given another corner.
fn usable_wish(given: Given<Wish>, strip: Strip) -> Wish {
  other = corners.overruling(strip, given.value) else return given.value
  message = "this corner would have an isolated stitch. "
    + "The nearest with none is \"corner {other.column + 1} {other.direction}\""
  fail Mistake { line: given.line, message }
}

fn Reader.finish(edit self) -> Plan {
  if @end_band(none) is some(band) { @add_border(band) }
  unused = [
    @next_gap.map(gap => Given { line: gap.line, value: Setting.gap }),
    @next_corner.map(corner => Given { line: corner.line, value: Setting.corner }),
  ]
  if unused.filter_map(given => given).min_by(given => given.line) is some(first) {
    fail Mistake { line: first.line, message: "no band follows this {first.value}" }
  }

  verse = @verse else fail missing("verse")
  cloth = @cloth else fail missing("cloth")
  if @borders.is_empty() { fail missing("band") }
  Plan { title: @title else "Sampler frame", verse, cloth, threads: @threads, borders: @borders }
}

fn missing(word: Str) -> Mistake {
  Mistake { line: none, message: "the plan has no {word} line" }
}
