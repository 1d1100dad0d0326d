import ./sketch { SmallStrip, extent, isolated_in_corner, one_band, strip_of, text_of }
import ./strip { Cut }

const example = """
  # A comment.
  title Anna & Tom
  verse 61 x 43
  cloth 140x120
  thread # #b3263e DMC 321 red
  thread ♥ green

  band Hearts and dots
    #.♥
  # A comment among the rows.
    .#.
  gap 2
  band
    ♥
  gap 0-4
  band
    #
  band
    #
  """

const every_setting = [
  "title Ours", "verse 9x9", "cloth 99x99", "thread g green", "gap 2", "corner 1",
]

// Expects the mistake that follows from adding `lines`, as lines 2 and on, after one thread.
fn expect_mistake(lines: Str, line: Int?, words: Str) {
  _ = parse("thread r red\n{lines}") catch mistake {
    expect mistake.line == line
    expect mistake.message.contains(words)
    return
  }

  panic("the plan was accepted")
}

fn has_no_stitches(strip: Strip) -> Bool {
  strip.rows.all(row => row.all(square => square is none))
}

// Every text of up to `count` of these pieces.
fn texts_of(pieces: [Str], count: Int) -> List<Text> {
  if count == 0 { return [""] }
  [""] + texts_of(pieces, count - 1).flat_map(rest => pieces.map(first => first + rest))
}

// A whole plan

test "reads every part of a plan" {
  plan = parse(example)
  expect plan.title == "Anna & Tom"
  expect plan.verse == Extent { across: 61, down: 43 }
  expect plan.cloth == Extent { across: 140, down: 120 }
  expect plan.threads == [
    Thread { letter: '#', color: colors.rgb(0xb3, 0x26, 0x3e), name: "DMC 321 red" },
    Thread { letter: '♥', color: colors.rgb(0, 128, 0), name: "green" },
  ]
  expect plan.borders == [
    Border { name: "Hearts and dots", strip: strip_of("a.b .a."), gap: Gap { least: 3, most: 12 } },
    Border { name: "Band 2", strip: strip_of("b"), gap: Gap { least: 2, most: 2 } },
    Border { name: "Band 3", strip: strip_of("a"), gap: Gap { least: 0, most: 4 } },
    Border { name: "Band 4", strip: strip_of("a"), gap: Gap { least: 1, most: 5 } },
  ]
}

test "a plan saved on Windows reads the same" {
  expect parse("\u{feff}" + example.replace("\n", "\r\n")) == parse(example)
}

type Stitches = u16 where it > 0

test "any plan that's written out reads back the same" (
  verse: (Stitches, Stitches),
  cloth: (Stitches, Stitches),
  bands: [(SmallStrip, u16, u16); 3],
) {
  var text =
    "verse {verse.0} x {verse.1}\ncloth {cloth.0} x {cloth.1}\nthread a red\nthread b green\n"
  var borders = List<Border>()
  for index, (small, one_end, other_end) in bands {
    strip = small.strip()
    gap = Gap { least: min(one_end, other_end), most: max(one_end, other_end) }
    text.add("gap {gap.least}-{gap.most}\nband Number {index}\n")
    for row in strip.rows { text.add("  {text_of(row)}\n") }

    if has_no_stitches(strip) {
      expect parse(text) fails Mistake {
        message: "this band has no stitches. Indent its rows below it",
        ..,
      }

      return
    }

    borders.push(Border { name: "Number {index}", strip, gap })
  }

  plan = parse(text)
  expect plan.verse == Extent { across: verse.0, down: verse.1 }
  expect plan.cloth == Extent { across: cloth.0, down: cloth.1 }
  expect plan.borders == borders
}

test "a plan needs a verse, a cloth and a band" {
  expect_mistake("cloth 9x9\nband\n r", none, "no verse")
  expect_mistake("verse 1x1\nband\n r", none, "no cloth")
  expect_mistake("verse 1x1\ncloth 9x9", none, "no band")
}

test "a damaged plan is read or refused, without a panic" (position: u16, letter: Char) {
  var letters = example.char_list()
  letters[Int(position) % letters.size] = letter
  _ = parse(letters.map(each_letter => "{each_letter}").join("")) catch _ { return }
}

// Settings

test "a mistake in a setting is reported with its line" {
  size = each("", "5", "5 x", "0 x 5", "5 x 0", "-1 x 5", "5 x 65536", "5 x 5 x 5", "5.5 x 5")
  expect_mistake("verse {size}", 2, "expected a size")
  expect_mistake("cloth {size}", 2, "expected a size")
  expect_mistake("gap {each("", "3-2", "-1", "1-", "wide")}", 2, "expected gap")
  expect_mistake("verse 1x1\nverse 1x1", 3, "verse is given twice")
  expect_mistake("gap 1\ngap 2", 3, "gap is given twice")
  expect_mistake("gap 1\nverse 1x1", 2, "no band follows")
}

test "a mistake in a thread is reported with its line" {
  expect_mistake("thread gg green", 2, "one character")
  expect_mistake("thread . green", 2, "a dot")
  expect_mistake("thread r green", 2, "given twice")
  expect_mistake("thread g grassy", 2, "expected a color")
  expect_mistake("thread g transparent", 2, "transparent")
}

// Corner lines (rule 4 in NOTES.md)

test "a corner is for the next band only, before or after its gap" {
  (words, wish) = each(
    ("1", Wish { column: 0 }),
    ("3 rightward", Wish { column: 2, direction: :rightward }),
    ("\t02\tleftward ", Wish { column: 1, direction: :leftward }),
  )
  settings = each(
    "gap 2\ncorner {words}",
    "corner {words}\ngap 2",
    "corner {words}\n# A comment.\nthread g green\ngap 2",
  )
  band = "band\n rrr\n"
  plan = parse("verse 1x1\ncloth 9x9\nthread r red\n{band}{settings}\n{band}{band}")
  expect plan.borders.map(border => border.corner) == [none, wish, none]
  expect plan.borders.map(border => border.gap.most) == [12, 2, 5]
}

test "a corner needs a column that counts from 1, and nothing else but a direction" {
  column = each("", "0", "-1", "+1", "1.0", "1-2", "one", "1rightward", "9".repeat(30))
  expect_mistake("corner {column}{each("", " leftward")}\nband\n rr", 2, "expected a column")
  for rest in ["right", "Rightward", "2", "leftward rightward", "leftward # stem"] {
    expect_mistake("corner 1 {rest}\nband\n rr", 2, "rightward, leftward or nothing")
  }
}

test "a column beyond the strip is told at its own line, before any mistake below it" {
  column = each(3, 65_536, 999_999_999_999)
  expect_mistake(
    "corner {column}\ngap 1\nband\n {each("rr", "rq", "rr\n r", "rr\n  rr", "rr\ngap")}",
    2,
    "there's no column {column}, as the first row of its band is 2 wide",
  )
  expect_mistake("corner 2\nband\n rr\n r", 5, "this row is 1 wide")
}

test "a corner's column is counted in squares, however long the strip" {
  head = "verse 1x1\ncloth 9x9\nthread ♥ red\n"
  expect parse("{head}corner 3\nband\n ♥♥  ") fails Mistake { line: 4, .. }
  expect parse("{head}corner 70000\nband\n {"♥".repeat(70_000)}").borders[0].corner
    == Wish { column: 69_999 }
}

test "a corner needs a band of its own" {
  expect_mistake("corner 1\ngap 1\ncorner 1\nband\n r", 4, "corner is given twice")
  expect_mistake("band\n r\ncorner 1", 4, "no band follows this corner")
  expect_mistake("corner 1\ngap 1", 2, "no band follows this corner")
  expect_mistake("gap 1\ncorner 1", 2, "no band follows this gap")
  expect_mistake("band\n r\ncorner 1\n r", 5, "has to follow a band")
}

test "an isolated stitch is told after a mistake in the line that ends its band, but no later one" {
  band = "corner 2 rightward\nband\n .....\n rrr..\n ....."
  expect_mistake("{band}\ngap x", 7, "expected gap")
  expect_mistake("{band}\n{each("", "gap 1\ngap x", "band\n q", "gap 1")}", 2, "isolated stitch")
}

test "a corner is granted, unless it has an isolated stitch that another would avoid" (
  small: SmallStrip,
  direction: Direction?,
) {
  strip = small.strip()
  rows = strip.rows.map(row => " {text_of(row)}\n").join("")
  if has_no_stitches(strip) { return }

  var sound = List<Cut>()
  for column in 0..strip.period() {
    for way in Direction.all {
      cut = Cut { column, direction: way }
      if isolated_in_corner(one_band(strip, cut, extent(3, 3), gap: 3)) == 0 { sound.push(cut) }
    }
  }

  for column in 0..strip.period() {
    setting = "corner {column + 1} {direction?.name else ""}"
    text = "verse 3x3\ncloth 99x99\nthread a red\nthread b green\n{setting}\nband\n{rows}"
    asked =
      sound.filter(cut => cut.column == column and cut.direction == (direction else cut.direction))
    plan = parse(text) catch mistake {
      expect mistake.line == 5 and asked.is_empty()
      expect sound.any(cut => {
        mistake.message.ends_with("\"corner {cut.column + 1} {cut.direction}\"")
          and sound.all(other => (other.column - column).abs() >= (cut.column - column).abs())
      })

      continue
    }

    cut = fitting.fit(plan.verse, plan.cloth, plan.borders).bands[0].cut
    expect cut.column == column and cut.direction == (direction else cut.direction)
    expect sound.is_empty() or asked.has(cut)
  }
}

// Rows and comments (rules 6 and 7 in NOTES.md)

test "a mistake in a band is reported with its line" {
  expect_mistake("band\nr.r", 3, "indent it")
  expect_mistake("band\n r\ngap 1\n r", 5, "has to follow a band")
  expect_mistake("band\n r.\n r", 4, "this row is 1 wide, but the first row of its band is 2")
  expect_mistake("band\n rg", 3, "\"g\" isn't")
  expect_mistake(each("band", "band\n ..", "band\nband\n r"), 2, "no stitches")
}

// How a stitcher might type a row, and the line that they might put above it.
data Typing { indent: Indent, ending: Ending, aside: Aside }

table Indent | typed: Str {
  forgotten  | ""
  one_space  | " "
  two_spaces | "  "
  tab        | "\t"
  space_tab  | " \t"
  tab_space  | "\t "
}

table Ending | typed: Str {
  bare       | ""
  spaces     | "  "
  tab        | "\t"
  windows    | "\r"
}

table Aside | typed: Str {
  nothing   | ""
  empty     | "\n"
  blank     | " \t\n"
  remark    | "# #.#.\n"
  word      | "#outer\n"
}

// Types the bands out, with no slip above line `first_careless`, and checks what's read back.
fn expect_read_as_drawn(bands: [(SmallStrip, [Typing; 5])], first_careless: Int) {
  var text = "verse 9 x 9\ncloth 99 x 99\nthread # red\nthread b green\n"
  var strips = List<Strip>(), faulty_lines = List<Int>()
  for (small, typings) in bands {
    strip = small.strip()
    strips.push(strip)
    text.add("band\n")
    band_line = text.count("\n")
    first_indent = if typings[0].indent is :forgotten { "    " } else { typings[0].indent.typed }
    for index, row in strip.rows {
      typing = typings[index]
      picture = text_of(row).replace("a", "#")
      typed = picture + typing.ending.typed
      text.add(typing.aside.typed)
      line = text.count("\n") + 1

      // Unindented, "# " would be a comment and not a row.
      is_careful = line < first_careless or typed.starts_with("# ")
      indent = if is_careful { first_indent } else { typing.indent.typed }
      text.add("{indent}{typed}\n")
      if indent != first_indent { faulty_lines.push(line) }
    }

    if has_no_stitches(strip) { faulty_lines.push(band_line) }
  }

  plan = parse(text) catch mistake {
    expect mistake.line is not none and mistake.line == faulty_lines.first()
    return
  }

  expect faulty_lines.is_empty()
  expect plan.borders.map(border => border.strip) == strips
}

test "every row is in its strip, lined up as drawn, or else the first that slipped is named" (
  bands: [(SmallStrip, [Typing; 5]); 2],
) {
  // The rows lie between lines 6 and 26, so the last of these plans has no slip.
  for first_careless in 6..=27 { expect_read_as_drawn(bands, first_careless) }
}

test "wrong indentation is told before the row's other faults, and after those above it" {
  indent = each(" ", "   ", "\t", "\t\t")
  expect_mistake("band\n  r.\n{indent}{each("r", "r..", "q.", "q")}", 4, "indent this row exactly")
  expect_mistake("band\n  q.\n{indent}r.", 3, "\"q\" isn't")
  expect_mistake("band\n  r.\n  r\n{indent}r.", 4, "this row is 1 wide")
}

test "a line that starts with # changes nothing, unless it could be a row of its band" {
  letter = each("#", "o")
  lines = [
    "verse 9 x 9",
    "thread {letter} red",
    "thread ♥ pink",
    "band",  // A line is in a band if it follows this one, or one of the next four.
    "",
    "# A comment.",
    "  {letter}♥",
    "  .♥",
    "thread q tan",
    "cloth 99 x 99",
    "band",  // So is one that follows this one, or the last.
    "  q",
  ]
  plain = parse(lines.join("\n"))
  above = each(0..=lines.size)
  is_in_band = 4 <= above <= 8 or above >= 11
  squares = if above >= 9 { "{letter}♥q." } else { "{letter}♥." }

  for rest in texts_of(["#", ".", "♥", "q", " ", "\t", "\u{a0}"], 3) {
    line = "#{rest}"
    text = "{lines[..above].join("\n")}\n{line}\n{lines[above..].join("\n")}"
    drawn = line.replace("\u{a0}", " ").trim_end().char_list()
    if is_in_band and not line.starts_with("# ") and drawn.all(it => squares.contains("{it}")) {
      expect parse(text) fails Mistake { line: above + 1, .. }
    } else {
      expect parse(text) == plain
    }
  }
}

// A band with no stitches

test "a band that a setting ends before its rows is mended by doing as the message says" {
  (setting, aside) = (each(every_setting), each(Aside.all).typed)
  others = every_setting.filter(other => other != setting).join("\n")
  (head, rows) = ("thread r red\n{others}\n", "  rr.\n")
  _ = parse("{head}band\n{aside}{setting}\n{rows}") catch mistake {
    expect mistake.line == 7 and mistake.message.contains("line {8 + aside.count("\n")} ")
    expect mistake.message.contains("above the band line")
    expect not mistake.message.lower_ascii().contains("indent")
    expect parse("{head}{setting}\nband\n{aside}{rows}").borders[0].strip == strip_of("aa.")
    return
  }

  panic("the plan was accepted")
}

test "no setting is to be moved if a band has rows, or is ended by another band or the plan" {
  band = each("band", "band\nband\n r", "band\n ..\ngap 1")
  expect_mistake(band, 2, "this band has no stitches. Indent its rows below it")
}

test "a band with no stitches is told in the same words, whatever is wrong with its next setting" {
  setting = each(every_setting[..] + ["band"])
  word = setting.cut(' ').0
  rows = each("", " .\n", " ..\n\n# A comment.\n ..\n")
  advice = if rows.is_empty() and word != "band" { "{word} setting on line" } else { "Indent its" }
  for rest in texts_of([" ", " x", " 0", " r", " .", " g", " transparent"], 2) {
    expect_mistake("band\n{rows}{word}{rest}\nband\n r", 2, advice)
  }

  // A thread, a title or a size is then given twice.
  if word != "band" {
    expect_mistake("{setting}\nband\n{rows}{setting}", 3, advice)
  }
}

test "a line that isn't a setting is told at its own line, even in a band with no stitches" {
  rows = each("", " ..\n")
  line = each("r.", "..", "gaps 2", "Gap 2", "bands")
  expect_mistake("band\n{rows}{line}", 3 + rows.count("\n"), "isn't a setting")
}

// White space

// All of Unicode's white space but the line feed, and the spaces that have no width.
const white_space_codes = "0009 000B 000C 000D 0020 0085 00A0 1680 2000 2001 2002 2003 2004 2005 "
  + "2006 2007 2008 2009 200A 200B 200C 200D 2028 2029 202F 205F 2060 3000 FEFF"

// Chooses each kind in turn, apart from `skipped`, and returns it with its code.
fn each_white_space(skipped: Str = "") -> (Text, Text) {
  kinds = white_space_codes.words().map(code => {
    number = code.parse_digits(16) else panic("it's in hex")
    ("{Char.of(u32(number)) else panic("it's a character")}", "U+{code}")
  })

  each(kinds.filter(((space, _)) => not skipped.contains(space)))
}

test "no kind of white space at the end of any line changes the plan" {
  (space, _) = each_white_space()
  text = example + "\ncorner 1\nband\n ♥\ncorner 1 leftward\nband\n ♥"
  lines = text.lines()
  plain = parse(lines.join("\n"))
  for ending in [space, " {space}", "{space}\t", "{space}\u{a0} {space}\r"] {
    expect parse(lines.map(line => line + ending).join("\n")) == plain
  }
}

test "white space that's a thread is a stitch anywhere in a row, and is still ignored in a setting" {
  (space, _) = each_white_space(skipped: " \t\r\u{c}")
  other = if space == "\u{a0}" { "\u{3000}" } else { "\u{a0}" }
  ending = each("", " ", other)
  plan = parse(
    "verse 1x1{space}\ncloth 9x9\nthread a red\nthread {space} tan{space}\nband Pale{space}\n"
      + " a.{space}{ending}\n {space}a.{ending}\n .{space}{space}{ending}\n {space}\n"
  )
  expect plan.borders[0].strip == strip_of("a.b ba. .bb")
  expect plan.borders[0].name == "Pale" and plan.threads[1].name == "tan"
}

test "any white space that's refused inside a row is named by its code" {
  (space, code) = each_white_space()
  expect_mistake("band\n  r{space}r", 3, code)
  expect_mistake("band\n  rrr\n  r{space}.{space}", 4, code)
}

test "any unusual space that's refused as indentation, or in a setting's name, is named too" {
  (space, code) = each_white_space(skipped: " \t")
  for indent in [space, "{space}{space}", "{space} ", " {space}", "  {space}", "\t{space} "] {
    expect_mistake("band\n  r.\n{indent}.r", 4, code)

    // A first row may be indented with any of ASCII's white space.
    if code is not "U+000C" | "U+000D" { expect_mistake("band\n{indent}.r", 3, code) }
  }

  expect_mistake("gap{space}2", 2, code)
}

test "ASCII's white space indents a row and pads a value, but only a space or a tab ends a word" {
  head = "verse 1x1\ncloth 9x9\nthread r red\n"
  pad = each(" ", "\t", "\r", "\u{c}")
  expect parse("{head}gap {pad}1{pad}-{pad}2\nband {pad}Rule\n{pad}r")
    == parse("{head}gap 1-2\nband Rule\n r")
  expect_mistake("gap{each("\r", "\u{c}")}2", 2, "isn't a setting")
  expect_mistake("gap \u{a0}2", 2, "expected gap")
}

test "any white space may end a # line that could be a row, even a thread after a space" {
  ending = each("", "\u{a0}", " \u{a0}", "\u{3000}\u{a0}\t")
  expect_mistake("thread # tan\nthread \u{a0} tan\nband\n r.\n#.{ending}", 6, "indent it")
}
