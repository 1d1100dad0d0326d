// These tests run the real main on a simulated machine.
import file_details
import server/scenarios {
  CommandResult, check_all_or_nothing, check_concurrent, main_host, read_file, run_command,
  write_file,
}
import ./end_to_end/machine {
  all_paths, expect_refused, make_folder, on_machine, one_page, refusal, roomy, small, with_tool,
}
import ./reading { between, tags }

test "prints the chart, or saves it" with scenarios {
  with_tool(() => {
    printed = run_command("plan")
    expect printed.exit_code == 0 and printed.stdout.contains("12 stitches")
    given = plan.parse(small)
    expect printed.stdout
      == drawing.draw(given, fitting.fit(given.verse, given.cloth, given.borders))
    expect run_command("", input: small) == printed
    expect run_command("plan -o chart.svg") == CommandResult {}
    expect read_file("chart.svg") == printed.stdout
  })
}

test "a frame that can't fit says how much cloth it needs, and saves nothing" with scenarios {
  with_tool(() => {
    expect run_command("-o old.svg", input: small.replace("5 x 3", "9 x 2"))
      == refusal(1, "the frame needs at least 5 × 3 stitches, but the cloth has 9 × 2")
    expect read_file("old.svg") == "old"
  })
}

test "a plan that can't be used is refused" with scenarios {
  with_tool(() => {
    expect run_command("missing") == refusal(2, "\"missing\": no such file or folder")
    expect run_command("", input: "") == refusal(2, "the plan has no verse line")
    expect run_command("", input: small + "verse 1 x 1")
      == refusal(2, "line 7: verse is given twice")
    write_file("binary", [u8(0xff)])
    expect run_command("binary") == refusal(2, "the plan isn't UTF-8 text")
  })
}

test "the chart never overwrites the plan, however it's given and by any name" with scenarios {
  with_tool(() => {
    on_machine(() => {
      file_details.make_symlink("plan", "link")
      file_details.make_hard_link("plan", "twin")
    })

    names = ["plan", "./plan", "/here/plan", "link", "twin"]
    out = each(names)
    (operand, input) = each(names.map(name => (name, "")) + [("", small)])
    expect run_command("{operand} -o {out}", input)
      == refusal(2, "the chart would overwrite the plan")
    expect read_file("plan") == small
  })
}

test "any other file is replaced, even one that's much like the plan" with scenarios {
  with_tool(() => {
    write_file("other", each("", "old", small.replace("red", "tan"), small + "\n"))
    (operand, input) = each(("plan", ""), ("", small))
    expect run_command("{operand} -o other", input) == CommandResult {}
    expect read_file("other") == run_command("plan").stdout
  })
}

test "whatever fails, the saved chart is the old one or the new one" with scenarios {
  with_tool(() => check_all_or_nothing("plan -o old.svg"))
}

test "a mistake in the command exits with 2, and a chart that can't be saved with 3"
    with scenarios {
  with_tool(() => {
    mistaken = run_command(each("plan --colour", "plan plan", "plan -o"))
    expect mistaken.exit_code == 2 and mistaken.stdout == ""
    expect run_command("plan -o missing/chart.svg")
      == refusal(3, "couldn't write the chart: \"missing/chart.svg\": no such file or folder")
  })
}

test "a path that's no good is blamed on the chart or on the plan, whichever it names"
    with scenarios {
  with_tool(() => {
    write_file("locked/file", "old")
    on_machine(() => {
      file_details.chmod("locked", 0)
      file_details.make_symlink("loop", "loop")
    })

    path = each("locked/file", "missing/file", "plan/file", "locked", "loop", "a".repeat(300))
    (operand, input) = each(("plan", ""), ("", small))
    unwritten = run_command("{operand} -o {path}", input)
    expect unwritten.exit_code == 3
    expect unwritten.stderr.contains("framefit: couldn't write the chart: \"{path}")

    unread = run_command("{path} -o old.svg")
    expect unread.exit_code == 2 and unread.stderr.starts_with("framefit: \"{path}")
    expect read_file("old.svg") == "old"
  })
}

test "a folder that can't be entered exits with 3, as the plan isn't at fault" with scenarios {
  with_tool(() => {
    write_file("locked/chart.svg", "old")
    on_machine(() => file_details.chmod("locked", 0))
    expect run_command("plan -o locked/chart.svg")
      == refusal(3, "couldn't write the chart: \"locked/chart.svg\": access is denied")
  })
}

test "a row that starts with # and isn't indented is refused" with scenarios {
  with_tool(() => {
    advice = "if this is a row of the band, indent it. If it's a comment, put a space after the #"
    expect_refused(
      roomy + "thread # red\nband Diamonds\n  .#..\n#.#.\n  .#..\n",
      "line 6: {advice}",
    )
    expect_refused(
      roomy
        + "thread # red\nthread x green\n"
        + "band Diamonds\n  .#..\n  #x#.\n\n# the last row\n#x. \nband Rule\n  x\n",
      "line 10: {advice}",
    )
  })
}

test "comments and spare white space don't change the chart" with scenarios {
  with_tool(() => {
    head = "verse 20 x 14\ncloth 38 x 32\nthread # red\nthread x green\n"
    plain = head + "band Diamonds\n .#..\n #x#.\n .#..\ngap 1\nband Edge\n #.\n ##\n"
    noisy = head
      + "#####\nband Diamonds\n  .#..\n# the widest row\n  #x#.  \n \t\n  .#..\n"
      + "#  #.#.\n#outer\ngap 1\n###\nband Edge\n\t#.\n\t##\n"
    expect run_command("-o chart.svg", input: noisy) == CommandResult {}
    expect read_file("chart.svg") == run_command("", input: plain).stdout
    expect run_command("", input: noisy.replace("38 x 32", "37 x 32"))
      == refusal(1, "the frame needs at least 38 × 32 stitches, but the cloth has 37 × 32")
  })
}

test "a plan with no # thread keeps all of its comments" with scenarios {
  with_tool(() => {
    head = "verse 20 x 14\ncloth 30 x 24\nthread x red\nband Checks\n  xx..\n"
    expect run_command("-o chart.svg", input: head + "#x.x.\n####\n#\n  ..xx\n") == CommandResult {}
    expect read_file("chart.svg") == run_command("", input: head + "  ..xx\n").stdout
  })
}

test "a row that's indented unlike the first of its band is refused" with scenarios {
  with_tool(() => {
    advice = "indent this row exactly as the first row of its band. An empty square is a dot"
    head = roomy + "thread x red\n"
    expect_refused(head + "band Slope\n  x\n   x\n    x\n", "line 6: {advice}")
    expect_refused(head + "band Steps\n x..\n .x.\n\t..x\n ..q\n", "line 7: {advice}")
    expect_refused(head + "band Slope\n  x..\n   x.\n    x\n", "line 6: {advice}")
  })
}

const greek_key = "band Greek key\n  bbbbb.\n  b...b.\n  b.bbb.\n  b.b...\n  b.bbbb\n"
const blue = "verse 20 x 14\ncloth 60 x 60\nthread b #5b7fae\n"

const hearts = """
  band Hearts
    .rr.rr....
    rpprppr...
    rpppppr...
    .rpppr..l.
    ..rpr..l.l
    ...r....l.

  """

test "the strawberry vine turns its corners at the column that's asked for" with scenarios {
  with_tool(() => {
    input = """
      verse 63 x 45
      cloth 150 x 130
      thread r #b3263e
      thread p #eb9fae
      thread g #3f6b45
      thread l #9dbb7c
      thread y #dcae45
      gap 4
      {hearts}gap 2
      corner 16 rightward
      band Carnations and strawberries
        ...p.p.p............
        ...ppppp......ggg...
        ..pprrrpp....g.g.g..
        ....prp.....g..g..g.
        .....g.....g..lll..g
        g..l.g.l..g..rrrrr..
        .g..lgl..g...ryryr..
        ..g..g..g....rrrrr..
        ...g.g.g......ryr...
        ....ggg.......rrr...
        ...............r....
      gap 1
      band Picot edge
        y...
        yy.y
      """
    listed = """
      page 1: columns 1-60, rows 1-80: r 322, p 270, g 165, l 98, y 156
      page 2: columns 61-115, rows 1-80: r 314, p 262, g 160, l 88, y 149
      page 3: columns 1-60, rows 81-97: r 70, p 60, g 84, l 23, y 82
      page 4: columns 61-115, rows 81-97: r 70, p 52, g 79, l 21, y 75
      4 pages: r 776, p 644, g 488, l 230, y 462

      """
    expect run_command("--pages out", input) == CommandResult { stdout: listed }
  })
}

test "a corner can read leftward, and come before its gap" with scenarios {
  with_tool(() => {
    listed = """
      page 1: columns 1-20, rows 1-20: b 103
      page 2: columns 21-34, rows 1-20: b 87
      page 3: columns 1-20, rows 21-28: b 67
      page 4: columns 21-34, rows 21-28: b 51
      4 pages: b 308

      """
    input = "{blue}corner 6 leftward\ngap 2\n{greek_key}"
    expect run_command("--pages out --page-size 20x20", input) == CommandResult { stdout: listed }
  })
}

test "a direction that's left out is chosen, and so are the gaps, to suit the corner"
    with scenarios {
  with_tool(() => {
    (settings, counts) = each(
      ("verse 31 x 21\ngap 3\ncorner 4", "r 220, p 186, l 58"),
      ("verse 27 x 17\ngap 3-7\ncorner 5 rightward", "r 220, p 186, l 56"),
    )
    head = "cloth 80 x 80\nthread r #b3263e\nthread p #eb9fae\nthread l #9dbb7c\n"
    expect run_command("--pages out", input: "{head}{settings}\n{hearts}")
      == CommandResult { stdout: "page 1: columns 1-49, rows 1-39: {counts}\n1 page: {counts}\n" }
  })
}

test "a corner line that can't be used is refused, with its number" with scenarios {
  with_tool(() => {
    expect_refused(
      "{blue}corner 7 rightward\ngap 2\n{greek_key}",
      "line 4: there's no column 7, as the first row of its band is 6 wide",
    )
    expect_refused("{blue}corner 2\ngap 2\ncorner 3\n{greek_key}", "line 6: corner is given twice")
    expect_refused("{blue}{greek_key}corner 2 leftward\n", "line 10: no band follows this corner")
  })
}

test "a frame needs as much cloth with a corner line as without" with scenarios {
  with_tool(() => {
    input =
      "{blue.replace("60 x 60", "33 x 28")}gap 2-6\n{each("", "corner 3 leftward\n")}{greek_key}"
    expect run_command("", input)
      == refusal(1, "the frame needs at least 34 × 28 stitches, but the cloth has 33 × 28")
  })
}

test "a corner may have a stray, but no isolated stitch that can be avoided" with scenarios {
  with_tool(() => {
    head = "{roomy}thread r red\nthread g green\n"
    bar = "band\n .....\n rrr..\n .....\n"
    expect_refused(
      "{head}corner 2 rightward\n{bar}",
      "line 5: this corner would have an isolated stitch. "
        + "The nearest with none is \"corner 1 rightward\"",
    )

    // The same cut leaves a stray that touches the green line.
    lined = run_command("", input: "{head}corner 2 rightward\nband\n ggggg\n rrr..\n .....\n")
    expect lined.stdout.contains("column 2, reading rightward; 1 stray stitch, 1 broken motif<")

    // Every corner of this strip has a free dot.
    dotted = run_command("", input: "{head}corner 2 leftward\nband\n r.\n ..\n .r\n")
    expect dotted.stdout.contains("column 2, reading leftward; 1 isolated stitch, 1 broken motif<")
  })
}

fn unescaped(xml: Str) -> Text { xml.replace("&#39;", "'") }

fn ends_notes(svg: Str, words: Str) -> Bool { unescaped(svg).contains(">{words}</text>\n</g>") }

const flowers = "verse 36 x 24\ncloth 80 x 80\nthread r red\nthread g green\nthread b blue\n"
  + "band\n  rr..........gg..........bb..........\n"

test "a flower that no side reaches is told of, in the notes and on standard error" with scenarios {
  with_tool(() => {
    words = "Strip's stitches left out: 2 of 6"
    warned = CommandResult { stderr: "framefit: Band 1: {words}\n" }
    expect run_command("-o chart.svg", input: flowers) == warned
    chart = read_file("chart.svg") else panic("it was saved")
    expect not chart.contains(">blue<") and ends_notes(chart, words)
    expect run_command("", input: flowers) == CommandResult { ..warned, stdout: chart }
  })
}

test "pages tell of the stitches that are left out, even if that's all of them" with scenarios {
  with_tool(() => {
    (input, stdout, name, counts) = each(
      (
        "verse 14 x 20\ncloth 80 x 80\nthread r red\nthread g green\nthread b blue\n"
          + "gap 1\nband Rule\n  g\ngap 1\ncorner 1 rightward\nband Blocks\n"
          + "  gggggggggggggggg\n  rr......bb......\n  rr......bb......\n",
        "page 1: columns 1-26, rows 1-32: r 4, g 192, b 32\n1 page: r 4, g 192, b 32\n",
        "Blocks",
        "3 of 24",
      ),
      (
        "{roomy}thread r red\ngap 3\ncorner 2 rightward\nband Dot\n  r{".".repeat(29)}\n",
        "0 pages:\n",
        "Dot",
        "1 of 1",
      ),
    )
    words = "Strip's stitches left out: {counts}"
    expect run_command("--pages out", input)
      == CommandResult { stdout, stderr: "framefit: {name}: {words}\n" }
    cover = read_file("out/cover.svg") else panic("it was saved")
    expect cover.count("left out") == 1 and ends_notes(cover, words)
  })
}

test "left-out stitches are told of only once the chart or the pages are written" with scenarios {
  with_tool(() => {
    refused = run_command(each("-o missing/chart.svg", "--pages missing/out"), input: flowers)
    expect refused.exit_code == 3 and not refused.stderr.contains("left out")

    failing = each(0..20)
    main_host().edit_disk(disk => { disk.failing_changes = [failing] })
    ended = run_command("--pages out", input: flowers)
    expect ended.stderr.contains("left out") == (read_file("out/cover.svg") is not none)
  })
}

type Few = Int where 1 <= it <= 3
type Length = Int where 1 <= it <= 24

// Each of `rows` has a bit for each square, which is set if that square is empty.
data LongBand { gap: Few, height: Few, period: Length, rows: [u32; 3] }

// Writes a plan in which every stitch has a thread to itself, which is named after its band.
// Returns how many each band has, too.
fn plan_of_single_stitches(across: Int, down: Int, bands: [LongBand]) -> (Text, List<Int>) {
  var text = "verse {across} x {down}\ncloth 99 x 99\n", drawn = List.filled(bands.size, 0)
  for index, band in bands {
    var rows = ""
    for row in 0..band.height {
      rows.add("\n ")
      for column in 0..band.period {
        if row + column > 0 and (band.rows[row] >> column) & 1 == 1 {
          rows.add(".")
          continue
        }

        letter = Char.of(u32(0x100 + drawn.sum())) else panic("that's a letter")
        text.add("thread {letter} red Silk {index}\n")
        rows.push_char(letter)
        drawn[index] += 1
      }
    }

    text.add("gap {band.gap - 1}-{band.gap}\nband Number {index}{rows}\n")
  }

  (text, drawn)
}

// Returns the line about left-out stitches from each band's notes, if it has one. That's the only
// line that may follow the usual four.
fn left_out_notes(svg: Str) -> List<Text?> {
  between(svg, "from the verse outward<", "</g>").split_text(">Number ").list()[1..].map(band => {
    lines = tags(band, "text x='16'")
    expect lines.size is 4 | 5
    lines.get(4).map(line => unescaped(between(line, ">", "<")))
  })
}

test "each stitch that's drawn is on the chart, or else counted as left out" (
  across: Length,
  down: Length,
  bands: [LongBand; 3],
) with scenarios {
  with_tool(() => {
    (input, drawn) = plan_of_single_stitches(across, down, bands)
    printed = run_command("", input)
    var expected = List<Text?>(), warnings = ""
    for index, count in drawn {
      // The key only has the threads that are on the chart.
      missing = count - printed.stdout.count(">Silk {index}<")
      words = "Strip's stitches left out: {missing} of {count}"
      expected.push(if missing > 0 { words } else { none })
      if missing > 0 { warnings.add("framefit: Number {index}: {words}\n") }
    }

    expect printed.exit_code == 0 and printed.stderr == warnings
    expect left_out_notes(printed.stdout) == expected
    saved = run_command("--pages out", input)
    expect saved.exit_code == 0 and saved.stderr == warnings
    expect left_out_notes(read_file("out/cover.svg") else panic("it was saved")) == expected
  })
}

test "a setting between a band line and its rows is named, with where to move it" with scenarios {
  with_tool(() => {
    expect_refused(
      "{roomy}thread r red\nband\ncorner 1\n  rr.\n",
      "line 4: this band has no stitches, since the corner setting on line 5 ends it. "
        + "Move that setting above the band line",
    )
  })
}

test "a band with no stitches is told before a bad gap, but not before an unindented row"
    with scenarios {
  with_tool(() => {
    head = "{roomy}thread r red\nband\n"
    expect_refused(
      "{head}  ...\ngap x\nband\n  r\n",
      "line 4: this band has no stitches. Indent its rows below it",
    )
    expect_refused(
      "{head}rr.\n",
      "line 5: \"rr.\" isn't a setting. If it's a row of a band, indent it",
    )
  })
}

test "a no-break space at the end of a row or a setting doesn't change the chart" with scenarios {
  with_tool(() => {
    plain = run_command("", input: "{roomy}thread r red\nband\n  r.\n  .r\n")
    expect plain.exit_code == 0
    expect run_command("", input: "{roomy}thread r red\nband\n  r.\u{a0}\n  .r\n") == plain

    input = "verse 21 x 15\u{a0}\ncloth 80 x 80\nthread r red\ngap 3\u{202f}\ncorner 2 rightward\n"
      + "band\n  r.\u{a0}\n  .r \u{3000}\t\u{2003}\n"
    expect run_command("--pages out", input)
      == CommandResult { stdout: "page 1: columns 1-31, rows 1-25: r 104\n1 page: r 104\n" }
  })
}

test "a no-break space inside a row is refused by its code" with scenarios {
  with_tool(() => {
    expect_refused(
      "{roomy}thread r red\nband\n  r\u{a0}r\n",
      "line 5: \"\u{a0}\" isn't a dot, or a thread that's given above. It's the white space U+00A0",
    )
  })
}
