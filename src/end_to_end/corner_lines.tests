// Choosing a band's corner with a `corner` line, and rules 3 and 4 in NOTES.md.
import server/scenarios { CommandResult, run_command }
import ./machine { expect_refused, refusal, roomy, with_tool }

const greek_key = "band Greek key\n  bbbbb.\n  b...b.\n  b.bbb.\n  b.b...\n  b.bbbb\n"
const blue = "verse 20 x 14\ncloth 60 x 60\nthread b #5b7fae\n"

const hearts = """
  band Hearts
    .rr.rr....
    rpprppr...
    rpppppr...
    .rpppr..l.
    ..rpr..l.l
    ...r....l.

  """

test "the strawberry vine turns its corners at the column that's asked for" with scenarios {
  with_tool(() => {
    input = """
      verse 63 x 45
      cloth 150 x 130
      thread r #b3263e
      thread p #eb9fae
      thread g #3f6b45
      thread l #9dbb7c
      thread y #dcae45
      gap 4
      {hearts}gap 2
      corner 16 rightward
      band Carnations and strawberries
        ...p.p.p............
        ...ppppp......ggg...
        ..pprrrpp....g.g.g..
        ....prp.....g..g..g.
        .....g.....g..lll..g
        g..l.g.l..g..rrrrr..
        .g..lgl..g...ryryr..
        ..g..g..g....rrrrr..
        ...g.g.g......ryr...
        ....ggg.......rrr...
        ...............r....
      gap 1
      band Picot edge
        y...
        yy.y
      """
    listed = """
      page 1: columns 1-60, rows 1-80: r 322, p 270, g 165, l 98, y 156
      page 2: columns 61-115, rows 1-80: r 314, p 262, g 160, l 88, y 149
      page 3: columns 1-60, rows 81-97: r 70, p 60, g 84, l 23, y 82
      page 4: columns 61-115, rows 81-97: r 70, p 52, g 79, l 21, y 75
      4 pages: r 776, p 644, g 488, l 230, y 462

      """
    expect run_command("--pages out", input) == CommandResult { stdout: listed }
  })
}

test "a corner can read leftward, and come before its gap" with scenarios {
  with_tool(() => {
    listed = """
      page 1: columns 1-20, rows 1-20: b 103
      page 2: columns 21-34, rows 1-20: b 87
      page 3: columns 1-20, rows 21-28: b 67
      page 4: columns 21-34, rows 21-28: b 51
      4 pages: b 308

      """
    input = "{blue}corner 6 leftward\ngap 2\n{greek_key}"
    expect run_command("--pages out --page-size 20x20", input) == CommandResult { stdout: listed }
  })
}

test "a direction that's left out is chosen, and so are the gaps, to suit the corner"
    with scenarios {
  with_tool(() => {
    (settings, counts) = each(
      ("verse 31 x 21\ngap 3\ncorner 4", "r 220, p 186, l 58"),
      ("verse 27 x 17\ngap 3-7\ncorner 5 rightward", "r 220, p 186, l 56"),
    )
    head = "cloth 80 x 80\nthread r #b3263e\nthread p #eb9fae\nthread l #9dbb7c\n"
    expect run_command("--pages out", input: "{head}{settings}\n{hearts}")
      == CommandResult { stdout: "page 1: columns 1-49, rows 1-39: {counts}\n1 page: {counts}\n" }
  })
}

test "a corner line that can't be used is refused, with its number" with scenarios {
  with_tool(() => {
    expect_refused(
      "{blue}corner 7 rightward\ngap 2\n{greek_key}",
      "line 4: there's no column 7, as the first row of its band is 6 wide",
    )
    expect_refused("{blue}corner 2\ngap 2\ncorner 3\n{greek_key}", "line 6: corner is given twice")
    expect_refused("{blue}{greek_key}corner 2 leftward\n", "line 10: no band follows this corner")
  })
}

test "a frame needs as much cloth with a corner line as without" with scenarios {
  with_tool(() => {
    input =
      "{blue.replace("60 x 60", "33 x 28")}gap 2-6\n{each("", "corner 3 leftward\n")}{greek_key}"
    expect run_command("", input)
      == refusal(1, "the frame needs at least 34 × 28 stitches, but the cloth has 33 × 28")
  })
}

test "a corner may have a stray, but no isolated stitch that can be avoided" with scenarios {
  with_tool(() => {
    head = "{roomy}thread r red\nthread g green\n"
    bar = "band\n .....\n rrr..\n .....\n"
    expect_refused(
      "{head}corner 2 rightward\n{bar}",
      "line 5: this corner would have an isolated stitch. "
        + "The nearest with none is \"corner 1 rightward\"",
    )

    // The same cut leaves a stray that touches the green line.
    lined = run_command("", input: "{head}corner 2 rightward\nband\n ggggg\n rrr..\n .....\n")
    expect lined.stdout.contains("column 2, reading rightward; 1 stray stitch, 1 broken motif<")

    // Every corner of this strip has a free dot.
    dotted = run_command("", input: "{head}corner 2 leftward\nband\n r.\n ..\n .r\n")
    expect dotted.stdout.contains("column 2, reading leftward; 1 isolated stitch, 1 broken motif<")
  })
}
