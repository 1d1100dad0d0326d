// Reading a plan, as the stitcher sees it. src/plan.tests tries the reader on many more.
import server/scenarios { CommandResult, read_file, run_command, write_file }
import ./machine { expect_refused, refusal, roomy, small, with_tool }

test "a plan that can't be used is refused" with scenarios {
  with_tool(() => {
    expect run_command("missing") == refusal(2, "\"missing\": no such file or folder")
    expect run_command("", input: "") == refusal(2, "the plan has no verse line")
    expect run_command("", input: small + "verse 1 x 1")
      == refusal(2, "line 7: verse is given twice")
    write_file("binary", [u8(0xff)])
    expect run_command("binary") == refusal(2, "the plan isn't UTF-8 text")
  })
}

// Comments and indentation (rules 6 and 7 in NOTES.md)

test "comments and spare white space don't change the chart" with scenarios {
  with_tool(() => {
    head = "verse 20 x 14\ncloth 38 x 32\nthread # red\nthread x green\n"
    plain = head + "band Diamonds\n .#..\n #x#.\n .#..\ngap 1\nband Edge\n #.\n ##\n"
    noisy = head
      + "#####\nband Diamonds\n  .#..\n# the widest row\n  #x#.  \n \t\n  .#..\n"
      + "#  #.#.\n#outer\ngap 1\n###\nband Edge\n\t#.\n\t##\n"
    expect run_command("-o chart.svg", input: noisy) == CommandResult {}
    expect read_file("chart.svg") == run_command("", input: plain).stdout
    expect run_command("", input: noisy.replace("38 x 32", "37 x 32"))
      == refusal(1, "the frame needs at least 38 × 32 stitches, but the cloth has 37 × 32")
  })
}

test "a plan with no # thread keeps all of its comments" with scenarios {
  with_tool(() => {
    head = "verse 20 x 14\ncloth 30 x 24\nthread x red\nband Checks\n  xx..\n"
    expect run_command("-o chart.svg", input: head + "#x.x.\n####\n#\n  ..xx\n") == CommandResult {}
    expect read_file("chart.svg") == run_command("", input: head + "  ..xx\n").stdout
  })
}

test "a row that starts with # and isn't indented is refused" with scenarios {
  with_tool(() => {
    advice = "if this is a row of the band, indent it. If it's a comment, put a space after the #"
    expect_refused(
      roomy + "thread # red\nband Diamonds\n  .#..\n#.#.\n  .#..\n",
      "line 6: {advice}",
    )
    expect_refused(
      roomy
        + "thread # red\nthread x green\n"
        + "band Diamonds\n  .#..\n  #x#.\n\n# the last row\n#x. \nband Rule\n  x\n",
      "line 10: {advice}",
    )
  })
}

test "a row that's indented unlike the first of its band is refused" with scenarios {
  with_tool(() => {
    advice = "indent this row exactly as the first row of its band. An empty square is a dot"
    head = roomy + "thread x red\n"
    expect_refused(head + "band Slope\n  x\n   x\n    x\n", "line 6: {advice}")
    expect_refused(head + "band Steps\n x..\n .x.\n\t..x\n ..q\n", "line 7: {advice}")
    expect_refused(head + "band Slope\n  x..\n   x.\n    x\n", "line 6: {advice}")
  })
}

// A band with no stitches

test "a setting between a band line and its rows is named, with where to move it" with scenarios {
  with_tool(() => {
    expect_refused(
      "{roomy}thread r red\nband\ncorner 1\n  rr.\n",
      "line 4: this band has no stitches, since the corner setting on line 5 ends it. "
        + "Move that setting above the band line",
    )
  })
}

test "a band with no stitches is told before a bad gap, but not before an unindented row"
    with scenarios {
  with_tool(() => {
    head = "{roomy}thread r red\nband\n"
    expect_refused(
      "{head}  ...\ngap x\nband\n  r\n",
      "line 4: this band has no stitches. Indent its rows below it",
    )
    expect_refused(
      "{head}rr.\n",
      "line 5: \"rr.\" isn't a setting. If it's a row of a band, indent it",
    )
  })
}

// White space

test "a no-break space at the end of a row or a setting doesn't change the chart" with scenarios {
  with_tool(() => {
    plain = run_command("", input: "{roomy}thread r red\nband\n  r.\n  .r\n")
    expect plain.exit_code == 0
    expect run_command("", input: "{roomy}thread r red\nband\n  r.\u{a0}\n  .r\n") == plain

    input = "verse 21 x 15\u{a0}\ncloth 80 x 80\nthread r red\ngap 3\u{202f}\ncorner 2 rightward\n"
      + "band\n  r.\u{a0}\n  .r \u{3000}\t\u{2003}\n"
    expect run_command("--pages out", input)
      == CommandResult { stdout: "page 1: columns 1-31, rows 1-25: r 104\n1 page: r 104\n" }
  })
}

test "a no-break space inside a row is refused by its code" with scenarios {
  with_tool(() => {
    expect_refused(
      "{roomy}thread r red\nband\n  r\u{a0}r\n",
      "line 5: \"\u{a0}\" isn't a dot, or a thread that's given above. It's the white space U+00A0",
    )
  })
}
