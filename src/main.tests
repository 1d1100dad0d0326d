// These tests run the real main on a simulated machine.
import file_details
import server/scenarios {
  CommandResult, check_all_or_nothing, main_host, read_file, run_command, write_file,
}

const small = "verse 3 x 1\ncloth 5 x 3\nthread r red\ngap 0\nband\n r\n"

fn with_tool(scene: fn()) {
  scenarios.run(main, autostart: false, files: [("plan", small), ("old.svg", "old")], scene)
}

fn refusal(exit_code: u8, message: Str) -> CommandResult {
  CommandResult { exit_code, stderr: "framefit: {message}\n" }
}

test "prints the chart, or saves it" with scenarios {
  with_tool(() => {
    printed = run_command("plan")
    expect printed.exit_code == 0 and printed.stdout.contains("12 stitches")
    given = plan.parse(small)
    expect printed.stdout
      == drawing.draw(given, fitting.fit(given.verse, given.cloth, given.borders))
    expect run_command("", input: small) == printed
    expect run_command("plan -o chart.svg") == CommandResult {}
    expect read_file("chart.svg") == printed.stdout
  })
}

test "a frame that can't fit says how much cloth it needs, and saves nothing" with scenarios {
  with_tool(() => {
    expect run_command("-o old.svg", input: small.replace("5 x 3", "9 x 2"))
      == refusal(1, "the frame needs at least 5 × 3 stitches, but the cloth has 9 × 2")
    expect read_file("old.svg") == "old"
  })
}

test "a plan that can't be used is refused" with scenarios {
  with_tool(() => {
    expect run_command("missing") == refusal(2, "\"missing\": no such file or folder")
    expect run_command("", input: "") == refusal(2, "the plan has no verse line")
    expect run_command("", input: small + "verse 1 x 1")
      == refusal(2, "line 7: verse is given twice")
    write_file("binary", [u8(0xff)])
    expect run_command("binary") == refusal(2, "the plan isn't UTF-8 text")
  })
}

test "the chart never overwrites the plan, however it's given and by any name" with scenarios {
  with_tool(() => {
    main_host().edit_disk(disk => {
      with Fs, Disk, FileInfo, FileControl = edit disk {
        file_details.make_symlink("plan", "link")
        file_details.make_hard_link("plan", "twin")
      }
    })

    names = ["plan", "./plan", "/here/plan", "link", "twin"]
    out = each(names)
    (operand, input) = each(names.map(name => (name, "")) + [("", small)])
    expect run_command("{operand} -o {out}", input)
      == refusal(2, "the chart would overwrite the plan")
    expect read_file("plan") == small
  })
}

test "any other file is replaced, even one that's much like the plan" with scenarios {
  with_tool(() => {
    write_file("other", each("", "old", small.replace("red", "tan"), small + "\n"))
    (operand, input) = each(("plan", ""), ("", small))
    expect run_command("{operand} -o other", input) == CommandResult {}
    expect read_file("other") == run_command("plan").stdout
  })
}

test "whatever fails, the saved chart is the old one or the new one" with scenarios {
  with_tool(() => check_all_or_nothing("plan -o old.svg"))
}

test "a mistake in the command exits with 2, and a chart that can't be saved with 3"
    with scenarios {
  with_tool(() => {
    mistaken = run_command(each("plan --colour", "plan plan", "plan -o"))
    expect mistaken.exit_code == 2 and mistaken.stdout == ""
    expect run_command("plan -o missing/chart.svg")
      == refusal(3, "couldn't write the chart: \"missing/chart.svg\": no such file or folder")
  })
}

test "a path that's no good is blamed on the chart or on the plan, whichever it names"
    with scenarios {
  with_tool(() => {
    write_file("locked/file", "old")
    main_host().edit_disk(disk => {
      with Fs, Disk, FileInfo, FileControl = edit disk {
        file_details.chmod("locked", 0)
        file_details.make_symlink("loop", "loop")
      }
    })

    path = each("locked/file", "missing/file", "plan/file", "locked", "loop", "a".repeat(300))
    (operand, input) = each(("plan", ""), ("", small))
    unwritten = run_command("{operand} -o {path}", input)
    expect unwritten.exit_code == 3
    expect unwritten.stderr.contains("framefit: couldn't write the chart: \"{path}")

    unread = run_command("{path} -o old.svg")
    expect unread.exit_code == 2 and unread.stderr.starts_with("framefit: \"{path}")
    expect read_file("old.svg") == "old"
  })
}

test "a folder that can't be entered exits with 3, as the plan isn't at fault" with scenarios {
  with_tool(() => {
    write_file("locked/chart.svg", "old")
    main_host().edit_disk(disk => {
      with Fs, Disk, FileInfo, FileControl = edit disk { file_details.chmod("locked", 0) }
    })

    expect run_command("plan -o locked/chart.svg")
      == refusal(3, "couldn't write the chart: \"locked/chart.svg\": access is denied")
  })
}

// Expects that `text` is refused with `message`, and that no chart is printed, saved or replaced.
fn expect_refused(text: Str, message: Str) {
  write_file("slipped", text)
  expect run_command("", input: text) == refusal(2, message)
  expect run_command("slipped -o chart.svg") == refusal(2, message)
  expect run_command("slipped -o old.svg") == refusal(2, message)
  expect read_file("chart.svg") is none and read_file("old.svg") == "old"
}

const roomy = "verse 20 x 14\ncloth 80 x 80\n"

test "a row that starts with # and isn't indented is refused" with scenarios {
  with_tool(() => {
    advice = "if this is a row of the band, indent it. If it's a comment, put a space after the #"
    expect_refused(
      roomy + "thread # red\nband Diamonds\n  .#..\n#.#.\n  .#..\n",
      "line 6: {advice}",
    )
    expect_refused(
      roomy
        + "thread # red\nthread x green\n"
        + "band Diamonds\n  .#..\n  #x#.\n\n# the last row\n#x. \nband Rule\n  x\n",
      "line 10: {advice}",
    )
  })
}

test "comments and spare white space don't change the chart" with scenarios {
  with_tool(() => {
    head = "verse 20 x 14\ncloth 38 x 32\nthread # red\nthread x green\n"
    plain = head + "band Diamonds\n .#..\n #x#.\n .#..\ngap 1\nband Edge\n #.\n ##\n"
    noisy = head
      + "#####\nband Diamonds\n  .#..\n# the widest row\n  #x#.  \n \t\n  .#..\n"
      + "#  #.#.\n#outer\ngap 1\n###\nband Edge\n\t#.\n\t##\n"
    expect run_command("-o chart.svg", input: noisy) == CommandResult {}
    expect read_file("chart.svg") == run_command("", input: plain).stdout
    expect run_command("", input: noisy.replace("38 x 32", "37 x 32"))
      == refusal(1, "the frame needs at least 38 × 32 stitches, but the cloth has 37 × 32")
  })
}

test "a plan with no # thread keeps all of its comments" with scenarios {
  with_tool(() => {
    head = "verse 20 x 14\ncloth 30 x 24\nthread x red\nband Checks\n  xx..\n"
    expect run_command("-o chart.svg", input: head + "#x.x.\n####\n#\n  ..xx\n") == CommandResult {}
    expect read_file("chart.svg") == run_command("", input: head + "  ..xx\n").stdout
  })
}

test "a row that's indented unlike the first of its band is refused" with scenarios {
  with_tool(() => {
    advice = "indent this row exactly as the first row of its band. An empty square is a dot"
    head = roomy + "thread x red\n"
    expect_refused(head + "band Slope\n  x\n   x\n    x\n", "line 6: {advice}")
    expect_refused(head + "band Steps\n x..\n .x.\n\t..x\n ..q\n", "line 7: {advice}")
    expect_refused(head + "band Slope\n  x..\n   x.\n    x\n", "line 6: {advice}")
  })
}
