// Printing or saving the chart as one sheet, and the exit code of each way that can fail.
import file_details
import server/scenarios { CommandResult, check_all_or_nothing, read_file, run_command, write_file }
import /src/drawing
import /src/sketch { read_and_fit }
import ./machine { on_machine, refusal, small, with_tool }

test "prints the chart, or saves it" with scenarios {
  with_tool(() => {
    printed = run_command("plan")
    expect printed.exit_code == 0 and printed.stdout.contains("12 stitches")
    (given, fitted) = read_and_fit(small)
    expect printed.stdout == drawing.draw(given, fitted)
    expect run_command("", input: small) == printed
    expect run_command("plan -o chart.svg") == CommandResult {}
    expect read_file("chart.svg") == printed.stdout
  })
}

// What -o may replace

test "the chart never overwrites the plan, however it's given and by any name" with scenarios {
  with_tool(() => {
    on_machine(() => {
      file_details.make_symlink("plan", "link")
      file_details.make_hard_link("plan", "twin")
    })

    names = ["plan", "./plan", "/here/plan", "link", "twin"]
    out = each(names)
    (operand, input) = each(names.map(name => (name, "")) + [("", small)])
    expect run_command("{operand} -o {out}", input)
      == refusal(2, "the chart would overwrite the plan")
    expect read_file("plan") == small
  })
}

test "any other file is replaced, even one that's much like the plan" with scenarios {
  with_tool(() => {
    write_file("other", each("", "old", small.replace("red", "tan"), small + "\n"))
    (operand, input) = each(("plan", ""), ("", small))
    expect run_command("{operand} -o other", input) == CommandResult {}
    expect read_file("other") == run_command("plan").stdout
  })
}

test "whatever fails, the saved chart is the old one or the new one" with scenarios {
  with_tool(() => check_all_or_nothing("plan -o old.svg"))
}

// Exit codes

test "a frame that can't fit says how much cloth it needs, and saves nothing" with scenarios {
  with_tool(() => {
    expect run_command("-o old.svg", input: small.replace("5 x 3", "9 x 2"))
      == refusal(1, "the frame needs at least 5 × 3 stitches, but the cloth has 9 × 2")
    expect read_file("old.svg") == "old"
  })
}

test "a mistake in the command exits with 2, and a chart that can't be saved with 3"
    with scenarios {
  with_tool(() => {
    mistaken = run_command(each("plan --colour", "plan plan", "plan -o"))
    expect mistaken.exit_code == 2 and mistaken.stdout == ""
    expect run_command("plan -o missing/chart.svg")
      == refusal(3, "couldn't write the chart: \"missing/chart.svg\": no such file or folder")
  })
}

test "a path that's no good is blamed on the chart or on the plan, whichever it names"
    with scenarios {
  with_tool(() => {
    write_file("locked/file", "old")
    on_machine(() => {
      file_details.chmod("locked", 0)
      file_details.make_symlink("loop", "loop")
    })

    path = each("locked/file", "missing/file", "plan/file", "locked", "loop", "a".repeat(300))
    (operand, input) = each(("plan", ""), ("", small))
    unwritten = run_command("{operand} -o {path}", input)
    expect unwritten.exit_code == 3
    expect unwritten.stderr.contains("framefit: couldn't write the chart: \"{path}")

    unread = run_command("{path} -o old.svg")
    expect unread.exit_code == 2 and unread.stderr.starts_with("framefit: \"{path}")
    expect read_file("old.svg") == "old"
  })
}

test "a folder that can't be entered exits with 3, as the plan isn't at fault" with scenarios {
  with_tool(() => {
    write_file("locked/chart.svg", "old")
    on_machine(() => file_details.chmod("locked", 0))
    expect run_command("plan -o locked/chart.svg")
      == refusal(3, "couldn't write the chart: \"locked/chart.svg\": access is denied")
  })
}
