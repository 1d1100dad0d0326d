// Saving the chart as pages, and rule 9 in NOTES.md. A folder's group is in permissions.tests.
import file_details
import server/scenarios {
  CommandResult, check_all_or_nothing, check_concurrent, main_host, read_file, run_command,
  write_file,
}
import /src/cover
import /src/page_sheet
import /src/paging { PageSize }
import /src/sketch { read_and_fit, ring, two_rings }
import ./machine { all_paths, make_folder, on_machine, one_page, refusal, small, with_tool }

const wedding: [u8] = embed "../../examples/wedding.txt"

test "the wedding chart is saved as six pages, which a second run leaves alone" with scenarios {
  with_tool(() => {
    listed = """
      page 1: columns 1-60, rows 1-80: r 263, p 228, g 177, l 77, y 281, b 86
      page 2: columns 61-120, rows 1-80: r 241, p 185, g 105, l 61, y 214, b 96
      page 3: columns 121-131, rows 1-80: r 55, p 56, g 85, l 25, y 95
      page 4: columns 1-60, rows 81-111: r 143, p 121, g 109, l 41, y 165, b 36
      page 5: columns 61-120, rows 81-111: r 159, p 120, g 87, l 43, y 150, b 46
      page 6: columns 121-131, rows 81-111: r 17, p 14, g 35, l 7, y 43
      6 pages: r 878, p 724, g 598, l 254, y 948, b 264

      """
    expect run_command("--pages wedding", input: wedding) == CommandResult { stdout: listed }
    first_page = read_file("wedding/page-001.svg")
    expect run_command("--pages wedding --page-size 100x100", input: wedding)
      == refusal(3, "couldn't save the pages: \"wedding\": the folder isn't empty")
    expect read_file("wedding/page-001.svg") == first_page
    expect all_paths()
      == "data old.svg plan wedding wedding/cover.svg"
        + List.filled_by(6, index => " wedding/page-00{index + 1}.svg").join("")
  })
}

test "each file holds its own sheet, at the size that was asked for" with scenarios {
  with_tool(() => {
    (given, fitted) = read_and_fit(two_rings)
    size = PageSize { columns: 10, rows: 20 }
    pages = paging.cut(fitted, size, 2)
    expect run_command("--pages out --page-size 10x20", input: two_rings)
      == CommandResult { stdout: paging.list(pages, given.threads) }
    expect read_file("out/cover.svg") == cover.draw(given, fitted, size, pages)
    for index in 0..6 {
      expect read_file("out/page-00{index + 1}.svg")
        == page_sheet.draw(given.title, fitted, size, pages, index)
    }
  })
}

test "an empty folder is filled, by whatever name" with scenarios {
  with_tool(() => {
    make_folder("out")
    on_machine(() => file_details.make_symlink("out", "link"))
    expect run_command("plan --pages {each("out", "out/", "out/.", "/here/out", "link")}")
      == one_page
    expect all_paths() == "data old.svg out out/cover.svg out/page-001.svg plan"
  })
}

// Refusals

test "a bad page size is refused" with scenarios {
  with_tool(() => {
    size = each(
      "9x80",
      "60x9",
      "101x80",
      "60x101",
      "60",
      "60x",
      "x80",
      "60x80x10",
      "+60x80",
      "6.5x80",
      "",
    )
    expect run_command("plan --pages out --page-size={size}")
      == refusal(2, "--page-size must be like 40x50, with 10 to 100 each way (see --help)")
    expect all_paths() == "data old.svg plan"
  })
}

test "pages fail for the command, the plan, their number and the folder, in that order"
    with scenarios {
  with_tool(() => {
    write_file("full/.notes", "keep me")
    pages = "--pages {each("full", "new")}"
    expect run_command("--page-size 10x10") == refusal(2, "--page-size needs --pages (see --help)")
    expect run_command("{pages} -o old.svg")
      == refusal(2, "--pages can't be used with -o (see --help)")
    expect run_command(pages) == refusal(2, "the plan has no verse line")
    expect run_command(pages, input: two_rings.replace("30 x 30", "29 x 30"))
      == refusal(1, "the frame needs at least 30 × 30 stitches, but the cloth has 29 × 30")
    expect run_command("{pages} --page-size 10x10", input: ring(2510, 2510))
      == refusal(2, "the chart needs more than 999 pages of 10x10, which is the limit")
    expect run_command("plan --pages full")
      == refusal(3, "couldn't save the pages: \"full\": the folder isn't empty")
    expect all_paths() == "data full full/.notes old.svg plan"
    expect read_file("full/.notes") == "keep me" and read_file("old.svg") == "old"
  })
}

test "pages don't replace a file or a broken link, or make a missing parent" with scenarios {
  with_tool(() => {
    on_machine(() => file_details.make_symlink("gone", "link"))
    refused = run_command("plan --pages {each("plan", "plan/out", "link", "missing/out", ".")}")
    expect refused.exit_code == 3 and refused.stdout == ""
    expect refused.stderr.starts_with("framefit: couldn't save the pages: ")
    expect all_paths() == "data old.svg plan" and read_file("plan") == small
  })
}

// The whole set or none of it

test "a disk that fills partway leaves no sheet and no new folder" with scenarios {
  with_tool(() => {
    make_folder("empty")
    room = each(0, 5_000, 15_000)
    main_host().edit_disk(disk => { disk.free_bytes = room })
    refused = run_command("--pages {each("new", "empty")} --page-size 10x10", input: two_rings)
    expect refused.exit_code == 3 and refused.stdout == ""
    expect all_paths() == "data empty old.svg plan"
  })
}

test "whatever fails, there's the whole set of pages or none of it" with scenarios {
  set_time_limit(120s)
  with_tool(() => {
    if each(false, true) { make_folder("out") }
    check_all_or_nothing("plan --pages out")
  })
}

test "a disk error leaves nothing, unless the whole set is in place and the message says so"
    with scenarios {
  with_tool(() => {
    failing = each(0..20)
    main_host().edit_disk(disk => { disk.failing_changes = [failing] })
    ended = run_command("plan --pages out")
    if ended.exit_code == 0 or ended.stderr.contains("the pages were saved") {
      expect all_paths().ends_with("data old.svg out out/cover.svg out/page-001.svg plan")
    } else {
      expect ended.exit_code == 3 and ended.stdout == "" and all_paths() == "data old.svg plan"
    }
  })
}

test "two runs that save pages in one folder don't mix their sheets" with scenarios {
  with_tool(() => {
    write_file("wide", ring(70, 3))
    check_concurrent("plan --pages out", "wide --pages out")
  })
}
