// Telling of a strip's stitches that no side of its band shows (rule 10 in NOTES.md).
import server/scenarios { CommandResult, main_host, read_file, run_command }
import /src/reading { between, tags }
import ./machine { roomy, with_tool }

const flowers = "verse 36 x 24\ncloth 80 x 80\nthread r red\nthread g green\nthread b blue\n"
  + "band\n  rr..........gg..........bb..........\n"

type Few = Int where 1 <= it <= 3
type Length = Int where 1 <= it <= 24

// Each of `rows` has a bit for each square, which is set if that square is empty.
data LongBand { gap: Few, height: Few, period: Length, rows: [u32; 3] }

// Writes a plan in which every stitch has a thread to itself, which is named after its band.
// Returns how many each band has, too.
fn plan_of_single_stitches(across: Int, down: Int, bands: [LongBand]) -> (Text, List<Int>) {
  var text = "verse {across} x {down}\ncloth 99 x 99\n", drawn = List.filled(bands.size, 0)
  for index, band in bands {
    var rows = ""
    for row in 0..band.height {
      rows.add("\n ")
      for column in 0..band.period {
        if row + column > 0 and (band.rows[row] >> column) & 1 == 1 {
          rows.add(".")
          continue
        }

        letter = Char.of(u32(0x100 + drawn.sum())) else panic("that's a letter")
        text.add("thread {letter} red Silk {index}\n")
        rows.push_char(letter)
        drawn[index] += 1
      }
    }

    text.add("gap {band.gap - 1}-{band.gap}\nband Number {index}{rows}\n")
  }

  (text, drawn)
}

fn unescaped(xml: Str) -> Text { xml.replace("&#39;", "'") }

fn ends_notes(svg: Str, words: Str) -> Bool { unescaped(svg).contains(">{words}</text>\n</g>") }

// Returns the line about left-out stitches from each band's notes, if it has one. That's the only
// line that may follow the usual four.
fn left_out_notes(svg: Str) -> List<Text?> {
  between(svg, "from the verse outward<", "</g>").split_text(">Number ").list()[1..].map(band => {
    lines = tags(band, "text x='16'")
    expect lines.size is 4 | 5
    lines.get(4).map(line => unescaped(between(line, ">", "<")))
  })
}

test "a flower that no side reaches is told of, in the notes and on standard error" with scenarios {
  with_tool(() => {
    words = "Strip's stitches left out: 2 of 6"
    warned = CommandResult { stderr: "framefit: Band 1: {words}\n" }
    expect run_command("-o chart.svg", input: flowers) == warned
    chart = read_file("chart.svg") else panic("it was saved")
    expect not chart.contains(">blue<") and ends_notes(chart, words)
    expect run_command("", input: flowers) == CommandResult { ..warned, stdout: chart }
  })
}

test "pages tell of the stitches that are left out, even if that's all of them" with scenarios {
  with_tool(() => {
    (input, stdout, name, counts) = each(
      (
        "verse 14 x 20\ncloth 80 x 80\nthread r red\nthread g green\nthread b blue\n"
          + "gap 1\nband Rule\n  g\ngap 1\ncorner 1 rightward\nband Blocks\n"
          + "  gggggggggggggggg\n  rr......bb......\n  rr......bb......\n",
        "page 1: columns 1-26, rows 1-32: r 4, g 192, b 32\n1 page: r 4, g 192, b 32\n",
        "Blocks",
        "3 of 24",
      ),
      (
        "{roomy}thread r red\ngap 3\ncorner 2 rightward\nband Dot\n  r{".".repeat(29)}\n",
        "0 pages:\n",
        "Dot",
        "1 of 1",
      ),
    )
    words = "Strip's stitches left out: {counts}"
    expect run_command("--pages out", input)
      == CommandResult { stdout, stderr: "framefit: {name}: {words}\n" }
    cover = read_file("out/cover.svg") else panic("it was saved")
    expect cover.count("left out") == 1 and ends_notes(cover, words)
  })
}

test "left-out stitches are told of only once the chart or the pages are written" with scenarios {
  with_tool(() => {
    refused = run_command(each("-o missing/chart.svg", "--pages missing/out"), input: flowers)
    expect refused.exit_code == 3 and not refused.stderr.contains("left out")

    failing = each(0..20)
    main_host().edit_disk(disk => { disk.failing_changes = [failing] })
    ended = run_command("--pages out", input: flowers)
    expect ended.stderr.contains("left out") == (read_file("out/cover.svg") is not none)
  })
}

test "each stitch that's drawn is on the chart, or else counted as left out" (
  across: Length,
  down: Length,
  bands: [LongBand; 3],
) with scenarios {
  with_tool(() => {
    (input, drawn) = plan_of_single_stitches(across, down, bands)
    printed = run_command("", input)
    var expected = List<Text?>(), warnings = ""
    for index, count in drawn {
      // The key only has the threads that are on the chart.
      missing = count - printed.stdout.count(">Silk {index}<")
      words = "Strip's stitches left out: {missing} of {count}"
      expected.push(if missing > 0 { words } else { none })
      if missing > 0 { warnings.add("framefit: Number {index}: {words}\n") }
    }

    expect printed.exit_code == 0 and printed.stderr == warnings
    expect left_out_notes(printed.stdout) == expected
    saved = run_command("--pages out", input)
    expect saved.exit_code == 0 and saved.stderr == warnings
    expect left_out_notes(read_file("out/cover.svg") else panic("it was saved")) == expected
  })
}
