// framefit [PLAN] [-o CHART | --pages FOLDER [--page-size 40x50]]
import cli
import io
import ./drawing
import ./fitting
import ./frame { Frame }
import ./notes
import ./paging { PageSize }
import ./plan { Plan }
import ./report { Failure }
import ./saving

// Fits nested cross-stitch borders around a verse, and draws the chart as SVG.
data Options {
  plan: cli.File?,       // the verse, cloth, threads and bands (default: standard input)
  out: cli.File?,        // where to save the chart (default: standard output)
  pages: cli.File?,      // save the chart as pages in this new or empty folder, and list them
  page_size: PageSize?,  // the columns and rows on a page, each 10 to 100 (default: 60x80)
}
  where pages is not none or page_size is none, "--page-size needs --pages",
    pages is none or out is none, "--pages can't be used with -o"

Options is cli.Cli {
  plan as "PLAN", out as "-o --out", pages as "--pages FOLDER", page_size as "--page-size SIZE"
}

fn cannot_write(cause: io.Error) -> Failure { :write_failed("couldn't write the chart: {cause}") }

// The plan's file is known by what it holds, since on standard input it has no name. A pipe or a
// device isn't read, and nor is an empty file, which has no plan to lose.
fn holds_plan(path: Path, plan_bytes: [u8]) -> Bool {
  found = io.stat(path) else return false
  found.kind is :file and 0 < found.size == plan_bytes.size and io.read(path) == plan_bytes
}

fn read_plan(options: Options) -> Plan {
  bytes = io.reader_or_stdin(options.plan?.path()).read_all() catch e {
    fail Failure.bad_input("{e}")
  }

  if options.out is some(out) {
    is_plan = holds_plan(out.path(), bytes) catch e { fail cannot_write(e) }
    if is_plan { fail Failure.bad_input("the chart would overwrite the plan") }
  }

  text = bytes.utf8() else fail Failure.bad_input("the plan isn't UTF-8 text")
  plan.parse(text) catch mistake {
    place = if mistake.line is some(line) { "line {line}: " } else { "" }
    fail Failure.bad_input("{place}{mistake.message}")
  }
}

fn warn_of_left_out(given: Plan, fitted: Frame) {
  for index, border in given.borders {
    words = notes.left_out(fitted, index) else continue
    report.say("{border.name}: {words}")
  }
}

fn write_chart(options: Options, given: Plan, fitted: Frame) {
  if options.pages is some(folder) {
    saving.save_pages(folder.path(), given, fitted, options.page_size else paging.default_size)
  } else {
    svg = drawing.draw(given, fitted)
    io.save_or_print(options.out?.path(), add => add(svg)) catch e { fail cannot_write(e) }
  }
}

// Whether these are the plan that was read, and the frame that was fitted to it.
spec fn were_read_and_fitted(drawn_plan: Plan, drawn_frame: Frame) -> Bool {
  last read_plan returned wanted
    and wanted == drawn_plan
    and last fitting.fit(verse, cloth, borders) returned fitted
    and verse == wanted.verse
    and cloth == wanted.cloth
    and borders == wanted.borders
    and fitted == drawn_frame
}

fn run(options: Options) {
  // What's drawn, on one sheet or as pages, is the frame that was fitted to this plan.
  claim before drawing.draw(given, fitted) { were_read_and_fitted(given, fitted) }
  claim before saving.save_pages(_, given, fitted, _) { were_read_and_fitted(given, fitted) }

  given = read_plan(options)
  fitted = fitting.fit(given.verse, given.cloth, given.borders) catch e {
    fail Failure.no_room(
      "the frame needs at least {e.needed} stitches, but the cloth has {given.cloth}"
    )
  }

  // Pages that were saved may be stitched from, so a failure after that waits for the warnings.
  var late_failure: Text? = none
  write_chart(options, given, fitted) catch :failed_after_saving(message) { late_failure = message }
  warn_of_left_out(given, fitted)
  if late_failure is some(message) { fail Failure.failed_after_saving(message) }
}

pub fn main() -> u8 {
  options = cli.read<Options>("framefit") catch e { return cli.report(e) }
  run(options) catch failure { return failure.report() }
  0
}
