// framefit [PLAN] [-o CHART]
import cli
import io
import system
import ./drawing
import ./fitting
import ./plan

// Fits nested cross-stitch borders around a verse, and draws the chart as SVG.
data Options {
  plan: cli.File?,  // the verse, cloth, threads and bands (default: standard input)
  out: cli.File?,   // where to save the chart (default: standard output)
}

Options is cli.Cli { plan as "PLAN", out as "-o --out" }

type Failure = no_room(Text) | bad_input(Text) | write_failed(Text)

fn cannot_write(cause: io.Error) -> Failure { :write_failed("couldn't write the chart: {cause}") }

// The plan's file is known by what it holds, since on standard input it has no name. A pipe or a
// device isn't read, and nor is an empty file, which has no plan to lose.
fn holds_plan(path: Path, plan_bytes: [u8]) -> Bool {
  found = io.stat(path) else return false
  found.kind is :file and 0 < found.size == plan_bytes.size and io.read(path) == plan_bytes
}

fn read_plan(options: Options) -> plan.Plan {
  bytes = io.reader_or_stdin(options.plan?.path()).read_all() catch e {
    fail Failure.bad_input("{e}")
  }

  if options.out is some(out) {
    is_plan = holds_plan(out.path(), bytes) catch e { fail cannot_write(e) }
    if is_plan { fail Failure.bad_input("the chart would overwrite the plan") }
  }

  text = bytes.utf8() else fail Failure.bad_input("the plan isn't UTF-8 text")
  plan.parse(text) catch mistake {
    place = if mistake.line is some(line) { "line {line}: " } else { "" }
    fail Failure.bad_input("{place}{mistake.message}")
  }
}

fn run(options: Options) {
  // What's drawn is the frame that was fitted to this plan.
  claim before drawing.draw(drawn_plan, drawn_frame) {
    last read_plan returned wanted
      and wanted == drawn_plan
      and last fitting.fit(verse, cloth, borders) returned fitted
      and verse == wanted.verse
      and cloth == wanted.cloth
      and borders == wanted.borders
      and fitted == drawn_frame
  }

  given = read_plan(options)
  frame = fitting.fit(given.verse, given.cloth, given.borders) catch e {
    fail Failure.no_room(
      "the frame needs at least {e.needed} stitches, but the cloth has {given.cloth}"
    )
  }

  svg = drawing.draw(given, frame)
  io.save_or_print(options.out?.path(), add => add(svg)) catch e { fail cannot_write(e) }
}

fn report(exit_code: u8, message: Str) -> u8 {
  io.report(exit_code, "framefit: {system.unquoted_line(message)}")
}

fn main() -> u8 {
  options = cli.read<Options>("framefit") catch e { return cli.report(e) }
  run(options) catch failure {
    return match failure {
      :no_room(message) => report(1, message)
      :bad_input(message) => report(2, message)
      :write_failed(message) => report(3, message)
    }
  }

  0
}
