// The command. It's the only module that reads or writes anything.
import cli
import file_details
import io
import system
import ./booklet { Booklet }
import ./corners { CornerLimit }
import ./design
import ./flaws { Limits }
import ./necks { NeckLimit }
import ./network
import ./paper { Paper }
import ./patterns { Heart }
import ./picture
import ./plan { Plan }
import ./printout
import ./report
import ./tiling

type Longest = F64 where it >= 0.0, "can't be negative"
type LeadWidth = F64 where 0.0 < it <= 100.0, "must be above 0 and at most 100"

// Turns one wedge of a round window into a stained glass design that can be cut, drawn as SVG.
data Options {
  design: cli.FileOrDash,      // the design file, or - for standard input
  out: cli.File?,              // where to save the picture, in place of standard output
  corner: CornerLimit = 30.0,  // the sharpest inward turn that you can cut
  neck: NeckLimit = 5.0,       // the thinnest glass that you can cut
  longest: Longest?,           // the longest line to add, which is the radius unless you say
  lead: LeadWidth = 3.0,       // how wide to draw the lead
  patterns: cli.File?,         // where to save true-size patterns, as HTML to print
  heart: Heart = 1.5,          // how thick the lead's heart is, which the patterns leave room for
  paper: Paper = :a4,          // what the patterns are printed on
}

Options is cli.Cli {
  design as "DESIGN"
  out as "-o --out FILE"
  corner as "--corner DEGREES"
  neck as "--neck MM"
  longest as "--longest MM"
  lead as "--lead MM"
  patterns as "--patterns FILE"
  heart as "--heart MM"
  paper as "--paper"
}

type Failure = bad_design(Text) | cannot_start(Text) | write_failed(Text)

fn read_design(options: Options) -> Text {
  if options.out is some(out) and is_design(out.path(), options.design) {
    fail Failure.cannot_start("--out is the design file")
  }

  if options.patterns is some(file) and is_design(file.path(), options.design) {
    fail Failure.cannot_start("--patterns is the design file")
  }

  bytes = io.reader_or_stdin(options.design.path()).read_all()
  bytes.into_text() else fail Failure.bad_design("the design isn't UTF-8 text")
}

// Standard input is a file too, after `< FILE`.
fn is_design(path: Path, source: cli.FileOrDash) -> Bool {
  if source.path() is some(named) { return io.is_same_file(named, path) }
  Stdin.stat_file() is :ok(input) and io.stat(path) is some(file) and file.is_same_file(input)
}

fn check_patterns_apart(options: Options) {
  patterns = options.patterns else return
  picture: Path = options.out?.path() else "/dev/stdout"
  if is_same_place(patterns.path(), picture) {
    fail Failure.cannot_start("--patterns is where the picture goes")
  }

  list: Path = if options.prints_picture() { "/dev/stderr" } else { "/dev/stdout" }
  if is_same_place(patterns.path(), list) {
    fail Failure.cannot_start("--patterns is where the list goes")
  }
}

// Neither has to exist yet, and either may be a link to a file that doesn't.
fn is_same_place(first: Path, second: Path) -> Bool {
  match (io.stat(first), io.stat(second)) {
    (some(a), some(b)) => a.is_same_file(b)
    (none, none) => {
      (a, b) = (file_details.resolve_link(first), file_details.resolve_link(second))
      io.is_within(a, b) and io.is_within(b, a)
    }
    else => false
  }
}

fn Options.prints_picture(self) -> Bool {
  out = @out else return true
  out.text() is "/dev/stdout" | "/dev/fd/1"
}

fn make_plan(text: Str, options: Options) -> Plan {
  {
    drawing = design.parse(text)
    longest = options.longest else drawing.radius
    Plan.new(drawing, Limits { corner: options.corner, neck: options.neck, longest })
  } catch e {
    fail Failure.bad_design(match e {
      design.Mistake(mistake) => mistake.describe()
      network.Tangle(tangle) => "too many lines cross near {report.coordinates(tangle.at)}"
      tiling.Misfit(misfit) => "the pieces don't fit together near {report.coordinates(misfit.at)}"
    })
  }
}

fn make_booklet(plan: Plan, options: Options) -> Booklet {
  Booklet.new(plan, options.heart, options.paper) catch e {
    fail Failure.bad_design(
      "the patterns can have at most {booklet.max_pages} pages, and these need {e.count}"
    )
  }
}

fn run(options: Options) {
  check_patterns_apart(options) catch io.Error(e) { fail Failure.write_failed("{e}") }
  text = read_design(options) catch io.Error(e) { fail Failure.cannot_start("{e}") }
  plan = make_plan(text, options)
  for warning in plan.warnings { io.print_error("glass: {warning.describe()}") }

  write(plan, options) catch io.Error(e) { fail Failure.write_failed("{e}") }
}

// The cut list goes to standard output only if the picture doesn't.
fn write(plan: Plan, options: Options) {
  var list = report.cut_list(plan)
  if options.patterns is some(file) {
    book = make_booklet(plan, options)
    io.save_or_print(file.path(), add => add(printout.draw(book)))
    list.add(report.pattern_list(plan, book))
  }

  io.save_or_print(options.out?.path(), add => add(picture.draw(plan, options.lead)))
  if not options.prints_picture() {
    io.write_stdout(list)
  } else if Stderr.write(list) is :failed(_) {
    fail Failure.write_failed("the cut list couldn't be written to standard error")
  }
}

fn main() -> u8 {
  options = cli.read<Options>("glass") catch e { return cli.report(e) }
  run(options) catch failure {
    return match failure {
      :bad_design(message) => report_error(1, message)
      :cannot_start(message) => report_error(2, message)
      :write_failed(message) => report_error(3, message)
    }
  }

  0
}

fn report_error(exit_code: u8, message: Str) -> u8 {
  io.report(exit_code, "glass: {system.unquoted_line(message)}")
}
