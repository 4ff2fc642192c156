// The command. This is the only module that reads or writes anything.
import cli
import io
import system
import ./parser
import ./plan
import ./report
import ./side
import ./survey { Survey }

// Turns a cave survey's readings into a map, and reports on its loops.
data Options {
  notebook: cli.File,
  plan: cli.File?,  // save the plan as an SVG file
  side: cli.File?,  // save the unrolled side view as an SVG file
  stations: Bool,   // list every station's position in the report
}

Options is cli.Cli {
  notebook as "NOTEBOOK", plan as "--plan FILE", side as "--side FILE"
}

// No other call reaches a file. Only the last can change one, and `run`'s claim covers it.
claim never uses files except [
  io.reader,
  io.Reader.read_all,
  io.is_same_file,
  io.stat,
  io.stat_no_follow,
  io.open,
  io.File.read_exact,
  io.save_or_print,
]

claim never uses io.save_or_print except [run]

fn run(options: Options) {
  // No notebook is overwritten, whether it's the one that's being read or another.
  claim before io.save_or_print(out, _) {
    out is some(path)
      and io.is_same_file(path, options.notebook.path()) returned false
      and last would_lose_contents(path) returned false
  }

  survey = Survey.of(parser.parse(io.reader(options.notebook.path()).read_all()))
  if options.plan is some(file) {
    save(file.path(), file.text(), options.notebook.path(), plan.svg(survey))
  }

  if options.side is some(file) {
    // This has to wait until the plan is saved, since only files that exist can be compared.
    if options.plan is some(other) and io.is_same_file(file.path(), other.path()) {
      fail cli.invalid("cave-survey", "--side would overwrite the plan")
    }

    save(file.path(), file.text(), options.notebook.path(), side.svg(survey))
  }

  io.with_stdout(add => add(report.report(survey, options.stations)))
}

fn save(file: Path, as_typed: Str, notebook: Path, picture: Str) {
  if io.is_same_file(file, notebook) {
    fail cli.invalid("cave-survey", "a picture would overwrite the notebook")
  }

  if would_lose_contents(file) {
    fail cli.invalid("cave-survey", "a picture would overwrite {system.unquoted_line(as_typed)}")
  }

  io.save_or_print(file, add => add(picture))
}

const picture_start = "<svg"

// Says that saving here would replace a file that has something other than a picture in it.
fn would_lose_contents(path: Path) -> Bool {
  stat = io.stat(path) else return false
  if stat.kind is not :file or stat.size == 0 or is_output_stream(path) { return false }

  start = io.open(path).read_exact(0, picture_start.size) else return true
  start != picture_start.bytes
}

// /dev/stdout and its like are links, which lead to a regular file if the stream is redirected.
// A save then adds to the stream. Under its own name, that same file would be replaced.
fn is_output_stream(path: Path) -> Bool {
  io.stat_no_follow(path)?.kind == :link
    and (io.is_same_file(path, "/dev/stdout") or io.is_same_file(path, "/dev/stderr"))
}

fn main() -> u8 {
  options = cli.read<Options>("cave-survey") catch e { return cli.report(e) }
  run(options) catch failure {
    return match failure {
      parser.Mistakes(mistakes) => {
        for mistake in mistakes.all {
          io.print_error("{options.notebook.text()}:{mistake.line}: {mistake.message}")
        }

        1
      }
      cli.Error(e) => cli.report(e)
      io.Error(reason) => io.report(2, "cave-survey: {reason}")
    }
  }

  0
}
