// The command. This is the only module that reads or writes anything.
import cli
import io
import ./parser
import ./plan
import ./report
import ./side
import ./survey { Survey }

// Turns a cave survey's readings into a map, and reports on its loops.
data Options {
  notebook: cli.File,
  plan: cli.File?,  // save the plan as an SVG file
  side: cli.File?,  // save the unrolled side view as an SVG file
  stations: Bool,   // list every station's position in the report
}

Options is cli.Cli {
  notebook as "NOTEBOOK", plan as "--plan FILE", side as "--side FILE"
}

// There's no way to change a file but the one that `run`'s claim covers.
claim never uses files except [io.reader, io.Reader.read_all, io.is_same_file, io.save_or_print]
claim never uses io.save_or_print except [run]

fn run(options: Options) {
  // The notebook is never overwritten.
  claim before io.save_or_print(out, _) {
    out is some(path) and io.is_same_file(path, options.notebook.path()) returned false
  }

  survey = Survey.of(parser.parse(io.reader(options.notebook.path()).read_all()))
  if options.plan is some(file) { save(file.path(), options.notebook.path(), plan.svg(survey)) }
  if options.side is some(file) {
    // This has to wait until the plan is saved, since only files that exist can be compared.
    if options.plan is some(other) and io.is_same_file(file.path(), other.path()) {
      fail cli.invalid("cave-survey", "--side would overwrite the plan")
    }

    save(file.path(), options.notebook.path(), side.svg(survey))
  }

  io.with_stdout(add => add(report.report(survey, options.stations)))
}

fn save(file: Path, notebook: Path, picture: Str) {
  if io.is_same_file(file, notebook) {
    fail cli.invalid("cave-survey", "a picture would overwrite the notebook")
  }

  io.save_or_print(file, add => add(picture))
}

fn main() -> u8 {
  options = cli.read<Options>("cave-survey") catch e { return cli.report(e) }
  run(options) catch failure {
    return match failure {
      parser.Mistakes(mistakes) => {
        for mistake in mistakes.all {
          io.print_error("{options.notebook.text()}:{mistake.line}: {mistake.message}")
        }

        1
      }
      cli.Error(e) => cli.report(e)
      io.Error(reason) => io.report(2, "cave-survey: {reason}")
    }
  }

  0
}
