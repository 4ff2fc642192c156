// The command. This is the only module that reads or writes anything.
import cli
import io
import ./parser
import ./plan
import ./report
import ./survey { Survey }

// Turns a cave survey's readings into a map, and reports on its loops.
data Options {
  notebook: cli.File,
  plan: cli.File?,  // save the plan as an SVG file
  stations: Bool,   // list every station's position in the report
}

Options is cli.Cli { notebook as "NOTEBOOK", plan as "--plan FILE" }

fn run(options: Options) {
  notebook = parser.parse(io.reader(options.notebook.path()).read_all())
  survey = Survey.of(notebook)
  if options.plan is some(file) {
    refuse_overwriting(file, options.notebook, "--plan would overwrite the notebook")
    io.save_or_print(file.path(), add => add(plan.svg(survey)))
  }

  io.write_stdout(report.report(survey, options.stations))
}

fn refuse_overwriting(output: cli.File, kept: cli.File, message: LogLine) {
  if io.is_same_file(output.path(), kept.path()) { fail cli.invalid("cave-survey", message) }
}

fn main() -> u8 {
  options = cli.read<Options>("cave-survey") catch e { return cli.report(e) }
  run(options) catch failure {
    return match failure {
      parser.Mistakes(mistakes) => {
        for mistake in mistakes.all {
          io.print_error("{options.notebook.text()}:{mistake.line}: {mistake.message}")
        }

        1
      }
      cli.Error(e) => cli.report(e)
      io.Error(reason) => io.report(2, "cave-survey: {reason}")
    }
  }

  0
}
