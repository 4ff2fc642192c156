// The command. This is the only module that reads or writes anything.
import cli
import io
import ./parser
import ./report
import ./survey { Survey }

// Turns a cave survey's readings into a map, and reports on its loops.
data Options {
  notebook: cli.FileOrDash,
  stations: Bool,  // list every station's position in the report
}

Options is cli.Cli { notebook as "NOTEBOOK" }

fn run(options: Options) {
  notebook = parser.parse(io.reader_or_stdin(options.notebook.path()).read_all())
  io.write_stdout(report.report(Survey.of(notebook), options.stations))
}

fn main() -> u8 {
  options = cli.read<Options>("cave-survey") catch e { return cli.report(e) }
  run(options) catch failure {
    return match failure {
      parser.Mistakes(mistakes) => {
        for mistake in mistakes.all {
          io.print_error("{options.notebook.text()}:{mistake.line}: {mistake.message}")
        }

        1
      }
      io.Error(reason) => io.report(2, "cave-survey: {reason}")
    }
  }

  0
}
