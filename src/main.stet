// The `tips` command, which reads one day's records and prints the statements.
import cli
import io
import json
import system
import ./clock { span_text }
import ./day_file { Mistake, read_day }
import ./report
import ./statements { TooMuchInTips }
import ./tips { NobodyOnDuty }

// Shares a day's tips by time on duty, and prints each person's statement.
data Options {
  file: cli.File?,  // the day's records, as JSON (standard input if it's left out)
}

Options is cli.Cli { file as "FILE" }

fn output_for(input: [u8]) -> Text { report.day_text(statements.statements(read_day(input))) }

fn report_error(exit_code: u8, message: Str) -> u8 {
  io.report(exit_code, "tips: {system.unquoted_line(message)}")
}

fn main() -> u8 {
  options = cli.read<Options>("tips") catch e { return cli.report(e) }
  input = io.reader_or_stdin(options.file?.path()).read_all() catch e {
    return report_error(2, "{e}")
  }

  output = output_for(input) catch e {
    return report_error(1, match e {
      json.Error(error) => "{error}"
      Mistake(mistake) => "{mistake}"
      NobodyOnDuty { meal } =>
        "table {meal.name}: nobody was on duty for it at {span_text(meal.seated)}"
      TooMuchInTips(_) => "the tips add up to more than can be counted"
    })
  }

  io.with_stdout(add => add(output)) catch e {
    return report_error(3, "the output is incomplete: {e}")
  }

  0
}
