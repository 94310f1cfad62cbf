// The `tips` command, which reads one day's records and prints the statements.
import cli
import io
import json
import system
import tips { NobodyOnDuty }
import unicode
import tips/clock { span_text }
import tips/day_file { Mistake, read_day }
import tips/statements { TooMuchInTips }
import ./report

// Shares a day's tips by time on duty, and prints each person's statement.
data Options {
  file: cli.File?,  // the day's records, as JSON (standard input if it's left out)
  person: Text?,    // print only this person's statement
}

Options is cli.Cli { file as "FILE", person as "--person NAME" }

data NotOnStaff { name: Text }

fn output_for(input: [u8], person: Text? = none) -> Text {
  // No file makes the reader, the sharing or the layout panic, short of running out of stack.
  claim never panics except ["deep recursion"]

  all = statements.statements(read_day(input))
  name = person else return report.day_text(all)
  own = all.first_where(each => unicode.name_key(each.person) == unicode.name_key(name))
    else fail NotOnStaff { name }
  report.statement_text(own)
}

fn report_error(exit_code: u8, message: Str) -> u8 {
  io.report(exit_code, "tips: {system.unquoted_line(message)}")
}

// Returns the exit code. The buffered ways to print would choose their own if the output was lost.
fn print(output: Str) -> u8 {
  io.write_stdout(output) catch e { return report_error(3, "the output is incomplete: {e}") }
  0
}

fn main() -> u8 {
  options = cli.read<Options>("tips", prints_help: false) catch e {
    if e.reason is :help { return print(e.help.map(line => "{line}\n").join("")) }
    return cli.report(e)
  }

  input = io.reader_or_stdin(options.file?.path()).read_all() catch e {
    return report_error(2, "{e}")
  }

  output = output_for(input, options.person) catch e {
    return report_error(1, match e {
      json.Error(error) => "{error}"
      Mistake(mistake) => "{mistake}"
      NobodyOnDuty { meal } =>
        "table {meal.name}: nobody was on duty for it at {span_text(meal.seated)}"
      TooMuchInTips(_) => "the tips add up to more than can be counted"
      NotOnStaff { name } => "{name} isn't in the staff list"
    })
  }

  print(output)
}
