// These tests run the real main on a simulated machine.
import server/scenarios { CommandResult, run_command }

const sunday: Str = embed "../examples/sunday.json"
const sunday_statements: Str = embed "../examples/sunday.txt"

fn with_tool(scene: fn()) {
  scenarios.run(main, autostart: false, files: [("sunday.json", sunday)], scene)
}

fn refused(message: Str) -> CommandResult {
  CommandResult { exit_code: 1, stderr: "tips: {message}\n" }
}

test "prints everybody's statement, from a file or standard input" with scenarios {
  with_tool(() => {
    expect run_command("sunday.json") == CommandResult { stdout: sunday_statements }
    expect run_command("", input: sunday) == CommandResult { stdout: sunday_statements }
  })
}

test "--person prints one statement, however the name is capitalized" with scenarios {
  with_tool(() => {
    ines = sunday_statements.split_text("\n\n").get(2) else panic("Inés is third")
    expect run_command("sunday.json --person INÉS") == CommandResult { stdout: "{ines}\n" }
    expect run_command("sunday.json --person Zoe") == refused("Zoe isn't in the staff list")
  })
}

test "a day that can't be shared prints why, and no statement" with scenarios {
  with_tool(() => {
    expect run_command(
      "",
      input: sunday.replace(`"15:30", "closed": "17:00"`, `"18:00", "closed": "19:00"`),
    ) == refused("table 8: nobody was on duty for it at 18:00-19:00")
    expect run_command("", input: sunday.replace("Rosa", "ANA"))
      == refused("ANA: this name is in the staff list twice")
    expect run_command("", input: sunday.replace("80.00", "-80"))
      == refused(`"tables[1].tip": must be at least 0`)
    expect run_command("", input: sunday.replace("80.00", "92233720368547758.07"))
      == refused("the tips add up to more than can be counted")
  })
}

test "a file that can't be read ends with 2" with scenarios {
  with_tool(() => {
    expect run_command("x")
      == CommandResult { exit_code: 2, stderr: "tips: \"x\": no such file or folder\n" }
  })
}

test "a wrong command line ends with 2, and prints no statement" with scenarios {
  (arguments, message) = each(
    ("sunday.json --persn Ana", "unknown option --persn. Did you mean --person?"),
    ("sunday.json --person", "--person needs a value after it: NAME"),
    ("sunday.json Ana", "too many arguments for [FILE]: expected at most 1"),
  )
  with_tool(() => {
    expect run_command(arguments)
      == CommandResult { exit_code: 2, stderr: "tips: {message} (see --help)\n" }
  })
}

test "--help prints the usage" with scenarios {
  usage = """
    usage: tips [options] [FILE]
    Shares a day's tips by time on duty, and prints each person's statement.
      FILE           the day's records, as JSON (standard input if it's left out)
      --person NAME  print only this person's statement
      -h, --help
    """
  with_tool(() => {
    expect run_command("--help") == CommandResult { stdout: "{usage}\n" }
  })
}

test "a name can't put control characters on the terminal" {
  expect not output_for(sunday.replace("Rosa", `\u001b[2J`).replace("hall", `\u001b[2J`)).has(27)
}

test "a damaged file is refused, or else shared in full" (position: u16, new_byte: u8?) {
  var input = copy sunday.bytes
  index = Int(position) % input.size
  if new_byte is some(byte) { input[index] = byte } else { _ = input.remove(index) }
  output = output_for(input) catch _ { return }
  expect output.ends_with("S/ {read_day(input).tables.sum(meal => meal.tip)}\n")
}
