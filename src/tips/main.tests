// These tests run the real main on a simulated machine.
import sim
import server/scenarios { CommandResult, run_command }
import ../model { any_day, model_shares }
import ../../records { Day, Shift, Soles, Span }
import ./written_day { day_json, time_text }

const sunday: Str = embed "../../examples/sunday.json"
const sunday_statements: Str = embed "../../examples/sunday.txt"

fn with_tool(scene: fn()) {
  scenarios.run(main, autostart: false, files: [("sunday.json", sunday)], scene)
}

fn refused(message: Str) -> CommandResult {
  CommandResult { exit_code: 1, stderr: "tips: {message}\n" }
}

test "prints everybody's statement, from a file or standard input" with scenarios {
  with_tool(() => {
    expect run_command("sunday.json") == CommandResult { stdout: sunday_statements }
    expect run_command("", input: sunday) == CommandResult { stdout: sunday_statements }
  })
}

test "--person prints one statement, however the name is capitalized" with scenarios {
  with_tool(() => {
    ines = sunday_statements.split_text("\n\n").get(2) else panic("Inés is third")
    expect run_command("sunday.json --person INÉS") == CommandResult { stdout: "{ines}\n" }
    expect run_command("sunday.json --person ' inés '") == CommandResult { stdout: "{ines}\n" }
    expect run_command("sunday.json --person In") == refused("In isn't in the staff list")
    expect run_command("sunday.json --person Zoe") == refused("Zoe isn't in the staff list")
  })
}

test "a day that can't be shared prints why, and no statement" with scenarios {
  with_tool(() => {
    expect run_command(
      "",
      input: sunday.replace(`"15:30", "closed": "17:00"`, `"18:00", "closed": "19:00"`),
    ) == refused("table 8: nobody was on duty for it at 18:00-19:00")
    expect run_command("", input: sunday.replace("Rosa", "ANA"))
      == refused("ANA: this name is in the staff list twice")
    expect run_command("", input: sunday.replace("80.00", "-80"))
      == refused(`"tables[1].tip": must be at least 0`)
    expect run_command("", input: sunday.replace("80.00", "92233720368547758.07"))
      == refused("the tips add up to more than can be counted")
  })
}

test "a file that can't be read ends with 2" with scenarios {
  with_tool(() => {
    expect run_command("x")
      == CommandResult { exit_code: 2, stderr: "tips: \"x\": no such file or folder\n" }
  })
}

test "a wrong command line ends with 2, and prints no statement" with scenarios {
  (arguments, message) = each(
    ("sunday.json --persn Ana", "unknown option --persn. Did you mean --person?"),
    ("sunday.json --person", "--person needs a value after it: NAME"),
    ("sunday.json Ana", "too many arguments for [FILE]: expected at most 1"),
  )
  with_tool(() => {
    expect run_command(arguments)
      == CommandResult { exit_code: 2, stderr: "tips: {message} (see --help)\n" }
  })
}

test "--help prints the usage" with scenarios {
  usage = """
    usage: tips [options] [FILE]
    Shares a day's tips by time on duty, and prints each person's statement.
      FILE           the day's records, as JSON (standard input if it's left out)
      --person NAME  print only this person's statement
      -h, --help
    """
  with_tool(() => {
    expect run_command("--help") == CommandResult { stdout: "{usage}\n" }
  })
}

test "a name can't put control characters on the terminal" {
  expect not output_for(sunday.replace("Rosa", `\u001b[2J`).replace("hall", `\u001b[2J`)).has(27)
}

test "a damaged file is refused, or else shared in full" (position: u16, new_byte: u8?) {
  var input = copy sunday.bytes
  index = Int(position) % input.size
  if new_byte is some(byte) { input[index] = byte } else { _ = input.remove(index) }
  output = output_for(input) catch _ { return }
  expect output.ends_with("S/ {read_day(input).tables.sum(meal => meal.tip)}\n")
}

// The widths of the columns are left to the Sunday example.
fn single_spaced(text: Str) -> Text {
  text.lines().map(line => line.words().list().join(" ") + "\n").join("")
}

fn model_statement(day: Day, person: Size) -> Text {
  var text = "{day.staff[person].name}\nTable Section Seated Tip Minutes Floor Prep Share\n"
  var floor: Soles = 0, prep: Soles = 0
  for meal in day.tables {
    shares = model_shares(day, meal) else panic("the day can be shared")
    own = shares[person]
    if own.minutes == 0 and own.prep == 0 { continue }
    seated = "{time_text(meal.seated.from)}-{time_text(meal.seated.to)}"
    text.add("{meal.name} {meal.section} {seated} {meal.tip} ")
    text.add("{own.minutes} {own.floor} {own.prep} {own.floor + own.prep}\n")
    floor += own.floor
    prep += own.prep
  }

  text + "Total {floor} {prep} {floor + prep}\n"
}

// Every table has somebody to go to, and one may be listed twice, as a bill that's split evenly is.
fn any_shared_day(largest_tip: u16) -> Day {
  var day = any_day(largest_tip)

  // A file is refused if it has a break or an assignment that misses every shift.
  for edit person in day.staff {
    shifts = person.shifts.map(shift => shift.during)
    person.breaks.retain(pause => shifts.any(shift => shift.overlaps(pause)))
    person.assignments.retain(each => shifts.any(shift => shift.overlaps(each.during)))
  }

  day.tables = day.tables.filter(meal => model_shares(day, meal) is not none)
  if day.tables.get(Sim.below(3)) is some(meal) { day.tables.push(meal) }
  day
}

test "the text that a file gives agrees with the model" (largest_tip: u16) {
  day = any_shared_day(largest_tip)
  var everybody = ""
  for i, person in day.staff {
    expected = model_statement(day, i)
    expect single_spaced(output_for(day_json(day), person.name)) == expected
    everybody.add("{expected}\n")
  }

  expect single_spaced(output_for(day_json(day)))
    == "{everybody}Shared in all: S/ {day.tables.sum(meal => meal.tip)}\n"
}

test "splitting shifts in the file changes nothing that's printed" (largest_tip: u16) {
  day = any_shared_day(largest_tip)
  var split = copy day
  for edit person in split.staff { person.shifts = person.shifts.flat_map(split_anywhere) }
  expect output_for(day_json(split)) == output_for(day_json(day))
}

fn split_anywhere(shift: Shift) -> List<Shift> {
  Span { from, to } = shift.during
  if to - from == 1 { return [shift] }
  minute = from + 1 + Sim.below(to - from - 1)
  [
    Shift { ..shift, during: Span { from: minute, to } },
    Shift { ..shift, during: Span { from, to: minute } },
  ]
}
