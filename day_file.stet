// Reads a day from the manager's JSON file, which README.md describes.
//
// A slip in the records would quietly move money from one person to another. So this refuses a name
// that wasn't declared, and a record that can't have been meant.
pub module

import json { Json }
import unicode
import ./clock { ClockTime, span_text }
import ./records { Amount, Assignment, Day, Percent, Person, Role, Shift, Span, Table, has_overlap }

data DayFile {
  opening: ClockTime,
  prep_percent: Percent,
  roles: Map<Text, Role>,
  sections: List<Text>,
  staff: List<PersonEntry>,
  tables: List<TableEntry>,
}

DayFile is Json

data PersonEntry {
  name: Name,
  shifts: List<ShiftEntry>,
  assignments: List<AssignmentEntry> = [],
  breaks: List<BreakEntry> = [],
}

data ShiftEntry { role: Text, from: ClockTime, to: ClockTime }
data AssignmentEntry { section: Text, from: ClockTime, to: ClockTime }
data BreakEntry { from: ClockTime, to: ClockTime }
data TableEntry { name: Name, section: Text, opened: ClockTime, closed: ClockTime, tip: Amount }

type Name = Text where not it.is_blank(), "can't be blank"

// `subject` is the person or the table whose record is wrong.
pub data Mistake { subject: Text, problem: Problem }

pub type Problem =
  | listed_twice
  | unknown_role(Text)
  | unknown_section(Text)
  | ends_too_early(from: ClockTime, to: ClockTime)
  | shifts_overlap
  | outside_shifts(Span)

pub Mistake is Shown {
  fn text(self) -> Text {
    reason = match @problem {
      :listed_twice => "this name is in the staff list twice"
      :unknown_role(role) => "the role \"{role}\" isn't in \"roles\""
      :unknown_section(section) => "the section \"{section}\" isn't in \"sections\""
      :ends_too_early(from, to) =>
        "{from}-{to} doesn't end after it starts (write 24:30 for half past midnight)"
      :shifts_overlap => "two shifts overlap"
      :outside_shifts(span) => "the break or assignment at {span_text(span)} is outside every shift"
    }

    "{@subject}: {reason}"
  }
}

pub fn read_day(source: [u8]) -> Day fails json.Error | Mistake {
  file = json.decode_strict<DayFile>(source)

  var staff = List<Person>(), names = Set<Text>()
  for entry in file.staff {
    if not names.add(unicode.name_key(entry.name)) {
      fail Mistake { subject: entry.name, problem: :listed_twice }
    }

    staff.push(file.person(entry) catch problem { fail Mistake { subject: entry.name, problem } })
  }

  tables = file.tables.map(entry => {
    file.meal(entry) catch problem { fail Mistake { subject: "table {entry.name}", problem } }
  })

  Day { opening: file.opening.minute, prep_percent: file.prep_percent, staff, tables }
}

fn DayFile.person(self, entry: PersonEntry) -> Person {
  shifts = entry.shifts.map(shift => Shift {
    role: @roles.get(shift.role) else fail Problem.unknown_role(shift.role),
    during: span(shift.from, shift.to),
  })

  if has_overlap(shifts) { fail Problem.shifts_overlap }

  assignments = entry.assignments.map(assignment => Assignment {
    section: @section(assignment.section),
    during: span_at_work(shifts, assignment.from, assignment.to),
  })

  breaks = entry.breaks.map(pause => span_at_work(shifts, pause.from, pause.to))
  Person { name: entry.name, shifts, assignments, breaks }
}

fn DayFile.meal(self, entry: TableEntry) -> Table {
  // A bill that's opened and closed in the same minute goes to those on duty in that minute.
  is_instant = entry.closed == entry.opened and entry.closed.minute < records.end_of_day
  closed = if is_instant { ClockTime { minute: entry.closed.minute + 1 } } else { entry.closed }
  Table {
    name: entry.name,
    section: @section(entry.section),
    seated: span(entry.opened, closed),
    tip: entry.tip,
  }
}

fn DayFile.section(self, name: Text) -> Text {
  if not @sections.has(name) { fail Problem.unknown_section(name) }
  name
}

fn span(from: ClockTime, to: ClockTime) -> Span {
  if to.minute <= from.minute { fail Problem.ends_too_early(from, to) }
  Span { from: from.minute, to: to.minute }
}

// A span may run past a shift. One that misses them all is likely a slip, such as 03:00 for 15:00.
fn span_at_work(shifts: [Shift], from: ClockTime, to: ClockTime) -> Span {
  during = span(from, to)
  if not shifts.any(shift => shift.during.overlaps(during)) { fail Problem.outside_shifts(during) }
  during
}
