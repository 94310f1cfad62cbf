// Writes a day as the manager's file, so that tests can give generated days to the command.
import ../../records { Day, Person, Role, Span, Table }

pub fn day_json(day: Day) -> Text {
  roles = Set.of(day.staff.flat_map(person => person.shifts.map(shift => role_entry(shift.role))))
  """
    \{
      "opening": "{time_text(day.opening)}",
      "prep_percent": {day.prep_percent},
      "roles": \{ {roles.keys().join(",")} },
      "sections": ["terrace", "hall"],
      "staff": [{day.staff.map(person_json).join(",")}],
      "tables": [{day.tables.map(table_json).join(",")}]
    }
    """
}

pub fn time_text(minute: Int) -> Text { "{(minute / 60).zero_pad(2)}:{(minute % 60).zero_pad(2)}" }

fn role_name(role: Role) -> Text { "{role.weight} {role.prep_weight} {role.all_sections}" }

fn role_entry(role: Role) -> Text {
  """
    "{role_name(role)}": \{
      "weight": {role.weight},
      "prep_weight": {role.prep_weight},
      "all_sections": {role.all_sections}
    }
    """
}

fn person_json(person: Person) -> Text {
  shifts =
    person.shifts.map(each => "\{\"role\": \"{role_name(each.role)}\", {times(each.during)}}")
  assignments =
    person.assignments.map(each => "\{\"section\": \"{each.section}\", {times(each.during)}}")
  breaks = person.breaks.map(pause => "\{{times(pause)}}")
  """
    \{
      "name": "{person.name}",
      "shifts": [{shifts.join(",")}],
      "assignments": [{assignments.join(",")}],
      "breaks": [{breaks.join(",")}]
    }
    """
}

fn times(span: Span) -> Text {
  "\"from\": \"{time_text(span.from)}\", \"to\": \"{time_text(span.to)}\""
}

fn table_json(meal: Table) -> Text {
  """
    \{
      "name": "{meal.name}",
      "section": "{meal.section}",
      "opened": "{time_text(meal.seated.from)}",
      "closed": "{time_text(meal.seated.to)}",
      "tip": {meal.tip}
    }
    """
}
