// The proof that one table's lines, over all the statements, add up to its tip.
part of statements

proof fn lines_add_up(all: [Statement], day: Day, shares: [List<Share>], meal: Table) {
  require all.size == day.staff.size and are_sound(shares, day)
  require every i, statement in all {
    statement.lines == lines_due(day, shares, i, day.tables.size)
  }

  claim all.sum(statement => paid_by(meal, statement.lines)) == tips_left_by(meal, day)

  tables = range_list(0, day.tables.size)
  people = range_list(0, day.staff.size)

  // By person, the parts are the statements' lines.
  prove every person, statement in all {
    paid_by(meal, statement.lines) == tables.sum(at => part_of(meal, day, shares, at, person))
  } by {
    lines_hold_parts(day, shares, meal, person, day.tables.size)
  }

  // By table, they're the tips.
  prove every at in 0..day.tables.size {
    people.sum(person => part_of(meal, day, shares, at, person)) == tip_of(meal, day, at)
  } by {
    parts_make_tip(day, shares, meal, at)
  }

  sum_by_rows_or_columns(
    tables,
    people,
    (at, person) => part_of(meal, day, shares, at, person),
    at => tip_of(meal, day, at),
    person => tables.sum(at => part_of(meal, day, shares, at, person)),
  )
  prove tables.sum(at => tip_of(meal, day, at)) == tips_left_by(meal, day)
  prove all.sum(statement => paid_by(meal, statement.lines))
    == people.sum(person => tables.sum(at => part_of(meal, day, shares, at, person)))
}

// The tip of the table at this position if it's `meal`, or else 0.
spec fn tip_of(meal: Table, day: Day, at: Int) -> Int {
  if day.tables.get(at) == meal { meal.tip.units } else { 0 }
}

// One person's part of that.
spec fn part_of(meal: Table, day: Day, shares: [List<Share>], at: Int, person: Int) -> Int {
  if day.tables.get(at) == meal and shares.get(at) is some(row) {
    amount_at(row, person)
  } else {
    0
  }
}

proof fn parts_make_tip(day: Day, shares: [List<Share>], meal: Table, at: Int) {
  require are_sound(shares, day) and 0 <= at < day.tables.size

  claim range_list(0, day.staff.size).sum(person => part_of(meal, day, shares, at, person))
    == tip_of(meal, day, at)
}

// A table that's left off a statement paid that person nothing.
proof fn lines_hold_parts(day: Day, shares: [List<Share>], meal: Table, person: Int, count: Int) {
  require are_sound(shares, day) and 0 <= person < day.staff.size and 0 <= count <= day.tables.size
  decreases count

  claim paid_by(meal, lines_due(day, shares, person, count))
    == range_list(0, count).sum(at => part_of(meal, day, shares, at, person))

  if count > 0 { lines_hold_parts(day, shares, meal, person, count - 1) }
}
