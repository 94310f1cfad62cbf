// Gives each person a statement of what they get, table by table.
pub module

part by_tables, split_statements

import ./records { Amount, Day, Minute, Person, Soles, Table }
import ./tips { Share, prepared, served, share_tips }

pub data Line { meal: Table, share: Share }

// The lines are in the order of the day's tables.
pub data Statement { person: Text, lines: List<Line>, total: Amount }

// The day's tips add up to more than an Amount can hold.
pub data TooMuchInTips {}

// Returns a statement for each of the staff, even for those who get nothing.
pub fn statements(day: Day) -> List<Statement> fails TooMuchInTips | tips.NobodyOnDuty {
  // No day makes it panic. The exception is for `big`, which recurses on very long numbers.
  claim never panics except ["deep recursion"]
  claim terminates

  spec all_tips = day.tables.sum(meal => meal.tip.units)
  claim fails
    == (all_tips > Int.max_value() or any meal in day.tables { tips.is_unclaimed(day, meal) })

  // A refusal gives a reason that's true, so the manager isn't sent to the wrong record.
  claim if fails TooMuchInTips(_) { all_tips > Int.max_value() }
  claim if fails tips.NobodyOnDuty(refusal) {
    day.tables.has(refusal.meal) and tips.is_unclaimed(day, refusal.meal)
  }

  claim if succeeds {
    result.size == day.staff.size and result.sum(statement => statement.total.units) == all_tips
  }

  claim if succeeds {
    every i, statement in result { is_statement_of(statement, day.staff[i], day) }
  }

  // The lines are the shares that `share_tips` gives, each under its own table.
  claim if succeeds {
    spec by_table = share_tips(day)
    every i, statement in result {
      statement.lines == lines_due(day, by_table, i, day.tables.size)
    }
  }

  // One table's lines, over all the statements, add up to its tip.
  claim if succeeds {
    every meal in day.tables {
      result.sum(statement => paid_by(meal, statement.lines)) == tips_left_by(meal, day)
    }
  }

  // Nobody gets a floor share from a table that was seated after they left.
  claim if succeeds {
    every i, statement in result {
      every line in statement.lines {
        if day.staff[i].shifts.all(shift => shift.during.to <= line.meal.seated.from) {
          line.share.floor == 0
        }
      }
    }
  }

  // Nobody gets more than all the tips, so no person's total can overflow if this one doesn't.
  if total_tips(day) is none { fail TooMuchInTips {} }

  shares = share_tips(day)
  all = List.filled_by(day.staff.size, person => statement_for(day, shares, person))

  // Adding the shares up by person gives the same as adding them up by table.
  proof sum_by_rows_or_columns(
    shares,
    range_list(0, day.staff.size),
    (row, person) => amount_at(row, person),
    row => row.sum(share => share.floor.units + share.prep.units),
    person => shares.sum(row => amount_at(row, person)),
  )

  // By table, they're the tips.
  prove shares.sum(row => row.sum(share => share.floor.units + share.prep.units)) == all_tips

  // By person, they're the statements' totals.
  prove all.sum(statement => statement.total.units)
    == range_list(0, day.staff.size).sum(person => shares.sum(row => amount_at(row, person)))

  // The same goes for each table alone.
  prove every meal in day.tables {
    all.sum(statement => paid_by(meal, statement.lines)) == tips_left_by(meal, day)
  } by {
    lines_add_up(all, day, shares, meal)
  }

  all
}

pub spec fn is_statement_of(statement: Statement, person: Person, day: Day) -> Bool {
  statement.person == person.name
    and statement.total.units
      == statement.lines.sum(line => line.share.floor.units + line.share.prep.units)
    and every line in statement.lines {
      day.tables.has(line.meal)
        and (line.share.floor == 0 or served(person, line.meal))
        and (line.share.prep == 0 or prepared(person, day))
    }
}

// A person's lines for the day's first `count` tables: one for each table that they served,
// whatever its tip, or that paid them for preparation.
pub spec fn lines_due(day: Day, shares: [List<Share>], person: Int, count: Int) -> [Line] {
  decreases count

  worker = day.staff.get(person) else return []
  meal = day.tables.get(count - 1) else return []
  row = shares.get(count - 1) else return []
  share = row.get(person) else return []
  earlier = lines_due(day, shares, person, count - 1)
  if served(worker, meal) or share.prep > 0 { earlier + [Line { meal, share }] } else { earlier }
}

pub spec fn paid_by(meal: Table, lines: [Line]) -> Int {
  lines.sum(line => if line.meal == meal {
    line.share.floor.units + line.share.prep.units
  } else {
    0
  })
}

// Split bills may be alike in every field. Their lines can't be told apart, so they count together.
pub spec fn tips_left_by(meal: Table, day: Day) -> Int {
  day.tables.sum(other => if other == meal { meal.tip.units } else { 0 })
}

spec fn are_sound(shares: [List<Share>], day: Day) -> Bool {
  shares.size == day.tables.size
    and every i, row in shares { tips.is_sound(row, day, day.tables[i]) }
}

spec fn amount_at(shares: [Share], person: Int) -> Int {
  if shares.get(person) is some(share) { share.floor.units + share.prep.units } else { 0 }
}

fn total_tips(day: Day) -> Soles? {
  claim (result is none) == (day.tables.sum(meal => meal.tip.units) > Int.max_value())

  var total: Soles = 0
  for meal in day.tables { total = try total.checked_add(meal.tip) }
  total
}

// A table is listed if the person was on duty for it, even if that earned nothing, or if it paid
// them for preparation.
fn statement_for(day: Day, shares: [List<Share>], person: Size) -> Statement {
  proved require person < day.staff.size and are_sound(shares, day)
  proved require day.tables.sum(meal => meal.tip.units) <= Int.max_value()

  claim never panics
  claim result.lines == lines_due(day, shares, person, day.tables.size)
  claim is_statement_of(result, day.staff[person], day)
  claim result.total.units == shares.sum(row => amount_at(row, person))

  var lines = List<Line>(), total: Amount = 0
  for at, meal in day.tables {
    // The lines so far are right, and their total fits because the tips' does.
    invariant lines == lines_due(day, shares, person, at)
    invariant total.units <= day.tables[..at].sum(done => done.tip.units)

    share = shares[at][person]
    if share == Share { minutes: 0, floor: 0, prep: 0 } { continue }
    lines.push(Line { meal, share })
    total += share.floor + share.prep
  }

  Statement { person: day.staff[person].name, lines, total }
}
