// Carries the proof in splitting.stet from the shares to the statements, which are what's printed.
part of statements

pub proof fn splitting_changes_no_statement(
  day: Day,
  split: Day,
  who: Size,
  at: Size,
  minute: Minute,
) {
  require tips.differs_only_in_staff(day, split)
  require who < day.staff.size and split.staff.size == day.staff.size
  require tips.is_split(day.staff[who], split.staff[who], at, minute)
  require split.staff[who].name == day.staff[who].name
  require every i in 0..day.staff.size { i == who or split.staff[i] == day.staff[i] }

  claim if statements(day) returns before and statements(split) returns after { after == before }
  claim (statements(split) succeeds) == (statements(day) succeeds)

  tips.splitting_changes_no_share(day, split, who, at, minute)
  if statements(day) returns before and statements(split) returns after {
    shares = share_tips(day)
    prove every i in 0..day.staff.size { after[i] == before[i] } by {
      same_shares_same_lines(day, split, shares, i, day.tables.size)
    }
  }
}

proof fn same_shares_same_lines(
  day: Day,
  other: Day,
  shares: [List<Share>],
  person: Int,
  count: Int,
) {
  require other.tables == day.tables and other.staff.size == day.staff.size
  require are_sound(shares, day), are_sound(shares, other)
  decreases count

  claim lines_due(other, shares, person, count) == lines_due(day, shares, person, count)

  if count > 0 {
    same_shares_same_lines(day, other, shares, person, count - 1)
  }
}
