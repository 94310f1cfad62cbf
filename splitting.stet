// The proof that splitting one shift into two adjoining records never changes anyone's share.
part of tips

// `after` is `before` with one shift written as two that meet at `minute`. The shifts may be listed
// in any order.
pub spec fn is_split(before: Person, after: Person, at: Size, minute: Minute) -> Bool {
  shift = before.shifts.get(at) else return false
  if not shift.during.from < minute < shift.during.to { return false }
  first = Shift { role: shift.role, during: Span { from: shift.during.from, to: minute } }
  second = Shift { role: shift.role, during: Span { from: minute, to: shift.during.to } }
  is_permutation(after.shifts, before.shifts.without(at) + [first, second])
    and after.assignments == before.assignments
    and after.breaks == before.breaks
}

pub proof fn splitting_changes_no_share(day: Day, split: Day, who: Size, at: Size, minute: Minute) {
  require differs_only_in_staff(day, split)
  require who < day.staff.size and split.staff.size == day.staff.size
  require is_split(day.staff[who], split.staff[who], at, minute)
  require every i in 0..day.staff.size { i == who or split.staff[i] == day.staff[i] }

  claim if share_tips(day) returns before and share_tips(split) returns after { after == before }

  // `share_tips` fails just if a table is unclaimed, so it refuses both days or neither.
  claim every meal in day.tables { is_unclaimed(split, meal) == is_unclaimed(day, meal) }

  // The two halves cover the same minutes as the whole, so the duty is the same.
  prove every time: Minute {
    day.staff[who].role_at(time) == split.staff[who].role_at(time)
  } by {
    split_keeps_role(day.staff[who], split.staff[who], at, minute, time)
  }

  same_duty_same_shares(day, split)
}

pub spec fn differs_only_in_staff(day: Day, other: Day) -> Bool {
  other.opening == day.opening
    and other.prep_percent == day.prep_percent
    and other.tables == day.tables
}

proof fn split_keeps_role(before: Person, after: Person, at: Size, minute: Minute, time: Minute) {
  require is_split(before, after, at, minute)

  claim before.role_at(time) == after.role_at(time)
}

proof fn same_duty_same_shares(day: Day, other: Day) {
  require differs_only_in_staff(day, other), has_same_duty(day.staff, other.staff)

  claim if share_tips(day) returns before and share_tips(other) returns after { after == before }
  claim every meal in day.tables { is_unclaimed(other, meal) == is_unclaimed(day, meal) }

  prove every meal in day.tables {
    share_tip(day, meal, preparation_points(day))
      == share_tip(other, meal, preparation_points(other))
  } by {
    same_duty_same_table(day, other, meal)
  }
}

proof fn same_duty_same_table(day: Day, other: Day, meal: Table) {
  require differs_only_in_staff(day, other), has_same_duty(day.staff, other.staff)

  claim share_tip(day, meal, preparation_points(day))
    == share_tip(other, meal, preparation_points(other))

  // The records reach a share only through two cuts. This one is the preparation's.
  if day.opening > 0 {
    same_duty_same_cuts(day.staff, other.staff, :prep, Span { from: 0, to: day.opening })
  }

  // This one is the meal's.
  same_duty_same_cuts(day.staff, other.staff, :floor(meal.section), meal.seated)
}
