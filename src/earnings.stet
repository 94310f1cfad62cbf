// What the records say that each person has earned, for the claims to hold the shares against.
//
// This goes a minute at a time. It knows nothing of the code's cuts, points or rounding, so that a
// slip in those can't change it too.
import ../records { Day, Person, Span, Table, Work, end_of_day }

pub spec fn minutes_in(span: Span) -> [Int] { range_list(span.from, span.to) }

// In hundredths.
pub spec fn own_weight(person: Person, work: Work, minute: Int) -> Int {
  claim result >= 0

  if 0 <= minute <= end_of_day { person.weight_at(work, minute).units } else { 0 }
}

pub spec fn minutes_served(person: Person, meal: Table) -> Int {
  claim result <= end_of_day

  minutes_in(meal.seated).count(minute => own_weight(person, :floor(meal.section), minute) > 0)
}

// Preparation earns the person's weight for each minute before opening.
pub spec fn prep_earned(person: Person, day: Day) -> Int {
  range_list(0, day.opening).sum(minute => own_weight(person, :prep, minute))
}

// Each minute of a meal is worth the same number of points. Any number that `splits_evenly` gives
// the same proportions, and they're exact.
pub spec data Worth { points: Int }

pub spec fn splits_evenly(worth: Worth, staff: [Person], meal: Table) -> Bool {
  worth.points > 0 and every minute in meal.seated.from..meal.seated.to {
    weight_on_duty(staff, meal, minute) == 0
      or worth.points % weight_on_duty(staff, meal, minute) == 0
  }
}

pub spec fn floor_earned(person: Person, staff: [Person], meal: Table, worth: Worth) -> Int {
  minutes_in(meal.seated).sum(minute => part_of_minute(person, staff, meal, worth, minute))
}

// Those on duty divide a minute's worth by their weights. With nobody on duty, it earns nothing.
pub spec fn part_of_minute(
  person: Person,
  staff: [Person],
  meal: Table,
  worth: Worth,
  minute: Int,
) -> Int {
  all = weight_on_duty(staff, meal, minute)
  if all > 0 {
    worth.points / all * own_weight(person, :floor(meal.section), minute)
  } else {
    0
  }
}

pub spec fn weight_on_duty(staff: [Person], meal: Table, minute: Int) -> Int {
  staff.sum(person => own_weight(person, :floor(meal.section), minute))
}
