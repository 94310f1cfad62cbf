// What the records say that each person has earned, for the claims to hold the shares against.
//
// This goes a minute at a time. It knows nothing of the code's cuts, points or rounding, so that a
// slip in those can't change it too.
import ./records { Day, Person, Span, Table, Work, end_of_day }

pub spec fn minutes_in(span: Span) -> [Int] { range_list(span.from, span.to) }

// In hundredths.
pub spec fn own_weight(person: Person, work: Work, minute: Int) -> Int {
  claim result >= 0

  if 0 <= minute <= end_of_day { person.weight_at(work, minute).units } else { 0 }
}

pub spec fn minutes_served(person: Person, meal: Table) -> Int {
  minutes_in(meal.seated).count(minute => own_weight(person, :floor(meal.section), minute) > 0)
}

// Preparation earns the person's weight for each minute before opening.
pub spec fn prep_earned(person: Person, day: Day) -> Int {
  range_list(0, day.opening).sum(minute => own_weight(person, :prep, minute))
}
