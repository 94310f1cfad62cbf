// Compares the library with a slow model on generated days. The model goes a minute at a time,
// makes no cuts, and calls nothing of the library's.
import sim
import ../records { Assignment, Day, Hundredths, Person, Role, Shift, Soles, Span, Table }
import ../tips { NobodyOnDuty, Share, share_tips }

// Days are short and small, so that records often meet and overlap.
const day_minutes = 24
const sections = ["terrace", "hall"]

// Five weights of up to 3 add up to at most 15, and every number up to that divides this one.
const minute_worth = 360_360

fn any_span() -> Span {
  from = Sim.below(day_minutes)
  Span { from, to: from + 1 + Sim.below(day_minutes - from) }
}

fn any_section() -> Text { sections[Sim.below(2)] }

fn any_person(name: Str) -> Person {
  var shifts = List<Shift>(), from = Sim.below(4)
  while from < day_minutes {
    to = from + 1 + Sim.below(16)
    role = Role {
      weight: Hundredths.units(Sim.below(4)),
      prep_weight: Hundredths.units(Sim.below(3)),
      all_sections: Sim.below(2) == 0,
    }

    if Sim.below(4) > 0 {
      shifts.insert(Sim.below(shifts.size + 1), Shift { role, during: Span { from, to } })
    }

    from = to
  }

  Person {
    name,
    shifts,
    assignments: List.filled_by(Sim.below(4), _ => Assignment {
      section: any_section(),
      during: any_span(),
    }),
    breaks: List.filled_by(Sim.below(3), _ => any_span()),
  }
}

pub fn any_day(largest_tip: u16) -> Day {
  Day {
    opening: Sim.below(12),
    prep_percent: Hundredths.units([0, 100_00, 12_50, Sim.below(100_01)][Sim.below(4)]),
    staff: List.filled_by(Sim.below(6), i => any_person("person {i}")),
    tables: List.filled_by(Sim.below(4), i => Table {
      name: "table {i}",
      section: any_section(),
      seated: any_span(),
      tip: Soles.units(Sim.below(Int(largest_tip) + 1)),
    }),
  }
}

// With no section, this is the weight for preparation.
fn weight(person: Person, minute: Int, section: Text?) -> Int {
  for pause in person.breaks {
    if pause.from <= minute and minute < pause.to { return 0 }
  }

  for shift in person.shifts {
    if minute < shift.during.from or minute >= shift.during.to { continue }
    wanted = section else return shift.role.prep_weight.units
    if shift.role.all_sections { return shift.role.weight.units }
    for assigned in person.assignments {
      if assigned.section == wanted
          and assigned.during.from <= minute
          and minute < assigned.during.to {
        return shift.role.weight.units
      }
    }
  }

  0
}

fn divide(coins: Int, points: [Int]) -> List<Int> {
  if coins == 0 { return points.map(_ => 0) }
  whole = points.sum()
  var shares = points.map(each => coins * each / whole)
  by_loss = List.filled_by(points.size, i => i).sorted_by(i => -(coins * points[i] % whole))
  for i in by_loss[..coins - shares.sum()] { shares[i] += 1 }
  shares
}

pub fn model_shares(day: Day, meal: Table) -> List<Share>? {
  var prep = day.staff.map(_ => 0), floor = day.staff.map(_ => 0), minutes = day.staff.map(_ => 0)
  for minute in 0..day.opening {
    for i, person in day.staff { prep[i] += weight(person, minute, none) }
  }

  for minute in meal.seated.from..meal.seated.to {
    weights = day.staff.map(person => weight(person, minute, meal.section))
    for i, own in weights {
      if own == 0 { continue }
      floor[i] += minute_worth * own / weights.sum()
      minutes[i] += 1
    }
  }

  for_cooks = if prep.sum() == 0 {
    0
  } else {
    (meal.tip.units * day.prep_percent.units + 50_00) / 100_00
  }

  for_floor = meal.tip.units - for_cooks
  if for_floor > 0 and floor.sum() == 0 { return none }
  List.filled_by(day.staff.size, i => Share {
    minutes: minutes[i],
    floor: Soles.units(divide(for_floor, floor)[i]),
    prep: Soles.units(divide(for_cooks, prep)[i]),
  })
}

test "the library agrees with the model" (largest_tip: u16) {
  day = any_day(largest_tip)
  if day.tables.first_where(meal => model_shares(day, meal) is none) is some(meal) {
    expect share_tips(day) fails NobodyOnDuty { meal }
  } else {
    expect share_tips(day) == day.tables.filter_map(meal => model_shares(day, meal))
  }
}
