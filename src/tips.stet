// Shares each table's tip among the staff. This is where a user of the library starts.
import ./points
import ./records { Amount, Day, Minute, Person, Soles, Table }
import ./rounding { apportion }
import ./stretches { Stretch, cut }

// What one person gets from one table.
pub data Share {
  minutes: Size,  // on duty for the table while it was seated
  floor: Amount,
}

// The table's tip has nobody to go to.
pub data NobodyOnDuty { meal: Table }

// Returns a list for each of the day's tables, which has a share for each of its staff.
pub fn share_tips(day: Day) -> List<List<Share>> fails NobodyOnDuty {
  claim if succeeds {
    result.size == day.tables.size
      and every i, shares in result { is_sound(shares, day, day.tables[i]) }
  }

  var all = List<List<Share>>()
  for at, meal in day.tables {
    invariant all.size == at and every i, shares in all { is_sound(shares, day, day.tables[i]) }

    all.push(share_tip(day, meal) else fail NobodyOnDuty { meal })
  }

  all
}

// The shares add up to the tip, and the floor's go only to those who were on duty.
pub spec fn is_sound(shares: [Share], day: Day, meal: Table) -> Bool {
  shares.size == day.staff.size
    and shares.sum(share => share.floor.units) == meal.tip.units
    and every i, share in shares {
      if share.floor > 0 { served(day.staff[i], meal) }
    }
}

pub spec fn served(person: Person, meal: Table) -> Bool {
  person.took_part(:floor(meal.section), meal.seated)
}

fn share_tip(day: Day, meal: Table) -> List<Share>? {
  claim if result is some(shares) { is_sound(shares, day, meal) }
  claim (result is none)
    == (meal.tip > 0 and every person in day.staff { not served(person, meal) })

  stretches = cut(day.staff, :floor(meal.section), meal.seated)
  floor = try apportion(meal.tip.units, points.floor_points(stretches, day.staff.size))
  List.filled_by(day.staff.size, person => Share {
    minutes: minutes_on_duty(stretches, person),
    floor: Soles.units(floor[person]),
  })
}

fn minutes_on_duty(stretches: [Stretch], person: Size) -> Size {
  stretches.sum(stretch => if stretch.crew[person] > 0 { stretch.during.minutes() } else { 0 })
}
