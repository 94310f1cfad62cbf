// Shares each table's tip among the staff. This is where a user of the library starts.
pub module

part by_minutes, splitting

import big { Nat }
import ./records { Amount, Day, Minute, Percent, Person, Shift, Soles, Span, Table, Work }
import ./src/earnings {
  Worth, floor_earned, minutes_served, own_weight, prep_earned, splits_evenly,
}
import ./src/points
import ./src/rounding { apportion, are_in_turn, gain, is_near }
import ./src/stretches {
  Stretch, cut, has_same_duty, is_cut_of, same_duty_same_cuts, sum_by_stretches,
}

// What one person gets from one table.
pub data Share {
  minutes: Size,  // on duty for the table while it was seated
  floor: Amount,
  prep: Amount,
}

// The floor's part of a table's tip has nobody to go to.
pub data NobodyOnDuty { meal: Table }

// Returns a list for each of the day's tables, which has a share for each of its staff.
pub fn share_tips(day: Day) -> List<List<Share>> fails NobodyOnDuty {
  // No day makes it panic. The exception is for `big`, which recurses on very long numbers.
  claim never panics except ["deep recursion"]
  claim terminates

  claim fails == any meal in day.tables { is_unclaimed(day, meal) }
  claim if fails refusal {
    day.tables.has(refusal.meal) and is_unclaimed(day, refusal.meal)
  }

  claim if succeeds {
    result.size == day.tables.size
      and every i, shares in result { is_sound(shares, day, day.tables[i]) }
  }

  claim if succeeds {
    every i, shares in result { is_earned(shares, day, day.tables[i]) }
  }

  claim if succeeds {
    every i, shares in result { is_shared_as(day, day.tables[i], shares) }
  }

  preparation = preparation_points(day)
  var all = List<List<Share>>()
  for at, meal in day.tables {
    invariant all.size == at and every i, shares in all { is_sound(shares, day, day.tables[i]) }

    all.push(share_tip(day, meal, preparation) else fail NobodyOnDuty { meal })
  }

  all
}

// The shares add up to the tip, the cooks have their portion, and each share goes to somebody who
// did that work. Just those who served have any minutes.
pub spec fn is_sound(shares: [Share], day: Day, meal: Table) -> Bool {
  shares.size == day.staff.size
    and shares.sum(share => share.floor.units + share.prep.units) == meal.tip.units
    and shares.sum(share => share.prep.units) == owed_to_cooks(day, meal)
    and (every i, share in shares { (share.minutes > 0) == served(day.staff[i], meal) })
    and (every i, share in shares {
      if share.floor > 0 { served(day.staff[i], meal) }
    })
    and (every i, share in shares {
      if share.prep > 0 { prepared(day.staff[i], day) }
    })
}

// Each person's minutes are those that they were on duty for the table, and each share is less than
// a céntimo away from what their time and weight earned. Nobody is passed over for a spare one.
pub spec fn is_earned(shares: [Share], day: Day, meal: Table) -> Bool {
  shares.size == day.staff.size
    and every i, share in shares { share.minutes == minutes_served(day.staff[i], meal) }
    and is_prep_earned(shares, day, meal)
    and any worth: Worth { is_floor_earned(shares, day, meal, worth) }
}

spec fn is_floor_earned(shares: [Share], day: Day, meal: Table, worth: Worth) -> Bool {
  coins = meal.tip.units - owed_to_cooks(day, meal)
  all = day.staff.sum(person => floor_earned(person, day.staff, meal, worth))
  splits_evenly(worth, day.staff, meal)
    and shares.size == day.staff.size
    and every i, person in day.staff {
      is_near(shares[i].floor.units, coins, floor_earned(person, day.staff, meal, worth), all)
    }
    and are_in_turn(shares.size, all, i => {
      gain(shares[i].floor.units, coins, floor_earned(day.staff[i], day.staff, meal, worth), all)
    })
}

spec fn is_prep_earned(shares: [Share], day: Day, meal: Table) -> Bool {
  coins = owed_to_cooks(day, meal)
  all = day.staff.sum(person => prep_earned(person, day))
  shares.size == day.staff.size
    and every i, person in day.staff {
      is_near(shares[i].prep.units, coins, prep_earned(person, day), all)
    }
    and are_in_turn(shares.size, all, i => {
      gain(shares[i].prep.units, coins, prep_earned(day.staff[i], day), all)
    })
}

pub spec fn served(person: Person, meal: Table) -> Bool {
  person.took_part(:floor(meal.section), meal.seated)
}

pub spec fn prepared(person: Person, day: Day) -> Bool {
  day.opening > 0 and person.took_part(:prep, Span { from: 0, to: day.opening })
}

// In céntimos, to the nearest.
pub spec fn owed_to_cooks(day: Day, meal: Table) -> Int {
  if every person in day.staff { not prepared(person, day) } { return 0 }
  (meal.tip.units * day.prep_percent.units + 5_000) / 10_000
}

pub spec fn is_unclaimed(day: Day, meal: Table) -> Bool {
  meal.tip.units > owed_to_cooks(day, meal)
    and every person in day.staff { not served(person, meal) }
}

spec fn is_shared_as(day: Day, meal: Table, shares: [Share]) -> Bool {
  share_tip(day, meal, preparation_points(day)) is some(found) and found == shares
}

spec fn marks_who_prepared(preparation: [Nat], day: Day) -> Bool {
  preparation.size == day.staff.size
    and every i, earned in preparation { (earned.value() > 0) == prepared(day.staff[i], day) }
}

spec fn measures_preparation(preparation: [Nat], day: Day) -> Bool {
  preparation.size == day.staff.size
    and every i, earned in preparation { earned.value() == prep_earned(day.staff[i], day) }
}

fn preparation_points(day: Day) -> List<Nat> {
  claim never panics except ["deep recursion"]
  claim terminates
  claim marks_who_prepared(result, day), measures_preparation(result, day)

  if day.opening == 0 { return List.filled(day.staff.size, Nat.zero()) }
  morning = Span { from: 0, to: day.opening }
  stretches = cut(day.staff, :prep, morning)
  prove every i, person in day.staff {
    stretches.sum(stretch => points.weighted_minutes(stretch, i)) == prep_earned(person, day)
  } by {
    sum_by_stretches(
      stretches,
      morning,
      minute => own_weight(person, :prep, minute),
      stretch => points.weighted_minutes(stretch, i),
    )
  }

  points.prep_points(stretches, day.staff.size)
}

fn share_tip(day: Day, meal: Table, preparation: [Nat]) -> List<Share>? {
  proved require marks_who_prepared(preparation, day), measures_preparation(preparation, day)

  claim never panics except ["deep recursion"]
  claim terminates
  claim if result is some(shares) { is_sound(shares, day, meal) }
  claim (result is none) == is_unclaimed(day, meal)
  claim if result is some(shares) { is_earned(shares, day, meal) }

  portion = cooks_portion(meal.tip, day.prep_percent, preparation)
  prove portion.units == owed_to_cooks(day, meal)
  prep = apportion(portion.units, preparation) else panic("a portion is set aside only for cooks")
  prove preparation.sum(each => each.value()) == day.staff.sum(person => prep_earned(person, day))

  stretches = cut(day.staff, :floor(meal.section), meal.seated)
  service = points.floor_points(stretches, day.staff.size)
  floor = try apportion((meal.tip - portion).units, service)

  proof duty_by_minutes(stretches, day.staff, meal)
  shares = List.filled_by(day.staff.size, person => Share {
    minutes: minutes_on_duty(stretches, person),
    floor: Soles.units(floor[person]),
    prep: Soles.units(prep[person]),
  })

  // Whatever worth `floor_points` gave a minute, the records give the same points for it.
  prove every worth: Worth {
    if points.are_floor_points(service, stretches, worth.points) {
      is_floor_earned(shares, day, meal, worth)
    }
  } by {
    floor_by_minutes(service, stretches, day.staff, meal, worth)
  }

  shares
}

// If nobody prepared, the whole tip stays on the floor.
fn cooks_portion(tip: Amount, percent: Percent, preparation: [Nat]) -> Amount {
  if preparation.all(earned => earned.is_zero()) { return 0 }
  tip.mul_div(percent.units, 100_00, :half_up) else panic("a portion is at most the tip")
}

fn minutes_on_duty(stretches: [Stretch], person: Size) -> Size {
  proved require every stretch in stretches { person < stretch.crew.size }
  proved require minutes_in_crews(stretches, person) <= records.end_of_day

  claim never panics
  claim result == minutes_in_crews(stretches, person)
  claim (result > 0) == any stretch in stretches { stretch.crew[person] > 0 }

  stretches.sum(stretch => if stretch.crew[person] > 0 { stretch.during.minutes() } else { 0 })
}
