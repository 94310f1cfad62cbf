// The proof that working by stretches gives what earnings.stet works out a minute at a time.
part of tips

spec fn measures_service(service: [Nat], staff: [Person], meal: Table, worth: Worth) -> Bool {
  splits_evenly(worth, staff, meal)
    and service.size == staff.size
    and every i, earned in service { earned.value() == floor_earned(staff[i], staff, meal, worth) }
}

proof fn floor_by_minutes(
  service: [Nat],
  stretches: [Stretch],
  staff: [Person],
  meal: Table,
  worth: Worth,
) {
  require is_cut_of(stretches, staff, :floor(meal.section), meal.seated)
  require service.size == staff.size and points.are_floor_points(service, stretches, worth.points)

  claim measures_service(service, staff, meal, worth)
  claim service.sum(earned => earned.value())
    == staff.sum(person => floor_earned(person, staff, meal, worth))

  prove every stretch in stretches {
    every minute in stretch.during.from..stretch.during.to {
      points.crew_weight(stretch.crew) == earnings.weight_on_duty(staff, meal, minute)
    }
  }

  prove every stretch in stretches {
    points.crew_weight(stretch.crew) == earnings.weight_on_duty(staff, meal, stretch.during.from)
  }

  prove every i, person in staff {
    service[i].value() == floor_earned(person, staff, meal, worth)
  } by {
    sum_by_stretches(
      stretches,
      meal.seated,
      minute => earnings.part_of_minute(person, staff, meal, worth, minute),
      stretch => points.earned(stretch, i, worth.points),
    )
  }
}

proof fn duty_by_minutes(stretches: [Stretch], staff: [Person], meal: Table) {
  require is_cut_of(stretches, staff, :floor(meal.section), meal.seated)

  claim every i, person in staff {
    minutes_in_crews(stretches, i) == minutes_served(person, meal)
  } by {
    sum_by_stretches(
      stretches,
      meal.seated,
      minute => if own_weight(person, :floor(meal.section), minute) > 0 { 1 } else { 0 },
      stretch => minutes_in_crew(stretch, i),
    )
  }
}

spec fn minutes_in_crews(stretches: [Stretch], person: Int) -> Int {
  opaque

  stretches.sum(stretch => minutes_in_crew(stretch, person))
}

spec fn minutes_in_crew(stretch: Stretch, person: Int) -> Int {
  is_on_duty = 0 <= person < stretch.crew.size and stretch.crew[person] > 0
  if is_on_duty { stretch.during.to - stretch.during.from } else { 0 }
}
