// The proof that working by stretches gives what earnings.stet works out a minute at a time.
part of tips

spec fn measures_service(service: [Nat], staff: [Person], meal: Table, worth: Worth) -> Bool {
  splits_evenly(worth, staff, meal)
    and service.size == staff.size
    and every i, earned in service { earned.value() == floor_earned(staff[i], staff, meal, worth) }
}

proof fn floor_by_minutes(
  service: [Nat],
  stretches: [Stretch],
  staff: [Person],
  meal: Table,
  worth: Worth,
) {
  require is_cut_of(stretches, staff, :floor(meal.section), meal.seated)
  require service.size == staff.size and points.are_floor_points(service, stretches, worth.points)

  claim measures_service(service, staff, meal, worth)
  claim service.sum(earned => earned.value())
    == staff.sum(person => floor_earned(person, staff, meal, worth))

  prove every stretch in stretches {
    every minute in stretch.during.from..stretch.during.to {
      points.crew_weight(stretch.crew) == earnings.weight_on_duty(staff, meal, minute)
    }
  }

  prove every stretch in stretches {
    points.crew_weight(stretch.crew) == earnings.weight_on_duty(staff, meal, stretch.during.from)
  }

  prove every i, person in staff {
    service[i].value() == floor_earned(person, staff, meal, worth)
  } by {
    sum_by_stretches(
      stretches,
      meal.seated,
      minute => earnings.part_of_minute(person, staff, meal, worth, minute),
      stretch => points.earned(stretch, i, worth.points),
    )
  }
}
